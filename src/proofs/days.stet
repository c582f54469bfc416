// Why the periods show each day as it is.
part of days

spec fn runs_as_periods(days: [Day]) -> [Period] {
  days.chunks_by(day => day.basis).map(run => {
    Period { from: run[0].date, until: run[run.size - 1].date, basis: run[0].basis }
  })
}

proof fn runs_show_days(days: [Day]) {
  decreases days.size

  claim if days.size > 0 and are_consecutive(days) { show(runs_as_periods(days), days) }

  if days.size == 0 or not are_consecutive(days) { return }
  end = days.chunks_by(day => day.basis)[0].size
  rest = days[end..]
  first = Period { from: days[0].date, until: days[end - 1].date, basis: days[0].basis }
  prove days.chunks_by(day => day.basis) == [days[..end]] + rest.chunks_by(day => day.basis)
  prove runs_as_periods(days) == [first] + runs_as_periods(rest)
  prove every at in 0..end { days[at].basis == first.basis }
  prove are_consecutive(rest)
  runs_show_days(rest)
  prove run_unbroken(runs_as_periods(days), days[0].date, days[days.size - 1].date)
}

pub proof fn some_period_holds(periods: [Period], first: Date, last: Date, date: Date) {
  require run_unbroken(periods, first, last)

  claim if first <= date <= last {
    any period in periods { period.from <= date <= period.until }
  }

  at = periods.find_where(period => date <= period.until) else return
  prove if at > 0 { periods[at - 1].until < date }
  prove if at > 0 {
    periods[at].from.day_number() == periods[at - 1].until.day_number() + 1
  }

  prove if first <= date { periods[at].from <= date }
}
