// What adding or reordering papers does to a day's terms, and why the periods show each day as it
// is.
part of days

// Versions that are signed after a day lower none of that day's terms, wherever they're listed.
pub proof fn later_papers_lower_no_term(
  today: Date,
  earlier: [Contract],
  all: [Contract],
  date: Date,
  rank: Rank,
  minimums: [Minimum],
) {
  require only_adds_from(today, earlier, all) and date < today

  claim meets(terms_due(date, rank, all, minimums), terms_due(date, rank, earlier, minimums))

  later_papers_displace_nothing(today, earlier, all, date)
}

// Temporary versions lower none of a day's terms, and change none outside their own dates.
pub proof fn temporary_versions_lower_no_term(
  earlier: [Contract],
  all: [Contract],
  date: Date,
  rank: Rank,
  minimums: [Minimum],
) {
  require only_adds_temporary(earlier, all)

  spec was = terms_due(date, rank, earlier, minimums)
  spec now = terms_due(date, rank, all, minimums)

  claim meets(now, was)
  claim adds_cover(earlier, all, date) or now == was

  temporary_versions_displace_nothing(earlier, all, date)
}

// The next voyage's versions change none of this one's terms.
pub proof fn next_voyage_changes_no_term(
  left: Date,
  earlier: [Contract],
  all: [Contract],
  date: Date,
  rank: Rank,
  minimums: [Minimum],
) {
  require only_adds_next(left, earlier, all) and date <= left

  spec was = terms_due(date, rank, earlier, minimums)
  spec now = terms_due(date, rank, all, minimums)

  claim now == was

  same_versions_stand(
    earlier.filter(each => each.from <= date and each.signed <= date),
    all.filter(each => each.from <= date and each.signed <= date),
  )
  prove every version in all {
    governs(version, earlier, date) == governs(version, all, date)
  }

  prove meets_all(now, date, rank, earlier, minimums) and meets_all(was, date, rank, all, minimums)
}

// A day's terms are the same in whatever order the versions and the minimums are listed.
pub proof fn order_is_ignored(
  date: Date,
  rank: Rank,
  versions: [Contract],
  minimums: [Minimum],
  shuffled_versions: [Contract],
  shuffled_minimums: [Minimum],
) {
  require is_permutation(versions, shuffled_versions), is_permutation(minimums, shuffled_minimums)

  claim terms_due(date, rank, versions, minimums)
    == terms_due(date, rank, shuffled_versions, shuffled_minimums)

  same_versions_govern(versions, shuffled_versions, date)
}

spec fn runs_as_periods(days: [Day]) -> [Period] {
  days.chunks_by(day => day.basis).map(run => {
    Period { from: run[0].date, until: run[run.size - 1].date, basis: run[0].basis }
  })
}

proof fn runs_show_days(days: [Day]) {
  decreases days.size

  claim if days.size > 0 and are_consecutive(days) { show(runs_as_periods(days), days) }

  if days.size == 0 or not are_consecutive(days) { return }
  end = days.chunks_by(day => day.basis)[0].size
  rest = days[end..]
  first = Period { from: days[0].date, until: days[end - 1].date, basis: days[0].basis }
  prove days.chunks_by(day => day.basis) == [days[..end]] + rest.chunks_by(day => day.basis)
  prove runs_as_periods(days) == [first] + runs_as_periods(rest)
  prove every at in 0..end { days[at].basis == first.basis }
  prove are_consecutive(rest)
  runs_show_days(rest)
  prove run_unbroken(runs_as_periods(days), days[0].date, days[days.size - 1].date)
}

pub proof fn some_period_holds(periods: [Period], first: Date, last: Date, date: Date) {
  require run_unbroken(periods, first, last)

  claim if first <= date <= last {
    any period in periods { period.from <= date <= period.until }
  }

  at = periods.find_where(period => date <= period.until) else return
  prove if at > 0 { periods[at - 1].until < date }
  prove if at > 0 {
    periods[at].from.day_number() == periods[at - 1].until.day_number() + 1
  }

  prove if first <= date { periods[at].from <= date }
}
