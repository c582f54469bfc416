// Why the months and the lowered termination pay are those that the records call for, and why no
// month is paid beneath the minimums.
part of rules

spec fn is_work_on(worked: [Worked], dates: [Date], records: Records) -> Bool {
  worked.size == dates.size and every at, day in worked {
    day.month == dates[at].year_month()
      and day.terms == terms_on(records, dates[at])
      and day.overtime.units == entered_on(records.overtime, dates[at].day_number())
  }
}

pub proof fn months_follow_records(months: [Month], worked: [Worked], records: Records) {
  require is_work_on(worked, dates_served(records.service), records), pay_each_month(months, worked)

  claim pay_each_day(months, records)
  claim every month in months { meets_minimum_pay(month, records) }

  prove every month in months { is_earned(month, records) } by {
    month_follows_records(month, worked, records)
  }

  prove every month in months { meets_minimum_pay(month, records) } by {
    month_meets_minimums(month, records)
  }
}

proof fn month_follows_records(month: Month, worked: [Worked], records: Records) {
  require is_work_on(worked, dates_served(records.service), records)
  require pays_for(month, worked.filter(day => day.month == month.month))

  claim is_earned(month, records)

  same_days_in_month(worked, dates_served(records.service), records, month.month)
  same_sums(
    worked.filter(day => day.month == month.month),
    dates_in(month.month, records.service),
    records,
  )
}

proof fn same_days_in_month(worked: [Worked], dates: [Date], records: Records, month: YearMonth) {
  require is_work_on(worked, dates, records)
  decreases dates.size

  claim is_work_on(
    worked.filter(day => day.month == month),
    dates.filter(date => date.year_month() == month),
    records,
  )

  if dates.size > 0 {
    same_days_in_month(worked[..dates.size - 1], dates[..dates.size - 1], records, month)
  }
}

proof fn same_sums(worked: [Worked], dates: [Date], records: Records) {
  require is_work_on(worked, dates, records)
  decreases dates.size

  spec earned = earned_on(dates, records)

  claim earned.hours == worked.sum(day => day.overtime.units)
  claim earned.wages == worked.sum(day => day.terms.monthly_wage.units)
  claim earned.overtime_pay == worked.sum(day => day.terms.overtime_rate.units * day.overtime.units)
  claim earned.leave_pay
    == worked.sum(day => day.terms.monthly_wage.units * day.terms.leave_days.units)

  if dates.size > 0 {
    same_sums(worked[..dates.size - 1], dates[..dates.size - 1], records)
  }
}

proof fn month_meets_minimums(month: Month, records: Records) {
  require is_earned(month, records)

  claim meets_minimum_pay(month, records)

  bare = Records { ..records, contracts: [] }
  dates = dates_in(month.month, records.service)

  // With no contracts each day gets just its minimums, which its real terms meet.
  prove every date in dates { meets(terms_on(records, date), terms_on(bare, date)) }
  better_terms_earn_more(dates, bare, records)
}

pub proof fn better_terms_earn_more(dates: [Date], worse: Records, better: Records) {
  require worse.overtime == better.overtime
  require every date in dates { meets(terms_on(better, date), terms_on(worse, date)) }
  decreases dates.size

  claim earned_on(dates, worse).wages <= earned_on(dates, better).wages
  claim earned_on(dates, worse).overtime_pay <= earned_on(dates, better).overtime_pay
  claim earned_on(dates, worse).leave_pay <= earned_on(dates, better).leave_pay

  date = dates.last() else return
  low = terms_on(worse, date)
  high = terms_on(better, date)
  prove low.monthly_wage.units * low.leave_days.units
    <= high.monthly_wage.units * high.leave_days.units
  better_terms_earn_more(dates[..dates.size - 1], worse, better)
}

pub proof fn lowering_follows_records(
  termination: Termination,
  periods: [Period],
  records: Records,
) {
  require show_each_day(periods, records)
  require if is_due(records.service, recent_versions_in(records)) {
    is_best_above(termination.lowered_from, termination.pay, periods)
  } else {
    termination.lowered_from is none
  }

  claim shows_lowering(termination, records)

  spec service = records.service
  prove every date: Date {
    if service.joined <= date <= service.left {
      any period in periods {
        date <= period.until and period.basis.terms == terms_on(records, date)
      }
    }
  } by {
    some_period_holds(periods, service.joined, service.left, date)
  }
}
