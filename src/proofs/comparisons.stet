// Why what a change does to each day's terms carries over to the periods, the months and the
// termination pay that was lowered. Here and in the other parts, a lemma about a change is named
// for the change and then for what it keeps: a term, a period, a month or termination pay.
part of comparisons

proof fn later_papers_lower_no_term_in_records(today: Date, earlier: Records, all: Records) {
  require all == Records { ..earlier, contracts: all.contracts }
  require only_adds_from(today, earlier.contracts, all.contracts)

  claim every date: Date {
    if date < today { meets(terms_on(all, date), terms_on(earlier, date)) }
  } by {
    later_papers_lower_no_term(
      today,
      recent_versions_in(earlier),
      recent_versions_in(all),
      date,
      rank_served(all, date),
      all.minimums,
    )
  }
}

proof fn later_papers_lower_no_period(
  today: Date,
  earlier: Records,
  all: Records,
  before: [Period],
  after: [Period],
) {
  require all == Records { ..earlier, contracts: all.contracts }
  require only_adds_from(today, earlier.contracts, all.contracts)
  require show_each_day(before, earlier), show_each_day(after, all)

  claim lowers_no_past_period(today, before, after)

  later_papers_lower_no_term_in_records(today, earlier, all)
}

proof fn later_papers_lower_no_month(
  today: Date,
  earlier: Records,
  all: Records,
  before: [Month],
  after: [Month],
) {
  require all == Records { ..earlier, contracts: all.contracts }
  require only_adds_from(today, earlier.contracts, all.contracts)
  require pay_each_day(before, earlier), pay_each_day(after, all)

  claim lowers_no_past_month(today, all.service, before, after)

  later_papers_lower_no_term_in_records(today, earlier, all)
  prove every was in before {
    every now in after {
      if was.month == now.month
          and every date in dates_in(was.month, all.service) { date < today } {
        was.wages <= now.wages
          and was.overtime_pay <= now.overtime_pay
          and was.leave_pay <= now.leave_pay
      }
    }
  } by {
    better_terms_earn_more(dates_in(was.month, all.service), earlier, all)
    prove is_earned(was, earlier) and is_earned(now, all)
  }
}

proof fn temporary_versions_lower_no_period(
  earlier: Records,
  all: Records,
  before: [Period],
  after: [Period],
) {
  require all == Records { ..earlier, contracts: all.contracts }
  require only_adds_temporary(earlier.contracts, all.contracts)
  require show_each_day(before, earlier), show_each_day(after, all)

  claim every date: Date { meets(terms_on(all, date), terms_on(earlier, date)) }
  claim raises_only_added_days(earlier.contracts, all.contracts, before, after)

  prove every date: Date {
    meets(terms_on(all, date), terms_on(earlier, date))
      and (terms_on(all, date) == terms_on(earlier, date)
        or adds_cover(earlier.contracts, all.contracts, date))
  } by {
    temporary_versions_lower_no_term(
      recent_versions_in(earlier),
      recent_versions_in(all),
      date,
      rank_served(all, date),
      all.minimums,
    )
  }
}

proof fn better_terms_lower_no_month(
  worse: Records,
  better: Records,
  before: [Month],
  after: [Month],
) {
  require better == Records { ..worse, contracts: better.contracts }
  require every date in dates_served(worse.service) {
    meets(terms_on(better, date), terms_on(worse, date))
  }

  require pay_each_day(before, worse), pay_each_day(after, better)

  claim lowers_no_month(before, after)

  prove every was in before {
    every now in after {
      if was.month == now.month {
        was.wages <= now.wages
          and was.overtime_pay <= now.overtime_pay
          and was.leave_pay <= now.leave_pay
      }
    }
  } by {
    better_terms_earn_more(dates_in(was.month, worse.service), worse, better)
    prove is_earned(was, worse) and is_earned(now, better)
  }
}

proof fn next_voyage_changes_no_month(
  earlier: Records,
  all: Records,
  before: [Month],
  after: [Month],
) {
  require all == Records { ..earlier, contracts: all.contracts }
  require only_adds_next(all.service.left, earlier.contracts, all.contracts)
  require pay_each_day(before, earlier), pay_each_day(after, all)

  claim before == after
  claim every date in dates_served(all.service) { terms_on(all, date) == terms_on(earlier, date) }

  prove only_adds_next(all.service.left, recent_versions_in(earlier), recent_versions_in(all))
  prove every date in dates_served(all.service) {
    terms_on(all, date) == terms_on(earlier, date)
  } by {
    next_voyage_changes_no_term(
      all.service.left,
      recent_versions_in(earlier),
      recent_versions_in(all),
      date,
      rank_served(all, date),
      all.minimums,
    )
  }

  same_terms_keep_each_month(earlier, all, before, after)
  same_terms_keep_each_month(all, earlier, after, before)
  same_months_in_order(before, after)
}

proof fn next_voyage_changes_no_lowering(
  earlier: Records,
  all: Records,
  before: Termination,
  after: Termination,
) {
  require all == Records { ..earlier, contracts: all.contracts }
  require every date in dates_served(all.service) { terms_on(all, date) == terms_on(earlier, date) }
  require is_due(all.service, recent_versions_in(earlier))
      == is_due(all.service, recent_versions_in(all)),
    before.pay == after.pay
  require shows_lowering(before, earlier), shows_lowering(after, all)

  claim before.lowered_from == after.lowered_from

  prove every date: Date {
    if all.service.joined <= date <= all.service.left {
      terms_on(all, date) == terms_on(earlier, date)
    }
  } by {
    if all.service.joined <= date <= all.service.left {
      prove dates_served(all.service)[date.day_number() - all.service.joined.day_number()] == date
    }
  }
}

proof fn transfers_change_no_month(one: Records, other: Records, before: [Month], after: [Month]) {
  require other == Records { ..one, transfers: other.transfers, rates: other.rates }
  require pay_each_day(before, one), pay_each_day(after, other)

  claim before == after

  same_terms_keep_each_month(one, other, before, after)
  same_terms_keep_each_month(other, one, after, before)
  same_months_in_order(before, after)
}

proof fn same_terms_keep_each_month(one: Records, other: Records, before: [Month], after: [Month]) {
  require other.service == one.service, other.overtime == one.overtime
  require every date in dates_served(one.service) { terms_on(other, date) == terms_on(one, date) }
  require pay_each_day(before, one), pay_each_day(after, other)

  claim every was in before { after.has(was) } by {
    prove is_earned(was, one)
    spec dates = dates_in(was.month, one.service)
    prove dates.size > 0 and dates_served(one.service).has(dates[0])
    if after.first_where(now => now.month == was.month) is some(now) {
      better_terms_earn_more(dates, one, other)
      better_terms_earn_more(dates, other, one)
      prove is_earned(now, other)
      prove now == was
    }
  }
}

spec fn are_in_order(months: [Month]) -> Bool {
  every at in 1..months.size { months[at - 1].month < months[at].month }
}

proof fn last_is_latest(months: [Month]) {
  require are_in_order(months)
  decreases months.size

  claim every at in 0..months.size - 1 { months[at].month < months[months.size - 1].month }

  if months.size > 0 { last_is_latest(months[..months.size - 1]) }
}

proof fn same_months_in_order(a: [Month], b: [Month]) {
  require are_in_order(a), are_in_order(b)
  require (every month in a { b.has(month) }) and every month in b { a.has(month) }
  decreases a.size

  claim a == b

  if a.size == 0 or b.size == 0 { return }
  last_is_latest(a)

  // So both end with the same month.
  prove a[a.size - 1] == b[b.size - 1]
  same_months_in_order(a[..a.size - 1], b[..b.size - 1])
}
