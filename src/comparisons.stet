// The rules that compare two accounts: what a change to the records can and can't do to the
// figures. Nothing here runs.
part proofs/comparisons

import time { Date }
import ./account { Account, rebuild }
import ./contracts { Contract, adds_cover, only_adds_from, only_adds_temporary }
import ./currencies { OwnCurrency }
import ./days {
  Period, later_papers_lower_no_term, next_voyage_changes_no_term, temporary_versions_lower_no_term,
}
import ./earnings { Month }
import ./records { Records }
import ./rules {
  better_terms_earn_more, dates_in, dates_served, is_earned, pay_each_day, rank_served,
  recent_versions_in, show_each_day, shows_lowering, terms_on,
}
import ./service { Service }
import ./termination {
  Termination, is_due, next_voyage_changes_no_termination_pay,
  temporary_versions_lower_no_termination_pay,
}
import ./terms { meets }
import ./transfers { differ_in_paid_rates, paid_rates_change_no_credit, same_sum_sent }
import ./voyage { only_adds_next }

// Papers that are signed today or later lower nothing that was earned before today.
pub proof fn later_papers_lower_no_earnings(today: Date, earlier: Records, all: Records) {
  require all == Records { ..earlier, contracts: all.contracts }
  require only_adds_from(today, earlier.contracts, all.contracts)

  claim if rebuild(earlier) returns before and rebuild(all) returns after {
    lowers_no_past_month(today, all.service, before.months, after.months)
      and lowers_no_past_period(today, before.periods, after.periods)
  }

  if rebuild(earlier) returns before and rebuild(all) returns after {
    later_papers_lower_no_month(today, earlier, all, before.months, after.months)
    later_papers_lower_no_period(today, earlier, all, before.periods, after.periods)
  }
}

// Temporary versions lower nothing that was earned, and change no day outside their own dates.
pub proof fn temporary_versions_lower_no_earnings(earlier: Records, all: Records) {
  require all == Records { ..earlier, contracts: all.contracts }
  require only_adds_temporary(earlier.contracts, all.contracts)

  claim if rebuild(earlier) returns before and rebuild(all) returns after {
    lowers_no_month(before.months, after.months)
      and before.termination.pay <= after.termination.pay
      and raises_only_added_days(earlier.contracts, all.contracts, before.periods, after.periods)
  }

  // Stating this before the accounts come in keeps the proof quick.
  prove only_adds_temporary(recent_versions_in(earlier), recent_versions_in(all))

  if rebuild(earlier) returns before and rebuild(all) returns after {
    temporary_versions_lower_no_period(earlier, all, before.periods, after.periods)
    better_terms_lower_no_month(earlier, all, before.months, after.months)
    temporary_versions_lower_no_termination_pay(
      all.service,
      recent_versions_in(earlier),
      recent_versions_in(all),
      all.minimums,
    )
  }
}

// The next voyage's contracts change no figure of this one.
pub proof fn next_voyage_changes_no_figure(earlier: Records, all: Records) {
  require all == Records { ..earlier, contracts: all.contracts }
  require only_adds_next(all.service.left, earlier.contracts, all.contracts)

  claim if rebuild(earlier) returns before and rebuild(all) returns after {
    before.months == after.months
      and before.termination.pay == after.termination.pay
      and before.termination.lowered_from == after.termination.lowered_from
      and before.settlement == after.settlement
      and before.converted == after.converted
  }

  // Stating this before the accounts come in keeps the proof quick.
  prove only_adds_next(all.service.left, recent_versions_in(earlier), recent_versions_in(all))

  if rebuild(earlier) returns before and rebuild(all) returns after {
    next_voyage_changes_no_month(earlier, all, before.months, after.months)
    next_voyage_changes_no_termination_pay(
      all.service,
      recent_versions_in(earlier),
      recent_versions_in(all),
      all.minimums,
    )
    next_voyage_changes_no_lowering(earlier, all, before.termination, after.termination)

    // The same claim is converted at the same rate.
    prove before.settlement == after.settlement
    prove before.converted?.rate == after.converted?.rate
  }
}

// Nor do an earlier voyage's. They change just the two lists of papers to check.
pub proof fn earlier_voyages_change_no_figure(one: Records, other: Records) {
  require other == Records { ..one, contracts: other.contracts }
  require recent_versions_in(one) == recent_versions_in(other)

  claim if rebuild(one) returns before and rebuild(other) returns after {
    before == Account {
      ..after,
      unmatched_ranks: before.unmatched_ranks,
      unused_contracts: before.unused_contracts,
    }
  }

  if rebuild(one) returns before and rebuild(other) returns after {
    // The same claim is converted at the same rate.
    prove before.settlement == after.settlement
    prove before.converted?.rate == after.converted?.rate
    prove before.converted == after.converted
  }
}

// The rate that the agent says it used never changes the total that's owed.
pub proof fn paid_rates_change_no_total(one: Records, other: Records) {
  require other == Records { ..one, transfers: other.transfers }
  require differ_in_paid_rates(one.transfers, other.transfers)

  claim if rebuild(one) returns before and rebuild(other) returns after {
    before.settlement.owed.total == after.settlement.owed.total
      and before.converted?.owed.total == after.converted?.owed.total
  }

  if rebuild(one) returns before and rebuild(other) returns after {
    transfers_change_no_month(one, other, before.months, after.months)
    paid_rates_change_no_credit(
      one.transfers,
      other.transfers,
      OwnCurrency(one.currency),
      one.rates,
      before.transfers,
      after.transfers,
    )
  }
}

// So long as as much was sent, no rate, fee or receipt changes the underpayment.
pub proof fn only_the_sum_sent_bears_on_underpayment(one: Records, other: Records) {
  require other == Records { ..one, transfers: other.transfers, rates: other.rates }
  require one.transfers.sum(each => each.amount.units)
    == other.transfers.sum(each => each.amount.units)

  claim if rebuild(one) returns before and rebuild(other) returns after {
    before.settlement.owed.underpayment == after.settlement.owed.underpayment
  }

  // Nor the converted underpayment, unless it's the rate that it's converted at.
  claim if rebuild(one) returns before
      and rebuild(other) returns after
      and before.converted?.rate.rate == after.converted?.rate.rate {
    before.converted?.owed.underpayment == after.converted?.owed.underpayment
  }

  if rebuild(one) returns before and rebuild(other) returns after {
    transfers_change_no_month(one, other, before.months, after.months)
    same_sum_sent(before.transfers, one.transfers)
    same_sum_sent(after.transfers, other.transfers)
  }
}

// Asking for the claim in another currency changes nothing else in the account.
pub proof fn claim_in_changes_no_figure(plain: Records, asking: Records) {
  require plain == Records { ..asking, claim_in: none }

  claim if rebuild(asking) returns after {
    rebuild(plain) returns before and before == Account { ..after, converted: none }
  }
}

// No figure has fallen in a month whose days of service were all before today.
spec fn lowers_no_past_month(
  today: Date,
  service: Service,
  before: [Month],
  after: [Month],
) -> Bool {
  every was in before {
    every now in after {
      if was.month == now.month and every date in dates_in(was.month, service) { date < today } {
        was.wages <= now.wages
          and was.overtime_pay <= now.overtime_pay
          and was.leave_pay <= now.leave_pay
      }
    }
  }
}

// No term has fallen on a day before today.
spec fn lowers_no_past_period(today: Date, before: [Period], after: [Period]) -> Bool {
  every was in before {
    every now in after {
      every date: Date {
        if was.from <= date <= was.until and now.from <= date <= now.until and date < today {
          meets(now.basis.terms, was.basis.terms)
        }
      }
    }
  }
}

// No figure has fallen in any month.
spec fn lowers_no_month(before: [Month], after: [Month]) -> Bool {
  every was in before {
    every now in after {
      if was.month == now.month {
        was.wages <= now.wages
          and was.overtime_pay <= now.overtime_pay
          and was.leave_pay <= now.leave_pay
      }
    }
  }
}

// No day's terms have fallen, and they've changed only within the dates of a version that's added.
spec fn raises_only_added_days(
  earlier: [Contract],
  all: [Contract],
  before: [Period],
  after: [Period],
) -> Bool {
  every was in before {
    every now in after {
      every date: Date {
        if was.from <= date <= was.until and now.from <= date <= now.until {
          meets(now.basis.terms, was.basis.terms)
            and (now.basis.terms == was.basis.terms or adds_cover(earlier, all, date))
        }
      }
    }
  }
}
