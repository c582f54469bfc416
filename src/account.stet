// A seafarer's wage account, and how it's rebuilt from the records.
import json { Json }
import time { Date }
import ./conversion {
  Converted, adds_up, are_rounded, are_within_a_cent, can_convert, convert_claim,
}
import ./credits { JudgedDeduction, Payment, are_judged, judge_each, total_judged }
import ./currencies { OwnCurrency }
import ./days { Period, days_served, meets_minimums, periods }
import ./earnings { Month, by_month, work_on }
import ./overtime { hours_by_day }
import ./rates { rate_due }
import ./records { Records }
import ./rules {
  are_sound, lowering_follows_records, meets_minimum_pay, months_follow_records, pay_each_day,
  rank_served, recent_versions_in, show_each_day, shows_lowering,
}
import ./service { Service, check_rank_changes }
import ./settlement { Settlement, is_settled, settle }
import ./termination { Termination, assess, is_due, pays_minimums }
import ./transfers {
  TracedTransfer, are_traced, has_each_receipt_once, splits_exactly, total_fees, trace_each,
}
import ./unmatched { Unmatched, find_unmatched }
import ./unused { UnusedContract, are_unused, find_unused }
import ./voyage { find_recent_versions }

// The claim, with all that a reader needs to check it.
pub data Account {
  seafarer: Text,
  currency: Text,
  service: Service,
  unmatched_ranks: Unmatched,
  periods: List<Period>,
  unused_contracts: List<UnusedContract> = [],
  months: List<Month>,
  termination: Termination,
  payments: List<Payment>,
  deductions: List<JudgedDeduction>,
  transfers: List<TracedTransfer>,
  settlement: Settlement,
  converted: Converted? = none,  // It's there just if the records have a `claim_in`.
}

pub Account is Json

// Fails with a Conflict, a NoMinimum or an OvertimeProblem, each of which prints as a sentence.
pub fn rebuild(records: Records) -> Account {
  // So all that's claimed of `in_own_currency` holds of the account.
  claim if in_own_currency(records) returns plain {
    succeeds == can_meet_claim_in(records, plain.settlement)
      and if succeeds { result == Account { ..plain, converted: result.converted } }
  } else {
    fails
  }

  claim if succeeds { (result.converted is none) == (records.claim_in is none) }
  claim if succeeds and records.claim_in is some(wanted) and result.converted is some(converted) {
    rate_due(records.rates, wanted.currency, wanted.date) == converted.rate
      and are_rounded(converted.owed, result.settlement.owed, converted.rate.rate)
  }

  // Whatever the rounding, the family's figures add up, and none of them is a cent out.
  claim if succeeds and result.converted is some(converted) {
    adds_up(converted.owed)
      and are_within_a_cent(converted.owed, result.settlement.owed, converted.rate.rate)
  }

  var account = in_own_currency(records)
  if records.claim_in is some(wanted) {
    own = OwnCurrency(records.currency)
    account.converted = convert_claim(account.settlement.owed, wanted, own, records.rates)
  }

  account
}

spec fn can_meet_claim_in(records: Records, settlement: Settlement) -> Bool {
  wanted = records.claim_in else return true
  can_convert(settlement.owed, wanted, OwnCurrency(records.currency), records.rates)
}

// All of the account but `converted`.
fn in_own_currency(records: Records) -> Account {
  // Records are refused for a listed fault, and for nothing else.
  claim succeeds == are_sound(records)
  claim if succeeds { result.converted is none }

  claim if succeeds {
    is_settled(
      result.settlement, records.service.ending, records.payments, records.deductions,
      result.transfers,
    )
  }

  // Every cent that was sent is accounted for, so no transfer counts for more than was sent.
  claim if succeeds {
    every each in result.transfers { splits_exactly(each) }
  }

  // One receipt never counts twice toward a transfer.
  claim if succeeds {
    every each in result.transfers {
      has_each_receipt_once(each.entry, OwnCurrency(records.currency))
    }
  }

  // The entries that the account shows are those that are settled.
  claim if succeeds {
    result.service == records.service and result.payments == records.payments
  }

  claim if succeeds {
    are_judged(result.deductions, records.deductions, records.service.ending)
      and total_judged(result.deductions, true) + total_fees(result.transfers, true)
        == result.settlement.proper_deductions.units
      and total_judged(result.deductions, false)
          + total_fees(result.transfers, false)
          + result.transfers.sum(each => each.lost().units)
        == result.settlement.owed.improper_deductions.units
  }

  claim if succeeds {
    are_traced(result.transfers, records.transfers, OwnCurrency(records.currency), records.rates)
      and result.transfers.sum(each => each.received.units)
        == result.settlement.received_at_home.units
      and result.transfers.sum(each => each.missing.units)
        == result.settlement.owed.missing_transfers.units
  }

  // The earnings that are settled are those that the account shows.
  claim if succeeds {
    result.settlement.earned.units
      == result.termination.pay.units + result.months.sum(
        month => month.wages.units + month.overtime_pay.units + month.leave_pay.units
      )
  }

  claim if succeeds { show_each_day(result.periods, records) }

  // No day is shown beneath a minimum in the records for the rank that was served.
  claim if succeeds {
    every period in result.periods {
      every date: Date {
        if period.from <= date <= period.until {
          meets_minimums(period.basis.terms, date, rank_served(records, date), records.minimums)
        }
      }
    }
  }

  // Every version either governs a day or is pointed out.
  claim if succeeds {
    are_unused(
      result.unused_contracts,
      records.contracts,
      recent_versions_in(records),
      records.service,
    )
  }

  claim if succeeds { pay_each_day(result.months, records) }

  // Nor is any month paid beneath the minimums.
  claim if succeeds {
    every month in result.months { meets_minimum_pay(month, records) }
  }

  // The hours that are paid are the hours that were entered.
  claim if succeeds {
    result.months.sum(month => month.overtime_hours.units)
      == records.overtime.sum(entry => entry.hours.units)
  }

  // Termination pay is assessed on all of the versions that count, and meets the minimums when it's
  // due.
  claim if succeeds {
    result.termination
      == assess(records.service, recent_versions_in(records), records.minimums, result.periods)
  }

  claim if succeeds and is_due(records.service, recent_versions_in(records)) {
    pays_minimums(result.termination, records.service, records.minimums)
  }

  // No termination pay that a day's terms promised is lost unremarked.
  claim if succeeds { shows_lowering(result.termination, records) }

  own = OwnCurrency(records.currency)
  check_rank_changes(records.service)
  transfers = trace_each(records.transfers, own, records.rates)

  service = records.service
  recent = find_recent_versions(records.contracts, service.joined)
  days = days_served(service, recent, records.minimums)
  prove every date: Date {
    if service.joined <= date <= service.left {
      days[date.day_number() - service.joined.day_number()].date == date
    }
  }

  hours = hours_by_day(service, records.overtime)
  months = by_month(days, hours)
  proof months_follow_records(months, work_on(days, hours), records)
  runs = periods(days)
  termination = assess(service, recent, records.minimums, runs)
  proof lowering_follows_records(termination, runs, records)
  earned = months.sum(month => month.total()) + termination.pay
  ranks_served = runs.map(period => period.basis.rank)
  Account {
    seafarer: records.seafarer,
    currency: records.currency,
    service,
    unmatched_ranks: find_unmatched(ranks_served, records.contracts, records.minimums),
    periods: runs,
    unused_contracts: find_unused(records.contracts, recent, service),
    months,
    termination,
    payments: records.payments,
    deductions: judge_each(records.deductions, service.ending),
    transfers,
    settlement: settle(earned, service.ending, records.payments, records.deductions, transfers),
  }
}
