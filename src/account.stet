// A seafarer's wage account, and how it's rebuilt from the records.
import json { Json }
import time { Date }
import ./contracts { Contract }
import ./conversion {
  Converted, adds_up, are_rounded, are_within_a_cent, can_convert, convert_claim,
}
import ./credits { JudgedDeduction, Payment, are_judged, judge_each, total_judged }
import ./currencies { OwnCurrency }
import ./days { Period, by_period, cover_service, days_served, meets_minimums }
import ./earnings { Month, by_month, work_on }
import ./overtime { could_be_worked, hours_by_day }
import ./rates { rate_due }
import ./records { Records }
import ./rules {
  are_sound, lowering_follows_records, meets_minimum_pay, months_follow_records, pay_each_day,
  rank_served, recent_versions_in, show_each_day, shows_lowering,
}
import ./service { Service, check_rank_changes }
import ./settlement { Settlement, is_settled, settle }
import ./termination { Termination, assess, cents_due, is_due, pays_minimums }
import ./transfers {
  TracedTransfer, are_traced, has_each_receipt_once, splits_exactly, total_fees, trace_each,
}
import ./unmatched { Unmatched, find_unmatched }
import ./unused { UnusedContract, are_unused, find_unused }
import ./voyage { find_recent_versions }

// The claim, with all that a reader needs to check it.
pub data Account {
  seafarer: Text,
  currency: Text,
  service: Service,
  unmatched_ranks: Unmatched,
  periods: List<Period>,
  // `rebuild` always fills this in. The default is for accounts that were saved as JSON, or are
  // built in a caller's code, from before the list was added.
  unused_contracts: List<UnusedContract> = [],
  months: List<Month>,
  termination: Termination,
  payments: List<Payment>,
  deductions: List<JudgedDeduction>,
  transfers: List<TracedTransfer>,
  settlement: Settlement,
  converted: Converted? = none,  // It's there just if the records have a `claim_in`.
}

pub Account is Json

// Fails with a Conflict, a NoMinimum or an OvertimeProblem, each of which prints as a sentence.
pub fn rebuild(records: Records) -> Account {
  // So all that's claimed of `draw_up` holds of the account.
  claim if draw_up(records) returns plain {
    succeeds == can_meet_claim_in(records, plain.settlement)
      and if succeeds { result == Account { ..plain, converted: result.converted } }
  } else {
    fails
  }

  claim if succeeds { (result.converted is none) == (records.claim_in is none) }
  claim if succeeds and records.claim_in is some(wanted) and result.converted is some(converted) {
    rate_due(records.rates, wanted.currency, wanted.date) == converted.rate
      and are_rounded(converted.owed, result.settlement.owed, converted.rate.rate)
  }

  // Whatever the rounding, the family's figures add up, and none of them is a cent out.
  claim if succeeds and result.converted is some(converted) {
    adds_up(converted.owed)
      and are_within_a_cent(converted.owed, result.settlement.owed, converted.rate.rate)
  }

  var account = draw_up(records)
  if records.claim_in is some(wanted) {
    own = OwnCurrency(records.currency)
    account.converted = convert_claim(account.settlement.owed, wanted, own, records.rates)
  }

  account
}

// Works out what was earned, what counts against it and what's still owed. Of several faults, the
// order of these steps decides which is named.
fn draw_up(records: Records) -> Account {
  // Records are refused for a listed fault, and for nothing else.
  claim succeeds == are_sound(records)
  claim if succeeds {
    follows_records(result, records) and result.converted is none
  }

  // So all that's proved of `assess` holds of the account.
  claim if succeeds {
    result.termination
      == assess(records.service, recent_versions_in(records), records.minimums, result.periods)
  }

  service = records.service
  check_rank_changes(service)
  transfers = trace_each(records.transfers, OwnCurrency(records.currency), records.rates)

  recent = find_recent_versions(records.contracts, service.joined)
  (periods, months) = periods_and_months(records, recent)
  termination = assess(service, recent, records.minimums, periods)
  proof lowering_follows_records(termination, periods, records)
  earned = months.sum(month => month.total()) + termination.pay
  ranks_served = periods.map(period => period.basis.rank)
  Account {
    seafarer: records.seafarer,
    currency: records.currency,
    service,
    unmatched_ranks: find_unmatched(ranks_served, records.contracts, records.minimums),
    periods,
    unused_contracts: find_unused(records.contracts, recent, service),
    months,
    termination,
    payments: records.payments,
    deductions: judge_each(records.deductions, service.ending),
    transfers,
    settlement: settle(earned, service.ending, records.payments, records.deductions, transfers),
  }
}

// Returns the days of service twice over: grouped by their terms, and paid by the month.
fn periods_and_months(records: Records, recent: [Contract]) -> (List<Period>, List<Month>) {
  proved require recent == recent_versions_in(records)

  claim succeeds
    == (cover_service(records.minimums, records.service)
      and could_be_worked(records.service, records.overtime))
  claim if succeeds {
    show_terms(result.0, records) and pay_for_service(result.1, records)
  }

  service = records.service
  days = days_served(service, recent, records.minimums)
  prove every date: Date {
    if service.joined <= date <= service.left {
      days[date.day_number() - service.joined.day_number()].date == date
    }
  }

  hours = hours_by_day(service, records.overtime)
  months = by_month(days, hours)
  proof months_follow_records(months, work_on(days, hours), records)
  (by_period(days), months)
}

spec fn can_meet_claim_in(records: Records, settlement: Settlement) -> Bool {
  wanted = records.claim_in else return true
  can_convert(settlement.owed, wanted, OwnCurrency(records.currency), records.rates)
}

// All that's claimed of an account in its own currency, a subject at a time.
spec fn follows_records(account: Account, records: Records) -> Bool {
  show_terms(account.periods, records)
    and pay_for_service(account.months, records)
    and pays_termination(account, records)
    and lists_entries(account, records)
    and settles_what_it_shows(account, records)
}

// Each day is shown with its own terms, and none beneath a minimum for the rank that was served.
spec fn show_terms(periods: [Period], records: Records) -> Bool {
  show_each_day(periods, records) and every period in periods {
    every date: Date {
      if period.from <= date <= period.until {
        meets_minimums(period.basis.terms, date, rank_served(records, date), records.minimums)
      }
    }
  }
}

// Each day is paid for, no month is paid beneath the minimums, and the hours that are paid are the
// hours that were entered.
spec fn pay_for_service(months: [Month], records: Records) -> Bool {
  pay_each_day(months, records)
    and (every month in months { meets_minimum_pay(month, records) })
    and months.sum(month => month.overtime_hours.units)
      == records.overtime.sum(entry => entry.hours.units)
}

// Termination pay is what the recent versions call for, and meets the minimums when it's due.
// None that a day's terms promised is lost unremarked.
spec fn pays_termination(account: Account, records: Records) -> Bool {
  (service, termination) = (records.service, account.termination)
  recent = recent_versions_in(records)
  termination.pay.units == cents_due(service, recent, records.minimums)
    and shows_lowering(termination, records)
    and if is_due(service, recent) { pays_minimums(termination, service, records.minimums) }
}

// The account lists what was entered, with its finding on each entry. Every version either governs
// a day or is pointed out. Every cent that was sent is accounted for, so no transfer counts for
// more than was sent, and one receipt never counts twice toward a transfer.
spec fn lists_entries(account: Account, records: Records) -> Bool {
  own = OwnCurrency(records.currency)
  service = records.service
  account.service == service
    and are_unused(
      account.unused_contracts,
      records.contracts,
      recent_versions_in(records),
      service,
    )
    and account.payments == records.payments
    and are_judged(account.deductions, records.deductions, service.ending)
    and are_traced(account.transfers, records.transfers, own, records.rates)
    and every each in account.transfers {
      splits_exactly(each) and has_each_receipt_once(each.entry, own)
    }
}

// The earnings, deductions and transfers that the account shows add up to those that are settled.
spec fn settles_what_it_shows(account: Account, records: Records) -> Bool {
  (settlement, transfers) = (account.settlement, account.transfers)
  is_settled(settlement, records.service.ending, records.payments, records.deductions, transfers)
    and settlement.earned.units
      == account.termination.pay.units + account.months.sum(
        month => month.wages.units + month.overtime_pay.units + month.leave_pay.units
      )
    and settlement.proper_deductions.units
      == total_judged(account.deductions, true) + total_fees(transfers, true)
    and settlement.owed.improper_deductions.units
      == total_judged(account.deductions, false)
        + total_fees(transfers, false)
        + transfers.sum(each => each.lost().units)
    and settlement.received_at_home.units == transfers.sum(each => each.received.units)
    and settlement.owed.missing_transfers.units == transfers.sum(each => each.missing.units)
}
