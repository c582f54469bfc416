// What's owed when the service ends before the contract does.
part proofs/termination

import time { Date }
import ./contracts {
  Contract, agreed_end, has_same_versions, later_papers_keep_the_end, later_starts_keep_the_end,
  only_adds_from, only_adds_next, only_adds_temporary, same_versions_govern, same_versions_stand,
  stands, todays_papers_displace_only_older,
}
import ./days {
  Minimum, Period, applies, basis_on, meets_all, next_voyage_changes_no_term,
  temporary_versions_lower_no_term, terms_due,
}
import ./earnings { days_in_wage_month }
import ./money { Money, is_nearest }
import ./ranks { Rank, rank_on }
import ./service { Service }
import ./terms { Terms, best_of, meets }

// The most days after the last day or the agreed end that an extension can start.
const longest_gap = 14

pub data Termination {
  agreed_end: Date?,
  // The names of the versions that the agreed end depends on, though signed after their own end.
  signed_late: List<Text> = [],
  // A later end that an earlier version had promised, and that the service didn't reach.
  shortened_from: Date?,
  days_paid: Int,
  pay: Money,
  lowered_from: LoweredFrom? = none,
}

// The most that any day's terms would have paid, if that's more, and the last day that had them.
pub data LoweredFrom { pay: Money, until: Date }

spec fn run_past(contracts: [Contract], date: Date) -> Bool {
  opaque

  any version in contracts { stands(version, contracts) and date < version.until }
}

// The versions run past the last day if one that stands does, either among those signed before that
// day or among them all. So they do if one that covers that day and the next was signed after its
// own end.
spec fn are_cut_short(versions: [Contract], left: Date) -> Bool {
  opaque

  run_past(versions.filter(each => each.signed < left), left)
    or run_past(versions, left)
    or any version in versions { version.from <= left < version.until < version.signed }
}

spec fn starts_soon(start: Date, left: Date) -> Bool {
  start.day_number() <= left.day_number() + 14
}

// A version that starts more than 14 days after leaving can only be this voyage's if the others run
// past the last day already. So it may move the agreed end, but never decides what's paid.
spec fn is_at_stake(version: Contract, left: Date) -> Bool {
  not version.temporary
    and min(version.signed, version.from) <= left
    and starts_soon(version.from, left)
}

// The employer or the ship ended the service before this voyage's versions ran out.
pub spec fn is_due(service: Service, contracts: [Contract]) -> Bool {
  service.ending is (:dismissed | :ship_sold | :ship_laid_up | :ship_lost | :abandoned)
    and are_cut_short(contracts.filter(each => is_at_stake(each, service.left)), service.left)
}

// It's at least what each minimum for the last day's rank would give, to the nearest cent.
pub spec fn pays_minimums(termination: Termination, service: Service, minimums: [Minimum]) -> Bool {
  every minimum in minimums {
    if applies(minimum, rank_on(service.left, service.rank, service.rank_changes), service.left) {
      floor = minimum.terms
      floor.termination_days <= termination.days_paid
        and floor.monthly_wage.units * floor.termination_days < 30 * termination.pay.units + 15
    }
  }
}

// A paper that's signed on the way off the ship, or afterward, can add to termination pay but can't
// take any away, either by its end date or by its terms.
pub fn assess(service: Service, contracts: [Contract], minimums: [Minimum]) -> Termination {
  spec last_rank = rank_on(service.left, service.rank, service.rank_changes)

  claim fails == not (any minimum in minimums { applies(minimum, last_rank, service.left) })
  claim if succeeds and not is_due(service, contracts) { result.days_paid == 0 and result.pay == 0 }

  // It goes by the last day's terms, with or without the papers from that day on.
  claim if succeeds and is_due(service, contracts) {
    earlier = contracts.filter(each => each.signed < service.left)
    before = terms_due(service.left, last_rank, earlier, minimums)
    after = terms_due(service.left, last_rank, contracts, minimums)
    wage = max(before.monthly_wage.units, after.monthly_wage.units)
    result.days_paid == max(before.termination_days, after.termination_days)
      and is_nearest(result.pay.units, wage * result.days_paid, 30)
  }

  claim if succeeds {
    result.lowered_from is none
      and is_payable(service, result.agreed_end) == is_due(service, contracts)
  }

  // No contract can sign away the minimum.
  claim if succeeds and is_due(service, contracts) { pays_minimums(result, service, minimums) }

  signed_before_leaving = contracts.filter(each => each.signed < service.left)
  this_voyage = of_this_voyage(contracts, service.left)
  end = end_of(this_voyage, service.left)

  // What was promised includes the minimum for the rank that the earlier papers name.
  rank = rank_on(service.left, service.rank, service.rank_changes)
  promised = basis_on(service.left, rank, signed_before_leaving, minimums).terms
  last = basis_on(service.left, rank, contracts, minimums).terms
  best = best_of([promised, last])

  // Stating this apart from the amount keeps the proof quick.
  prove is_payable(service, end) == is_due(service, contracts)
  prove best.termination_days == max(promised.termination_days, last.termination_days)
  prove best.monthly_wage.units == max(promised.monthly_wage.units, last.monthly_wage.units)
  prove every minimum in minimums {
    if applies(minimum, rank, service.left) {
      meets(best, minimum.terms)
        and minimum.terms.monthly_wage.units * minimum.terms.termination_days
          <= best.monthly_wage.units * best.termination_days
    }
  }

  days_paid = if is_payable(service, end) { best.termination_days } else { 0 }

  reached = max(service.left, end else service.left)
  Termination {
    agreed_end: end,
    signed_late: late_papers_behind(end, this_voyage, service.left),
    shortened_from: this_voyage.map(each => each.until).filter(until => until > reached).max(),
    days_paid,
    pay: wages_for(days_paid, best),
  }
}

fn is_payable(service: Service, end: Date?) -> Bool {
  service.ending.earns_termination_pay and end is some(date) and service.left < date
}

fn wages_for(days: Int, terms: Terms) -> Money {
  claim if days == terms.termination_days { result.units == cents_by(terms) }

  Money.units(terms.monthly_wage.units * days).div(days_in_wage_month, :half_up)
}

// The cents of termination pay that the terms would give. Half a cent rounds up.
pub spec fn cents_by(terms: Terms) -> Int {
  opaque

  (terms.monthly_wage.units * terms.termination_days + 15) / 30
}

// It's the last of the periods that would give most, if that's more than `pay`.
pub spec fn is_best_above(lowered: LoweredFrom?, pay: Money, periods: [Period]) -> Bool {
  was = lowered else return every period in periods { cents_by(period.basis.terms) <= pay.units }
  pay < was.pay
    and (any period in periods {
      period.until == was.until and cents_by(period.basis.terms) == was.pay.units
    })
    and every period in periods {
      cents = cents_by(period.basis.terms)
      cents < was.pay.units or (cents == was.pay.units and period.until <= was.until)
    }
}

// Finds the period whose terms would have paid most, if that's more than was assessed.
pub fn find_lowering(assessed: Termination, service: Service, periods: [Period]) -> LoweredFrom? {
  claim if is_payable(service, assessed.agreed_end) {
    is_best_above(result, assessed.pay, periods)
  } else {
    result is none
  }

  if not is_payable(service, assessed.agreed_end) { return none }
  offers = periods.map(period => {
    terms = period.basis.terms
    LoweredFrom { pay: wages_for(terms.termination_days, terms), until: period.until }
  })

  best = try offers.max_by(offer => (offer.pay, offer.until))
  if best.pay > assessed.pay { best } else { none }
}

// Returns the versions that bear on this voyage's end. One that's both signed and started after
// leaving is for another voyage. So is the first to start after a gap, and all that start after it.
fn of_this_voyage(contracts: [Contract], left: Date) -> List<Contract> {
  spec at_stake = contracts.filter(each => is_at_stake(each, left))

  claim are_cut_short(result, left) == are_cut_short(at_stake, left)

  versions = contracts.filter(each => not each.temporary and min(each.signed, each.from) <= left)
  after_gaps = versions.filter(each => follows_gap(each.from, versions, left))
  next_voyage = after_gaps.map(each => each.from).min()
  kept = versions.filter(each => not (next_voyage is some(start) and start <= each.from))
  proof far_versions_decide_nothing(left, at_stake, versions, kept)
  kept
}

fn follows_gap(start: Date, versions: [Contract], left: Date) -> Bool {
  claim if result { not starts_soon(start, left) }
  claim result
    or starts_soon(start, left)
    or are_cut_short(versions.filter(each => each.from < start), left)

  is_long_after(start, left)
    and is_long_after(start, end_of(versions.filter(each => each.from < start), left) else left)
}

fn is_long_after(start: Date, end: Date) -> Bool {
  start.day_number() - end.day_number() > longest_gap
}

// Returns the agreed end of some of this voyage's versions.
fn end_of(versions: [Contract], left: Date) -> Date? {
  claim every date: Date {
    (result is some(end) and date < end)
      == (run_past(versions.filter(each => each.signed < left), date)
        or run_past(versions, date)
        or any version in versions {
          version.from <= left <= version.until < version.signed and date < version.until
        })
  }

  claim (result is some(end) and left < end) == are_cut_short(versions, left)

  late_end = versions.filter(each => is_late_cover(each, left)).map(each => each.until).max()
  [agreed_end(versions.filter(each => each.signed < left)), agreed_end(versions), late_end]
    .filter_map(each => each)
    .max()
}

// The version covers the last day, and was signed after its own end, perhaps by a slip in the year.
fn is_late_cover(version: Contract, left: Date) -> Bool {
  version.from <= left <= version.until < version.signed
}

// Names the last to end of those versions, if the agreed end would be another without them.
fn late_papers_behind(end: Date?, versions: [Contract], left: Date) -> List<Text> {
  late = versions.filter(each => is_late_cover(each, left))
  last = late.map(each => each.until).max() else return []

  // Without them, an extension that follows one may be for another voyage.
  others = of_this_voyage(versions.filter(each => not is_late_cover(each, left)), left)
  if end_of(others, left) == end { return [] }
  late.filter(each => each.until == last).map(each => each.name)
}

// Papers that are signed on the last day or afterward never lower termination pay, even what other
// such papers have added.
pub proof fn parting_papers_lower_nothing(
  service: Service,
  earlier: [Contract],
  all: [Contract],
  minimums: [Minimum],
) {
  require only_adds_from(service.left, earlier, all)
  require any minimum in minimums {
    applies(minimum, rank_on(service.left, service.rank, service.rank_changes), service.left)
  }

  claim assess(service, earlier, minimums).pay <= assess(service, all, minimums).pay

  spec rank = rank_on(service.left, service.rank, service.rank_changes)
  stays_due(service, earlier, all)
  parting_terms_only_rise(service.left, rank, earlier, all, minimums)
  better_terms_pay_more(service, earlier, all, minimums)
}

// Nor do temporary versions, which have no bearing on whether it's due.
pub proof fn temporary_versions_lower_no_pay(
  service: Service,
  earlier: [Contract],
  all: [Contract],
  minimums: [Minimum],
) {
  require only_adds_temporary(earlier, all)
  require any minimum in minimums {
    applies(minimum, rank_on(service.left, service.rank, service.rank_changes), service.left)
  }

  claim is_due(service, earlier) == is_due(service, all)
  claim assess(service, earlier, minimums).pay <= assess(service, all, minimums).pay

  spec left = service.left
  spec rank = rank_on(left, service.rank, service.rank_changes)
  same_versions_are_cut_short(
    left,
    earlier.filter(each => is_at_stake(each, left)),
    all.filter(each => is_at_stake(each, left)),
  )
  temporary_versions_lower_no_term(earlier, all, left, rank, minimums)
  temporary_versions_lower_no_term(
    earlier.filter(each => each.signed < left),
    all.filter(each => each.signed < left),
    left,
    rank,
    minimums,
  )

  // It's due just as before, on terms that are no worse.
  better_terms_pay_more(service, earlier, all, minimums)
}

// The next voyage's versions neither raise termination pay nor lower it.
pub proof fn next_voyage_changes_no_pay(
  service: Service,
  earlier: [Contract],
  all: [Contract],
  minimums: [Minimum],
) {
  require only_adds_next(service.left, earlier, all)
  require any minimum in minimums {
    applies(minimum, rank_on(service.left, service.rank, service.rank_changes), service.left)
  }

  claim is_due(service, earlier) == is_due(service, all)
  claim assess(service, earlier, minimums).pay == assess(service, all, minimums).pay

  spec left = service.left
  spec rank = rank_on(left, service.rank, service.rank_changes)
  same_versions_are_cut_short(
    left,
    earlier.filter(each => is_at_stake(each, left)),
    all.filter(each => is_at_stake(each, left)),
  )
  next_voyage_changes_no_term(left, earlier, all, left, rank, minimums)
  next_voyage_changes_no_term(
    left,
    earlier.filter(each => each.signed < left),
    all.filter(each => each.signed < left),
    left,
    rank,
    minimums,
  )
  better_terms_pay_more(service, earlier, all, minimums)
  better_terms_pay_more(service, all, earlier, minimums)
}
