// What's owed when the service ends before the contract does.
part proofs/termination

import time { Date }
import ./contracts {
  Contract, only_adds_from, only_adds_temporary, same_versions_govern,
  todays_papers_displace_only_older,
}
import ./days {
  Minimum, Period, applies, basis_on, meets_all, next_voyage_changes_no_term,
  temporary_versions_lower_no_term, terms_due,
}
import ./earnings { days_in_wage_month }
import ./money { Money, is_nearest }
import ./ranks { Rank, rank_on }
import ./service { Service }
import ./terms { Terms, best_of, meets }
import ./voyage {
  are_cut_short, are_recent, end_of, is_at_stake, late_papers_behind, only_adds_next,
  same_versions_are_cut_short, stays_cut_short, versions_bearing_on_end,
}

pub data Termination {
  agreed_end: Date?,
  // The names of the versions that the agreed end depends on, though signed after their own end.
  signed_late: List<Text> = [],
  // A later end that an earlier version had promised, and that the service didn't reach.
  shortened_from: Date?,
  days_paid: Int,
  pay: Money,
  lowered_from: LoweredFrom? = none,
}

// The most that any day's terms would have paid, if that's more, and the last day that had them.
pub data LoweredFrom { pay: Money, until: Date }

// The employer or the ship ended the service before this voyage's versions ran out.
pub spec fn is_due(service: Service, recent: [Contract]) -> Bool {
  service.ending is (:dismissed | :ship_sold | :ship_laid_up | :ship_lost | :abandoned)
    and are_cut_short(recent.filter(each => is_at_stake(each, service.left)), service.left)
}

// The best of the last day's terms, with and without the papers from that day on.
spec fn parting_terms(left: Date, rank: Rank, recent: [Contract], minimums: [Minimum]) -> Terms {
  before = terms_due(left, rank, recent.filter(each => each.signed < left), minimums)
  after = terms_due(left, rank, recent, minimums)
  Terms {
    ..after,
    monthly_wage: max(before.monthly_wage, after.monthly_wage),
    termination_days: max(before.termination_days, after.termination_days),
  }
}

// The cents of termination pay that the records call for.
pub spec fn cents_due(service: Service, recent: [Contract], minimums: [Minimum]) -> Int {
  opaque

  if not is_due(service, recent) { return 0 }
  rank = rank_on(service.left, service.rank, service.rank_changes)
  cents_by(parting_terms(service.left, rank, recent, minimums))
}

// It's at least what each minimum for the last day's rank would give, to the nearest cent.
pub spec fn pays_minimums(termination: Termination, service: Service, minimums: [Minimum]) -> Bool {
  every minimum in minimums {
    if applies(minimum, rank_on(service.left, service.rank, service.rank_changes), service.left) {
      floor = minimum.terms
      floor.termination_days <= termination.days_paid
        and floor.monthly_wage.units * floor.termination_days < 30 * termination.pay.units + 15
    }
  }
}

// A paper that's signed on the way off the ship, or afterward, can add to termination pay but can't
// take any away, either by its end date or by its terms.
pub fn assess(
  service: Service,
  recent: [Contract],
  minimums: [Minimum],
  periods: [Period],
) -> Termination {
  proved require are_recent(recent, service.joined)

  spec last_rank = rank_on(service.left, service.rank, service.rank_changes)

  claim fails == not (any minimum in minimums { applies(minimum, last_rank, service.left) })
  claim if succeeds and not is_due(service, recent) { result.days_paid == 0 and result.pay == 0 }

  // It goes by the last day's terms, with or without the papers from that day on.
  claim if succeeds and is_due(service, recent) {
    earlier = recent.filter(each => each.signed < service.left)
    before = terms_due(service.left, last_rank, earlier, minimums)
    after = terms_due(service.left, last_rank, recent, minimums)
    wage = max(before.monthly_wage.units, after.monthly_wage.units)
    result.days_paid == max(before.termination_days, after.termination_days)
      and is_nearest(result.pay.units, wage * result.days_paid, 30)
  }

  // So all that's proved of `cents_due` holds of the pay.
  claim if succeeds { result.pay.units == cents_due(service, recent, minimums) }
  claim if succeeds {
    is_payable(service, result.agreed_end) == is_due(service, recent)
  }

  claim if succeeds {
    if is_due(service, recent) {
      is_best_above(result.lowered_from, result.pay, periods)
    } else {
      result.lowered_from is none
    }
  }

  // No contract can sign away the minimum.
  claim if succeeds and is_due(service, recent) { pays_minimums(result, service, minimums) }

  signed_before_leaving = recent.filter(each => each.signed < service.left)
  bearing_on_end = versions_bearing_on_end(recent, service.left)
  end = end_of(bearing_on_end, service.left)

  // What was promised includes the minimum for the rank that the earlier papers name.
  rank = rank_on(service.left, service.rank, service.rank_changes)
  promised = basis_on(service.left, rank, signed_before_leaving, minimums).terms
  last = basis_on(service.left, rank, recent, minimums).terms
  best = best_of([promised, last])

  // Stating this apart from the amount keeps the proof quick.
  prove is_payable(service, end) == is_due(service, recent)
  prove best.termination_days == max(promised.termination_days, last.termination_days)
  prove best.monthly_wage.units == max(promised.monthly_wage.units, last.monthly_wage.units)
  prove every minimum in minimums {
    if applies(minimum, rank, service.left) {
      meets(best, minimum.terms)
        and minimum.terms.monthly_wage.units * minimum.terms.termination_days
          <= best.monthly_wage.units * best.termination_days
    }
  }

  days_paid = if is_payable(service, end) { best.termination_days } else { 0 }
  pay = wages_for(days_paid, best)

  reached = max(service.left, end else service.left)
  Termination {
    agreed_end: end,
    signed_late: late_papers_behind(end, bearing_on_end, service.left),
    shortened_from: bearing_on_end.map(each => each.until).filter(until => until > reached).max(),
    days_paid,
    pay,
    lowered_from: if is_payable(service, end) { find_lowering(pay, periods) } else { none },
  }
}

fn is_payable(service: Service, end: Date?) -> Bool {
  service.ending.earns_termination_pay and end is some(date) and service.left < date
}

fn wages_for(days: Int, terms: Terms) -> Money {
  claim if days == terms.termination_days { result.units == cents_by(terms) }

  Money.units(terms.monthly_wage.units * days).div(days_in_wage_month, :half_up)
}

// The cents of termination pay that the terms would give. Half a cent rounds up.
pub spec fn cents_by(terms: Terms) -> Int {
  opaque

  (terms.monthly_wage.units * terms.termination_days + 15) / 30
}

// It's the last of the periods that would give most, if that's more than `pay`.
pub spec fn is_best_above(lowered: LoweredFrom?, pay: Money, periods: [Period]) -> Bool {
  was = lowered else return every period in periods { cents_by(period.basis.terms) <= pay.units }
  pay < was.pay
    and (any period in periods {
      period.until == was.until and cents_by(period.basis.terms) == was.pay.units
    })
    and every period in periods {
      cents = cents_by(period.basis.terms)
      cents < was.pay.units or (cents == was.pay.units and period.until <= was.until)
    }
}

// Finds the period whose terms would have paid most, if that's more than `pay`.
fn find_lowering(pay: Money, periods: [Period]) -> LoweredFrom? {
  claim is_best_above(result, pay, periods)

  offers = periods.map(period => {
    terms = period.basis.terms
    LoweredFrom { pay: wages_for(terms.termination_days, terms), until: period.until }
  })

  best = try offers.max_by(offer => (offer.pay, offer.until))
  if best.pay > pay { best } else { none }
}
