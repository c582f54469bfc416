// What's owed when the service ends before the contract does.
import time { Date }
import ./contracts { Contract, agreed_end, governing }
import ./earnings { days_in_wage_month }
import ./money { Money }
import ./service { Service }
import ./terms { Terms, best_of }

pub data Termination {
  agreed_end: Date?,
  // A later end that an earlier version had promised, and that the service didn't reach.
  shortened_from: Date?,
  days_paid: Int,
  pay: Money,
}

// A paper that's signed on the way off the ship, or afterward, can add to termination pay but can't
// take any away, either by its end date or by its terms.
pub fn assess(service: Service, contracts: [Contract], last_day_terms: Terms) -> Termination {
  signed_before_leaving = contracts.filter(each => each.signed < service.left)

  // A contract that's both signed and started after leaving is for another voyage.
  this_voyage = contracts.filter(each => min(each.signed, each.from) <= service.left)
  end = [agreed_end(signed_before_leaving), agreed_end(this_voyage)].filter_map(each => each).max()
  promised = governing(signed_before_leaving, service.left).map(each => each.terms)
  best = best_of([last_day_terms, best_of(promised)])

  is_early = end is some(date) and service.left < date
  days_paid = if is_early and service.ending.earns_termination_pay {
    best.termination_days
  } else {
    0
  }

  reached = max(service.left, end else service.left)
  Termination {
    agreed_end: end,
    shortened_from: this_voyage.map(each => each.until).filter(until => until > reached).max(),
    days_paid,
    pay: Money.units(best.monthly_wage.units * days_paid).div(days_in_wage_month, :half_up),
  }
}
