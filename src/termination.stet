// What's owed when the service ends before the contract does.
import time { Date }
import ./contracts { Contract, agreed_end }
import ./days { Minimum, basis_on }
import ./earnings { days_in_wage_month }
import ./money { Money }
import ./ranks { rank_on }
import ./service { Service }
import ./terms { best_of }

pub data Termination {
  agreed_end: Date?,
  // A later end that an earlier version had promised, and that the service didn't reach.
  shortened_from: Date?,
  days_paid: Int,
  pay: Money,
}

// A paper that's signed on the way off the ship, or afterward, can add to termination pay but can't
// take any away, either by its end date or by its terms.
pub fn assess(service: Service, contracts: [Contract], minimums: [Minimum]) -> Termination {
  signed_before_leaving = contracts.filter(each => each.signed < service.left)

  // A contract that's both signed and started after leaving is for another voyage.
  this_voyage = contracts.filter(each => min(each.signed, each.from) <= service.left)
  end = [agreed_end(signed_before_leaving), agreed_end(this_voyage)].filter_map(each => each).max()

  // What was promised includes the minimum for the rank that the earlier papers name.
  rank = rank_on(service.left, service.rank, service.rank_changes)
  promised = basis_on(service.left, rank, signed_before_leaving, minimums).terms
  best = best_of([promised, basis_on(service.left, rank, contracts, minimums).terms])

  is_early = end is some(date) and service.left < date
  days_paid = if is_early and service.ending.earns_termination_pay {
    best.termination_days
  } else {
    0
  }

  reached = max(service.left, end else service.left)
  Termination {
    agreed_end: end,
    shortened_from: this_voyage.map(each => each.until).filter(until => until > reached).max(),
    days_paid,
    pay: Money.units(best.monthly_wage.units * days_paid).div(days_in_wage_month, :half_up),
  }
}
