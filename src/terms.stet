// The terms of pay, which a contract and a minimum state in the same form.
import format
import json { Json }
import ./hundredths
import ./money { Amount }

pub type Days = Decimal(2)

pub Days is Json {
  fn put_to(self, edit out: json.Out, _: format.Levels) { hundredths.put(self, edit out) }

  fn get_from<I: format.Reader of json.In>(edit input: I, _: format.Levels) -> Days? {
    hundredths.get(edit input)
  }
}

pub type LeaveDays = Days where 0 <= it <= 31
pub type TerminationDays = Int where 0 <= it <= 3660

pub data Terms {
  monthly_wage: Amount,
  overtime_rate: Amount,              // for each hour
  leave_days: LeaveDays,              // earned in each month of service
  termination_days: TerminationDays,  // of wages, if the employer ends the contract early
}

pub spec fn meets(offer: Terms, floor: Terms) -> Bool {
  floor.monthly_wage <= offer.monthly_wage
    and floor.overtime_rate <= offer.overtime_rate
    and floor.leave_days <= offer.leave_days
    and floor.termination_days <= offer.termination_days
}

// The lowest terms that meet every offer.
pub spec fn lowest_meeting(offers: [Terms]) -> Terms {
  claim every offer in offers { meets(result, offer) }
  claim every other: Terms {
    if every offer in offers { meets(other, offer) } { meets(other, result) }
  }

  last = offers.last()
    else return Terms { monthly_wage: 0, overtime_rate: 0, leave_days: 0, termination_days: 0 }
  rest = lowest_meeting(offers[..offers.size - 1])
  Terms {
    monthly_wage: max(rest.monthly_wage, last.monthly_wage),
    overtime_rate: max(rest.overtime_rate, last.overtime_rate),
    leave_days: max(rest.leave_days, last.leave_days),
    termination_days: max(rest.termination_days, last.termination_days),
  }
}

// Takes each term from whichever offer is best for the seafarer, so that a higher wage can't be
// traded against a lower overtime rate or less leave.
pub fn best_of(offers: [Terms]) -> Terms {
  claim every offer in offers { meets(result, offer) }

  // No term is made up.
  claim result.monthly_wage == 0
    or any offer in offers { offer.monthly_wage == result.monthly_wage }
  claim result.overtime_rate == 0
    or any offer in offers { offer.overtime_rate == result.overtime_rate }
  claim result.leave_days == 0 or any offer in offers { offer.leave_days == result.leave_days }
  claim result.termination_days == 0
    or any offer in offers { offer.termination_days == result.termination_days }

  var best = Terms { monthly_wage: 0, overtime_rate: 0, leave_days: 0, termination_days: 0 }
  for offer in offers {
    best = Terms {
      monthly_wage: max(best.monthly_wage, offer.monthly_wage),
      overtime_rate: max(best.overtime_rate, offer.overtime_rate),
      leave_days: max(best.leave_days, offer.leave_days),
      termination_days: max(best.termination_days, offer.termination_days),
    }
  }

  best
}

pub fn Terms.is_at_least(self, floor: Terms) -> Bool {
  @monthly_wage >= floor.monthly_wage
    and @overtime_rate >= floor.overtime_rate
    and @leave_days >= floor.leave_days
    and @termination_days >= floor.termination_days
}
