// What the employer says it has paid to the seafarer or may keep, and how much of that counts.
import time { Date }
import ./money { Amount, Money }
import ./service { Ending }
import ./spelling

// The law or the agreement that allows a deduction.
pub type Authority = Text
  where not spelling.says_nothing(it),
    "can't be blank, bare marks or a word for none. If nothing allows it, leave out the authority"

pub type PaymentKind = cash_advance | wages | leave_pay | termination_pay

// Money that's said to have been paid to the seafarer, who confirms it or doesn't.
pub data Payment { date: Date, kind: PaymentKind, amount: Amount, confirmed: Bool }

pub fn Payment.counted(self) -> Money {
  if @confirmed { @amount } else { 0 }
}

pub type Chargeable = if_authorized | only_after_misconduct | not_at_all

pub table DeductionKind | chargeable: Chargeable {
  tax                   | :if_authorized
  social_security       | :if_authorized
  union_dues            | :if_authorized
  purchases             | :if_authorized
  other                 | :if_authorized
  repatriation          | :only_after_misconduct
  recruitment_fee       | :not_at_all
  food                  | :not_at_all
  medical_care          | :not_at_all
  protective_equipment  | :not_at_all
}

pub data Deduction { date: Date, kind: DeductionKind, amount: Amount, authority: Authority? = none }

pub type Verdict = proper | no_authority | employers_cost

pub spec fn is_allowed(deduction: Deduction, ending: Ending) -> Bool {
  deduction.authority is not none
    and deduction.kind is not (:recruitment_fee | :food | :medical_care | :protective_equipment)
    and (deduction.kind is not :repatriation or ending is :misconduct)
}

pub fn Deduction.verdict(self, ending: Ending) -> Verdict {
  claim (result is :proper) == is_allowed(self, ending)

  judge(@kind.chargeable, @authority is not none, ending)
}

table judge(chargeable: Chargeable, has_authority: Bool, ending: Ending) -> Verdict {
  :if_authorized         | true  | _           => :proper
  :if_authorized         | false | _           => :no_authority
  :only_after_misconduct | true  | :misconduct => :proper
  :only_after_misconduct | false | :misconduct => :no_authority
  _                      | _     | _           => :employers_cost
}

pub data JudgedDeduction { entry: Deduction, verdict: Verdict }

pub spec fn are_judged(listed: [JudgedDeduction], deductions: [Deduction], ending: Ending) -> Bool {
  listed.map(each => each.entry) == deductions
    and every each in listed { (each.verdict is :proper) == is_allowed(each.entry, ending) }
}

// The cents of the deductions that are listed as proper, or of those that aren't.
pub spec fn total_judged(listed: [JudgedDeduction], is_proper: Bool) -> Int {
  listed.sum(each => if (each.verdict is :proper) == is_proper {
    each.entry.amount.units
  } else {
    0
  })
}

pub fn judge_each(deductions: [Deduction], ending: Ending) -> List<JudgedDeduction> {
  claim are_judged(result, deductions, ending)
  claim total_judged(result, true)
    == deductions.sum(each => if is_allowed(each, ending) { each.amount.units } else { 0 })
  claim total_judged(result, false)
    == deductions.sum(each => if is_allowed(each, ending) { 0 } else { each.amount.units })

  deductions.map(entry => JudgedDeduction { entry, verdict: entry.verdict(ending) })
}
