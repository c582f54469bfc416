// What the employer says it has paid or may keep, and how much of that counts.
import time { Date }
import ./currencies { Currency }
import ./money { Amount, Money }
import ./rates { Rate }
import ./service { Ending }
import ./spelling

// Text that something depends on, so that a blank can't pass for it.
pub type Citation = Text where not spelling.is_blank(it), "can't be blank"

// The law or the agreement that allows a deduction.
pub type Authority = Text
  where not spelling.says_nothing(it),
    "can't be blank, bare marks or a word for none. If nothing allows it, leave out the authority"

// How a receipt was confirmed, such as by the family's bank statement.
pub type Evidence = Text
  where not spelling.says_nothing(it),
    "can't be blank, bare marks or a word for none. If nothing confirms it, leave out the receipt"

pub type PaymentKind = cash_advance | wages | leave_pay | termination_pay

// Money that's said to have been paid to the seafarer, who confirms it or doesn't.
pub data Payment { date: Date, kind: PaymentKind, amount: Amount, confirmed: Bool }

pub fn Payment.counted(self) -> Money {
  if @confirmed { @amount } else { 0 }
}

pub type Chargeable = if_authorized | only_after_misconduct | not_at_all

pub table DeductionKind | chargeable: Chargeable {
  tax                   | :if_authorized
  social_security       | :if_authorized
  union_dues            | :if_authorized
  purchases             | :if_authorized
  other                 | :if_authorized
  repatriation          | :only_after_misconduct
  recruitment_fee       | :not_at_all
  food                  | :not_at_all
  medical_care          | :not_at_all
  protective_equipment  | :not_at_all
}

pub data Deduction { date: Date, kind: DeductionKind, amount: Amount, authority: Authority? = none }

pub type Verdict = proper | no_authority | employers_cost

pub spec fn is_allowed(deduction: Deduction, ending: Ending) -> Bool {
  deduction.authority is not none
    and deduction.kind is not (:recruitment_fee | :food | :medical_care | :protective_equipment)
    and (deduction.kind is not :repatriation or ending is :misconduct)
}

pub fn Deduction.verdict(self, ending: Ending) -> Verdict {
  claim (result is :proper) == is_allowed(self, ending)

  judge(@kind.chargeable, @authority is not none, ending)
}

table judge(chargeable: Chargeable, has_authority: Bool, ending: Ending) -> Verdict {
  :if_authorized         | true  | _           => :proper
  :if_authorized         | false | _           => :no_authority
  :only_after_misconduct | true  | :misconduct => :proper
  :only_after_misconduct | false | :misconduct => :no_authority
  _                      | _     | _           => :employers_cost
}

// Money that's said to have been sent home. It may arrive in parts, or not at all.
pub data Transfer {
  reference: Citation,
  date: Date,
  amount: Amount,
  receipts: List<Receipt> = [],
  fee: Fee? = none,
}

// A charge that was taken out of a transfer's amount.
pub data Fee { amount: Amount, authority: Authority? = none }

// Its amount is in the account's currency, unless it names another.
pub data Receipt {
  date: Date,
  amount: Amount,
  evidence: Evidence,
  currency: Currency? = none,
  paid_rate: Rate? = none,  // The rate that the agent really used, for a foreign receipt.
}

// `own` is the key of the account's currency.
pub spec fn is_foreign(receipt: Receipt, own: Str) -> Bool {
  receipt.currency is some(currency) and currency.key != own
}

pub fn Receipt.foreign_currency(self, own: Str) -> read Currency? {
  claim result == if is_foreign(self, own) { @currency } else { none }

  if @currency is some(currency) and currency.key != own { currency } else { none }
}

// Nothing tells the two apart. A paid rate doesn't, since it's just the agent's word.
spec fn are_one_receipt(a: Receipt, b: Receipt, own: Str) -> Bool {
  a.date == b.date
    and a.amount == b.amount
    and (a.currency?.key else own) == (b.currency?.key else own)
    and spelling.key(a.evidence) == spelling.key(b.evidence)
}

pub spec fn has_each_receipt_once(transfer: Transfer, own: Str) -> Bool {
  every at, receipt in transfer.receipts {
    every before in 0..at { not are_one_receipt(transfer.receipts[before], receipt, own) }
  }
}

// The cents that a transfer has receipts for in the account's own currency.
pub spec fn receipted(transfer: Transfer, own: Str) -> Int {
  transfer.receipts.sum(receipt => if is_foreign(receipt, own) { 0 } else { receipt.amount.units })
}

pub fn Transfer.received_in(self, own: Str) -> Money {
  claim result.units == receipted(self, own)

  @receipts.sum(each => if each.foreign_currency(own) is none { Money(each.amount) } else { 0 })
}

pub spec fn fee_of(transfer: Transfer) -> Int {
  if transfer.fee is some(fee) { fee.amount.units } else { 0 }
}

pub spec fn net_of(transfer: Transfer) -> Int { transfer.amount.units - fee_of(transfer) }

pub fn Transfer.fee_amount(self) -> Money {
  if @fee is some(fee) { fee.amount } else { 0 }
}

// What should have reached home.
pub fn Transfer.net(self) -> Money { Money(@amount) - @fee_amount() }
