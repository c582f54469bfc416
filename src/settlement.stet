// The claim: what's still owed, and why.
import ./credits { Deduction, Payment, Transfer, is_allowed, receipted }
import ./money { Money }
import ./service { Ending }

pub data Settlement {
  earned: Money,
  proper_deductions: Money,
  paid_to_seafarer: Money,
  received_at_home: Money,
  owed: Claim,
}

// Underpayment is what was earned and that no confirmed payment, deduction or transfer accounts
// for. It's negative if those come to more than was earned, and then offsets the other two parts.
pub data Claim {
  underpayment: Money,
  improper_deductions: Money,
  missing_transfers: Money,
  total: Money,
}

// What a settlement has to say, in terms of the entries alone. Sums are in cents.
pub spec fn is_settled(
  settlement: Settlement,
  ending: Ending,
  payments: [Payment],
  deductions: [Deduction],
  transfers: [Transfer],
) -> Bool {
  paid = payments.sum(payment => if payment.confirmed { payment.amount.units } else { 0 })
  proper = deductions.sum(each => if is_allowed(each, ending) { each.amount.units } else { 0 })
  improper = deductions.sum(each => if is_allowed(each, ending) { 0 } else { each.amount.units })
  sent = transfers.sum(transfer => transfer.amount.units)
  received = transfers.sum(transfer => receipted(transfer))
  owed = settlement.owed
  settlement.paid_to_seafarer.units == paid
    and settlement.proper_deductions.units == proper
    and settlement.received_at_home.units == received
    and owed.improper_deductions.units == improper
    and owed.missing_transfers.units == sent - received
    and owed.total.units == settlement.earned.units - proper - paid - received
    and owed.total.units
      == owed.underpayment.units + owed.improper_deductions.units + owed.missing_transfers.units
}

pub fn settle(
  earned: Money,
  ending: Ending,
  payments: [Payment],
  deductions: [Deduction],
  transfers: [Transfer],
) -> Settlement {
  claim result.earned == earned and is_settled(result, ending, payments, deductions, transfers)

  paid = payments.sum(payment => payment.counted())
  deducted = deductions.sum(deduction => Money(deduction.amount))
  proper =
    deductions.sum(each => if each.verdict(ending) is :proper { Money(each.amount) } else { 0 })
  sent = transfers.sum(transfer => Money(transfer.amount))
  received = transfers.sum(transfer => transfer.received())
  Settlement {
    earned,
    proper_deductions: proper,
    paid_to_seafarer: paid,
    received_at_home: received,
    owed: Claim {
      underpayment: earned - paid - deducted - sent,
      improper_deductions: deducted - proper,
      missing_transfers: sent - received,
      total: earned - proper - paid - received,
    },
  }
}
