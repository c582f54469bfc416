// The claim: what's still owed, and why.
import ./credits { Deduction, Payment, Transfer }
import ./money { Money }
import ./service { Ending }

pub data Settlement {
  earned: Money,
  proper_deductions: Money,
  paid_to_seafarer: Money,
  received_at_home: Money,
  owed: Claim,
}

// Underpayment is what was earned and that no confirmed payment, deduction or transfer accounts
// for. It's negative if those come to more than was earned, and then offsets the other two parts.
pub data Claim {
  underpayment: Money,
  improper_deductions: Money,
  missing_transfers: Money,
  total: Money,
}

pub fn settle(
  earned: Money,
  ending: Ending,
  payments: [Payment],
  deductions: [Deduction],
  transfers: [Transfer],
) -> Settlement {
  paid = payments.sum(payment => payment.counted())
  deducted = deductions.sum(deduction => Money(deduction.amount))
  proper =
    deductions.sum(each => if each.verdict(ending) is :proper { Money(each.amount) } else { 0 })
  sent = transfers.sum(transfer => Money(transfer.amount))
  received = transfers.sum(transfer => transfer.received())
  Settlement {
    earned,
    proper_deductions: proper,
    paid_to_seafarer: paid,
    received_at_home: received,
    owed: Claim {
      underpayment: earned - paid - deducted - sent,
      improper_deductions: deducted - proper,
      missing_transfers: sent - received,
      total: earned - proper - paid - received,
    },
  }
}
