// The claim: what's still owed, and why.
import ./credits { Deduction, Payment, is_allowed }
import ./money { Money }
import ./service { Ending }
import ./transfers { TracedTransfer, splits_exactly, total_fees }

pub data Settlement {
  earned: Money,
  proper_deductions: Money,
  paid_to_seafarer: Money,
  received_at_home: Money,
  owed: Claim,
}

// Underpayment is what was earned and that no confirmed payment, deduction or transfer accounts
// for. It's negative if those come to more than was earned, and then offsets the other two parts.
pub data Claim {
  underpayment: Money,
  improper_deductions: Money,
  missing_transfers: Money,
  total: Money,
}

// What a settlement has to say, in terms of the entries and what became of each transfer. Sums are
// in cents.
pub spec fn is_settled(
  settlement: Settlement,
  ending: Ending,
  payments: [Payment],
  deductions: [Deduction],
  transfers: [TracedTransfer],
) -> Bool {
  paid = payments.sum(payment => if payment.confirmed { payment.amount.units } else { 0 })
  proper = deductions.sum(each => if is_allowed(each, ending) { each.amount.units } else { 0 })
    + total_fees(transfers, true)
  improper = deductions.sum(each => if is_allowed(each, ending) { 0 } else { each.amount.units })
    + total_fees(transfers, false)
    + transfers.sum(each => each.lost().units)
  received = transfers.sum(each => each.received.units)
  owed = settlement.owed
  settlement.paid_to_seafarer.units == paid
    and settlement.proper_deductions.units == proper
    and settlement.received_at_home.units == received
    and owed.improper_deductions.units == improper
    and owed.missing_transfers.units == transfers.sum(each => each.missing.units)
    and owed.underpayment.units
      == settlement.earned.units
        - paid
        - deductions.sum(each => each.amount.units)
        - transfers.sum(each => each.entry.amount.units)
    and owed.total.units == settlement.earned.units - proper - paid - received
    and owed.total.units
      == owed.underpayment.units + owed.improper_deductions.units + owed.missing_transfers.units
}

pub fn settle(
  earned: Money,
  ending: Ending,
  payments: [Payment],
  deductions: [Deduction],
  transfers: [TracedTransfer],
) -> Settlement {
  proved require every each in transfers { splits_exactly(each) }

  claim result.earned == earned and is_settled(result, ending, payments, deductions, transfers)

  paid = payments.sum(payment => payment.counted())
  deducted = deductions.sum(deduction => Money(deduction.amount))
  proper =
    deductions.sum(each => if each.verdict(ending) is :proper { Money(each.amount) } else { 0 })
  sent = transfers.sum(each => Money(each.entry.amount))
  proper_fees = transfers.sum(each => each.proper_fee())
  improper_fees = transfers.sum(each => each.improper_fee())
  lost = transfers.sum(each => each.lost())
  received = transfers.sum(each => each.received)
  Settlement {
    earned,
    proper_deductions: proper + proper_fees,
    paid_to_seafarer: paid,
    received_at_home: received,
    owed: Claim {
      underpayment: earned - paid - deducted - sent,
      improper_deductions: deducted - proper + improper_fees + lost,
      missing_transfers: transfers.sum(each => each.missing),
      total: earned - proper - proper_fees - paid - received,
    },
  }
}
