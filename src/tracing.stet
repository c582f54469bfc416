// What became of each sum that was sent home.
import ./credits { Transfer, fee_of, net_of, receipted }
import ./money { Money }

pub data TracedTransfer {
  entry: Transfer,
  received: Money,
  missing: Money,
  fee_verdict: FeeVerdict? = none,  // It's there just if the entry has a fee.
}

pub type FeeVerdict = proper | no_authority | nothing_received

pub fn TracedTransfer.proper_fee(self) -> Money {
  if @fee_verdict is some(:proper) { @entry.fee_amount() } else { 0 }
}

pub fn TracedTransfer.improper_fee(self) -> Money { @entry.fee_amount() - @proper_fee() }

// The sum that was sent splits exactly into its parts, and none of them is negative.
pub spec fn splits_exactly(traced: TracedTransfer) -> Bool {
  fee = fee_of(traced.entry)
  traced.entry.amount.units == fee + traced.received.units + traced.missing.units
    and fee >= 0
    and traced.received >= 0
    and traced.missing >= 0
}

pub spec fn is_traced(traced: TracedTransfer) -> Bool {
  transfer = traced.entry
  has_authority = transfer.fee is some(fee) and fee.authority is not none
  traced.received.units == receipted(transfer)
    and traced.missing.units == net_of(transfer) - traced.received.units
    and (traced.fee_verdict is none) == (transfer.fee is none)
    and (traced.fee_verdict is some(:proper)) == (has_authority and traced.received > 0)
}

pub spec fn are_traced(listed: [TracedTransfer], transfers: [Transfer]) -> Bool {
  listed.map(each => each.entry) == transfers and every each in listed { is_traced(each) }
}

pub fn trace_each(transfers: [Transfer]) -> List<TracedTransfer> {
  claim are_traced(result, transfers)

  transfers.map(transfer => trace_one(transfer))
}

fn trace_one(transfer: Transfer) -> TracedTransfer {
  claim result.entry == transfer and is_traced(result)

  received = transfer.received()
  TracedTransfer {
    entry: transfer,
    received,
    missing: transfer.net() - received,
    fee_verdict: transfer.fee.map(fee => judge_fee(fee.authority is not none, received > 0)),
  }
}

table judge_fee(has_authority: Bool, is_any_received: Bool) -> FeeVerdict {
  true  | true  => :proper
  true  | false => :nothing_received
  false | _     => :no_authority
}
