// Why sums over what was traced are the sums that the entries call for.
part of transfers

proof fn valued_receipts_add_up(
  valued: [ValuedReceipt],
  receipts: [Receipt],
  own: OwnCurrency,
  rates: [PublishedRate],
) {
  require valued.size == receipts.size
  require every at, each in valued { each.entry == receipts[at] and is_valued(each, own, rates) }
  decreases valued.size

  claim valued.sum(each => each.value.units) == receipts.sum(each => value_of(each, own, rates))
  claim valued.sum(each => each.loss.units) == receipts.sum(each => loss_of(each, own, rates))

  if valued.size > 0 {
    valued_receipts_add_up(valued[..valued.size - 1], receipts[..valued.size - 1], own, rates)
  }
}

proof fn same_credits_add_up(before: [TracedTransfer], after: [TracedTransfer]) {
  require before.size == after.size
  require every at, each in before {
    each.received == after[at].received
      and each.entry.fee == after[at].entry.fee
      and (each.fee_verdict is some(:proper)) == (after[at].fee_verdict is some(:proper))
  }

  decreases before.size

  claim before.sum(each => each.received.units) == after.sum(each => each.received.units)
  claim total_fees(before, true) == total_fees(after, true)

  if before.size > 0 {
    same_credits_add_up(before[..before.size - 1], after[..before.size - 1])
  }
}

pub proof fn paid_rates_change_no_credit(
  one: [Transfer],
  other: [Transfer],
  own: OwnCurrency,
  rates: [PublishedRate],
  before: [TracedTransfer],
  after: [TracedTransfer],
) {
  require differ_in_paid_rates(one, other)
  require are_traced(before, one, own, rates), are_traced(after, other, own, rates)

  claim before.sum(each => each.received.units) == after.sum(each => each.received.units)
  claim total_fees(before, true) == total_fees(after, true)

  prove every at in 0..one.size {
    worth_of(one[at], own, rates) == worth_of(other[at], own, rates)
  }

  same_credits_add_up(before, after)
}

pub proof fn same_sum_sent(listed: [TracedTransfer], transfers: [Transfer]) {
  require listed.map(each => each.entry) == transfers

  claim listed.sum(each => each.entry.amount.units) == transfers.sum(each => each.amount.units)
}
