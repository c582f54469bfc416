// Money sent home: what's entered, what's refused, and what became of each sum.
part proofs/transfers

import time { Date }
import ./conflict { Conflict }
import ./credits { Authority }
import ./currencies { Currency, OwnCurrency }
import ./exchange_limits { margin_percent }
import ./money { Amount, Money }
import ./rates {
  PublishedRate, Rate, RateIndex, cents_at, convert, index_rates, rate_due, rates_agree,
}
import ./spelling

// A transfer's reference, which tells it from the others.
pub type Citation = Text where not spelling.is_blank(it), "can't be blank"

// How a receipt was confirmed, such as by the family's bank statement.
pub type Evidence = Text
  where not spelling.says_nothing(it),
    "can't be blank, bare marks or a word for none. If nothing confirms it, leave out the receipt"

// Money that's said to have been sent home. It may arrive in parts, or not at all.
pub data Transfer {
  reference: Citation,
  date: Date,
  amount: Amount,
  receipts: List<Receipt> = [],
  fee: Fee? = none,
}

// A charge that was taken out of a transfer's amount.
pub data Fee { amount: Amount, authority: Authority? = none }

// Its amount is in the account's currency, unless it names another.
pub data Receipt {
  date: Date,
  amount: Amount,
  evidence: Evidence,
  currency: Currency? = none,
  paid_rate: Rate? = none,  // The rate that the agent really used, for a foreign receipt.
}

spec fn is_foreign(receipt: Receipt, own: OwnCurrency) -> Bool {
  receipt.currency is some(currency) and currency.key != own.key
}

fn Receipt.foreign_currency(self, own: OwnCurrency) -> read Currency? {
  claim result == if is_foreign(self, own) { @currency } else { none }

  if @currency is some(currency) and currency.key != own.key { currency } else { none }
}

// Nothing tells the two apart. A paid rate doesn't, since it's just the agent's word.
spec fn are_one_receipt(a: Receipt, b: Receipt, own: OwnCurrency) -> Bool {
  a.date == b.date
    and a.amount == b.amount
    and (a.currency?.key else own.key) == (b.currency?.key else own.key)
    and spelling.key(a.evidence) == spelling.key(b.evidence)
}

pub spec fn has_each_receipt_once(transfer: Transfer, own: OwnCurrency) -> Bool {
  every at, receipt in transfer.receipts {
    every before in 0..at { not are_one_receipt(transfer.receipts[before], receipt, own) }
  }
}

// What the receipts that aren't foreign add up to.
spec fn cents_in_own_currency(transfer: Transfer, own: OwnCurrency) -> Int {
  transfer.receipts.sum(receipt => if is_foreign(receipt, own) { 0 } else { receipt.amount.units })
}

fn Transfer.total_in_own_currency(self, own: OwnCurrency) -> Money {
  claim result.units == cents_in_own_currency(self, own)

  @receipts.sum(each => if each.foreign_currency(own) is none { Money(each.amount) } else { 0 })
}

spec fn fee_of(transfer: Transfer) -> Int {
  if transfer.fee is some(fee) { fee.amount.units } else { 0 }
}

spec fn net_of(transfer: Transfer) -> Int { transfer.amount.units - fee_of(transfer) }

pub fn Transfer.fee_amount(self) -> Money {
  if @fee is some(fee) { fee.amount } else { 0 }
}

// What should have reached home.
pub fn Transfer.net(self) -> Money { Money(@amount) - @fee_amount() }

pub data TracedTransfer {
  entry: Transfer,
  received: Money,
  missing: Money,
  fee_verdict: FeeVerdict? = none,  // It's there just if the entry has a fee.
  exchange: Exchange? = none,       // It's there just if the entry has a foreign receipt.
}

// All of a transfer's receipts, what they're worth together in the account's currency, and how much
// of their losses is claimed.
pub data Exchange { receipts: List<ValuedReceipt>, worth: Money, loss: Money }

// It has a rate just if it's foreign.
pub data ValuedReceipt { entry: Receipt, rate: PublishedRate?, value: Money, loss: Money }

pub type FeeVerdict = proper | no_authority | nothing_received

pub fn TracedTransfer.proper_fee(self) -> Money {
  if @fee_verdict is some(:proper) { @entry.fee_amount() } else { 0 }
}

pub fn TracedTransfer.improper_fee(self) -> Money { @entry.fee_amount() - @proper_fee() }

pub fn TracedTransfer.lost(self) -> Money { @exchange?.loss else 0 }

// The cents of the fees that are listed as proper, or of those that aren't.
pub spec fn total_fees(transfers: [TracedTransfer], is_proper: Bool) -> Int {
  transfers.sum(each => if (each.fee_verdict is some(:proper)) == is_proper {
    fee_of(each.entry)
  } else {
    0
  })
}

// The sum that was sent splits exactly into its parts, and none of them is negative.
pub spec fn splits_exactly(traced: TracedTransfer) -> Bool {
  fee = fee_of(traced.entry)
  traced.entry.amount.units
      == fee + traced.received.units + traced.lost().units + traced.missing.units
    and fee >= 0
    and traced.received >= 0
    and traced.lost() >= 0
    and traced.missing >= 0
}

// Here and below, sums are in cents.
spec fn rate_for(receipt: Receipt, own: OwnCurrency, rates: [PublishedRate]) -> PublishedRate? {
  if is_foreign(receipt, own) { rate_due(rates, try receipt.currency, receipt.date) } else { none }
}

spec fn value_of(receipt: Receipt, own: OwnCurrency, rates: [PublishedRate]) -> Int {
  published = rate_for(receipt, own, rates) else return receipt.amount.units
  cents_at(receipt.amount, published.rate)
}

spec fn loss_of(receipt: Receipt, own: OwnCurrency, rates: [PublishedRate]) -> Int {
  paid_rate = receipt.paid_rate else return 0
  if not is_foreign(receipt, own) { return 0 }
  max(cents_at(receipt.amount, paid_rate) - value_of(receipt, own, rates), 0)
}

spec fn worth_of(transfer: Transfer, own: OwnCurrency, rates: [PublishedRate]) -> Int {
  transfer.receipts.sum(receipt => value_of(receipt, own, rates))
}

// Each transfer has its own reference, no fee or receipts that are too large, and no receipt that's
// repeated or too early, or that has a paid rate and isn't foreign.
pub spec fn transfers_agree(transfers: [Transfer], own: OwnCurrency) -> Bool {
  every at, transfer in transfers {
    net_of(transfer) >= 0
      and has_each_receipt_once(transfer, own)
      and cents_in_own_currency(transfer, own) <= net_of(transfer)
      and (every receipt in transfer.receipts { transfer.date <= receipt.date })
      and (every receipt in transfer.receipts {
        receipt.paid_rate is none or is_foreign(receipt, own)
      })
      and every before in 0..at {
        spelling.key(transfers[before].reference) != spelling.key(transfer.reference)
      }
  }
}

// Each foreign receipt has a rate, and together the receipts aren't over 5% above the net.
pub spec fn can_be_traced(transfer: Transfer, own: OwnCurrency, rates: [PublishedRate]) -> Bool {
  100 * worth_of(transfer, own, rates) <= 105 * net_of(transfer)
    and every receipt in transfer.receipts {
      if is_foreign(receipt, own) { rate_for(receipt, own, rates) is not none }
    }
}

spec fn is_valued(valued: ValuedReceipt, own: OwnCurrency, rates: [PublishedRate]) -> Bool {
  valued.rate == rate_for(valued.entry, own, rates)
    and valued.value.units == value_of(valued.entry, own, rates)
    and valued.loss.units == loss_of(valued.entry, own, rates)
}

spec fn shows_exchange(traced: TracedTransfer, own: OwnCurrency, rates: [PublishedRate]) -> Bool {
  receipts = traced.entry.receipts
  has_foreign = receipts.any(receipt => is_foreign(receipt, own))
  exchange = traced.exchange else return not has_foreign
  has_foreign
    and exchange.receipts.map(each => each.entry) == receipts
    and exchange.worth.units == worth_of(traced.entry, own, rates)
    and every each in exchange.receipts { is_valued(each, own, rates) }
}

spec fn is_traced(traced: TracedTransfer, own: OwnCurrency, rates: [PublishedRate]) -> Bool {
  transfer = traced.entry
  has_authority = transfer.fee is some(fee) and fee.authority is not none
  losses = transfer.receipts.sum(receipt => loss_of(receipt, own, rates))
  traced.received.units == min(worth_of(transfer, own, rates), net_of(transfer))
    and traced.lost().units == min(losses, net_of(transfer) - traced.received.units)
    and traced.missing.units == net_of(transfer) - traced.received.units - traced.lost().units
    and (traced.fee_verdict is none) == (transfer.fee is none)
    and (traced.fee_verdict is some(:proper)) == (has_authority and traced.received > 0)
    and shows_exchange(traced, own, rates)
}

pub spec fn are_traced(
  listed: [TracedTransfer],
  transfers: [Transfer],
  own: OwnCurrency,
  rates: [PublishedRate],
) -> Bool {
  listed.map(each => each.entry) == transfers
    and every each in listed { is_traced(each, own, rates) }
}

pub fn trace_each(
  transfers: [Transfer],
  own: OwnCurrency,
  rates: [PublishedRate],
) -> List<TracedTransfer> {
  claim succeeds
    == (transfers_agree(transfers, own)
      and rates_agree(own, rates)
      and every transfer in transfers { can_be_traced(transfer, own, rates) })
  claim if succeeds { are_traced(result, transfers, own, rates) }
  claim if succeeds {
    every each in result { splits_exactly(each) }
  }

  check_transfers(transfers, own)
  index = index_rates(own, rates)
  transfers.map(transfer => trace_one(transfer, own, index))
}

// A transfer or a receipt that's entered twice, or a foreign receipt whose currency was left out,
// would pass for wages that were paid.
fn check_transfers(transfers: [Transfer], own: OwnCurrency) {
  claim succeeds == transfers_agree(transfers, own)

  var seen = Set<Text>()
  for transfer in transfers {
    reference = transfer.reference
    if not seen.add(spelling.key(reference)) { fail Conflict.repeated_transfer(reference) }
    check_repeated_receipts(transfer, own)
    if transfer.net() < 0 { fail Conflict.fee_above_amount(reference) }
    in_own_currency = transfer.total_in_own_currency(own)
    if in_own_currency > transfer.amount { fail Conflict.received_more_than_sent(reference) }
    if in_own_currency > transfer.net() { fail Conflict.received_more_than_net(reference) }
    if transfer.receipts.any(receipt => receipt.date < transfer.date) {
      fail Conflict.received_before_sent(reference)
    }

    for receipt in transfer.receipts {
      if receipt.paid_rate is not none and receipt.foreign_currency(own) is none {
        fail Conflict.paid_rate_not_foreign(reference, receipt.date)
      }
    }
  }
}

fn check_repeated_receipts(transfer: Transfer, own: OwnCurrency) {
  claim succeeds == has_each_receipt_once(transfer, own)

  keys = transfer.receipts.map(receipt => ReceiptKey {
    date: receipt.date,
    amount: receipt.amount,
    currency: receipt.currency?.key else own.key,
    evidence: spelling.key(receipt.evidence),
  })

  prove has_each_receipt_once(transfer, own) == every at, key in keys {
    every before in 0..at { keys[before] != key }
  }

  var seen = Set<ReceiptKey>()
  for key in keys {
    if not seen.add(key) { fail Conflict.repeated_receipt(transfer.reference, key.date) }
  }
}

// What tells one receipt from another.
data ReceiptKey { date: Date, amount: Amount, currency: Text, evidence: Text }

fn trace_one(transfer: Transfer, own: OwnCurrency, index: RateIndex) -> TracedTransfer {
  proved require net_of(transfer) >= 0

  claim succeeds == can_be_traced(transfer, own, index.listed)
  claim if succeeds {
    result.entry == transfer and is_traced(result, own, index.listed) and splits_exactly(result)
  }

  receipts =
    transfer.receipts.map(receipt => value_receipt(receipt, transfer.reference, own, index))
  proof valued_receipts_add_up(receipts, transfer.receipts, own, index.listed)
  net = transfer.net()

  // At the lowest rate, enough receipts would overflow a Money.
  cents = receipts.sum(each => i128(each.value.units))
  if cents > net.units * (100 + margin_percent) / 100 {
    fail Conflict.worth_too_much(transfer.reference)
  }

  worth = Money.units(Int(cents))
  received = min(worth, net)
  loss = Money.units(Int(min(total_loss(receipts), i128((net - received).units))))
  has_foreign = receipts.any(each => each.rate is not none)
  TracedTransfer {
    entry: transfer,
    received,
    missing: net - received - loss,
    fee_verdict: transfer.fee.map(fee => judge_fee(fee.authority is not none, received > 0)),
    exchange: if has_foreign { Exchange { receipts, worth, loss } } else { none },
  }
}

// The cents that the receipts lost. At the lowest paid rate, they could overflow a Money.
pub fn total_loss(receipts: [ValuedReceipt]) -> i128 { receipts.sum(each => i128(each.loss.units)) }

fn value_receipt(
  receipt: Receipt,
  reference: Str,
  own: OwnCurrency,
  index: RateIndex,
) -> ValuedReceipt {
  claim fails == (is_foreign(receipt, own) and rate_for(receipt, own, index.listed) is none)
  claim if succeeds {
    result.entry == receipt and is_valued(result, own, index.listed)
  }

  currency = receipt.foreign_currency(own)
    else return ValuedReceipt { entry: receipt, rate: none, value: receipt.amount, loss: 0 }
  published =
    index.find(currency, receipt.date) else fail Conflict.no_rate(reference, currency, receipt.date)
  value = convert(receipt.amount, published.rate)
  loss = if receipt.paid_rate is some(paid) {
    max(convert(receipt.amount, paid) - value, 0)
  } else {
    0
  }

  ValuedReceipt { entry: receipt, rate: published, value, loss }
}

table judge_fee(has_authority: Bool, is_any_received: Bool) -> FeeVerdict {
  true  | true  => :proper
  true  | false => :nothing_received
  false | _     => :no_authority
}

// The transfers are the same, except for the rates that the agent says it used.
pub spec fn differ_in_paid_rates(one: [Transfer], other: [Transfer]) -> Bool {
  one.size == other.size and every at, transfer in one {
    receipts = other[at].receipts
    other[at] == Transfer { ..transfer, receipts }
      and receipts.size == transfer.receipts.size
      and every nth, receipt in transfer.receipts {
        receipts[nth] == Receipt { ..receipt, paid_rate: receipts[nth].paid_rate }
      }
  }
}
