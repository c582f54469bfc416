// Everything that the welfare worker enters about one seafarer.
import json { Json }
import time { Date }
import ./conflict { Conflict }
import ./contracts { Contract }
import ./conversion { ClaimIn }
import ./credits {
  Deduction, Payment, Transfer, has_each_receipt_once, is_foreign, net_of, receipted,
}
import ./days { Minimum }
import ./money { Amount }
import ./overtime { Overtime }
import ./rates { PublishedRate }
import ./service { Service }
import ./spelling

// Every amount is in `currency`, except a receipt's that names another. No list has to be in order.
pub data Records {
  seafarer: Text,
  currency: Text,
  service: Service,
  contracts: List<Contract>,
  minimums: List<Minimum>,
  overtime: List<Overtime> = [],
  payments: List<Payment> = [],
  deductions: List<Deduction> = [],
  transfers: List<Transfer> = [],
  rates: List<PublishedRate> = [],
  claim_in: ClaimIn? = none,
}

pub Records is Json

// Each change is on a day of service, and has that day to itself.
pub spec fn rank_changes_agree(service: Service) -> Bool {
  changes = service.rank_changes
  every at, change in changes {
    service.joined <= change.from <= service.left
      and every before in 0..at { changes[before].from != change.from }
  }
}

// Each transfer has its own reference, no fee or receipts that are too large, and no receipt that's
// repeated or too early, or that has a paid rate and isn't foreign.
pub spec fn transfers_agree(transfers: [Transfer], own: Str) -> Bool {
  every at, transfer in transfers {
    net_of(transfer) >= 0
      and has_each_receipt_once(transfer, own)
      and receipted(transfer, own) <= net_of(transfer)
      and (every receipt in transfer.receipts { transfer.date <= receipt.date })
      and (every receipt in transfer.receipts {
        receipt.paid_rate is none or is_foreign(receipt, own)
      })
      and every before in 0..at {
        spelling.key(transfers[before].reference) != spelling.key(transfer.reference)
      }
  }
}

// `own` is the key of the account's currency.
internal fn Records.refuse_conflicts(self, own: Str) {
  claim succeeds == (rank_changes_agree(@service) and transfers_agree(@transfers, own))
  claim if succeeds {
    every transfer in @transfers { receipted(transfer, own) <= net_of(transfer) }
  }

  check_rank_changes(@service)
  check_transfers(@transfers, own)
}

fn check_rank_changes(service: Service) {
  claim succeeds == rank_changes_agree(service)

  var dates = Set<Date>()
  for change in service.rank_changes {
    if change.from < service.joined or change.from > service.left {
      fail Conflict.rank_change_outside_service(change.from)
    }

    if not dates.add(change.from) { fail Conflict.two_ranks(change.from) }
  }
}

// A transfer or a receipt that's entered twice, or a foreign receipt whose currency was left out,
// would pass for wages that were paid.
fn check_transfers(transfers: [Transfer], own: Str) {
  claim succeeds == transfers_agree(transfers, own)

  var seen = Set<Text>()
  for transfer in transfers {
    reference = transfer.reference
    if not seen.add(spelling.key(reference)) { fail Conflict.repeated_transfer(reference) }
    check_repeated_receipts(transfer, own)
    if transfer.net() < 0 { fail Conflict.fee_above_amount(reference) }
    received = transfer.received_in(own)
    if received > transfer.amount { fail Conflict.received_more_than_sent(reference) }
    if received > transfer.net() { fail Conflict.received_more_than_net(reference) }
    if transfer.receipts.any(receipt => receipt.date < transfer.date) {
      fail Conflict.received_before_sent(reference)
    }

    for receipt in transfer.receipts {
      if receipt.paid_rate is not none and receipt.foreign_currency(own) is none {
        fail Conflict.paid_rate_not_foreign(reference, receipt.date)
      }
    }
  }
}

fn check_repeated_receipts(transfer: Transfer, own: Str) {
  claim succeeds == has_each_receipt_once(transfer, own)

  keys = transfer.receipts.map(receipt => ReceiptKey {
    date: receipt.date,
    amount: receipt.amount,
    currency: receipt.currency?.key else own,
    evidence: spelling.key(receipt.evidence),
  })

  prove has_each_receipt_once(transfer, own) == every at, key in keys {
    every before in 0..at { keys[before] != key }
  }

  var seen = Set<ReceiptKey>()
  for key in keys {
    if not seen.add(key) { fail Conflict.repeated_receipt(transfer.reference, key.date) }
  }
}

// What tells one receipt from another.
data ReceiptKey { date: Date, amount: Amount, currency: Text, evidence: Text }
