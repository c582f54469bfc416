// The owner's cases on money sent home, and the edges around them.
import ./account { Account, rebuild }
import ./money { Amount }
import ./rates { Rate }
import ./records { Records }
import ./samples { ana, currency, day, has_line, published, transfer }
import ./settlement { Claim }
import ./statement { render }

// Ana has earned 1,320, and 500 of it was sent home.
fn sent_home(receipts: [Receipt], fee: Fee? = none) -> Records {
  Records {
    ..ana(),
    transfers: [Transfer { reference: "JAN", date: day("2026-01-31"), amount: 500, receipts, fee }],
    rates: [published("PHP", 58)],
  }
}

fn dollars(amount: Amount) -> Receipt {
  Receipt { date: day("2026-02-02"), amount, evidence: "passbook" }
}

fn receipt_in(name: Str, amount: Amount, date: Str = "2026-02-02") -> Receipt {
  Receipt { date: day(date), amount, evidence: "passbook", currency: currency(name) }
}

fn pesos(amount: Amount, date: Str = "2026-02-02") -> Receipt { receipt_in("PHP", amount, date) }

fn paid_at(paid_rate: Rate, amount: Amount) -> Receipt { Receipt { ..pesos(amount), paid_rate } }

fn many_like(receipt: Receipt) -> List<Receipt> {
  List.filled_by(10_000, line => Receipt { ..receipt, evidence: "passbook, line {line}" })
}

fn allowed(amount: Amount) -> Fee { Fee { amount, authority: "CBA art. 6" } }

fn expect_owed(account: Account, total: Money, improper: Money = 0, missing: Money = 0) {
  expect account.settlement.owed
    == Claim { underpayment: 820, improper_deductions: improper, missing_transfers: missing, total }
}

fn values(account: Account) -> List<Money> {
  exchange = account.transfers[0].exchange else return []
  exchange.receipts.map(each => each.value)
}

fn expect_lines(account: Account, lines: [Str]) {
  statement = render(account)
  for line in lines { expect has_line(statement, line) }
}

test "a fee is proper if it has an authority and money was received" {
  account = rebuild(sent_home([dollars(490)], allowed(10)))
  expect_owed(account, 820)
  expect_lines(account, [
    "Less proper deductions 10.00",
    "of which fees 10.00",
    "JAN 10.00 proper: it's allowed, and money was received CBA art. 6",
  ])
}

test "a fee for a transfer that never arrived is improper" {
  account = rebuild(sent_home(each<List<Receipt>>([], [dollars(0)]), allowed(10)))
  expect_owed(account, 1320, improper: 10, missing: 490)
  expect_lines(account, ["JAN 10.00 improper: nothing was received CBA art. 6"])
}

test "a fee that nothing allows is claimed back in full" {
  account = rebuild(sent_home([dollars(400)], Fee { amount: 10 }))
  expect_owed(account, 920, improper: 10, missing: 90)
  expect_lines(account, [
    "Date Reference Sent Fee Net Received Lost on exchange Missing Evidence",
    "2026-01-31 JAN 500.00 10.00 490.00 400.00 0.00 90.00 passbook",
    "JAN 10.00 improper: nothing allows it none",
    "Less proper deductions 0.00",
    "of which fees 10.00",
  ])
}

test "a fee may take the whole sum, and no more" {
  expect_owed(rebuild(sent_home([], allowed(500))), 1320, improper: 500)
  expect rebuild(sent_home([], allowed(500.01))) fails Conflict.fee_above_amount("JAN")
}

test "receipts in the account's currency can't exceed the net" {
  expect rebuild(sent_home([dollars(490.01)], allowed(10))) fails Conflict.received_more_than_net(
    "JAN"
  )
}

test "two receipts both count if their evidence or their dates differ" {
  second = each(
    Receipt { ..dollars(250), evidence: "passbook, line 2" },
    Receipt { ..dollars(250), date: day("2026-02-03") },
  )

  expect_owed(rebuild(sent_home([dollars(250), second])), 820)
}

test "a repeat is named even if it takes the receipts above what was sent" {
  expect rebuild(sent_home([dollars(500), dollars(500)])) fails Conflict.repeated_receipt(
    "JAN",
    day("2026-02-02"),
  )
}

test "different transfers' receipts aren't compared" {
  var records = sent_home([dollars(250)])
  records.transfers.push(Transfer { ..records.transfers[0], reference: "JAN 2" })
  expect rebuild(records).settlement.owed
    == Claim { underpayment: 320, improper_deductions: 0, missing_transfers: 500, total: 820 }
}

test "a transfer that never arrived is still missing once it's been sent again" {
  transfers = [transfer("first", 1000, []), transfer("again", 1000, [1000])]
  expect rebuild(Records { ..ana(), transfers }).settlement.owed
    == Claim { underpayment: -680, improper_deductions: 0, missing_transfers: 1000, total: 320 }
}

test "a foreign receipt is valued at the published rate, however its currency is typed" {
  name = each("PHP", " php ", "P\u{200B}hp\u{A0}")
  account = rebuild(sent_home([receipt_in(name, 29_000)]))
  expect values(account) == [500]
  expect_owed(account, 820)
  expect not render(account).contains("above its net")
}

test "a receipt that names the account's currency needs no rate" {
  account = rebuild(Records { ..sent_home([receipt_in("usd", 500)]), rates: [] })
  expect_owed(account, 820)
  expect render(account) == render(rebuild(sent_home([dollars(500)])))
}

test "a receipt takes the latest rate of its day or the 7 before" {
  (date, value, owed) =
    each<(Str, Money, Money)>(("2026-02-09", 250, 1070), ("2026-02-10", 290, 1030))
  var records = sent_home([pesos(14_500, date)])
  records.rates.insert(each(0, 1), published("PHP", 50, "2026-02-10"))
  records.rates.push(published("PHP", 40, "2026-02-01"))
  account = rebuild(records)
  expect values(account) == [value]
  expect_owed(account, owed, missing: 500 - value)
}

test "a rate that's too old, still to come or for another currency won't do" {
  (name, date) = each(("PHP", "2026-02-10"), ("PHP", "2026-02-01"), ("EUR", "2026-02-02"))
  expect rebuild(sent_home([receipt_in(name, 14_500, date)])) fails Conflict.no_rate(
    "JAN",
    currency(name),
    day(date),
  )
}

test "receipts may be worth 5% more than the net, and just the net counts" {
  account = rebuild(sent_home([pesos(30_450)]))
  expect values(account) == [525]
  expect account.settlement.received_at_home == 500
  expect_owed(account, 820)
  expect_lines(account, [
    "The receipts for JAN are worth 525.00, which is above its net. Just 500.00 counts as received.",
  ])
}

test "a transfer with a foreign receipt shows all of its receipts" {
  account = rebuild(sent_home([dollars(300), pesos(12_180, "2026-02-04")]))
  expect_owed(account, 820)
  expect_lines(account, [
    "JAN 2026-02-02 300.00 USD 300.00",
    "JAN 2026-02-04 12,180.00 PHP 210.00 58 2026-02-02 Central bank",
  ])
}

test "receipts that are worth more than that are refused" {
  expect rebuild(sent_home([pesos(30_451)])) fails Conflict.worth_too_much("JAN")
  expect rebuild(sent_home([dollars(500.01), pesos(58)])) fails Conflict.received_more_than_sent(
    "JAN"
  )

  // The net is 490.10, so the limit is 514.605.
  expect values(rebuild(sent_home([pesos(29_846.80)], allowed(9.90)))) == [514.60]
  expect rebuild(sent_home([pesos(29_847.38)], allowed(9.90))) fails Conflict.worth_too_much("JAN")
}

test "each value is rounded by itself, half up" {
  var records =
    sent_home([receipt_in("EUR", 100.02), receipt_in("EUR", 100.02, "2026-02-03"), pesos(5800)])

  records.rates.push(published("EUR", 0.8))
  account = rebuild(records)
  expect values(account) == [125.03, 125.03, 100]
  expect_owed(account, 969.94, missing: 149.94)
}

test "a receipt that's worth under half a cent doesn't make a fee proper" {
  expect_owed(rebuild(sent_home([pesos(0.28)], allowed(10))), 1320, improper: 10, missing: 490)
  expect_owed(rebuild(sent_home([pesos(0.29)], allowed(10))), 1309.99, missing: 489.99)
}

test "receipts that are worth more than a sum can hold are refused" {
  var records = sent_home(many_like(pesos(1_000_000_000)))
  records.rates = [published("PHP", 0.0001)]
  expect rebuild(records) fails Conflict.worth_too_much("JAN")
}

test "what a poor rate kept back is an improper deduction" {
  account = rebuild(sent_home([paid_at(56, 27_440)], allowed(10)))
  expect_owed(account, 836.90, improper: 16.90)
  expect_lines(account, [
    "2026-01-31 JAN 500.00 10.00 490.00 473.10 16.90 0.00 passbook",
    "JAN 2026-02-02 27,440.00 PHP 473.10 58 2026-02-02 Central bank 56 16.90",
    "Less proper deductions 10.00",
    "of which losses on exchange 16.90",
  ])

  expect not render(account).contains("limited")
}

test "without the paid rate, the same sum never arrived" {
  account = rebuild(sent_home([pesos(27_440)], allowed(10)))
  expect_owed(account, 836.90, missing: 16.90)
  expect not render(account).contains("of which losses")
}

test "improper fees and losses are told apart" {
  account = rebuild(sent_home([paid_at(56, 27_440)], Fee { amount: 10 }))
  expect_owed(account, 846.90, improper: 26.90)
  expect_lines(account, ["of which fees 10.00", "of which losses on exchange 16.90"])
}

test "a loss is never below zero, nor above what's left of the net" {
  (paid_rate, lost, missing) = each<(Rate?, Money, Money)>(
    (none, 0, 306.90),
    (56, 6.90, 300),
    (60, 0, 306.90),
    (20, 306.90, 0),
  )

  account = rebuild(sent_home([Receipt { ..pesos(11_200), paid_rate }]))
  expect values(account) == [193.10]
  expect_owed(account, 1126.90, improper: lost, missing: missing)
  expect has_line(
    render(account),
    "The loss on JAN is limited to 306.90, which is its net less what was received.",
  ) == (paid_rate == 20)
}

test "a good rate on one receipt doesn't offset a poor one on another" {
  good = Receipt { ..paid_at(60, 11_200), evidence: "passbook, line 2" }
  account = rebuild(sent_home([paid_at(56, 11_200), good]))
  expect_owed(account, 933.80, improper: 6.90, missing: 106.90)
}

test "nothing is lost once the whole net was received" {
  expect_owed(rebuild(sent_home([paid_at(56, 30_450)])), 820)
}

test "losses that are more than a sum can hold are limited like any others" {
  var records = sent_home(many_like(paid_at(0.0001, 1_000_000_000)))
  records.transfers[0].amount = 1_000_001
  records.rates = [published("PHP", 10_000_000)]
  account = rebuild(records)
  expect account.settlement.owed.improper_deductions == 1
  expect render(account).contains("is limited to 1.00,")
}

test "only a foreign receipt may have a paid rate" {
  receipt = Receipt { ..each(dollars(500), receipt_in("usd", 500)), paid_rate: 1 }
  expect rebuild(sent_home([receipt])) fails Conflict.paid_rate_not_foreign(
    "JAN",
    day("2026-02-02"),
  )
}

test "no name in a fee or an exchange can add a line to the statement" {
  forged = "x\nStill owed"
  receipt = Receipt { ..receipt_in(forged, 29_000), paid_rate: 56 }
  var records = sent_home([receipt, dollars(1)], Fee { amount: 10, authority: forged })
  records.currency = "y" + forged
  records.transfers[0].reference = forged
  records.rates = [PublishedRate { ..published(forged, 58), source: forged }]
  statement = render(rebuild(records))
  expect statement.contains("above its net") and statement.contains("is limited")
  expect not statement.contains(forged)
}
