// The owner's cases on money sent home, and the edges around them.
import ./account { Account, rebuild }
import ./credits { Fee, Receipt }
import ./money { Amount }
import ./records { Conflict, Records }
import ./samples { ana, day, has_line }
import ./settlement { Claim }
import ./statement { render }

// Ana has earned 1,320, and 500 of it was sent home.
fn sent_home(receipts: [Receipt], fee: Fee? = none) -> Records {
  Records {
    ..ana("2026-01-31", :resigned),
    transfers: [Transfer { reference: "JAN", date: day("2026-01-31"), amount: 500, receipts, fee }],
  }
}

fn dollars(amount: Amount) -> Receipt {
  Receipt { date: day("2026-02-02"), amount, evidence: "passbook" }
}

fn allowed(amount: Amount) -> Fee { Fee { amount, authority: "CBA art. 6" } }

fn expect_owed(account: Account, total: Money, improper: Money = 0, missing: Money = 0) {
  expect account.settlement.owed
    == Claim { underpayment: 820, improper_deductions: improper, missing_transfers: missing, total }
}

fn expect_lines(account: Account, lines: [Str]) {
  statement = render(account)
  for line in lines { expect has_line(statement, line) }
}

test "a fee is proper if it has an authority and money was received" {
  account = rebuild(sent_home([dollars(490)], allowed(10)))
  expect_owed(account, 820)
  expect_lines(account, [
    "Less proper deductions 10.00",
    "of which fees 10.00",
    "JAN 10.00 proper: it's allowed, and money was received CBA art. 6",
  ])
}

test "a fee for a transfer that never arrived is improper" {
  account = rebuild(sent_home(each<List<Receipt>>([], [dollars(0)]), allowed(10)))
  expect_owed(account, 1320, improper: 10, missing: 490)
  expect_lines(account, ["JAN 10.00 improper: nothing was received CBA art. 6"])
}

test "a fee that nothing allows is claimed back in full" {
  account = rebuild(sent_home([dollars(400)], Fee { amount: 10 }))
  expect_owed(account, 920, improper: 10, missing: 90)
  expect_lines(account, [
    "Date Reference Sent Fee Net Received Missing Evidence",
    "2026-01-31 JAN 500.00 10.00 490.00 400.00 90.00 passbook",
    "JAN 10.00 improper: nothing allows it none",
    "Less proper deductions 0.00",
    "of which fees 10.00",
  ])
}

test "a fee may take the whole sum, and no more" {
  expect_owed(rebuild(sent_home([], allowed(500))), 1320, improper: 500)
  expect rebuild(sent_home([], allowed(500.01))) fails Conflict.fee_above_amount("JAN")
}

test "receipts in the account's currency can't exceed the net" {
  expect rebuild(sent_home([dollars(490.01)], allowed(10))) fails Conflict.received_more_than_net(
    "JAN"
  )
}
