import ./account as wages { rebuild }
import ./conversion { ClaimIn }
import ./credits { Authority, Deduction, Payment }
import ./money { Amount }
import ./records { Records }
import ./samples {
  ab, ana, ben, contract, currency, day, has_line, minimum, published, rank, transfer,
}
import ./service { Ending }
import ./transfers { Fee, Receipt, Transfer }

fn shows(records: Records, text: Str) -> Bool { render(rebuild(records)).contains(text) }

test "a plain account has no warnings and no empty sections" {
  expect not shows(ben(), each("Check", "negative", "nothing to claim", "SENT HOME"))
  expect shows(ben(), "No termination pay is due.")
}

test "an account that has every section shows them in order" {
  (date, later) = (day("2026-01-31"), day("2026-02-02"))
  fee = Fee { amount: 10, authority: "CBA art. 6" }
  receipt = Receipt {
    date: later,
    amount: 27_440,
    evidence: "passbook",
    currency: currency("PHP"),
    paid_rate: 56,
  }

  var records = Records {
    ..ana(ending: :ship_sold),
    payments: [Payment { date, kind: :wages, amount: 200, confirmed: true }],
    deductions: [Deduction { date, kind: :tax, amount: 45, authority: "Income Tax Act" }],
    transfers: [Transfer { reference: "JAN", date, amount: 500, receipts: [receipt], fee }],
    rates: [published("PHP", 58)],
    claim_in: ClaimIn { currency: currency("PHP"), date: later },
  }

  records.minimums.push(minimum("Cook", 700))
  records.contracts.push(
    contract("Old", from: "2024-01-01", until: "2024-09-30", signed: "2023-12-20", post: ab(1200))
  )
  account = rebuild(records)
  expect account.settlement.owed.total == 1791.90 and account.converted?.owed.total == 103_930.20

  titles = render(account).split_text("\n\n").map(each => Text(each.lines()[0]))
  expect titles == [
    "Wage account of Ana, in USD",
    "RANKS THAT MATCH NOTHING",
    "TERMS",
    "VERSIONS THAT GOVERN NO DAY",
    "EARNINGS",
    "TERMINATION",
    "PAID TO THE SEAFARER",
    "DEDUCTIONS",
    "SENT HOME",
    "FEES",
    "EXCHANGE",
    "CLAIM",
    "CLAIM IN PHP",
  ]
}

test "a shortened contract is pointed out" {
  var records = ben()
  records.contracts.push(contract("shorter", from: "2026-01-20", until: "2026-01-31"))
  expect shows(records, "to end on 2026-01-31.\nAnother version ran to 2026-06-30.")
}

test "a contract that's said to be completed too soon is pointed out" {
  var records = ben()
  records.service.ending = :completed
  expect shows(records, "entered as completed, but it ended before then")
}

test "service with no contract is paid at the minimum" {
  expect shows(Records { ..ben(), contracts: [] }, "No contract, raised to meet OS scale")
}

test "an overpayment isn't shown as a claim" {
  records = Records { ..ben(), transfers: [transfer("a", 1000, [1000])] }
  expect shows(records, each("-25.00", "Underpayment is negative", "There is nothing to claim."))
}

test "right wages that never reached home are a claim" {
  records = Records { ..ben(), transfers: [transfer("a", 975, [each(0, 974.99)])] }
  expect not shows(records, each("nothing to claim", "negative"))
}

test "there's nothing to claim once just what was earned has arrived" {
  records = Records { ..ben(), transfers: [transfer("a", 975, [975])] }
  expect shows(records, "There is nothing to claim.")
  expect not shows(records, "negative")
}

test "a deduction's finding agrees with the claim" {
  (ending, authority, finding, proper, improper) = each<(Ending, Authority?, Str, Str, Str)>(
    (:misconduct, "clause 9", "proper clause 9", "300.00", "0.00"),
    (:misconduct, none, "improper: nothing allows it none", "0.00", "300.00"),
    (:resigned, "clause 9", "improper: the employer's cost clause 9", "0.00", "300.00"),
  )

  var records = ben()
  records.service.ending = ending
  records.deductions = [
    Deduction { date: day("2026-01-31"), kind: :repatriation, amount: 300, authority },
  ]

  statement = render(rebuild(records))
  expect has_line(statement, "2026-01-31 repatriation 300.00 {finding}")
  expect has_line(statement, "Less proper deductions {proper}")
  expect has_line(statement, "Improper deductions {improper}")
}

// Thirds of January's earnings, so that the entries often come to just what was earned.
type Thirds = Int where 0 <= it <= 3

fn thirds(count: Thirds) -> Amount { Money.units(32_500 * count) }

test "the claim is printed with each figure on its own line, and the remarks that it calls for" (
  paid: Thirds,
  proper: Thirds,
  improper: Thirds,
  sent: Thirds,
  receipted: Thirds,
) {
  date = day("2026-01-31")
  arrived = min(sent, receipted)
  records = Records {
    ..ben(),
    payments: [Payment { date, kind: :wages, amount: thirds(paid), confirmed: true }],
    deductions: [
      Deduction { date, kind: :tax, amount: thirds(proper), authority: "Income Tax Act" },
      Deduction { date, kind: :food, amount: thirds(improper) },
    ],
    transfers: [transfer("a", thirds(sent), [thirds(arrived)])],
  }

  owed = 3 - paid - proper - arrived
  underpaid = 3 - paid - proper - improper - sent
  statement = render(rebuild(records))
  for (label, count) in [
    ("Earned", 3),
    ("Less proper deductions", proper),
    ("Less paid to the seafarer", paid),
    ("Less received at home", arrived),
    ("Still owed", owed),
    ("Underpayment", underpaid),
    ("Improper deductions", improper),
    ("Transfers that never arrived", sent - arrived),
  ] {
    expect has_line(statement, "{label} {(325 * count).with_commas()}.00")
  }

  expect statement.contains("There is nothing to claim.") == (owed <= 0)
  expect statement.contains("Underpayment is negative") == (underpaid < 0)
}

test "every version that governs a day is named, and every receipt's evidence" {
  var records = ben()
  records.contracts.push(contract("side", from: "2026-01-01", until: "2026-06-30"))
  records.transfers = [transfer("a", 100, [60, 40])]
  records.transfers[0].receipts[1].evidence = "letter"
  expect shows(records, each("first and side\n", "bank statement; letter\n"))
}

test "termination pay for a single day is shown" {
  var records = ben()
  records.service.ending = :dismissed
  records.contracts[0].terms.termination_days = 1
  records.minimums[0].terms.termination_days = 0
  expect shows(records, "Termination pay for 1 day is 30.00.")
}

test "a contract that ran its course raises no warning" {
  var records = ben()
  records.service.ending = :completed
  records.contracts[0].until = day("2026-01-31")
  expect not shows(records, "Check")
}

test "a name can't add a line to the statement" {
  forged = "x\nStill owed"
  records = Records { ..ben(), seafarer: forged, transfers: [transfer(forged, 1, [])] }
  expect not shows(records, forged)
}

test "nor can a paper that was signed after its own end" {
  forged = "x\nStill owed"
  records = Records {
    ..ben(),
    contracts: [contract(forged, from: "2026-01-01", until: "2026-06-30", signed: "2026-07-01")],
  }

  expect shows(records, "Check its signing date.") and not shows(records, forged)
}

test "nor can a paper whose rank is pointed out" {
  forged = "x\nStill owed"
  var records = ben()
  records.minimums.push(minimum(forged, 700))
  records.contracts[0].name = forged
  records.contracts[0].rank = rank("y\nStill owed")
  expect not shows(records, each(forged, "y\nStill owed"))
}
