// The owner's cases on which versions count, and on the agreed end.
import ./account { rebuild }
import ./contracts { Contract }
import ./records { Records }
import ./samples { ab, ana, ana_under, contract, day }
import ./statement { render }

fn with_versions(records: Records, versions: [Contract]) -> Records {
  Records { ..records, contracts: records.contracts + versions }
}

fn acting() -> Contract {
  Contract {
    ..contract(
      "Acting",
      from: "2026-03-01",
      until: "2026-03-31",
      post: ab(1500, termination_days: 60),
    ),
    temporary: true,
  }
}

test "a temporary letter raises its own month, and loses no termination pay" {
  account = rebuild(with_versions(ana("2026-06-15", :dismissed), [acting()]))
  expect account.months.map(month => month.wages) == [1200, 1200, 1500, 1200, 1200, 600]

  april = account.periods[2]
  expect april.from == day("2026-04-01")
  expect april.basis.contracts == ["Original"] and april.basis.cover is :under_contract
  expect account.termination.agreed_end == day("2026-09-30")
  expect not render(account).contains("Another version")
  expect account.termination.pay == 2400 and account.settlement.owed.total == 9990
}

test "without the mark, the letter is a shortened contract" {
  unmarked = Contract { ..acting(), temporary: false }
  expect rebuild(with_versions(ana("2026-06-15", :dismissed), [unmarked])).settlement.owed.total
    == 8415
}

test "a cut replaces the contract, and not the temporary letter" {
  cut = contract(
    "Cut",
    from: "2026-03-16",
    until: "2026-09-30",
    post: ab(800, termination_days: 60),
  )
  account = rebuild(with_versions(ana("2026-04-30", :resigned), [acting(), cut]))
  expect account.months.map(month => month.wages) == [1200, 1200, 1500, 800]
  expect account.settlement.owed.total == 5170
}

test "a temporary letter that runs past the contract's end isn't an extension" {
  longer = Contract { ..acting(), until: day("2026-12-31") }
  termination = rebuild(with_versions(ana("2026-09-30", :ship_sold), [longer])).termination
  expect termination.agreed_end == day("2026-09-30") and termination.shortened_from is none
  expect termination.pay == 0
}

test "a temporary letter that covers the last day sets the rate of termination pay" {
  expect rebuild(with_versions(ana("2026-03-31", :dismissed), [acting()])).termination.pay == 3000
}

test "a mistyped signing year loses no termination pay, and is pointed out" {
  var records = ana("2026-06-15", :dismissed)
  records.contracts[0].signed = day("2026-12-20")
  account = rebuild(records)
  expect account.termination.agreed_end == day("2026-09-30")
  expect account.termination.pay == 2400 and account.settlement.owed.total == 9660
  expect render(account).contains(
    "The contract was to end on 2026-09-30.\n"
      + "That depends on Original, which was signed after its own end. Check its signing date.\n"
      + "Termination pay"
  )
}

fn sold_before_next(from: Str) -> Records {
  with_versions(ana("2026-09-30", :ship_sold), [
    contract(
      "Next",
      from: from,
      until: "2027-06-30",
      signed: "2026-09-20",
      post: ab(1200, termination_days: 60),
    ),
  ])
}

test "a contract that starts 15 days after the end is for the next voyage" {
  account = rebuild(sold_before_next("2026-10-15"))
  expect account.termination.agreed_end == day("2026-09-30")
  expect not render(account).contains("Another version")
  expect account.termination.pay == 0 and account.settlement.owed.total == 11_880
}

test "a contract that starts 14 days after the end is an extension" {
  account = rebuild(sold_before_next("2026-10-14"))
  expect account.termination.agreed_end == day("2027-06-30")
  expect account.settlement.owed.total == 14_280
}

test "the next voyage's contract doesn't replace this one's extension" {
  account = rebuild(with_versions(ana("2026-06-15", :dismissed), [
    contract(
      "Extension",
      from: "2026-10-01",
      until: "2026-12-31",
      signed: "2026-06-01",
      post: ab(1200, termination_days: 60),
    ),
    contract(
      "Next",
      from: "2027-03-01",
      until: "2027-11-30",
      signed: "2026-06-10",
      post: ab(1200, termination_days: 60),
    ),
  ]))

  expect account.termination.agreed_end == day("2026-12-31")
  expect account.termination.pay == 2400 and account.settlement.owed.total == 9660
}

fn old_paper(until: Str) -> Contract {
  contract("Old", from: "2024-01-01", until: until, signed: "2023-12-20", post: ab(3000))
}

fn signed_aboard(old_until: Str) -> Records {
  versions = [
    contract(
      "Contract",
      from: "2026-01-01",
      until: "2026-09-30",
      signed: "2026-01-20",
      post: ab(1200),
    ),
    old_paper(old_until),
  ]
  ana_under(versions, "2026-01-31", :resigned)
}

test "a contract that ended over 14 days before joining pays for no day, and is listed" {
  account = rebuild(signed_aboard(each("2024-09-30", "2025-12-17")))
  expect account.settlement.owed.total == 1320
  expect account.unused_contracts.map(each => each.name) == ["Old"]
}

test "one that ended 14 days before joining goes on until another is signed" {
  account = rebuild(signed_aboard("2025-12-18"))
  expect account.settlement.owed.total == 2533.55 and account.unused_contracts.is_empty()
}

test "an earlier voyage's contract sets no agreed end" {
  account = rebuild(ana_under([old_paper("2024-09-30")], "2026-01-31", :ship_sold))
  expect account.settlement.owed.total == 650
  expect account.unused_contracts.map(each => each.name) == ["Old"]
  expect render(account)
    .contains("TERMINATION\nNo termination pay is due, because no version sets an end date.\n")
}

test "nor does it replace a longer one that was signed before it" {
  versions = [
    contract("Long", from: "2024-01-01", until: "2026-09-30", signed: "2023-12-01", post: ab(1200)),
    old_paper("2024-09-30"),
  ]
  account = rebuild(ana_under(versions, "2026-01-31", :ship_sold))
  expect account.termination.agreed_end == day("2026-09-30")
  expect account.settlement.owed.total == 2520
}
