// The owner's cases on which versions count toward pay and the agreed end: temporary letters,
// papers that were signed after their own end, and other voyages' contracts.
import ./account { Account, rebuild }
import ./contracts { Contract }
import ./money { Amount }
import ./records { Records }
import ./samples { Post, ab, ana, anas_contract, contract, day }
import ./service { Ending }
import ./statement { render }

// The cases on temporary letters and on the next voyage give every version 60 termination days.
fn sixty_days(monthly_wage: Amount) -> Post { ab(monthly_wage, termination_days: 60) }

// Ana's account in those cases, with these versions beside her contract.
fn leaving(left: Str, ending: Ending, added: [Contract]) -> Account {
  rebuild(Records { ..ana(left, ending), contracts: [anas_contract(termination_days: 60)] + added })
}

fn acting() -> Contract {
  letter = contract("Acting", from: "2026-03-01", until: "2026-03-31", post: sixty_days(1500))
  Contract { ..letter, temporary: true }
}

test "a temporary letter raises its own month, and loses no termination pay" {
  account = leaving("2026-06-15", :dismissed, [acting()])
  expect account.months.map(month => month.wages) == [1200, 1200, 1500, 1200, 1200, 600]

  april = account.periods[2]
  expect april.from == day("2026-04-01")
  expect april.basis.contracts == ["Contract"] and april.basis.cover is :under_contract
  expect account.termination.agreed_end == day("2026-09-30")
  expect not render(account).contains("Another version")
  expect account.termination.pay == 2400 and account.settlement.owed.total == 9990
}

test "without the mark, the letter is a shortened contract" {
  unmarked = Contract { ..acting(), temporary: false }
  expect leaving("2026-06-15", :dismissed, [unmarked]).settlement.owed.total == 8415
}

test "a cut replaces the contract, and not the temporary letter" {
  cut = contract("Cut", from: "2026-03-16", until: "2026-09-30", post: sixty_days(800))
  account = leaving("2026-04-30", :resigned, [acting(), cut])
  expect account.months.map(month => month.wages) == [1200, 1200, 1500, 800]
  expect account.settlement.owed.total == 5170
}

test "a temporary letter that runs past the contract's end isn't an extension" {
  longer = Contract { ..acting(), until: day("2026-12-31") }
  termination = leaving("2026-09-30", :ship_sold, [longer]).termination
  expect termination.agreed_end == day("2026-09-30") and termination.shortened_from is none
  expect termination.pay == 0
}

test "a temporary letter that covers the last day sets the rate of termination pay" {
  expect leaving("2026-03-31", :dismissed, [acting()]).termination.pay == 3000
}

test "a mistyped signing year loses no termination pay, and is pointed out" {
  mistyped = Contract { ..anas_contract(termination_days: 60), signed: day("2026-12-20") }
  account = rebuild(Records { ..ana("2026-06-15", :dismissed), contracts: [mistyped] })
  expect account.termination.agreed_end == day("2026-09-30")
  expect account.termination.pay == 2400 and account.settlement.owed.total == 9660
  expect render(account).contains(
    "The contract was to end on 2026-09-30.\n"
      + "That depends on Contract, which was signed after its own end. Check its signing date.\n"
      + "Termination pay"
  )
}

test "a contract that was signed after its own end stops at that end" {
  late = Contract { ..anas_contract(), signed: day("2026-04-05"), until: day("2026-03-31") }
  account = rebuild(Records { ..ana("2026-05-31"), contracts: [late] })
  [_, rest] = account.periods else panic("there are two periods")
  expect rest.from == day("2026-04-01") and rest.until == day("2026-05-31")
  expect rest.basis.cover is :no_contract and rest.basis.terms == ana().minimums[0].terms
  expect account.settlement.owed.total == 5260
  expect not render(account).contains("TERMINATION")
}

fn sold_before_next(from: Str) -> Account {
  leaving("2026-09-30", :ship_sold, [
    contract("Next", from: from, until: "2027-06-30", signed: "2026-09-20", post: sixty_days(1200)),
  ])
}

test "a contract that starts 15 days after the end is for the next voyage" {
  account = sold_before_next("2026-10-15")
  expect account.termination.agreed_end == day("2026-09-30")
  expect not render(account).contains("Another version")
  expect account.termination.pay == 0 and account.settlement.owed.total == 11_880
}

test "a contract that starts 14 days after the end is an extension" {
  account = sold_before_next("2026-10-14")
  expect account.termination.agreed_end == day("2027-06-30")
  expect account.settlement.owed.total == 14_280
}

test "the next voyage's contract doesn't replace this one's extension" {
  account = leaving("2026-06-15", :dismissed, [
    contract(
      "Extension",
      from: "2026-10-01",
      until: "2026-12-31",
      signed: "2026-06-01",
      post: sixty_days(1200),
    ),
    contract(
      "Next",
      from: "2027-03-01",
      until: "2027-11-30",
      signed: "2026-06-10",
      post: sixty_days(1200),
    ),
  ])

  expect account.termination.agreed_end == day("2026-12-31")
  expect account.termination.pay == 2400 and account.settlement.owed.total == 9660
}

fn old_paper(until: Str) -> Contract {
  contract("Old", from: "2024-01-01", until: until, signed: "2023-12-20", post: ab(3000))
}

fn signed_aboard(old_until: Str) -> Records {
  aboard = Contract { ..anas_contract(), signed: day("2026-01-20") }
  Records { ..ana(), contracts: [aboard, old_paper(old_until)] }
}

test "a contract that ended over 14 days before joining pays for no day, and is listed" {
  account = rebuild(signed_aboard(each("2024-09-30", "2025-12-17")))
  expect account.settlement.owed.total == 1320
  expect account.unused_contracts.map(each => each.name) == ["Old"]
}

test "one that ended 14 days before joining goes on until another is signed" {
  account = rebuild(signed_aboard("2025-12-18"))
  expect account.settlement.owed.total == 2533.55 and account.unused_contracts.is_empty()
}

test "an earlier voyage's contract sets no agreed end" {
  account =
    rebuild(Records { ..ana("2026-01-31", :ship_sold), contracts: [old_paper("2024-09-30")] })
  expect account.settlement.owed.total == 650
  expect account.unused_contracts.map(each => each.name) == ["Old"]
  expect render(account)
    .contains("TERMINATION\nNo termination pay is due, because no version sets an end date.\n")
}

test "nor does it replace a longer one that was signed before it" {
  versions = [
    contract("Long", from: "2024-01-01", until: "2026-09-30", signed: "2023-12-01", post: ab(1200)),
    old_paper("2024-09-30"),
  ]
  account = rebuild(Records { ..ana("2026-01-31", :ship_sold), contracts: versions })
  expect account.termination.agreed_end == day("2026-09-30")
  expect account.settlement.owed.total == 2520
}
