// The owner's cases on termination pay that's lost, and the edges around them.
import json
import ./account { Account, rebuild }
import ./contracts { Contract }
import ./money { Money }
import ./records { Records }
import ./samples { ab, ana, anas_contract, contract, day, until_may }
import ./service { Ending }
import ./statement { render }
import ./termination { LoweredFrom }

fn cut(date: Str = "2026-05-30") -> Contract {
  contract("Cut", from: date, until: "2026-09-30", post: ab(600))
}

fn expect_lowered(account: Account, outcome: Str) {
  expect json.encode(account).contains(`"lowered_from":{"pay":1200.00,"until":"2026-05-29"}}`)
  expect render(account).contains(
    "The contract was to end on 2026-09-30.\n{outcome}\n"
      + "The terms that held until 2026-05-29 would have given 1,200.00. "
      + "Check that whatever lowered them was freely signed.\n\n"
  )
}

fn expect_not_lowered(account: Account) {
  expect not json.encode(account).contains("lowered_from")
  expect not render(account).contains("lowered")
}

test "a wage cut on the day before the ship is sold is pointed out" {
  account = until_may(:ship_sold, [cut()])
  expect account.termination.pay == 600 and account.settlement.owed.total == 7157.42
  expect_lowered(account, "Termination pay for 30 days is 600.00.")
}

test "so is a cut in termination days" {
  no_days = Contract { ..cut(), terms: ab(1200, termination_days: 0).terms }
  account = until_may(:ship_sold, [no_days])
  expect account.termination.pay == 0 and account.settlement.owed.total == 6600
  expect_lowered(account, "No termination pay is due.")
}

test "a cut isn't pointed out if she resigns" {
  account = until_may(:resigned, [cut()])
  expect account.settlement.owed.total == 6557.42
  expect_not_lowered(account)
}

test "nor is one on the last day, which takes nothing away" {
  account = until_may(:ship_sold, [cut("2026-05-31")])
  expect account.termination.pay == 1200 and account.settlement.owed.total == 7778.71
  expect_not_lowered(account)
}

test "with no agreed end, an ending that would earn termination pay is told why there's none" {
  ending = each(Ending.all)
  only = Contract { ..anas_contract(), temporary: true }
  account = rebuild(Records { ..ana("2026-05-31", ending), contracts: [only] })
  expect account.settlement.owed.total == 6600
  expect_not_lowered(account)
  statement = render(account)
  if ending is :completed | :still_aboard | :resigned | :misconduct {
    expect not statement.contains("TERMINATION")
  } else {
    expect statement.contains(
      "\nTERMINATION\nNo termination pay is due, because no version sets an end date.\n\n"
    )
  }
}

test "of the days that give the same sum, to the cent, the last is named" {
  // A day of these wages comes to 40.00 either way.
  versions = [
    ("2026-01-01", 120_014),
    ("2026-02-01", 60_000),
    ("2026-03-01", 119_985),
    ("2026-04-01", 119_984),
  ].map(((date, cents)) => {
    post = ab(Money.units(cents), termination_days: 1)
    contract("Version", from: date, until: "2026-09-30", post: post)
  })

  termination =
    rebuild(Records { ..ana("2026-05-31", :ship_sold), contracts: versions }).termination
  expect termination.pay == 39.99
  expect termination.lowered_from == LoweredFrom { pay: 40, until: day("2026-03-31") }
}

test "a cut that was made good, or that ends the contract on the last day, isn't pointed out" {
  later = contract("Later", from: "2026-05-01", until: "2026-09-30", post: ab(1200))
  expect_not_lowered(until_may(:ship_sold, [cut("2026-03-01"), later]))
  expect_not_lowered(until_may(:ship_sold, [Contract { ..cut(), until: day("2026-05-31") }]))
}

test "a late paper, a shorter one and lowered pay are all pointed out, in that order" {
  shorter = Contract { ..cut(), until: day("2026-07-31") }
  late =
    contract("Late", from: "2026-05-01", until: "2026-08-31", signed: "2026-12-20", post: ab(600))
  account = until_may(:ship_sold, [shorter, late])
  section = """
    TERMINATION
    The contract was to end on 2026-08-31.
    That depends on Late, which was signed after its own end. Check its signing date.
    Another version ran to 2026-09-30. Check that the shorter one was freely signed.
    Termination pay for 30 days is 600.00.
    The terms that held until 2026-05-29 would have given 1,200.00. Check that whatever lowered them was freely signed.
    """

  expect account.settlement.owed.total == 7157.42
  expect render(account).contains("\n\n{section}\n\n")
}

test "better terms are pointed out even if it's just that a temporary letter ended" {
  acting = contract("Acting", from: "2026-03-01", until: "2026-03-31", post: ab(1500))
  account = until_may(:ship_sold, [Contract { ..acting, temporary: true }])
  expect account.termination.pay == 1200 and account.settlement.owed.total == 8130
  expect account.termination.lowered_from == LoweredFrom { pay: 1500, until: day("2026-03-31") }
}
