// The owner's cases on the claim in another currency, and the edges around them.
import ./account { Account, rebuild }
import ./credits { Payment }
import ./records { Records }
import ./samples { ana, currency, day, has_line, published }
import ./statement { render }
import ./transfers { Fee, Receipt, Transfer }

// The figures are in the statement's order.
fn owing(total: Money, underpayment: Money, improper: Money, missing: Money) -> Claim {
  Claim { total, underpayment, improper_deductions: improper, missing_transfers: missing }
}

// Ana is owed 1,126.90, and asks what that comes to.
fn asking_for(name: Str, date: Str = "2026-02-02") -> Records {
  receipt = Receipt {
    date: day("2026-02-02"),
    amount: 11_200,
    evidence: "passbook",
    currency: currency("PHP"),
    paid_rate: 56,
  }

  transfer = Transfer {
    reference: "JAN",
    date: day("2026-01-31"),
    amount: 500,
    receipts: [receipt],
    fee: Fee { amount: 10 },
  }

  Records {
    ..ana(),
    transfers: [transfer],
    rates: [published("PHP", 58), published("PHP", 57.625, "2026-02-27"), published("EUR", 0.85)],
    claim_in: ClaimIn { currency: currency(name), date: day(date) },
  }
}

test "the claim is converted at the published rate, however the currency is typed" {
  records = asking_for(each("PHP", " php "))
  account = rebuild(records)
  expect account.settlement.owed == owing(1126.90, 820, 16.90, 290)
  expect account.converted
    == Converted { rate: published("PHP", 58), owed: owing(65_360.20, 47_560, 980.20, 16_820) }
  expect rebuild(Records { ..records, claim_in: none }) == Account { ..account, converted: none }
}

test "the claim takes the rate of its own date, and a receipt keeps its own" {
  account = rebuild(asking_for("PHP", "2026-03-06"))
  expect account.converted == Converted {
    rate: published("PHP", 57.625, "2026-02-27"),
    owed: owing(64_937.61, 47_252.50, 973.86, 16_711.25),
  }

  expect account.transfers[0].exchange?.worth == 193.10
}

test "no receipt needs to be in the currency" {
  expect rebuild(asking_for("EUR")).converted?.owed == owing(957.87, 697, 14.37, 246.50)

  records = Records { ..asking_for("PHP"), transfers: [] }
  expect rebuild(records).converted?.owed == owing(76_560, 76_560, 0, 0)
}

test "a claim that's below zero is converted too" {
  var records = asking_for("EUR")
  records.payments = [
    Payment { date: day("2026-01-31"), kind: :wages, amount: 1200, confirmed: true },
  ]

  account = rebuild(records)
  expect account.settlement.owed == owing(-73.10, -380, 16.90, 290)
  expect account.converted?.owed == owing(-62.13, -323, 14.37, 246.50)
  expect has_line(render(account), "Still owed -62.13")
}

test "the date may be any day" {
  date = each("0001-01-01", "2025-06-01", "9999-12-31")
  var records = asking_for("INR", date)
  records.rates.push(published("INR", 100, date))
  expect rebuild(records).converted?.owed == owing(112_690, 82_000, 1690, 29_000)
}

test "a rate that's too old, still to come or for another currency won't do" {
  (name, date) = each(("PHP", "2026-03-07"), ("PHP", "2026-02-26"), ("INR", "2026-02-02"))
  expect rebuild(asking_for(name, date)) fails Conflict.claim_in_no_rate(currency(name), day(date))
}

test "the account's own currency is refused" {
  expect rebuild(asking_for("usd")) fails Conflict.claim_in_own_currency(
    currency("usd"),
    day("2026-02-02"),
  )
}

test "a large claim is converted unless it goes beyond the limit" {
  var records = asking_for("PHP")
  records.contracts[0].terms.monthly_wage = 1_000_000_000
  records.rates.push(published("IRR", 10_000_000))
  expect rebuild(records).converted?.owed
    == owing(63_799_988_800.20, 63_799_971_000, 980.20, 16_820)

  records.claim_in = asking_for("IRR").claim_in
  expect rebuild(records) fails Conflict.claim_in_too_large(currency("IRR"), day("2026-02-02"))
}

test "the statement gains one section, with the currency as the rate spells it" {
  records = asking_for(each("PHP", " php "))
  section = """
    CLAIM IN PHP
    Still owed                      65,360.20
      Underpayment                  47,560.00
      Improper deductions              980.20
      Transfers that never arrived  16,820.00
    The rate is 58 PHP to 1 USD, of 2026-02-02, from Central bank.
    Each figure is the claim's times the rate, rounded so that the parts add up.
    The claim is still owed in USD.
    """

  plain = render(rebuild(Records { ..records, claim_in: none }))
  expect render(rebuild(records)) == "{plain}\n{section}\n"
}

test "the statement gives the rate's date, and not the one that was asked for" {
  statement = render(rebuild(asking_for("PHP", "2026-03-06")))
  expect has_line(statement, "The rate is 57.625 PHP to 1 USD, of 2026-02-27, from Central bank.")
}

test "no name in the converted claim can add a line to the statement" {
  forged = "x\nStill owed"
  var records = asking_for(forged)
  records.currency = "y" + forged
  records.rates.push(PublishedRate { ..published(forged, 58), source: forged })
  statement = render(rebuild(records))
  expect statement.contains("CLAIM IN x") and not statement.contains(forged)
}

test "half a cent rounds up, which is toward zero for a negative figure" {
  expect claim_at(owing(0.03, 0.03, 0, 0), 0.5) == owing(0.02, 0.02, 0, 0)
  expect claim_at(owing(-0.03, -0.03, 0, 0), 0.5) == owing(-0.01, -0.01, 0, 0)
  expect claim_at(owing(0.01, 0.01, 0, 0), 0.499999) == owing(0, 0, 0, 0)
  expect claim_at(owing(-0.01, -0.01, 0, 0), 0.500001) == owing(-0.01, -0.01, 0, 0)
}

test "a cent that the parts lack goes to the one that stays nearer its exact figure" {
  // At this rate, 1.02, 1.03 and 1.04 come to 0.102, 0.103 and 0.104.
  expect claim_at(owing(3.09, 1.04, 1.03, 1.02), 0.1) == owing(0.31, 0.10, 0.11, 0.10)
  expect claim_at(owing(3.09, 1.04, 1.02, 1.03), 0.1) == owing(0.31, 0.10, 0.10, 0.11)
}

test "a cent too many comes off the one that stays nearer its exact figure" {
  expect claim_at(owing(3.18, 1.05, 1.06, 1.07), 0.1) == owing(0.32, 0.11, 0.10, 0.11)
  expect claim_at(owing(3.18, 1.05, 1.07, 1.06), 0.1) == owing(0.32, 0.11, 0.11, 0.10)
}

test "in a tie, the improper deductions make up the odd cent" {
  expect claim_at(owing(2.06, 0, 1.03, 1.03), 0.1) == owing(0.21, 0, 0.11, 0.10)
  expect claim_at(owing(2.10, 0, 1.05, 1.05), 0.1) == owing(0.21, 0, 0.10, 0.11)
}

test "a part that's nothing stays nothing" {
  expect claim_at(owing(2.06, 1.04, 0, 1.02), 0.1) == owing(0.21, 0.10, 0, 0.11)
  expect claim_at(owing(2.10, 1.05, 1.05, 0), 0.1) == owing(0.21, 0.11, 0.10, 0)
}

test "a figure may come to the limit, either side of zero" {
  sign = each(1, -1)
  figure = Money.units(sign * 10_000_000_000)
  limit = Money.units(sign * 100_000_000_000_000_000)
  expect claim_at(owing(figure, figure, 0, 0), 10_000_000) == owing(limit, limit, 0, 0)
}

test "any one figure that's beyond the limit is enough" {
  owed = each(
    owing(100_000_000.01, 100_000_000, 0.01, 0),
    owing(100_000_000, -1, 100_000_001, 0),
    owing(100_000_000, -1, 0, 100_000_001),
    owing(-100_000_000, -100_000_001, 1, 0),
  )
  expect claim_at(owed, 10_000_000) is none
}

test "the limit is on the product before it's rounded" {
  // This comes to a tenth of a cent over the limit.
  figure: Money = each(999_999_000_001_000, -999_999_000_001_000)
  expect claim_at(owing(figure, figure, 0, 0), 1.000001) is none
}

type Cents = Int where 0 <= it <= 1_000_000_000

test "the parts add up, and each figure is less than a cent out" (
  earned: Cents,
  improper: Cents,
  missing: Cents,
  rate: Rate,
) {
  total = Money.units(earned)
  parts = [earned - improper - missing, improper, missing].map(cents => Money.units(cents))
  converted = claim_at(owing(total, parts[0], parts[1], parts[2]), rate) else panic("it's in range")
  expect converted.total
    == converted.underpayment + converted.improper_deductions + converted.missing_transfers

  for (before, after) in [
    (total, converted.total),
    (parts[0], converted.underpayment),
    (parts[1], converted.improper_deductions),
    (parts[2], converted.missing_transfers),
  ] {
    expect (i128(after.units) * 1_000_000 - i128(before.units) * rate.units).abs() < 1_000_000
  }
}
