// The owner's cases on the claim in another currency, and the edges around them.

// The figures are in the statement's order.
fn owing(total: Money, underpayment: Money, improper: Money, missing: Money) -> Claim {
  Claim { total, underpayment, improper_deductions: improper, missing_transfers: missing }
}

test "half a cent rounds up, which is toward zero for a negative figure" {
  expect claim_at(owing(0.03, 0.03, 0, 0), 0.5) == owing(0.02, 0.02, 0, 0)
  expect claim_at(owing(-0.03, -0.03, 0, 0), 0.5) == owing(-0.01, -0.01, 0, 0)
  expect claim_at(owing(0.01, 0.01, 0, 0), 0.499999) == owing(0, 0, 0, 0)
  expect claim_at(owing(-0.01, -0.01, 0, 0), 0.500001) == owing(-0.01, -0.01, 0, 0)
}

test "a cent that the parts lack goes to the one that stays nearer its exact figure" {
  // At this rate, 1.02, 1.03 and 1.04 come to 0.102, 0.103 and 0.104.
  expect claim_at(owing(3.09, 1.04, 1.03, 1.02), 0.1) == owing(0.31, 0.10, 0.11, 0.10)
  expect claim_at(owing(3.09, 1.04, 1.02, 1.03), 0.1) == owing(0.31, 0.10, 0.10, 0.11)
}

test "a cent too many comes off the one that stays nearer its exact figure" {
  expect claim_at(owing(3.18, 1.05, 1.06, 1.07), 0.1) == owing(0.32, 0.11, 0.10, 0.11)
  expect claim_at(owing(3.18, 1.05, 1.07, 1.06), 0.1) == owing(0.32, 0.11, 0.11, 0.10)
}

test "in a tie, the improper deductions make up the odd cent" {
  expect claim_at(owing(2.06, 0, 1.03, 1.03), 0.1) == owing(0.21, 0, 0.11, 0.10)
  expect claim_at(owing(2.10, 0, 1.05, 1.05), 0.1) == owing(0.21, 0, 0.10, 0.11)
}

test "a part that's nothing stays nothing" {
  expect claim_at(owing(2.06, 1.04, 0, 1.02), 0.1) == owing(0.21, 0.10, 0, 0.11)
  expect claim_at(owing(2.10, 1.05, 1.05, 0), 0.1) == owing(0.21, 0.11, 0.10, 0)
}

test "a figure may come to the limit, either side of zero" {
  sign = each(1, -1)
  figure = Money.units(sign * 10_000_000_000)
  limit = Money.units(sign * 100_000_000_000_000_000)
  expect claim_at(owing(figure, figure, 0, 0), 10_000_000) == owing(limit, limit, 0, 0)
}

test "any one figure that's beyond the limit is enough" {
  owed = each(
    owing(100_000_000.01, 100_000_000, 0.01, 0),
    owing(100_000_000, -1, 100_000_001, 0),
    owing(100_000_000, -1, 0, 100_000_001),
    owing(-100_000_000, -100_000_001, 1, 0),
  )
  expect claim_at(owed, 10_000_000) is none
}

test "the limit is on the product before it's rounded" {
  // This comes to a tenth of a cent over the limit.
  figure: Money = each(999_999_000_001_000, -999_999_000_001_000)
  expect claim_at(owing(figure, figure, 0, 0), 1.000001) is none
}

type Cents = Int where 0 <= it <= 1_000_000_000

test "the parts add up, and each figure is less than a cent out" (
  earned: Cents,
  improper: Cents,
  missing: Cents,
  rate: Rate,
) {
  total = Money.units(earned)
  parts = [earned - improper - missing, improper, missing].map(cents => Money.units(cents))
  converted = claim_at(owing(total, parts[0], parts[1], parts[2]), rate) else panic("it's in range")
  expect converted.total
    == converted.underpayment + converted.improper_deductions + converted.missing_transfers

  for (before, after) in [
    (total, converted.total),
    (parts[0], converted.underpayment),
    (parts[1], converted.improper_deductions),
    (parts[2], converted.missing_transfers),
  ] {
    expect (i128(after.units) * 1_000_000 - i128(before.units) * rate.units).abs() < 1_000_000
  }
}
