import ./currencies { OwnCurrency }
import ./samples { day, transfer }
import ./transfers { trace_each }

test "the claim separates its three causes" {
  date = day("2026-01-31")
  payments = [
    Payment { date, kind: :cash_advance, amount: 200, confirmed: true },
    Payment { date, kind: :cash_advance, amount: 75, confirmed: false },
  ]

  deductions = [
    Deduction { date, kind: :tax, amount: 40, authority: "Income Tax Act" },
    Deduction { date, kind: :recruitment_fee, amount: 300 },
  ]

  transfers = [transfer("a", 500, [500]), transfer("b", 500, [300, 180]), transfer("c", 500, [])]
  expect settle(
    3000,
    :completed,
    payments,
    deductions,
    trace_each(transfers, OwnCurrency("USD"), []),
  )
    == Settlement {
      earned: 3000,
      proper_deductions: 40,
      paid_to_seafarer: 200,
      received_at_home: 980,
      owed: Claim {
        underpayment: 960,
        improper_deductions: 300,
        missing_transfers: 520,
        total: 1780,
      },
    }
}

test "nothing is claimed beyond what was earned, even if more was said to be sent" {
  owed = settle(
    1000,
    :completed,
    [],
    [],
    trace_each([transfer("a", 1200, [500])], OwnCurrency("USD"), []),
  ).owed
  expect owed
    == Claim { underpayment: -200, improper_deductions: 0, missing_transfers: 700, total: 500 }
}
