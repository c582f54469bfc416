import ./contracts { Contract }
import ./days { days_served }
import ./money { Amount }
import ./samples { contract, minimum, os, served }

// Every day has the same overtime.
fn months(joined: Str, left: Str, contracts: [Contract], overtime: DailyHours = 0) -> List<Month> {
  days = days_served(served(joined, left), contracts, [minimum("OS", 0)])
  by_month(days, List.filled(days.size, overtime))
}

test "a whole month of any length earns the monthly wage" (monthly_wage: Amount) {
  first = contract("first", from: "2027-01-01", until: "2027-02-10", post: os(monthly_wage))
  renewed = contract("renewed", from: "2027-02-11", until: "2028-02-29", post: os(monthly_wage))
  expect months("2027-01-01", "2028-02-29", [first, renewed]).map(month => month.wages)
    == List.filled(14, Money(monthly_wage))
}

test "part of a month is paid by its days" {
  [january, february] = months("2026-01-22", "2026-02-07", [
    contract("a", from: "2026-01-01", until: "2026-06-30"),
  ]) else panic("there are two months")
  expect (january.days, january.wages, january.leave_pay) == (10, 290.32, 24.19)
  expect (february.days, february.wages, february.leave_pay) == (7, 225, 18.75)
}

test "each day is paid by its own terms" {
  first = contract("first", from: "2026-04-01", until: "2026-06-30", post: os(900))
  raise = Contract {
    ..contract("raise", from: "2026-04-21", until: "2026-06-30"),
    terms: Terms { monthly_wage: 1200, overtime_rate: 7.25, leave_days: 3, termination_days: 60 },
  }

  april = months("2026-04-01", "2026-04-30", [first, raise], overtime: 1.25)[0]
  expect april.wages == 1000  // 20 days at 30, and 10 at 40
  expect april.overtime_hours == 37.5
  expect april.overtime_pay == 215.63  // 25 hours at 5, and 12.5 at 7.25, make 215.625
  expect april.leave_pay == 90         // two thirds of 75, and a third of 120
  expect april.total() == 1305.63
}
