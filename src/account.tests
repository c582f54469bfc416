import ./conflict { Conflict }
import ./conversion { ClaimIn }
import ./days { Minimum, NoMinimum }
import ./overtime { Overtime, OvertimeProblem }
import ./ranks { RankChange }
import ./samples { ana, ben, contract, currency, day, minimum, os, published, rank, transfer }
import ./settlement { Claim }
import ./transfers { Fee, Receipt, Transfer }

fn two_months() -> Records {
  Records { ..ben("2026-02-28", :ship_sold), minimums: [minimum("OS", 700), minimum("AB", 1200)] }
}

test "a promotion, an early end and a short transfer all reach the claim" {
  var records = two_months()
  records.service.rank_changes = [RankChange { from: day("2026-02-01"), rank: rank("AB") }]
  records.transfers = [transfer("a", 800, [650])]
  account = rebuild(records)
  expect account.months.map(month => month.total()) == [975, 1300]
  expect account.termination.pay == 2400
  expect account.settlement.owed
    == Claim { underpayment: 3875, improper_deductions: 0, missing_transfers: 150, total: 4025 }
}

test "a rank change that can't be right is refused" {
  var records = two_months()
  outside = day(each("2025-12-31", "2026-03-01"))
  records.service.rank_changes = [RankChange { from: outside, rank: rank("AB") }]
  expect rebuild(records) fails Conflict.rank_change_outside_service(outside)

  from = day("2026-02-01")
  records.service.rank_changes = ["AB", "OS"].map(name => RankChange { from, rank: rank(name) })
  expect rebuild(records) fails Conflict.two_ranks(from)
}

test "a transfer that can't be right is refused" {
  var records = two_months()
  records.transfers = [transfer("T1", 100, [100]), transfer("t1 ", 100, [100])]
  expect rebuild(records) fails Conflict.repeated_transfer("t1 ")

  records.transfers = [transfer("T1", 100, [60, 40.01])]
  expect rebuild(records) fails Conflict.received_more_than_sent("T1")

  records.transfers = [Transfer { ..transfer("T1", 100, [100]), date: day("2026-02-01") }]
  expect rebuild(records) fails Conflict.received_before_sent("T1")
}

test "a paper signed on leaving can't take termination pay off the minimum for the rank agreed" {
  var records = two_months()
  records.contracts[0].rank = rank("AB")
  expect rebuild(records).termination.pay == 2400

  records.contracts.push(contract("waiver", from: "2026-02-28", until: "2026-02-28", post: os(100)))
  expect rebuild(records).termination.pay == 2400
}

test "a minimum that ends raises its own days, and no others" {
  var records = two_months()
  records.minimums.push(Minimum { ..minimum("OS", 1200, "2026-01-01"), until: day("2026-01-31") })
  account = rebuild(records)
  expect account.periods.map(period => period.basis.terms.monthly_wage) == [1200, 900]
  expect account.months.map(month => month.wages) == [1200, 900]
}

test "a minimum counts for a rank that was pasted with a no-break space" {
  var records = two_months()
  records.service.rank = rank("Able Seaman")
  records.minimums = [minimum("Able Seaman", 700), minimum("Able\u{A0}Seaman", 1200, "2026-02-01")]
  expect rebuild(records).months.map(month => month.wages) == [900, 1200]
}

test "a transfer isn't counted twice because one reference has a zero-width space" {
  var records = two_months()
  records.transfers = [transfer("T1", 100, [100]), transfer("T1\u{200B}", 100, [100])]
  expect rebuild(records) fails Conflict.repeated_transfer("T1\u{200B}")
}

test "of seven faults, each is named once those before it are mended" {
  (sent, later) = (day("2026-01-31"), day("2026-02-02"))
  euros = Receipt { date: later, amount: 100, evidence: "passbook", currency: currency("EUR") }
  var records = Records {
    ..ana(),
    overtime: [Overtime { date: later, hours: 1 }],
    transfers: [
      Transfer { reference: "A", date: sent, amount: 500, receipts: [euros] },
      Transfer { reference: "B", date: sent, amount: 500, fee: Fee { amount: 501 } },
    ],
    rates: [published("PHP", 58), published("PHP", 57)],
    claim_in: ClaimIn { currency: currency("USD"), date: later },
  }

  records.service.rank_changes = [RankChange { from: later, rank: rank("AB") }]
  records.minimums[0].until = day("2026-01-30")
  expect rebuild(records) fails Conflict.rank_change_outside_service(later)

  records.service.rank_changes = []
  expect rebuild(records) fails Conflict.fee_above_amount("B")

  records.transfers[1].fee = none
  expect rebuild(records) fails Conflict.two_rates(currency("PHP"), later)

  records.rates.truncate(1)
  expect rebuild(records) fails Conflict.no_rate("A", currency("EUR"), later)

  records.transfers[0].receipts = []
  expect rebuild(records) fails NoMinimum { rank: rank("AB"), date: sent }

  records.minimums[0].until = none
  expect rebuild(records) fails OvertimeProblem.outside_service(later)

  records.overtime = []
  expect rebuild(records) fails Conflict.claim_in_own_currency(currency("USD"), later)

  records.claim_in = none
  expect rebuild(records) succeeds
}
