import ./ranks { RankChange }
import ./samples { contract, day, minimum, os, rank, served }

fn outline(service: Service, contracts: [Contract], minimums: [Minimum]) -> List<Text> {
  by_period(days_served(service, contracts, minimums)).map(period => {
    basis = period.basis
    "{period.from} {period.until} {basis.rank} {basis.cover} {basis.terms.monthly_wage}"
      + basis.raised_by.map(name => ", {name}").join("")
  })
}

test "a later contract can lower pay to the minimum and no further" {
  contracts = [
    contract("first", from: "2026-01-01", until: "2026-06-30", post: os(900)),
    contract("second", from: "2026-02-01", until: "2026-06-30", post: os(800)),
    contract("third", from: "2026-03-01", until: "2026-06-30", post: os(500)),
  ]

  expect outline(served("2026-01-01", "2026-03-31"), contracts, [minimum("OS", 700)]) == [
    "2026-01-01 2026-01-31 OS under_contract 900.00",
    "2026-02-01 2026-02-28 OS under_contract 800.00",
    "2026-03-01 2026-03-31 OS under_contract 700.00, OS scale",
  ]
}

test "a minimum is named if it improves on any one term" {
  agreed = os(900).terms
  terms = each(
    Terms { ..agreed, monthly_wage: 900.01 },
    Terms { ..agreed, overtime_rate: 5.01 },
    Terms { ..agreed, leave_days: 2.51 },
    Terms { ..agreed, termination_days: 61 },
  )

  minimums = [minimum("OS", 900), Minimum { ..minimum("OS", 900), name: "better", terms }]
  contracts = [contract("first", from: "2026-01-01", until: "2026-06-30", post: os(900))]
  expect basis_on(day("2026-01-01"), rank("OS"), contracts, minimums).raised_by == ["better"]
}

test "a promotion with no new paper brings the new rank's minimum" {
  var service = served("2026-01-01", "2026-03-31")
  service.rank_changes.push(RankChange { from: day("2026-02-10"), rank: rank("AB") })
  contracts = [contract("first", from: "2026-01-01", until: "2026-06-30", post: os(900))]
  expect outline(service, contracts, [minimum("OS", 700), minimum("AB", 1100)]) == [
    "2026-01-01 2026-02-09 OS under_contract 900.00",
    "2026-02-10 2026-03-31 AB under_contract 1100.00, AB scale",
  ]
}

test "a contract has to meet the minimum of the rank that it names" {
  contracts = [
    Contract { ..contract("first", from: "2026-01-01", until: "2026-06-30"), rank: rank("AB") },
  ]
  minimums = [minimum("OS", 700), minimum("AB", 1100)]
  expect outline(served("2026-01-01", "2026-01-31"), contracts, minimums)
    == ["2026-01-01 2026-01-31 OS under_contract 1100.00, AB scale"]
}

test "days before and after the contract are paid too" {
  contracts = [contract("first", from: "2026-01-05", until: "2026-01-20", post: os(900))]
  expect outline(served("2026-01-01", "2026-01-31"), contracts, [minimum("OS", 700)]) == [
    "2026-01-01 2026-01-04 OS no_contract 700.00, OS scale",
    "2026-01-05 2026-01-20 OS under_contract 900.00",
    "2026-01-21 2026-01-31 OS contract_ran_out 900.00",
  ]
}

test "a day that a backdated extension covers is under contract" {
  contracts = [
    contract("first", from: "2026-01-01", until: "2026-01-10"),
    contract("extension", from: "2026-01-16", until: "2026-06-30", signed: "2026-01-21"),
  ]

  expect outline(served("2026-01-01", "2026-01-31"), contracts, [minimum("OS", 700)]) == [
    "2026-01-01 2026-01-10 OS under_contract 900.00",
    "2026-01-11 2026-01-15 OS contract_ran_out 900.00",
    "2026-01-16 2026-01-20 OS under_contract 900.00",
    "2026-01-21 2026-01-31 OS under_contract 900.00",
  ]
}

test "a day that no minimum covers is refused" {
  service = served("2026-01-01", "2026-01-31")
  expect days_served(service, [], [minimum("Ordinary seafarer", 700)]) fails NoMinimum {
    rank: rank("OS"),
    date: day("2026-01-01"),
  }

  expect days_served(
    service,
    [],
    [Minimum { ..minimum("OS", 700), until: day("2026-01-30") }],
  ) fails NoMinimum { rank: rank("OS"), date: day("2026-01-31") }
}
