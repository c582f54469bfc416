import ./records { Records }
import ./samples { contract, minimum, served, transfer }
import ./wages { rebuild }

// Ana earns 975 in January, on a contract that runs to June.
fn january() -> Records {
  Records {
    seafarer: "Ana",
    currency: "USD",
    service: served("2026-01-01", "2026-01-31", :resigned),
    contracts: [contract("first", "2026-01-01", "2026-06-30", 900)],
    minimums: [minimum("OS", 700)],
  }
}

fn shows(records: Records, text: Str) -> Bool { render(rebuild(records)).contains(text) }

test "a plain account has no warnings and no empty sections" {
  expect not shows(january(), each("Check", "negative", "nothing to claim", "SENT HOME"))
  expect shows(january(), "No termination pay is due.")
}

test "a shortened contract is pointed out" {
  var records = january()
  records.contracts.push(contract("shorter", "2026-01-20", "2026-01-31"))
  expect shows(records, "to end on 2026-01-31.\nAnother version ran to 2026-06-30.")
}

test "a contract that's said to be completed too soon is pointed out" {
  var records = january()
  records.service.ending = :completed
  expect shows(records, "entered as completed, but it ended before then")
}

test "service with no contract is paid at the minimum" {
  expect shows(Records { ..january(), contracts: [] }, "No contract, raised to meet OS scale")
}

test "an overpayment isn't shown as a claim" {
  records = Records { ..january(), transfers: [transfer("a", 1000, [1000])] }
  expect shows(records, each("-25.00", "Underpayment is negative", "There is nothing to claim."))
}

test "a name can't add a line to the statement" {
  forged = "x\nStill owed"
  records = Records { ..january(), seafarer: forged, transfers: [transfer(forged, 1, [])] }
  expect not shows(records, forged)
}
