// These tests run the real main on a simulated machine.
import json
import server/scenarios { CommandResult, run_command, start_command }

const example: Str = embed "../examples/extended.json"
const example_statement: Str = embed "../examples/extended.txt"

fn with_tool(scene: fn()) {
  scenarios.run(main, autostart: false, files: [("in", example)], scene)
}

test "a reader that goes away ends the tool with 141" with scenarios {
  with_tool(() => {
    process = start_command("in")
    process.close_output()
    expect process.wait_for_exit(1m) == 141
  })
}

test "the example's claim, from a file or from standard input" with scenarios {
  with_tool(() => {
    result = run_command("in --json")
    expect result.exit_code == 0
    expect json.parse(result.stdout).at("settlement").at("owed").json().words().list().join("")
      == `{"underpayment":2747.58,"improper_deductions":250.00,"missing_transfers":680.00,`
        + `"total":3677.58}`
    expect run_command("--json", input: example) == result
    expect run_command("--json -", input: example) == result
  })
}

test "the example's statement" with scenarios {
  with_tool(() => {
    expect run_command("in") == CommandResult { stdout: example_statement }
  })
}

fn expect_refusal(right: Str, wrong: Str, message: Str) {
  expect run_command("", input: example.replace(right, wrong))
    == CommandResult { exit_code: 1, stderr: "wages: {message}\n" }
}

test "a mistake in the records is refused, and named" with scenarios {
  with_tool(() => {
    wage = `"contracts[0].terms.monthly_wage"`
    expect_refusal("620", "-620", "{wage}: must be 0 to 1000000000")
    expect_refusal("620", "620.005", "{wage}: must have at most 2 digits after the point")
    expect_refusal(
      "transfers",
      "transfer",
      "line 43: transfer isn't allowed here. Did you mean transfers?",
    )
    expect_refusal("2026-05-20", "2025-05-20", `"service": service can't end before it starts`)
    expect_refusal(
      "2026-07-31",
      "2026-01-31",
      `"contracts[1]": a contract can't end before it starts`,
    )
    expect_refusal(`"AB" }`, `"Bosun" }`, "no minimum terms cover the rank Bosun on 2026-03-01")
    expect_refusal(`, "confirmed": true`, "", `"payments[0].confirmed": is needed`)
    expect_refusal("Social Security Act", " ", `"deductions[1].authority": can't be blank`)
    expect_refusal("bank statement", "", `"transfers[0].receipts[0].evidence": can't be blank`)
    expect_refusal("320", "3200", "transfer MAR has receipts for more than was sent")
    expect_refusal("APR", "MAR", "transfer MAR is entered twice")
    expect_refusal("6.5", "65", "overtime on 2026-04-20 comes to more than 24 hours")
    expect_refusal(
      "2026-04-20",
      "2026-05-21",
      "overtime is entered for 2026-05-21, which isn't a day of service",
    )
    expect_refusal(
      "2026-03-01",
      "2026-05-21",
      "the rank changes on 2026-05-21, which isn't a day of service",
    )
    expect_refusal(
      `"AB" }`,
      `"AB" }, { "from": "2026-03-01", "rank": "OS" }`,
      "the rank changes twice on 2026-03-01",
    )
    expect_refusal("2026-03-04", "2026-02-27", "transfer FEB has a receipt from before it was sent")
  })
}

test "an authority or evidence that can't be seen is blank" with scenarios {
  with_tool(() => {
    unseen = "\u{200B}"
    expect_refusal("Social Security Act", unseen, `"deductions[1].authority": can't be blank`)
    expect_refusal("bank statement", unseen, `"transfers[0].receipts[0].evidence": can't be blank`)
  })
}

test "a file that can't be read exits with 2" with scenarios {
  with_tool(() => {
    expect run_command("x")
      == CommandResult { exit_code: 2, stderr: "wages: \"x\": no such file or folder\n" }
  })
}
