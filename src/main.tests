// These tests run the real main on a simulated machine.
import json
import server/scenarios { CommandResult, run_command, start_command }
import ./credits { Deduction }
import ./samples { ana, day, published }
import ./transfers { Receipt, Transfer }

const example: Str = embed "../examples/extended.json"
const example_statement: Str = embed "../examples/extended.txt"
const pesos: Str = embed "../examples/pesos.json"
const pesos_statement: Str = embed "../examples/pesos.txt"

fn with_tool(scene: fn()) {
  scenarios.run(main, autostart: false, files: [("in", example)], scene)
}

test "a reader that goes away ends the tool with 141" with scenarios {
  with_tool(() => {
    process = start_command("in")
    process.close_output()
    expect process.wait_for_exit(1m) == 141
  })
}

test "the example's claim, from a file or from standard input" with scenarios {
  with_tool(() => {
    result = run_command("in --json")
    expect result.exit_code == 0
    expect json.parse(result.stdout).at("settlement").at("owed").json().words().list().join("")
      == `{"underpayment":2747.58,"improper_deductions":250.00,"missing_transfers":680.00,`
        + `"total":3677.58}`
    expect run_command("--json", input: example) == result
    expect run_command("--json -", input: example) == result
  })
}

test "the example's statement" with scenarios {
  with_tool(() => {
    expect run_command("in") == CommandResult { stdout: example_statement }
  })
}

test "the example in two currencies, as a statement and as JSON" with scenarios {
  with_tool(() => {
    expect run_command("", input: pesos) == CommandResult { stdout: pesos_statement }

    account = json.parse(run_command("--json", input: pesos).stdout)
    january = account.at("transfers").item(0)
    expect january.at("entry").at("fee").json() == `{"amount":10.00,"authority":"CBA art. 6"}`
    expect january.at("fee_verdict").text() == "proper"
    expect january.at("exchange").json()
      == `{"receipts":[{"entry":{"date":"2026-02-02","amount":27440.00,"evidence":"passbook",`
        + `"currency":"PHP","paid_rate":56.000000},"rate":{"currency":"PHP","date":"2026-02-02",`
        + `"rate":58.000000,"source":"Central bank"},"value":473.10,"loss":16.90}],`
        + `"worth":473.10,"loss":16.90}`
  })
}

test "a transfer with no fee or currency has none of their JSON fields" with scenarios {
  with_tool(() => {
    expect json.parse(run_command("in --json").stdout).at("transfers").item(1).json()
      == `{"entry":{"reference":"MAR","date":"2026-03-31","amount":500.00,"receipts":[{"date":`
        + `"2026-04-09","amount":320.00,"evidence":"bank statement"}]},"received":320.00,`
        + `"missing":180.00}`
  })
}

const no_authority =
  "can't be blank, bare marks or a word for none. If nothing allows it, leave out the authority"

const no_evidence = `"transfers[0].receipts[0].evidence": `
  + "can't be blank, bare marks or a word for none. If nothing confirms it, leave out the receipt"

fn expect_refusal(input: Str, message: Str) {
  expect run_command("", input: input)
    == CommandResult { exit_code: 1, stderr: "wages: {message}\n" }
}

test "a mistake in the records is refused, and named" with scenarios {
  with_tool(() => {
    wage = `"contracts[0].terms.monthly_wage"`
    expect_refusal(example.replace("620", "-620"), "{wage}: must be 0 to 1000000000")
    expect_refusal(
      example.replace("620", "620.005"),
      "{wage}: must have at most 2 digits after the point",
    )
    expect_refusal(
      example.replace("transfers", "transfer"),
      "line 43: transfer isn't allowed here. Did you mean transfers?",
    )
    expect_refusal(
      example.replace("2026-05-20", "2025-05-20"),
      `"service": service can't end before it starts`,
    )
    expect_refusal(
      example.replace("2026-07-31", "2026-01-31"),
      `"contracts[1]": a contract can't end before it starts`,
    )
    expect_refusal(
      example.replace(`"AB" }`, `"Bosun" }`),
      "no minimum terms cover the rank Bosun on 2026-03-01",
    )
    expect_refusal(example.replace(`, "confirmed": true`, ""), `"payments[0].confirmed": is needed`)
    expect_refusal(
      example.replace("Social Security Act", " "),
      `"deductions[1].authority": ` + no_authority,
    )
    expect_refusal(example.replace("bank statement", ""), no_evidence)
    expect_refusal(
      example.replace("320", "3200"),
      "transfer MAR has receipts for more than was sent",
    )
    expect_refusal(example.replace("APR", "MAR"), "transfer MAR is entered twice")
    expect_refusal(
      example.replace("6.5", "65"),
      "overtime on 2026-04-20 comes to more than 24 hours",
    )
    expect_refusal(
      example.replace("2026-04-20", "2026-05-21"),
      "overtime is entered for 2026-05-21, which isn't a day of service",
    )
    expect_refusal(
      example.replace("2026-03-01", "2026-05-21"),
      "the rank changes on 2026-05-21, which isn't a day of service",
    )
    expect_refusal(
      example.replace(`"AB" }`, `"AB" }, { "from": "2026-03-01", "rank": "OS" }`),
      "the rank changes twice on 2026-03-01",
    )
    expect_refusal(
      example.replace("2026-03-04", "2026-02-27"),
      "transfer FEB has a receipt from before it was sent",
    )
  })
}

test "an authority or evidence that can't be seen is blank" with scenarios {
  with_tool(() => {
    unseen = "\u{200B}"
    expect_refusal(
      example.replace("Social Security Act", unseen),
      `"deductions[1].authority": ` + no_authority,
    )
    expect_refusal(example.replace("bank statement", unseen), no_evidence)
  })
}

// Runs the command on the records, with the text in place of "TYPED".
fn run_with(records: Records, text: Str) -> CommandResult {
  run_command("--json", input: json.encode(records).replace("TYPED", text))
}

fn owed(result: CommandResult, part: Str) -> Text {
  json.parse(result.stdout).at("settlement").at("owed").at(part).json()
}

test "none isn't an authority" with scenarios {
  var records = ana()
  records.deductions = [
    Deduction { date: day("2026-01-31"), kind: :other, amount: 100, authority: "TYPED" },
  ]

  with_tool(() => {
    for text in ["none", " N/A ", "-", "\u{2800}"] {
      expect run_with(records, text) == CommandResult {
        exit_code: 1,
        stderr: `wages: "deductions[0].authority": ` + "{no_authority}\n",
      }
    }

    for text in ["No. 7", "船员法"] { expect owed(run_with(records, text), "total") == "1220.00" }
  })
}

test "none isn't evidence, though it may be a transfer's reference" with scenarios {
  with_tool(() => {
    var records = ana()
    receipts: List<Receipt> = [Receipt { date: day("2026-02-02"), amount: 500, evidence: "TYPED" }]
    records.transfers = [
      Transfer { reference: "TYPED", date: day("2026-01-31"), amount: 500, receipts },
    ]
    expect run_with(records, "None")
      == CommandResult { exit_code: 1, stderr: "wages: {no_evidence}\n" }

    records.transfers[0].receipts = []
    result = run_with(records, each("None", "-"))
    expect owed(result, "total") == "1320.00" and owed(result, "missing_transfers") == "500.00"
  })
}

test "a version may be marked temporary" with scenarios {
  with_tool(() => {
    marked = example.replace(`"name": "Extension",`, `"name": "Extension", "temporary": true,`)
    expect run_command("", input: marked).stdout
      .contains("was to end on 2026-04-09.\nNo termination")
    expect run_command("", input: marked.replace(`"temporary": true`, `"temporary": false`))
      == CommandResult { stdout: example_statement }
  })
}

// Ana's January, in which 500 was sent home, with these entries as the worker would type them.
fn typed_transfer(receipts: [Str], fee: Str? = none, rate: Str = "") -> Text {
  var fields = `"reference":"JAN","date":"2026-01-31","amount":500`
  if fee is some(typed) { fields += `,"fee":` + typed }
  fields += `,"receipts":[` + receipts.join(",") + "]"
  json.encode(ana())
    .replace(`"transfers":[]`, `"transfers":[{` + fields + "}]")
    .replace(`"rates":[]`, `"rates":[` + rate + "]")
}

const with_fee: Text = typed_transfer(
  [`{"date":"2026-02-02","amount":490,"evidence":"passbook"}`],
  fee: `{"amount":10,"authority":"CBA art. 6"}`,
  rate: `{"currency":"PHP","date":"2026-02-02","rate":58,"source":"Central bank"}`,
)

test "a rate that can't be right is refused, and named" with scenarios {
  with_tool(() => {
    expect_refusal(
      with_fee.replace(
        `bank"}`,
        `bank"},{"currency":"php","date":"2026-02-02","rate":58,"source":"Post"}`,
      ),
      "there are two rates for php on 2026-02-02",
    )
    for own in ["USD", "usd"] {
      expect_refusal(
        with_fee.replace(`"PHP","date"`, "\" {own}\",\"date\""),
        "the rate for {own} on 2026-02-02 is for the account's own currency",
      )
    }

    expect_refusal(
      with_fee.replace(`"PHP","date"`, `" ","date"`),
      `"rates[0].currency": can't be blank`,
    )
    for rate in ["0", "0.000099", "10000000.000001"] {
      expect_refusal(
        with_fee.replace(":58,", ":{rate},"),
        `"rates[0].rate": must be 0.0001 to 10000000`,
      )
    }

    expect_refusal(
      with_fee.replace(":58,", ":58.0000001,"),
      `"rates[0].rate": must have at most 6 digits after the point`,
    )
    expect_refusal(
      with_fee.replace("Central bank", "n/a"),
      `"rates[0].source": can't be blank, bare marks or a word for none. Say who published the rate`,
    )
  })
}

test "a fee that can't be right is refused, and named" with scenarios {
  with_tool(() => {
    expect_refusal(
      with_fee.replace(`"amount":10,`, `"amount":500.01,`),
      "transfer JAN has a fee above its amount",
    )
    expect_refusal(
      with_fee.replace("CBA art. 6", "none"),
      `"transfers[0].fee.authority": ` + no_authority,
    )
    expect_refusal(
      with_fee.replace(`"amount":10,`, `"amount":10.01,`),
      "transfer JAN has receipts for more than was sent, less its fee",
    )
  })
}

test "a receipt that can't be valued is refused, and named" with scenarios {
  with_tool(() => {
    expect_refusal(
      with_fee.replace(":490,", `:490,"currency":"EUR",`),
      "transfer JAN has a receipt in EUR on 2026-02-02, with no rate on that day or the 7 before",
    )
    expect_refusal(
      with_fee.replace(":490,", `:30000,"currency":"PHP",`),
      "transfer JAN has receipts that are worth over 5% more than was sent, less any fee",
    )
    expect_refusal(
      with_fee.replace(":490,", `:490,"currency":"",`),
      `"transfers[0].receipts[0].currency": can't be blank`,
    )
    expect_refusal(
      with_fee.replace(":490,", `:490,"currency":"USD","paid_rate":1,`),
      "transfer JAN has a paid rate on its receipt of 2026-02-02, which isn't foreign",
    )
    expect_refusal(
      with_fee.replace(":490,", `:490,"currency":"PHP","paid_rate":0,`),
      `"transfers[0].receipts[0].paid_rate": must be 0.0001 to 10000000`,
    )
  })
}

const half = `{"date":"2026-02-02","amount":250,"evidence":"passbook"}`

test "a receipt that's entered twice is refused, and named" with scenarios {
  with_tool(() => {
    once = run_command("--json", input: typed_transfer([half]))
    expect owed(once, "total") == "1070.00" and owed(once, "missing_transfers") == "250.00"

    retyped = `{"date":"2026-02-02","amount":250,"evidence":" Passbook ","currency":"usd"}`
    expect_refusal(
      typed_transfer([half, each<Str>(half, retyped)]),
      "transfer JAN has a receipt of 2026-02-02 that's entered twice. "
        + "If there were two, tell them apart by their evidence",
    )
  })
}

const third_decimal = "must have at most 2 digits after the point"

test "a point between the thousands is refused, except in a rate" with scenarios {
  typed = typed_transfer(
    [`{"date":"2026-02-02","amount":29000,"currency":"PHP","evidence":"book"}`],
    rate: `{"currency":"PHP","date":"2026-02-02","rate":58.000,"source":"Post"}`,
  )

  with_tool(() => {
    expect owed(run_command("--json", input: typed), "total") == "820.00"
    for (right, wrong, field) in [
      ("1200.00", "1.200", "contracts[0].terms.monthly_wage"),
      ("1200.00", "1200.000", "contracts[0].terms.monthly_wage"),
      ("29000", "29.000", "transfers[0].receipts[0].amount"),
    ] {
      expect_refusal(typed.replace(right, wrong), "\"{field}\": {third_decimal}")
    }
  })
}

test "the digits before an exponent count as decimals" with scenarios {
  typed = json.encode(ana())
  with_tool(() => {
    result = run_command("--json", input: typed.replace("1200.00", "1.2e3"))
    expect owed(result, "total") == "1320.00"
    expect_refusal(
      typed.replace("1200.00", "1.200e3"),
      `"contracts[0].terms.monthly_wage": ` + third_decimal,
    )
  })
}

// Says what's wrong with the records once the number on one line is typed in another way.
fn fault_in(lines: [Str], at: Size, number: Str, typed: Str) -> json.Error? {
  changed = lines[at].replace(": {number}", ": {typed}")
  _ = json.decode_strict<Records>(
    lines[..at].join("") + changed + lines[at + 1..].join("")
  ) catch e {
    return e
  }

  none
}

// The fields are found by how they're written, so one that's added to an example is tried too.
test "every field that has two decimals refuses a third, and every rate takes one" {
  written = json.pretty(json.encode(json.decode_strict<Records>(each<Str>(example, pesos))))
  lines = written.lines()
  var tried = 0
  for at, line in lines {
    (name, value) = line.trim().trim_suffix(",").cut_text(": ")
    number = value else continue
    (whole, fraction) = number.cut('.')
    if whole.to_int() is none or fraction is none { continue }

    tried += 1
    for typed in ["{number}0", "{number}000000", "\"{number}0\"", "{number}0e0"] {
      fault = fault_in(lines, at, number, typed)
      if fraction?.size == 2 {
        expect fault is some(e) and e.path.ends_with(name.trim_chars(`"`))
        expect "{fault?.reason else "none"}" == third_decimal
      } else {
        expect fault is none
      }
    }

    for typed in ["\"{number}\"", "{number}e000"] {
      expect fault_in(lines, at, number, typed) is none
    }
  }

  expect tried > 10
}

// The example in two currencies, with a `claim_in` that has these fields.
fn pesos_asking(fields: Str) -> Text {
  pesos.replace(`"rates": [`, `"claim_in": {` + fields + `}, "rates": [`)
}

test "the README's example of a claim in pesos" with scenarios {
  section = """
    CLAIM IN PHP
    Still owed                      96,170.36
      Underpayment                  94,505.00
      Improper deductions            1,665.36
      Transfers that never arrived       0.00
    The rate is 57.625 PHP to 1 USD, of 2026-02-27, from Central bank.
    Each figure is the claim's times the rate, rounded so that the parts add up.
    The claim is still owed in USD.
    """

  with_tool(() => {
    expect run_command("", input: pesos_asking(`"currency":"PHP","date":"2026-03-03"`))
      == CommandResult { stdout: "{pesos_statement}\n{section}\n" }
  })
}

test "the JSON has the converted claim just if it's asked for" with scenarios {
  with_tool(() => {
    asked = run_command("--json", input: pesos_asking(`"currency":" php ","date":"2026-03-06"`))
    plain = run_command("--json", input: pesos)
    expect not plain.stdout.contains("converted")
    expect json.parse(asked.stdout).at("converted").json()
      == `{"rate":{"currency":"PHP","date":"2026-02-27","rate":57.625000,"source":"Central bank"},`
        + `"owed":{"underpayment":94505.00,"improper_deductions":1665.36,"missing_transfers":0.00,`
        + `"total":96170.36}}`
    expect asked.stdout.starts_with(plain.stdout.trim_suffix("\n}\n") + ",\n  \"converted\"")
  })
}

test "a claim_in that can't be met is refused, and named" with scenarios {
  with_tool(() => {
    for (name, date) in [("PHP", "2026-03-07"), ("PHP", "2026-02-26"), ("INR", "2026-02-02")] {
      expect_refusal(
        pesos_asking("\"currency\":\"{name}\",\"date\":\"{date}\""),
        "claim_in asks for {name} on {date}, with no rate on that day or the 7 before",
      )
    }

    expect_refusal(
      pesos_asking(`"currency":"usd","date":"2026-02-02"`),
      "claim_in asks for usd on 2026-02-02, which is the account's own currency",
    )
    expect_refusal(
      pesos_asking(`"currency":" ","date":"2026-02-02"`),
      `"claim_in.currency": can't be blank`,
    )
    expect_refusal(pesos_asking(`"currency":"PHP"`), `"claim_in.date": is needed`)
    expect_refusal(
      pesos_asking(`"currency":"PHP","date":"2026-02-02"`)
        .replace(`"monthly_wage": 1200`, `"monthly_wage": 1000000000`)
        .replace(`"rate": 58`, `"rate": 10000000`),
      "claim_in asks for PHP on 2026-02-02, which puts a figure beyond 1,000,000,000,000,000",
    )
  })
}

test "unused rates change nothing" with scenarios {
  var records = json.decode_strict<Records>(example)
  records.rates = [
    published("PHP", 0.0001),
    published("PHP", 10_000_000, "2026-02-03"),
    published("EUR", 0.8),
  ]

  with_tool(() => {
    for flags in ["", "--json"] {
      expect run_command(flags, input: json.encode(records)) == run_command(flags, input: example)
    }
  })
}

test "a file that can't be read exits with 2" with scenarios {
  with_tool(() => {
    expect run_command("x")
      == CommandResult { exit_code: 2, stderr: "wages: \"x\": no such file or folder\n" }
  })
}
