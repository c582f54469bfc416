// Short ways to write the values that tests need.
import time { Date }
import ./contracts { Contract }
import ./credits { Receipt, Transfer }
import ./days { Minimum }
import ./money { Amount }
import ./ranks { Rank }
import ./rates { Currency, PublishedRate, Rate }
import ./records { Records }
import ./service { Ending, Service }
import ./spelling
import ./terms { Terms }

pub fn day(text: Str) -> Date { Date.read(text) else panic("a test's date is valid") }

pub fn rank(name: Str) -> Rank { Rank.read(name) else panic("a test's rank isn't blank") }

pub fn currency(name: Str) -> Currency {
  Currency.read(name) else panic("a test's currency isn't blank")
}

pub fn published(name: Str, rate: Rate, date: Str = "2026-02-02") -> PublishedRate {
  PublishedRate { currency: currency(name), date: day(date), rate, source: "Central bank" }
}

pub fn wage(monthly_wage: Amount) -> Terms {
  Terms { monthly_wage, overtime_rate: 5, leave_days: 2.5, termination_days: 60 }
}

// An ordinary seafarer's contract, which is signed on its first day unless `signed` is given.
pub fn contract(
  name: Str,
  from: Str,
  until: Str,
  monthly_wage: Amount = 900,
  signed: Str? = none,
) -> Contract {
  Contract {
    name,
    signed: day(signed else from),
    from: day(from),
    until: day(until),
    rank: rank("OS"),
    terms: wage(monthly_wage),
  }
}

pub fn minimum(rank_name: Str, monthly_wage: Amount, from: Str = "2000-01-01") -> Minimum {
  Minimum {
    name: "{rank_name} scale",
    rank: rank(rank_name),
    from: day(from),
    terms: wage(monthly_wage),
  }
}

pub fn served(joined: Str, left: Str, ending: Ending = :completed) -> Service {
  Service { joined: day(joined), left: day(left), ending, rank: rank("OS") }
}

pub fn transfer(reference: Str, amount: Amount, received: [Amount]) -> Transfer {
  require not spelling.is_blank(reference)

  date = day("2026-01-31")
  receipts = received.map(part => Receipt { date, amount: part, evidence: "bank statement" })
  Transfer { reference, date, amount, receipts }
}

// One of Ana's versions, as an AB.
pub fn version(
  name: Str,
  signed: Str,
  from: Str,
  until: Str,
  monthly_wage: Amount = 1200,
) -> Contract {
  Contract {
    ..contract(name, from, until, signed: signed),
    rank: rank("AB"),
    terms: Terms { monthly_wage, overtime_rate: 4, leave_days: 3, termination_days: 60 },
  }
}

// The voyage that the owner's cases start from. Ana earns 1,320 a month, with her leave pay.
pub fn ana(left: Str, ending: Ending) -> Records {
  terms = Terms { monthly_wage: 673, overtime_rate: 4, leave_days: 3, termination_days: 0 }
  Records {
    seafarer: "Ana",
    currency: "USD",
    service: Service { joined: day("2026-01-01"), left: day(left), ending, rank: rank("AB") },
    contracts: [version("Original", "2025-12-20", "2026-01-01", "2026-09-30")],
    minimums: [Minimum { name: "ILO", rank: rank("AB"), from: day("2025-01-01"), terms }],
  }
}

// One of Ana's versions in the owner's cases on what goes unremarked, with 30 termination days.
pub fn paper(
  name: Str,
  signed: Str,
  from: Str,
  monthly_wage: Amount = 1200,
  until: Str = "2026-09-30",
) -> Contract {
  var made = version(name, signed, from, until, monthly_wage)
  made.terms.termination_days = 30
  made
}

pub fn first_paper() -> Contract { paper("Contract", "2025-12-20", "2026-01-01") }

// Her voyage in those cases, in which the minimum is 600.
pub fn ana_under(contracts: [Contract], left: Str, ending: Ending) -> Records {
  var records = Records { ..ana(left, ending), contracts }
  records.minimums[0].terms.monthly_wage = 600
  records.minimums[0].terms.leave_days = 2.5
  records
}

// Says whether the statement has this line, however its columns are spaced.
pub fn has_line(statement: Str, line: Str) -> Bool {
  statement.lines().any(each => each.words().list().join(" ") == line)
}
