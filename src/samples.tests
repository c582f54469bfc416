// Short ways to write the values that tests need.
import time { Date }
import ./contracts { Contract }
import ./credits { Receipt, Transfer }
import ./days { Minimum }
import ./money { Amount }
import ./ranks { Rank }
import ./service { Ending, Service }
import ./spelling
import ./terms { Terms }

pub fn day(text: Str) -> Date { Date.read(text) else panic("a test's date is valid") }

pub fn rank(name: Str) -> Rank { Rank.read(name) else panic("a test's rank isn't blank") }

pub fn wage(monthly_wage: Amount) -> Terms {
  Terms { monthly_wage, overtime_rate: 5, leave_days: 2.5, termination_days: 60 }
}

// An ordinary seafarer's contract, which is signed on its first day unless `signed` is given.
pub fn contract(
  name: Str,
  from: Str,
  until: Str,
  monthly_wage: Amount = 900,
  signed: Str? = none,
) -> Contract {
  Contract {
    name,
    signed: day(signed else from),
    from: day(from),
    until: day(until),
    rank: rank("OS"),
    terms: wage(monthly_wage),
  }
}

pub fn minimum(rank_name: Str, monthly_wage: Amount, from: Str = "2000-01-01") -> Minimum {
  Minimum {
    name: "{rank_name} scale",
    rank: rank(rank_name),
    from: day(from),
    terms: wage(monthly_wage),
  }
}

pub fn served(joined: Str, left: Str, ending: Ending = :completed) -> Service {
  Service { joined: day(joined), left: day(left), ending, rank: rank("OS") }
}

pub fn transfer(reference: Str, amount: Amount, received: [Amount]) -> Transfer {
  require not spelling.is_blank(reference)

  date = day("2026-01-31")
  receipts = received.map(part => Receipt { date, amount: part, evidence: "bank statement" })
  Transfer { reference, date, amount, receipts }
}
