// Short ways to write the values that tests need.
import time { Date }
import ./account { Account, rebuild }
import ./contracts { Contract }
import ./currencies { Currency }
import ./days { Minimum }
import ./money { Amount }
import ./ranks { Rank }
import ./rates { PublishedRate, Rate }
import ./records { Records }
import ./service { Ending, Service }
import ./spelling
import ./terms { TerminationDays, Terms }
import ./transfers { Receipt, Transfer }

pub fn day(text: Str) -> Date { Date.read(text) else panic("a test's date is valid") }

pub fn rank(name: Str) -> Rank { Rank.read(name) else panic("a test's rank isn't blank") }

pub fn currency(name: Str) -> Currency {
  Currency.read(name) else panic("a test's currency isn't blank")
}

pub fn published(name: Str, rate: Rate, date: Str = "2026-02-02") -> PublishedRate {
  PublishedRate { currency: currency(name), date: day(date), rate, source: "Central bank" }
}

// The rank that a contract names, with the terms that it gives.
pub data Post { rank: Rank, terms: Terms }

pub fn os(monthly_wage: Amount) -> Post {
  Post {
    rank: rank("OS"),
    terms: Terms { monthly_wage, overtime_rate: 5, leave_days: 2.5, termination_days: 60 },
  }
}

pub fn ab(monthly_wage: Amount, termination_days: TerminationDays = 30) -> Post {
  Post {
    rank: rank("AB"),
    terms: Terms { monthly_wage, overtime_rate: 4, leave_days: 3, termination_days },
  }
}

// It's signed on its first day unless `signed` is given. Label the dates in each call.
pub fn contract(
  name: Str,
  from: Str,
  until: Str,
  signed: Str? = none,
  post: Post = os(900),
) -> Contract {
  Contract {
    name,
    signed: day(signed else from),
    from: day(from),
    until: day(until),
    rank: post.rank,
    terms: post.terms,
  }
}

// Whatever its rank, its terms besides the wage are those of `os`.
pub fn minimum(rank_name: Str, monthly_wage: Amount, from: Str = "2000-01-01") -> Minimum {
  Minimum {
    name: "{rank_name} scale",
    rank: rank(rank_name),
    from: day(from),
    terms: os(monthly_wage).terms,
  }
}

pub fn served(joined: Str, left: Str, ending: Ending = :completed) -> Service {
  Service { joined: day(joined), left: day(left), ending, rank: rank("OS") }
}

pub fn transfer(reference: Str, amount: Amount, received: [Amount]) -> Transfer {
  require not spelling.is_blank(reference)

  date = day("2026-01-31")
  receipts = received.map(part => Receipt { date, amount: part, evidence: "bank statement" })
  Transfer { reference, date, amount, receipts }
}

// The seafarer of the owner's cases, an AB who joins on 1 January. Her contract earns her 1,320 a
// month, with her leave pay.
pub fn ana(left: Str = "2026-01-31", ending: Ending = :resigned) -> Records {
  terms = Terms { monthly_wage: 600, overtime_rate: 4, leave_days: 2.5, termination_days: 0 }
  Records {
    seafarer: "Ana",
    currency: "USD",
    service: Service { joined: day("2026-01-01"), left: day(left), ending, rank: rank("AB") },
    contracts: [anas_contract()],
    minimums: [Minimum { name: "ILO", rank: rank("AB"), from: day("2020-01-01"), terms }],
  }
}

pub fn anas_contract(termination_days: TerminationDays = 30) -> Contract {
  post = ab(1200, termination_days)
  contract("Contract", from: "2026-01-01", until: "2026-09-30", signed: "2025-12-20", post: post)
}

// Ana's account if she serves until 31 May, with these versions beside her contract.
pub fn until_may(ending: Ending, added: [Contract]) -> Account {
  rebuild(Records { ..ana("2026-05-31", ending), contracts: [anas_contract()] + added })
}

// An OS who joins on 1 January. He earns 975 a month, on a contract that runs to 30 June.
pub fn ben(left: Str = "2026-01-31", ending: Ending = :resigned) -> Records {
  Records {
    seafarer: "Ben",
    currency: "USD",
    service: served("2026-01-01", left, ending),
    contracts: [contract("first", from: "2026-01-01", until: "2026-06-30", post: os(900))],
    minimums: [minimum("OS", 700)],
  }
}

// Says whether the statement has this line, however its columns are spaced.
pub fn has_line(statement: Str, line: Str) -> Bool {
  statement.lines().any(each => each.words().list().join(" ") == line)
}
