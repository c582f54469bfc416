#!/bin/sh
# Adds the library to another project, and calls it from there as README.md says to.
set -eu

project=$(dirname "$0")/..
stet new . tool empty
stet add "$project" mission/wages

cat > src/main.stet <<'STET'
import json
import time { Date }
import mission/wages {
  ClaimIn, Contract, Converted, Currency, Fee, Minimum, NoMinimum, PublishedRate, Rank, Receipt,
  Records, Service, Terms, Transfer,
}

fn january(rank_served: Str) -> Records {
  first = Date { year: 2026, month: 1, day: 1 }
  last = Date { year: 2026, month: 1, day: 31 }
  rank = Rank.read("OS") else panic("it isn't blank")
  served = Rank.read(rank_served) else panic("it isn't blank")
  terms = Terms { monthly_wage: 900, overtime_rate: 5, leave_days: 2.5, termination_days: 60 }
  Records {
    seafarer: "Ana",
    currency: "USD",
    service: Service { joined: first, left: last, ending: :completed, rank: served },
    contracts: [Contract { name: "first", signed: first, from: first, until: last, rank, terms }],
    minimums: [Minimum { name: "scale", rank, from: first, terms }],
  }
}

// Only the second transfer names a fee or a currency.
fn with_transfers(records: Records) -> Records {
  date = records.service.left
  currency = Currency.read("PHP") else panic("it isn't blank")
  dollars = Receipt { date, amount: 100, evidence: "passbook" }
  pesos = Receipt { date, amount: 27_440, evidence: "passbook", currency, paid_rate: 56 }
  Records {
    ..records,
    transfers: [
      Transfer { reference: "A", date, amount: 100, receipts: [dollars] },
      Transfer { reference: "B", date, amount: 500, receipts: [pesos], fee: Fee { amount: 10 } },
    ],
    rates: [PublishedRate { currency, date, rate: 58, source: "Central bank" }],
  }
}

fn in_pesos(records: Records) -> Converted {
  currency = Currency.read("PHP") else panic("it isn't blank")
  asking = Records { ..records, claim_in: ClaimIn { currency, date: records.service.left } }
  wages.rebuild(asking).converted else panic("it was asked for")
}

fn main() {
  account = wages.rebuild(json.decode_strict<Records>(json.encode(january("OS"))))
  Console.print("{account.settlement.owed.total} is owed")
  Console.print(wages.render(account))
  owed = wages.rebuild(with_transfers(january("OS"))).settlement.owed
  Console.print("{owed.improper_deductions} is improper")
  pesos = in_pesos(with_transfers(january("OS")))
  Console.print("{pesos.owed.improper_deductions} in {pesos.rate.currency}")
  _ = wages.rebuild(january("AB")) catch NoMinimum(missing) {
    Console.print("{missing.rank} has no minimum")
  }

  _ = json.decode_strict<Records>(json.encode(january("OS")).replace("900.00", "1.200")) catch e {
    Console.print("{e}")
  }
}
STET

stet run src/main.stet > out
grep -q '^975.00 is owed$' out
grep -q '^Wage account of Ana' out
grep -q '^26.90 is improper$' out
grep -q '^1560.20 in PHP$' out
grep -q '^AB has no minimum$' out
grep -q 'monthly_wage": must have at most 2 digits after the point$' out
