// Compares what became of the sums sent home with a slow model that's written from the rules in
// README.md and NOTES.md. The model counts days from 1 February 2026 and money in cents, and calls
// none of the library's logic.
import time { Date }
import ./account { rebuild }
import ./conflict { Conflict }
import ./money { Money }
import ./rates { PublishedRate, Rate }
import ./records { Records }
import ./samples { ana, currency, day }
import ./transfers { Fee, Receipt, Transfer }

table Unit | published_as: Str | received_as: Str {
  php      | "PHP"             | " php"
  eur      | "eur "            | "EUR"
  usd      | "USD"             | "usd"
}

// The ranges are narrow, so that most records are accepted and the limits are often reached.
type Day = Int where 0 <= it <= 9
type Tenths = Int where 8 <= it <= 24
type Cents = Int where 0 <= it <= 40
type SentCents = Int where 20 <= it <= 120
data Quote { is_php: Bool, day: Day, rate: Tenths }
data Arrival { unit: Unit, day: Day, cents: Cents, paid_rate: Tenths? }
data Sending { cents: SentCents, fee: Cents?, is_allowed: Bool, arrivals: [Arrival?; 3] }
data Split { proper_fee: Int, improper_fee: Int, received: Int, lost: Int, missing: Int }

fn Quote.unit(self) -> Unit {
  if @is_php { :php } else { :eur }
}

// Counts up for as long as the next cent is no further from the exact value.
fn divided(cents: Int, tenths: Int) -> Int {
  var value = 0
  while ((value + 1) * tenths - 10 * cents).abs() <= (value * tenths - 10 * cents).abs() {
    value += 1
  }

  value
}

// Returns none if the records should be refused.
fn split(sending: Sending, quotes: [Quote]) -> Split? {
  fee = sending.fee else 0
  net = sending.cents - fee
  var dollars = 0, foreign = 0, losses = 0, counted = List<Arrival>()
  for slot in sending.arrivals {
    arrival = slot else continue

    // They all have the same evidence.
    if counted.has(Arrival { ..arrival, paid_rate: none }) { return none }
    counted.push(Arrival { ..arrival, paid_rate: none })
    if arrival.unit is :usd {
      dollars += arrival.cents
      continue
    }

    quote = try quotes
      .filter(each => each.unit() == arrival.unit and arrival.day - 7 <= each.day <= arrival.day)
      .max_by(each => each.day)
    value = divided(arrival.cents, quote.rate)
    foreign += value
    if arrival.paid_rate is some(paid) { losses += max(divided(arrival.cents, paid) - value, 0) }
  }

  if dollars > net or 20 * (dollars + foreign - net) > net { return none }
  received = min(dollars + foreign, net)
  lost = min(losses, net - received)
  proper_fee = if sending.is_allowed and received > 0 { fee } else { 0 }
  Split {
    proper_fee,
    improper_fee: fee - proper_fee,
    received,
    lost,
    missing: net - received - lost,
  }
}

fn date_of(count: Day) -> Date { day("2026-02-{(count + 1).zero_pad(2)}") }
fn rate_of(tenths: Tenths) -> Rate { Rate.units(100_000 * tenths) }

fn Arrival.entered(self) -> Receipt {
  Receipt {
    date: date_of(@day),
    amount: Money.units(@cents),
    evidence: "passbook",
    currency: currency(@unit.received_as),
    paid_rate: if @unit is :usd { none } else { @paid_rate.map(rate_of) },
  }
}

fn Sending.entered(self, reference: Str) -> Transfer {
  Transfer {
    reference,
    date: day("2026-01-31"),
    amount: Money.units(@cents),
    receipts: @arrivals.filter_map(slot => slot?.entered()),
    fee: @fee.map(cents => Fee {
      amount: Money.units(cents),
      authority: if @is_allowed { "CBA" } else { none },
    }),
  }
}

fn Quote.entered(self) -> PublishedRate {
  PublishedRate {
    currency: currency(@unit().published_as),
    date: date_of(@day),
    rate: rate_of(@rate),
    source: "Central bank",
  }
}

test "the sums sent home are split and claimed as the model says" (
  first: Sending,
  second: Sending,
  drawn: List<Quote>,
) {
  // Most days have a rate, and none has two.
  var quotes = List<Quote>()
  for quote in drawn + [true, false].map(is_php => Quote { is_php, day: 0, rate: 16 }) {
    if not quotes.any(each => each.is_php == quote.is_php and each.day == quote.day) {
      quotes.push(quote)
    }
  }

  records = Records {
    ..ana(),
    transfers: [first.entered("a"), second.entered("b")],
    rates: quotes.map(quote => quote.entered()),
  }

  splits = [first, second].filter_map(sending => split(sending, quotes))
  if splits.size < 2 {
    expect rebuild(records) fails Conflict(_)
    return
  }

  account = rebuild(records)
  expect splits == account.transfers.map(each => Split {
    proper_fee: each.proper_fee().units,
    improper_fee: each.improper_fee().units,
    received: each.received.units,
    lost: each.lost().units,
    missing: each.missing.units,
  })

  owed = account.settlement.owed
  expect owed.underpayment.units == 132_000 - first.cents - second.cents
  expect owed.improper_deductions.units == splits.sum(each => each.improper_fee + each.lost)
  expect owed.missing_transfers.units == splits.sum(each => each.missing)
  expect owed.total.units == 132_000 - splits.sum(each => each.proper_fee + each.received)
}

// Drawn arrivals seldom repeat, so these have few values, and two ways to type each.
type Bit = Int where 0 <= it <= 1
data Entry { unit: Unit, day: Bit, cents: Bit, line: Bit }
data Typing { entry: Entry, is_retyped: Bool, has_paid_rate: Bool }

fn Typing.entered(self) -> Receipt {
  unit = @entry.unit
  name = if @is_retyped { unit.received_as } else { unit.published_as }
  Receipt {
    date: date_of(@entry.day),
    amount: Money.units(@entry.cents),
    evidence: if @is_retyped { " LINE\u{A0} {@entry.line}\u{200B}" } else { "line {@entry.line}" },
    currency: if unit is :usd and @is_retyped { none } else { currency(name) },
    paid_rate: if @has_paid_rate and unit is not :usd { rate_of(16) } else { none },
  }
}

test "a transfer is refused just if it has one receipt twice, however that's typed" (
  typed: [Typing; 5],
) {
  receipts = typed.map(each => each.entered())
  records = Records {
    ..ana(),
    transfers: [Transfer { reference: "a", date: day("2026-01-31"), amount: 1, receipts }],
    rates: [true, false].map(is_php => Quote { is_php, day: 0, rate: 16 }.entered()),
  }

  if typed.any(one => typed.count(other => other.entry == one.entry) > 1) {
    expect rebuild(records) fails Conflict(_)
  } else {
    expect rebuild(records) succeeds
  }
}
