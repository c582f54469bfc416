// Compares the claim in another currency with a slow model that's written from the rules in
// NOTES.md. The model counts days from 1 February 2026, money in cents and rates in tenths, and
// calls none of the library's logic.
import time { Date }
import ./account { rebuild }
import ./conflict { Conflict }
import ./conversion { ClaimIn }
import ./credits { Deduction, Payment }
import ./money { Money }
import ./rates { PublishedRate, Rate }
import ./records { Records }
import ./samples { ana, currency, day, published }
import ./transfers { Transfer }

// The ranges are narrow, so that ties and odd cents are common.
type Day = Int where 0 <= it <= 9
type Tenths = Int where 1 <= it <= 24
type Cents = Int where 0 <= it <= 40
type SignedCents = Int where -40 <= it <= 40
data Quote { is_php: Bool, day: Day, rate: Tenths }
data Owing { underpayment: SignedCents, improper: Cents, missing: Cents }

// How far the cents are from a figure times the rate, in tenths of a cent.
fn distance(cents: Int, figure: Int, tenths: Int) -> Int { (10 * cents - figure * tenths).abs() }

// Counts down for as long as the next cent is nearer, so that the higher one wins a tie.
fn nearest(figure: Int, tenths: Int) -> Int {
  var cents = 300
  while distance(cents - 1, figure, tenths) < distance(cents, figure, tenths) { cents -= 1 }
  cents
}

// The figures are in the statement's order.
fn converted(owing: Owing, tenths: Int) -> List<Int> {
  total = nearest(owing.underpayment + owing.improper + owing.missing, tenths)
  underpayment = nearest(owing.underpayment, tenths)

  // Every way to share the rest is tried. In a tie, the missing transfers keep their nearest cent.
  rest = total - underpayment
  missing = List
      .filled_by(rest + 1, cents => cents)
      .min_by(
        cents => (
          distance(cents, owing.missing, tenths) + distance(rest - cents, owing.improper, tenths),
          cents != nearest(owing.missing, tenths),
        )
      )
    else panic("the rest isn't negative")
  [total, underpayment, rest - missing, missing]
}

fn date_of(count: Day) -> Date { day("2026-02-{(count + 1).zero_pad(2)}") }

fn Quote.entered(self) -> PublishedRate {
  published(if @is_php { "PHP" } else { "EUR" }, Rate.units(100_000 * @rate), "{date_of(@day)}")
}

// Ana has earned 1,320, and was paid all of it but these figures.
fn Owing.entered(self) -> Records {
  date = day("2026-01-31")
  paid = Money.units(132_000 - @underpayment - @improper - @missing)
  Records {
    ..ana(),
    payments: [Payment { date, kind: :wages, amount: paid, confirmed: true }],
    deductions: [Deduction { date, kind: :food, amount: Money.units(@improper) }],
    transfers: [Transfer { reference: "JAN", date, amount: Money.units(@missing) }],
  }
}

test "the claim is converted as the model says" (owing: Owing, asked: Day, drawn: List<Quote>) {
  var quotes = List<Quote>()
  for quote in drawn {
    if not quotes.any(each => each.is_php == quote.is_php and each.day == quote.day) {
      quotes.push(quote)
    }
  }

  records = Records {
    ..owing.entered(),
    rates: quotes.map(quote => quote.entered()),
    claim_in: ClaimIn { currency: currency(" php"), date: date_of(asked) },
  }

  recent = quotes.filter(each => each.is_php and asked - 7 <= each.day <= asked)
  quote = recent.max_by(each => each.day) else {
    expect rebuild(records) fails Conflict.claim_in_no_rate(_, _)
    return
  }

  found = rebuild(records).converted else panic("it was asked for")
  owed = found.owed
  figures = [owed.total, owed.underpayment, owed.improper_deductions, owed.missing_transfers]
  expect found.rate == quote.entered()
  expect figures.map(figure => figure.units) == converted(owing, quote.rate)
}
