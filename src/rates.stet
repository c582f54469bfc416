// Currencies, and the exchange rates that were published for them.
import time { Date }
import unicode
import ./records { Conflict }
import ./spelling

// A currency as it was typed. Two are the same if their keys are, as with ranks.
pub type Currency { name: Text, pub readonly key: Text }

pub Currency is Shown, FromText {
  misfit = "can't be blank"

  fn text(self) -> Text { @name }

  fn read(text: Str) -> Currency? {
    if spelling.is_blank(text) { return none }
    Currency { name: unicode.trim(text), key: spelling.key(text) }
  }
}

// How much of another currency one unit of the account's buys.
pub type Rate = Decimal(6) where 0.0001 <= it <= 10_000_000

// Who published a rate.
pub type Source = Text
  where not spelling.says_nothing(it),
    "can't be blank, bare marks or a word for none. Say who published the rate"

pub data PublishedRate { currency: Currency, date: Date, rate: Rate, source: Source }

// The rates by their currency's key and their day's number, so that a long list isn't searched for
// each receipt.
pub type RatesByDay = Map<(Text, Int), PublishedRate>

// No rate is for the account's own currency, whose key is `own`, and none shares its currency and
// date with another.
pub spec fn rates_agree(own: Str, rates: [PublishedRate]) -> Bool {
  every at, rate in rates {
    rate.currency.key != own and every before in 0..at {
      rates[before].currency.key != rate.currency.key or rates[before].date != rate.date
    }
  }
}

// The index holds just these rates, each under its own currency and day.
pub spec fn is_index_of(by_day: RatesByDay, rates: [PublishedRate]) -> Bool {
  (every rate in rates {
    by_day.get((rate.currency.key, rate.date.day_number())) == rate
  })
    and every key, rate in by_day {
      rates.has(rate) and key.0 == rate.currency.key and key.1 == rate.date.day_number()
    }
}

pub fn index_rates(own: Str, rates: [PublishedRate]) -> RatesByDay {
  claim succeeds == rates_agree(own, rates)
  claim if succeeds { is_index_of(result, rates) }

  var by_day = RatesByDay()
  for at, rate in rates {
    invariant rates_agree(own, rates[..at]) and is_index_of(by_day, rates[..at])

    if rate.currency.key == own {
      fail Conflict.rate_for_own_currency(rate.currency, rate.date)
    }

    key: (Text, Int) = (rate.currency.key, rate.date.day_number())
    if by_day.has(key) { fail Conflict.two_rates(rate.currency, rate.date) }
    by_day[key] = rate
  }

  by_day
}
