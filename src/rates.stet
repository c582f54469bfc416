// The exchange rates that were published, and which one a day takes.
import time { Date }
import ./conflict { Conflict }
import ./currencies { Currency, OwnCurrency }
import ./exchange_limits { max_rate_age }
import ./money { Amount, Money, is_nearest }
import ./spelling

// How much of another currency one unit of the account's buys.
pub type Rate = Decimal(6) where 0.0001 <= it <= 10_000_000

// Who published a rate.
pub type Source = Text
  where not spelling.says_nothing(it),
    "can't be blank, bare marks or a word for none. Say who published the rate"

pub data PublishedRate { currency: Currency, date: Date, rate: Rate, source: Source }

// It spares searching a long list of rates for each receipt.
pub type RateIndex { pub readonly listed: [PublishedRate], by_day: RatesByDay }
  claim is_index_of(@by_day, @listed)

// The rates by their currency's key and their day's number.
type RatesByDay = Map<(Text, Int), PublishedRate>

// No rate is for the account's own currency, and none shares its currency and date with another.
pub spec fn rates_agree(own: OwnCurrency, rates: [PublishedRate]) -> Bool {
  every at, rate in rates {
    rate.currency.key != own.key and every before in 0..at {
      rates[before].currency.key != rate.currency.key or rates[before].date != rate.date
    }
  }
}

// The index holds just these rates, each under its own currency and day.
spec fn is_index_of(by_day: RatesByDay, rates: [PublishedRate]) -> Bool {
  (every rate in rates {
    by_day.get((rate.currency.key, rate.date.day_number())) == rate
  })
    and every key, rate in by_day {
      rates.has(rate) and key.0 == rate.currency.key and key.1 == rate.date.day_number()
    }
}

pub fn index_rates(own: OwnCurrency, rates: [PublishedRate]) -> RateIndex {
  claim succeeds == rates_agree(own, rates)
  claim if succeeds { result.listed == rates }

  var by_day = RatesByDay()
  for at, rate in rates {
    invariant rates_agree(own, rates[..at]) and is_index_of(by_day, rates[..at])

    if rate.currency.key == own.key {
      fail Conflict.rate_for_own_currency(rate.currency, rate.date)
    }

    key: (Text, Int) = (rate.currency.key, rate.date.day_number())
    if by_day.has(key) { fail Conflict.two_rates(rate.currency, rate.date) }
    by_day[key] = rate
  }

  RateIndex { listed: rates, by_day }
}

pub spec fn is_recent(rate: PublishedRate, currency: Currency, date: Date) -> Bool {
  rate.currency.key == currency.key and 0 <= date.day_number() - rate.date.day_number() <= 7
}

// The currency's latest rate that's dated on the day or up to 7 days before.
pub spec fn rate_due(rates: [PublishedRate], currency: Currency, date: Date) -> PublishedRate? {
  rates.first_where(rate => {
    is_recent(rate, currency, date) and every other in rates {
      if is_recent(other, currency, date) { other.date <= rate.date }
    }
  })
}

pub fn RateIndex.find(self, currency: Currency, date: Date) -> PublishedRate? {
  claim result == rate_due(@listed, currency, date)

  for age in 0..max_rate_age + 1 {
    invariant every rate in @listed {
      if is_recent(rate, currency, date) { date.day_number() - rate.date.day_number() >= age }
    }

    if @by_day.get((currency.key, date.day_number() - age)) is some(rate) { return rate }
  }

  none
}

// The cents that a foreign amount comes to at a rate, which is in millionths.
pub spec fn cents_at(amount: Amount, rate: Rate) -> Int {
  claim is_nearest(result, amount.units * 1_000_000, rate.units)

  (2 * amount.units * 1_000_000 + rate.units) / (2 * rate.units)
}

pub fn convert(amount: Amount, rate: Rate) -> Money {
  claim result.units == cents_at(amount, rate)

  Money.units(amount.units * 1_000_000).div(rate.units, :half_up)
}
