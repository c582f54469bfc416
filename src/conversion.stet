// The claim in another currency, for a family that thinks in its own money.
import time { Date }
import ./conflict { Conflict }
import ./currencies { Currency, OwnCurrency }
import ./exchange_limits { max_converted }
import ./money { Money, is_nearest }
import ./rates { PublishedRate, Rate, index_rates, rate_due, rates_agree }
import ./settlement { Claim }

// The currency that the claim is wanted in, and the day whose rate it takes.
pub data ClaimIn { currency: Currency, date: Date }

pub data Converted { rate: PublishedRate, owed: Claim }

// A figure times a rate is a whole number of millionths of a cent.
const cent = 1_000_000

// The figure times the rate is at most 1,000,000,000,000,000 from zero. A rate is in millionths.
spec fn is_in_range(figure: Money, rate: Rate) -> Bool {
  (figure.units * rate.units).abs() <= 1_000_000_000_000_000 * 100 * 1_000_000
}

spec fn are_in_range(owed: Claim, rate: Rate) -> Bool {
  is_in_range(owed.total, rate)
    and is_in_range(owed.underpayment, rate)
    and is_in_range(owed.improper_deductions, rate)
    and is_in_range(owed.missing_transfers, rate)
}

pub spec fn can_convert(
  owed: Claim,
  wanted: ClaimIn,
  own: OwnCurrency,
  rates: [PublishedRate],
) -> Bool {
  published = rate_due(rates, wanted.currency, wanted.date) else return false
  wanted.currency.key != own.key and are_in_range(owed, published.rate)
}

pub spec fn adds_up(owed: Claim) -> Bool {
  owed.total.units
    == owed.underpayment.units + owed.improper_deductions.units + owed.missing_transfers.units
}

spec fn is_within_a_cent(converted: Money, figure: Money, rate: Rate) -> Bool {
  -1_000_000 < converted.units * 1_000_000 - figure.units * rate.units < 1_000_000
}

pub spec fn are_within_a_cent(converted: Claim, owed: Claim, rate: Rate) -> Bool {
  is_within_a_cent(converted.total, owed.total, rate)
    and is_within_a_cent(converted.underpayment, owed.underpayment, rate)
    and is_within_a_cent(converted.improper_deductions, owed.improper_deductions, rate)
    and is_within_a_cent(converted.missing_transfers, owed.missing_transfers, rate)
}

spec fn is_rounded(converted: Money, figure: Money, rate: Rate) -> Bool {
  is_nearest(converted.units, figure.units * rate.units, 1_000_000)
}

// Each figure is the nearest cent, except perhaps the improper deductions or the missing transfers.
pub spec fn are_rounded(converted: Claim, owed: Claim, rate: Rate) -> Bool {
  is_rounded(converted.total, owed.total, rate)
    and is_rounded(converted.underpayment, owed.underpayment, rate)
    and (is_rounded(converted.improper_deductions, owed.improper_deductions, rate)
      or is_rounded(converted.missing_transfers, owed.missing_transfers, rate))
}

pub fn convert_claim(
  owed: Claim,
  wanted: ClaimIn,
  own: OwnCurrency,
  rates: [PublishedRate],
) -> Converted {
  proved require adds_up(owed)

  claim succeeds == (rates_agree(own, rates) and can_convert(owed, wanted, own, rates))
  claim if succeeds {
    rate_due(rates, wanted.currency, wanted.date) == result.rate
      and are_rounded(result.owed, owed, result.rate.rate)
      and are_within_a_cent(result.owed, owed, result.rate.rate)
      and adds_up(result.owed)
  }

  ClaimIn { currency, date } = wanted
  if currency.key == own.key { fail Conflict.claim_in_own_currency(currency, date) }
  rate =
    index_rates(own, rates).find(currency, date) else fail Conflict.claim_in_no_rate(currency, date)
  converted = claim_at(owed, rate.rate) else fail Conflict.claim_in_too_large(currency, date)
  Converted { rate, owed: converted }
}

// Returns none if a figure times the rate is too large.
fn claim_at(owed: Claim, rate: Rate) -> Claim? {
  proved require adds_up(owed)

  claim (result is not none) == are_in_range(owed, rate)
  claim if result is some(converted) {
    are_rounded(converted, owed, rate)
      and are_within_a_cent(converted, owed, rate)
      and adds_up(converted)
  }

  total = try times(owed.total, rate)
  underpayment = try times(owed.underpayment, rate)
  improper = try times(owed.improper_deductions, rate)
  missing = try times(owed.missing_transfers, rate)

  // So only rounding can keep the parts from adding up.
  prove total.exact == underpayment.exact + improper.exact + missing.exact

  // The rounded parts can miss the rounded total by a cent. The underpayment never makes that up,
  // or a fee or a receipt could change it.
  odd_cent = total.nearest - underpayment.nearest - improper.nearest - missing.nearest
  to_improper = if improper.error_with(odd_cent) <= missing.error_with(odd_cent) {
    odd_cent
  } else {
    0
  }

  Claim {
    underpayment: underpayment.nearest,
    improper_deductions: improper.nearest + to_improper,
    missing_transfers: missing.nearest + odd_cent - to_improper,
    total: total.nearest,
  }
}

// A figure times a rate, in millionths of a cent and to the nearest cent.
type Product { exact: i128, nearest: Money }

fn times(figure: Money, rate: Rate) -> Product? {
  claim (result is not none) == is_in_range(figure, rate)
  claim if result is some(product) {
    product.exact == figure.units * rate.units
      and is_nearest(product.nearest.units, product.exact, 1_000_000)
  }

  exact = i128(figure.units) * rate.units
  if exact.abs() > i128(max_converted) * 100 * cent { return none }

  // Half a cent rounds up even below zero, where `:half_up` would round it down.
  Product { exact, nearest: Money.units(Int((exact + cent / 2).floor_div(cent))) }
}

// How far the rounded figure would be from the exact one, with this added to it.
fn Product.error_with(self, added: Money) -> i128 {
  (i128((@nearest + added).units) * cent - @exact).abs()
}
