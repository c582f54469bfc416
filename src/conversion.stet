// The claim in another currency, for a family that thinks in its own money.
import time { Date }
import ./money { Money }
import ./rates { Currency, PublishedRate, Rate, index_rates }
import ./records { Conflict }
import ./settlement { Claim }

// The currency that the claim is wanted in, and the day whose rate it takes.
pub data ClaimIn { currency: Currency, date: Date }

pub data Converted { rate: PublishedRate, owed: Claim }

// No figure times the rate may be further from zero than this.
pub const max_converted = 1_000_000_000_000_000

// A figure times a rate is a whole number of millionths of a cent.
const cent = 1_000_000

// `own` is the key of the account's currency.
pub fn convert_claim(owed: Claim, wanted: ClaimIn, own: Str, rates: [PublishedRate]) -> Converted {
  ClaimIn { currency, date } = wanted
  if currency.key == own { fail Conflict.claim_in_own_currency(currency, date) }
  rate =
    index_rates(own, rates).find(currency, date) else fail Conflict.claim_in_no_rate(currency, date)
  converted = claim_at(owed, rate.rate) else fail Conflict.claim_in_too_large(currency, date)
  Converted { rate, owed: converted }
}

// Returns none if a figure times the rate is too large.
fn claim_at(owed: Claim, rate: Rate) -> Claim? {
  total = try times(owed.total, rate)
  underpayment = try times(owed.underpayment, rate)
  improper = try times(owed.improper_deductions, rate)
  missing = try times(owed.missing_transfers, rate)

  // The rounded parts can miss the rounded total by a cent. The underpayment never makes that up,
  // or a fee or a receipt could change it.
  odd_cent = total.nearest - underpayment.nearest - improper.nearest - missing.nearest
  to_improper = if improper.error_with(odd_cent) <= missing.error_with(odd_cent) {
    odd_cent
  } else {
    0
  }

  Claim {
    underpayment: underpayment.nearest,
    improper_deductions: improper.nearest + to_improper,
    missing_transfers: missing.nearest + odd_cent - to_improper,
    total: total.nearest,
  }
}

// A figure times a rate, in millionths of a cent and to the nearest cent.
type Product { exact: i128, nearest: Money }

fn times(figure: Money, rate: Rate) -> Product? {
  exact = i128(figure.units) * rate.units
  if exact.abs() > i128(max_converted) * 100 * cent { return none }

  // Half a cent rounds up even below zero, where `:half_up` would round it down.
  Product { exact, nearest: Money.units(Int((exact + cent / 2).floor_div(cent))) }
}

// How far the rounded figure would be from the exact one, with this added to it.
fn Product.error_with(self, added: Money) -> i128 {
  (i128((@nearest + added).units) * cent - @exact).abs()
}
