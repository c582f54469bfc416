// Exact money, in the one currency that a case is kept in.

pub type Money = Decimal(2)

// A sum that's entered. The limit lets the overtime of every hour in the calendar add up without
// overflow.
pub type Amount = Money where 0 <= it <= 1_000_000_000

// The cents are the nearest to the fraction, and half a cent rounds up.
pub spec fn is_nearest(cents: Int, numerator: Int, denominator: Int) -> Bool {
  -denominator < 2 * (cents * denominator - numerator) <= denominator
}
