// Exact money, in the one currency that a case is kept in.
import format
import json { Json }
import ./hundredths

pub type Money = Decimal(2)

pub Money is Json {
  fn put_to(self, edit out: json.Out, _: format.Levels) { hundredths.put(self, edit out) }

  fn get_from<I: format.Reader of json.In>(edit input: I, _: format.Levels) -> Money? {
    hundredths.get(edit input)
  }
}

// A sum that's entered. The limit lets the overtime of every hour in the calendar add up without
// overflow.
pub type Amount = Money where 0 <= it <= 1_000_000_000

// The cents are the nearest to the fraction, and half a cent rounds up.
pub spec fn is_nearest(cents: Int, numerator: Int, denominator: Int) -> Bool {
  -denominator < 2 * (cents * denominator - numerator) <= denominator
}
