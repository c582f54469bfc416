// Reads the numbers that have two decimals. JSON's own reader goes by a number's value, so it would
// take 1.200, which many people write for twelve hundred, for 1.20.
import format
import json

type ByValue = Decimal(2)

// Returns the number in hundredths, unless it's written with a third decimal.
pub fn read_hundredths<I: format.Reader of json.In>(edit input: I) -> Int? {
  (number, written) = try input.own(source => {
    var again = copy source
    (try json.get<ByValue>(edit source), try json.get<json.RawJson>(edit again))
  })

  // The number may be in quotes.
  text = json.unquote(written.text()) else Text(written.text())
  input.read_or_unfit(
    if has_third_decimal(text) { none } else { number.units },
    "must have at most 2 digits after the point",
  )
}

fn has_third_decimal(number: Str) -> Bool {
  (_, after_point) = number.cut('.')
  after_point is some(rest) and rest.skip(0, ascii_set("0123456789")) > 2
}
