// Reads and writes the numbers that have two decimals. JSON's own reader goes by a number's value,
// so it would take 1.200, which many people write for twelve hundred, for 1.20.
//
// Money, Days and Hours are separate types so that they can't be mixed up. Stet wants a line for
// Json in each type's own module, so each has one that just calls these.
import format
import json

type ByValue = Decimal(2)

pub fn put<D: Decimal>(number: D, edit out: json.Out) { out.put_units(number.units, D.places) }

// Returns the number, unless it's written with a third decimal.
pub fn get<D: Decimal, I: format.Reader of json.In>(edit input: I) -> D? {
  require D.places == 2

  (number, written) = try input.own(source => {
    var again = copy source
    (try json.get<ByValue>(edit source), try json.get<json.RawJson>(edit again))
  })

  // The number may be in quotes.
  text = json.unquote(written.text()) else Text(written.text())
  input.read_or_unfit(
    if has_third_decimal(text) { none } else { D.units(number.units) },
    "must have at most 2 digits after the point",
  )
}

fn has_third_decimal(number: Str) -> Bool {
  (_, after_point) = number.cut('.')
  after_point is some(rest) and rest.skip(0, ascii_set("0123456789")) > 2
}
