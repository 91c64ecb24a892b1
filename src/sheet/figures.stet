// How a price or a number is written in a spreadsheet's cell, and read from one.
import /src/cellar { Euros, Price }
import /src/field { Number }
import /src/label

pub fn price_text(price: Price) -> Text { price.text().replace(".", ",") }

pub fn number_text(number: Number) -> Text {
  number.text().without_trailing_zeros().replace(".", ",")
}

// A third decimal is refused even if it's 0, since 1.250 may well mean 1250.
pub fn read_price(text: Str) -> Price? {
  digits = try with_point(text)
  if digits.cut('.').1 is some(decimals) and decimals.size > 2 { return none }
  Price.of(try Euros.read(digits))
}

pub fn read_number(text: Str) -> Number? { Number.read(try with_point(text)) }

pub fn read_integer(text: Str) -> Int? { label.tidied(text).to_int() }

// An exponent is refused, since 2e5 is likelier to be a slip for 2€5 than to mean 200,000.
fn with_point(text: Str) -> Text? {
  digits = label.tidied(text).replace(",", ".")
  if digits.bytes.any(byte => byte.is_letter()) { none } else { digits }
}
