// How a value is written in a spreadsheet's cell, and read from one.
//
// `csv.Writer.for_people` isn't used, since it quotes each decimal comma, puts marks inside a text
// as well as before it, and leaves French dates to be converted.
import text_search
import /src/cellar { Euros, Price }
import /src/field { Number }
import /src/label

// Excel shows no more of a number than this, and saves what it shows.
const max_number_width = 11

const formula_signs: List<Text> = ["=", "+", "-", "@", "＝", "＋", "－", "＠"]
const truth_values: List<Text> = ["true", "false", "vrai", "faux"]

// A spreadsheet takes three or more of a month's first letters for that month.
const months = """
  janvier fevrier mars avril mai juin juillet aout septembre octobre novembre decembre
  january february march april may june july august september october november december
  """

// Puts a ' before text that a spreadsheet would run or alter.
pub fn marked(text: Str) -> Text {
  if is_at_risk(text) { "'{text}" } else { text }
}

// The same, for a cell that's meant to be taken as a number.
pub fn marked_number(text: Str) -> Text {
  if text.size > max_number_width { "'{text}" } else { text }
}

// Removes the mark. People also put one before their own figures, but that of 't Hoogh is kept.
pub fn unmarked(cell: Str) -> Str {
  text = cell.strip_prefix("'") else return cell
  if is_at_risk(text) or has_digit(text) { text } else { cell }
}

fn is_at_risk(text: Str) -> Bool {
  text.starts_with("'")
    or formula_signs.any(sign => text.starts_with(sign))
    or truth_values.any(word => text.equals_no_case_ascii(word))
    or (has_digit(text) and not is_plain_integer(text) and reads_as_figure(text))
}

fn has_digit(text: Str) -> Bool { text.bytes.any(byte => byte.is_digit()) }

fn is_plain_integer(text: Str) -> Bool {
  text.size <= max_number_width and text.to_int() is some(number) and "{number}" == text
}

const not_letters = ascii_set_where(c => not c.is_letter())

// Whether its only words are those that a number, a time or a date may have.
fn reads_as_figure(text: Str) -> Bool {
  var count = 0
  for word in text_search.fold(text).split_in(not_letters) {
    if not word.bytes.any(byte => byte.is_letter()) { continue }
    count += 1
    is_month = word.size >= 3 and months.words().any(month => month.starts_with(word))
    if not (is_month or word is "am" | "pm" or (count == 1 and word is "e" | "t")) { return false }
  }

  true
}

pub fn price_text(price: Price) -> Text { price.text().replace(".", ",") }

pub fn number_text(number: Number) -> Text {
  number.text().without_trailing_zeros().replace(".", ",")
}

// A third decimal is refused even if it's 0, since 1.250 may well mean 1250.
pub fn read_price(text: Str) -> Price? {
  digits = try with_point(text)
  if digits.cut('.').1 is some(decimals) and decimals.size > 2 { return none }
  Price.of(try Euros.read(digits))
}

pub fn read_number(text: Str) -> Number? { Number.read(try with_point(text)) }

pub fn read_integer(text: Str) -> Int? { label.tidied(text).to_int() }

// An exponent is refused, since 2e5 is likelier to be a slip for 2€5 than to mean 200,000.
fn with_point(text: Str) -> Text? {
  digits = label.tidied(text).replace(",", ".")
  if digits.bytes.any(byte => byte.is_letter()) { none } else { digits }
}
