// How a value is written in a spreadsheet's cell, and read from one.
//
// `csv.Writer.for_people` isn't used, since it quotes each decimal comma, and leaves French dates
// to be converted.
import text_search
import /src/cellar { Euros, Price }
import /src/field { Number }
import /src/label

// Excel shows no more of a number than this, and saves what it shows.
const max_number_width = 11

const formula_signs: List<Text> = ["=", "+", "-", "@", "＝", "＋", "－", "＠"]
const separators = ascii_set(",;")
const spaces_and_quotes = ascii_set(` "`)
const truth_values: List<Text> = ["true", "false", "vrai", "faux"]

// A spreadsheet takes three or more of a month's first letters for that month.
const months = """
  janvier fevrier mars avril mai juin juillet aout septembre octobre novembre decembre
  january february march april may june july august september october november december
  """

// Puts a ' before text that a spreadsheet would run or alter. It may split the text at a comma or a
// semicolon too, so a formula that follows one is also marked.
pub fn marked(text: Str) -> Text {
  var cell: Text = if is_at_risk(text) { "'" } else { "" }, rest = text
  while rest.find_in(separators) is some(at) {
    cell.add(rest[..at + 1])
    rest = rest[at + 1..]
    if starts_formula(rest) { cell.push('\'') }
  }

  cell + rest
}

// The same, for a cell that's meant to be taken as a number.
pub fn marked_number(text: Str) -> Text {
  if text.size > max_number_width { "'{text}" } else { text }
}

// Removes the marks. People also put one before their own figures, but that of 't Hoogh is kept.
pub fn unmarked(cell: Str) -> Text {
  whole = unmarked_inside(cell)
  text = whole.strip_prefix("'") else return whole
  if is_at_risk(text) or has_digit(text) { text } else { whole }
}

fn unmarked_inside(cell: Str) -> Text {
  var text = "", rest = cell
  while rest.find_in(separators) is some(at) {
    text.add(rest[..at + 1])
    rest = rest[at + 1..]
    if starts_formula(rest) { rest = rest.trim_prefix("'") }
  }

  text + rest
}

// A formula that already has apostrophes counts too, so that reading never takes one of the text's
// own for a mark.
fn starts_formula(text: Str) -> Bool {
  start = text.skip(text.skip(0, "'"), spaces_and_quotes)
  formula_signs.any(sign => text[start..].starts_with(sign))
}

fn is_at_risk(text: Str) -> Bool {
  text.starts_with("'")
    or starts_formula(text)
    or truth_values.any(word => text.equals_no_case_ascii(word))
    or (has_digit(text) and not is_plain_integer(text) and reads_as_figure(text))
}

fn has_digit(text: Str) -> Bool { text.bytes.any(byte => byte.is_digit()) }

fn is_plain_integer(text: Str) -> Bool {
  text.size <= max_number_width and text.to_int() is some(number) and "{number}" == text
}

const not_letters = ascii_set_where(c => not c.is_letter())

// Whether its only words are those that a number, a time or a date may have.
fn reads_as_figure(text: Str) -> Bool {
  var count = 0
  for word in text_search.fold(text).split_in(not_letters) {
    if not word.bytes.any(byte => byte.is_letter()) { continue }
    count += 1
    is_month = word.size >= 3 and months.words().any(month => month.starts_with(word))
    if not (is_month or word is "am" | "pm" or (count == 1 and word is "e" | "t")) { return false }
  }

  true
}

pub fn price_text(price: Price) -> Text { price.text().replace(".", ",") }

pub fn number_text(number: Number) -> Text {
  number.text().without_trailing_zeros().replace(".", ",")
}

// A third decimal is refused even if it's 0, since 1.250 may well mean 1250.
pub fn read_price(text: Str) -> Price? {
  digits = try with_point(text)
  if digits.cut('.').1 is some(decimals) and decimals.size > 2 { return none }
  Price.of(try Euros.read(digits))
}

pub fn read_number(text: Str) -> Number? { Number.read(try with_point(text)) }

pub fn read_integer(text: Str) -> Int? { label.tidied(text).to_int() }

// An exponent is refused, since 2e5 is likelier to be a slip for 2€5 than to mean 200,000.
fn with_point(text: Str) -> Text? {
  digits = label.tidied(text).replace(",", ".")
  if digits.bytes.any(byte => byte.is_letter()) { none } else { digits }
}
