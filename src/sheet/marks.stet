// Marks text with a ' to keep a spreadsheet from running or altering it, and removes those marks.
//
// `csv.Writer.for_people` isn't used, since it quotes each decimal comma, and leaves French dates
// to be converted.
import text_search

// Excel shows no more of a number than this, and saves what it shows.
const max_number_width = 11

const formula_signs: List<Text> = ["=", "+", "-", "@", "＝", "＋", "－", "＠"]
const separators = ascii_set(",;")
const spaces_and_quotes = ascii_set(` "`)
const truth_values: List<Text> = ["true", "false", "vrai", "faux"]

// A spreadsheet takes three or more of a month's first letters for that month.
const months = """
  janvier fevrier mars avril mai juin juillet aout septembre octobre novembre decembre
  january february march april may june july august september october november december
  """

// Puts a ' before text that a spreadsheet would run or alter. It may split the text at a comma or a
// semicolon too, so a formula that follows one is also marked.
pub fn marked(text: Str) -> Text {
  var cell = with_inner_marks(text, :added)
  if is_at_risk(text) { cell.insert(0, "'") }
  cell
}

// The same, for a cell that's meant to be taken as a number.
pub fn marked_number(text: Str) -> Text {
  if text.size > max_number_width { "'{text}" } else { text }
}

// Removes the marks. People also put one before their own figures, but that of 't Hoogh is kept.
pub fn unmarked(cell: Str) -> Text {
  // The leading mark was decided on the text as it was before it had any inner ones. So those are
  // undone first, and `is_at_risk` is asked about the very text that `marked` asked it about.
  whole = with_inner_marks(cell, :removed)
  text = whole.strip_prefix("'") else return whole
  if is_at_risk(text) or has_digit(text) { text } else { whole }
}

type InnerMarks = added | removed

// Adds or removes one ' at each formula that follows a comma or a semicolon.
fn with_inner_marks(text: Str, marks: InnerMarks) -> Text {
  var done = "", rest = text
  while rest.find_in(separators) is some(at) {
    done.add(rest[..at + 1])
    rest = rest[at + 1..]
    if not starts_formula(rest) { continue }
    match marks {
      :added => done.push('\'')
      :removed => rest = rest.trim_prefix("'")
    }
  }

  done + rest
}

// A formula that already has apostrophes counts too, so that reading never takes one of the text's
// own for a mark.
fn starts_formula(text: Str) -> Bool {
  start = text.skip(text.skip(0, "'"), spaces_and_quotes)
  formula_signs.any(sign => text[start..].starts_with(sign))
}

fn is_at_risk(text: Str) -> Bool {
  text.starts_with("'")
    or starts_formula(text)
    or truth_values.any(word => text.equals_no_case_ascii(word))
    or (has_digit(text) and not is_plain_integer(text) and reads_as_figure(text))
}

fn has_digit(text: Str) -> Bool { text.bytes.any(byte => byte.is_digit()) }

fn is_plain_integer(text: Str) -> Bool {
  text.size <= max_number_width and text.to_int() is some(number) and "{number}" == text
}

const not_letters = ascii_set_where(c => not c.is_letter())

// Whether its only words are those that a number, a time or a date may have.
fn reads_as_figure(text: Str) -> Bool {
  var is_first = true
  for word in text_search.fold(text).split_in(not_letters) {
    if not word.bytes.any(byte => byte.is_letter()) { continue }
    is_month = word.size >= 3 and months.words().any(month => month.starts_with(word))

    // These are the exponent of 1E5, and the T of 2020-01-02T10:30. A figure has one at most, and
    // no word before it. So text with two, as an id in hex may have, needs no mark.
    is_infix = is_first and word is "e" | "t"
    if not (is_month or is_infix or word is "am" | "pm") { return false }
    is_first = false
  }

  true
}
