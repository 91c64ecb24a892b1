// Text that people type and that lists print.
import unicode

const max_bytes = 200

// One line of tidied text. So a region that's typed in two ways that look the same is one region.
pub type Label { pub readonly words: Text }

pub Label is Equal

pub Label is Shown {
  fn text(self) -> Text { @words }
}

pub Label is FromText {
  misfit = "must be one line of 1 to 200 bytes"

  fn read(text: Str) -> Label? {
    if not is_one_line(text) { return none }
    words = tidied(text)
    if words.size > max_bytes or unicode.display_width(words) == 0 { return none }
    Label { words }
  }

  // What was saved stays readable, even if a later version of Unicode would tidy it differently.
  fn read_saved(text: Str) -> Label? { Label { words: text } }
}

// For text that's written in the code.
pub fn Label.new(text: Str) -> Label { Label.read(text) else panic("it's a valid label") }

// Gives one spelling to texts that a reader would take for the same. It has single spaces, composed
// accents, plain apostrophes and hyphens, and nothing invisible.
pub fn tidied(text: Str) -> Text {
  var plain = ""
  for c in text.chars {
    match c {
      '\u{2018}' | '\u{2019}' | '\u{2bc}' => plain.push('\'')
      '\u{2010}' | '\u{2011}' => plain.push('-')
      else => if not is_invisible(c) { plain.push_char(c) }
    }
  }

  unicode.nfc(unicode.words(plain).join(" "))
}

fn is_invisible(c: Char) -> Bool {
  unicode.is_default_ignorable(c) or unicode.category(c) is :format
}

// Whether text has nothing that would start a new line or page, or reorder what's printed beside
// it.
pub fn is_one_line(text: Str) -> Bool {
  text.char_list()
    .all(c => not (c.is_unsafe_to_print() or c is '\t' | '\n' | '\r' | '\u{2028}' | '\u{2029}'))
}
