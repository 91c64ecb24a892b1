// Measures text in a terminal's columns.
//
// `unicode.display_width` promises nothing about a text that's made by joining others. So this asks
// it about one word at a time, and adds the words up in a way that proofs can follow. A test checks
// that the total is the same.
import unicode

pub spec fn columns(text: [u8]) -> Int {
  claim 0 <= result <= text.size
  decreases text.size

  gap = text.find(' ') else return word_columns(text)
  word_columns(text[..gap]) + 1 + columns(text[gap + 1..])
}

// A proof's bytes may be too long for code, or not be text at all.
spec fn word_columns(word: [u8]) -> Int {
  claim 0 <= result <= word.size

  if word.size > 1 << 48 or not is_utf8(word) { return word.size }
  word_width(word).clamp(0, word.size)
}

// No character takes more columns than bytes.
fn word_width(word: Str) -> Size {
  if word.bytes.is_ascii() { word.size } else { min(unicode.display_width(word), word.size) }
}

pub fn width_of(text: Str) -> Size {
  claim result == columns(text)

  var rest = text, total = 0
  while rest.find(' ') is some(gap) {
    invariant total + columns(rest) == columns(text)

    total += word_width(rest[..gap]) + 1
    rest = rest[gap + 1..]
  }

  total + word_width(rest)
}

pub proof fn joined_by_space(left: [u8], right: [u8]) {
  claim columns(left + " ".bytes + right) == columns(left) + 1 + columns(right)
  decreases left.size

  if left.find(' ') is some(gap) { joined_by_space(left[gap + 1..], right) }
}

pub proof fn joined_after_space(left: [u8], right: [u8]) {
  require left.is_empty() or left[left.size - 1] == ' '
  claim columns(left + right) == columns(left) + columns(right)
}
