// Sets text in lines of a fixed width, and writes numbers as the French do.
import /src/cellar { Price }
import /src/field { Field, Value }
import ./columns { columns, joined_after_space, joined_by_space, width_of }

// How much further in than its first line the rest of a wrapped text goes.
const hang = 4

// Breaks text at its spaces, and inside a word only if that's too long for a line of its own.
pub fn wrap(text: Str, indent: Size, width: Int) -> List<Text> {
  require indent + hang + 2 <= width  // The widest character takes two columns.
  claim result.size > 0

  // All that the proof knows of a character's width is that it has at most four bytes.
  claim if indent + hang + 4 <= width {
    every line in result { columns(line) <= width }
  }

  margin = " ".repeat(indent + hang)
  var lines = List<Text>(), line = " ".repeat(indent), used = Int(indent)
  for at, word in text.words().list() {
    invariant columns(line) <= used and (at > 0 or line == " ".repeat(indent))

    needed = width_of(word)
    if at > 0 {
      if used + 1 + needed <= width {
        proof joined_by_space(line, word)
        line.push(' ')
        line += word
        used += 1 + needed
        continue
      }

      lines.push(replace(edit line, margin))
      used = margin.size
    }

    if used + needed <= width {
      proof joined_after_space(line, word)
      line += word
      used += needed
      continue
    }

    for c in word.chars {
      if width_of("{line}{c}") > width { lines.push(replace(edit line, margin)) }
      line.push_char(c)
    }

    used = width_of(line)
  }

  lines + [line]
}

// Wraps text, and has dots lead from its last line to `figure`, at the right margin.
pub fn with_leader(text: Str, figure: Str, indent: Size, width: Int) -> List<Text> {
  claim result.size > 0
  claim if indent + figure.size + 12 <= width {
    result[result.size - 1].bytes.ends_with(". ".bytes + figure.bytes)
      and every line in result { columns(line) <= width }
  }

  figure_width = width_of(figure)
  var lines = wrap(text, indent, width - figure_width - " .. ".size)
  edit last = lines[lines.size - 1]
  proof joined_by_space(last, [])
  if not (last.is_empty() or last.ends_with(" ")) { last.push(' ') }
  dots = ".".repeat(width - width_of(last) - 1 - figure_width)
  proof joined_after_space(last, dots)
  proof joined_by_space(last.bytes + dots.bytes, figure)
  last += "{dots} {figure}"
  lines
}

// Sets a title at the left margin and a page's number at the right. A template's title leaves room
// for the number. If a later Unicode made a saved one too wide, its last words would be left off.
pub fn title_line(title: Str, folio: Str, width: Int) -> Text {
  claim result.ends_with(folio)
  claim if folio.size + 9 <= width { columns(result) <= width }

  start = copy wrap(title, 0, width - folio.size - 1)[0]
  padding = " ".repeat(width - width_of(start) - 1 - folio.size)
  proof joined_by_space(start, padding.bytes + folio.bytes)
  "{start} {padding}{folio}"
}

// As in "1 250,00 €".
pub fn price_text(price: Price) -> Text {
  claim result.size <= 16

  digits = price.text()
  prove digits.size <= 10
  grouped = digits.with_commas()
  grouped.replace(",", " ").replace(".", ",") + " €"
}

pub fn value_text(value: Value, definition: Field) -> Text {
  bare = match value {
    :number(number) => "{number.text().without_trailing_zeros()}".replace(".", ",")
    :text(label) => label.words
  }

  "{definition.prefix}{bare}{definition.suffix}"
}
