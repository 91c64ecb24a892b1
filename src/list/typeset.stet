// Sets text in lines of a fixed width, and writes numbers as the French do.
import unicode { display_width }
import /src/cellar { Price }
import /src/field { Field, Value }

// How much further in than its first line the rest of a wrapped text goes.
const hang = 4

// Breaks text at its spaces, and inside a word only if that's too long for a line of its own.
pub fn wrap(text: Str, indent: Size, width: Int) -> List<Text> {
  require indent + hang + 2 <= width  // The widest character takes two columns.

  margin = " ".repeat(indent + hang)
  var lines = List<Text>(), line = " ".repeat(indent)
  for at, word in text.words().list() {
    if at > 0 {
      if display_width("{line} {word}") <= width {
        line += " {word}"
        continue
      }

      lines.push(replace(edit line, margin))
    }

    if display_width(line + word) <= width {
      line += word
      continue
    }

    for c in word.chars {
      if display_width("{line}{c}") > width { lines.push(replace(edit line, margin)) }
      line.push_char(c)
    }
  }

  lines + [line]
}

// Wraps text, and has dots lead from its last line to `figure`, at the right margin.
pub fn with_leader(text: Str, figure: Str, indent: Size, width: Int) -> List<Text> {
  figure_width = display_width(figure)
  var lines = wrap(text, indent, width - figure_width - " .. ".size)
  edit last = lines[lines.size - 1]
  if not last.is_blank() { last.push(' ') }
  last += ".".repeat(width - display_width(last) - 1 - figure_width) + " {figure}"
  lines
}

// As in "1 250,00 €".
pub fn price_text(price: Price) -> Text {
  price.text().with_commas().replace(",", " ").replace(".", ",") + " €"
}

pub fn value_text(value: Value, definition: Field) -> Text {
  bare = match value {
    :number(number) => "{number.text().without_trailing_zeros()}".replace(".", ",")
    :text(label) => label.words
  }

  "{definition.prefix}{bare}{definition.suffix}"
}
