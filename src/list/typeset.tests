import unicode { display_width }
import /src/label

expect wrap("Château de Beaucastel rouge", 2, 16)
  == ["  Château de", "      Beaucastel", "      rouge"]

expect wrap("Gewürztraminer", 0, 8) == ["Gewürztr", "    amin", "    er"]
expect wrap("甲州甲州甲", 0, 7) == ["甲州甲", "    州", "    甲"]

expect with_leader("2022, Magnum", "9,00 €", 0, 22) == ["2022, Magnum .. 9,00 €"]
expect with_leader("2022, Magnum", "9,00 €", 0, 21) == ["2022,", "    Magnum ... 9,00 €"]
expect with_leader("", "9,00 €", 2, 20) == ["  ........... 9,00 €"]

// The widest title that a template may have, on more pages than the largest cellar can fill.
expect title_line("Tarif des restaurants, été 202", "p. 999999", 40)
  == "Tarif des restaurants, été 202 p. 999999"

expect title_line("Tarif des restaurants", "p. 1", 20) == "Tarif des       p. 1"

expect price_text(1_000_000) == "1 000 000,00 €"
expect price_text(0.05) == "0,05 €"
expect price_text(1250.5) == "1 250,50 €"
expect value_text(:number(2000), Field {}) == "2000"
expect value_text(:number(13.5), Field { prefix: "alc. ", suffix: " %" }) == "alc. 13,5 %"

// Letters, spaces, wide characters, marks, and parts of emoji whose width depends on their
// neighbors.
const pieces: List<Text> = [
  "a",
  "é",
  " ",
  "州",
  "\u{301}",
  "❤",
  "\u{fe0f}",
  "\u{200d}",
  "👩",
  "🇫",
  "\u{a0}",
  "Pouilly-Fuissé",
]

type Piece = Int where 0 <= it < 12
type Narrow = Int where 18 <= it <= 40

test "wrapping loses nothing and overflows nothing" (chosen: List<Piece>, width: Narrow) {
  text = chosen.map(piece => pieces[piece]).join("")
  lines = wrap(text, 2, width)
  expect lines.join("").replace(" ", "") == text.replace(" ", "")
  expect (lines + with_leader(text, "9,00 €", 2, width)).all(line => display_width(line) <= width)
}

test "measuring a word at a time gives the width of the whole" (
  chosen: List<Piece>,
  any_text: Text,
) {
  for text in [chosen.map(piece => pieces[piece]).join(""), any_text] {
    if label.is_one_line(text) { expect width_of(text) == display_width(text) }
  }
}

test "every character is measured as a terminal would, between two spaces" {
  for code in 0..0x2_0000 {
    text = "a {Char.of(u32(code)) else continue} é"
    if label.is_one_line(text) { expect width_of(text) == display_width(text) }
  }
}
