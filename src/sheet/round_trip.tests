// Fetches a sheet from a plain State, and sends it back unedited.
import /src/cellar { Bottle, Prices, Stock, Wine, Year }
import /src/field { Details, Number, Value }
import /src/label { Label }
import ./fetching
import ./sending { Counts, empty_cellar, send }

// Any text at all, as if an earlier release had saved it.
type Saved = Text where it.size > 0

fn saved(text: Str) -> Label { Label.read_saved(text) else panic("any text is read") }

data Drawn {
  name: Saved,
  size: Saved,
  producer: Saved?,
  alcohol: Number?,
  vintage: Year?,
  prices: Prices,
}

test "a fetched sheet that's sent back changes nothing, whatever its values" (
  drawn: List<Drawn>,
  stock: Stock,
) {
  var state = empty_cellar()
  for at, Drawn { name, size, producer, alcohol, vintage, prices } in drawn {
    var details: Details = Map()
    if producer is some(text) { details["producer"] = :text(saved(text)) }
    if alcohol is some(number) { details["alcohol"] = :number(number) }
    bottle = Bottle { wine_id: "w{at}", vintage, size: saved(size), details, stock, prices }
    state.wines.put("w{at}", Wine { name: saved(name), details })
    state.bottles.put("{at}e5", bottle)
  }

  before = copy state
  expect send(edit state, fetching.write(before)) == :saved(Counts {})
  expect state.wines.all().to_list() == before.wines.all().to_list()
  expect state.bottles.all().to_list() == before.bottles.all().to_list()
}

// What texts are drawn from, to try their marks.
table Piece | text: Str {
  comma     | ","
  semicolon | ";"
  space     | " "
  quote     | `"`
  mark      | "'"
  equals    | "="
  plus      | "+"
  minus     | "-"
  at        | "@"
  wide      | "＝"
  letter    | "é"
  digit     | "1"
}

type Pieces = List<Piece> where it.size > 0

fn label_of(pieces: Pieces) -> Label { saved(pieces.map(piece => "{piece.text}").join("")) }

fn with_producer(pieces: Pieces) -> Details {
  Map.of_pairs([("producer", Value.text(label_of(pieces)))])
}

fn has_formula(sheet: Str, separators: AsciiSet) -> Bool {
  sheet.lines().any(line => line.split_in(separators).any(cell => {
    start = cell.trim_chars(ascii_set(` "`))
    ["=", "+", "-", "@", "＝"].any(sign => start.starts_with(sign))
  }))
}

test "no text gives a formula, however its sheet is split, and the sheet goes back unchanged" (
  name: Pieces,
  size: Pieces,
  wine_producer: Pieces,
  bottle_producer: Pieces,
) {
  var state = empty_cellar()
  state.wines.put("w", Wine { name: label_of(name), details: with_producer(wine_producer) })
  state.bottles.put("b", Bottle {
    wine_id: "w",
    vintage: none,
    size: label_of(size),
    details: with_producer(bottle_producer),
    stock: 0,
    prices: Prices { shop: 9.9 },
  })

  sheet = fetching.write(state)
  for separators in [ascii_set(";"), ascii_set(","), ascii_set(";,")] {
    expect not has_formula(sheet, separators)
  }

  expect send(edit state, sheet) == :saved(Counts {})
}
