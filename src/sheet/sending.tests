// These tests fetch and send sheets on a plain State, with no server.
import /src/cellar { Bottle, Price, Prices, Stock, Wine, Year }
import /src/field { Details, Field, Number, Value }
import /src/label { Label }
import ./fetching
import ./problem { Problem }

fn empty_cellar() -> State {
  var state = State {}
  state.fields.put("producer", Frozen.of(Field {}))
  state.fields.put("alcohol", Frozen.of(Field { kind: :number }))
  state
}

fn send_or_fail(edit state: State, sheet: Str) -> Counts {
  var last_id = 100 + state.wines.size() + state.bottles.size()
  apply(edit state, sheet, () => {
    last_id += 1
    "new{last_id}"
  })
}

// Returns none if the sheet is refused.
fn send(edit state: State, sheet: Str) -> Counts? {
  send_or_fail(edit state, sheet) catch _ { none }
}

// Any text at all, as if an earlier release had saved it.
type Saved = Text where it.size > 0

fn saved(text: Str) -> Label { Label.read_saved(text) else panic("any text is read") }

data Drawn {
  name: Saved,
  size: Saved,
  producer: Saved?,
  alcohol: Number?,
  vintage: Year?,
  prices: Prices,
}

test "a fetched sheet that's sent back changes nothing, whatever its values" (
  drawn: List<Drawn>,
  stock: Stock,
) {
  var state = empty_cellar()
  for at, Drawn { name, size, producer, alcohol, vintage, prices } in drawn {
    var details: Details = Map()
    if producer is some(text) { details["producer"] = :text(saved(text)) }
    if alcohol is some(number) { details["alcohol"] = :number(number) }
    bottle = Bottle { wine_id: "w{at}", vintage, size: saved(size), details, stock, prices }
    state.wines.put("w{at}", Wine { name: saved(name), details })
    state.bottles.put("{at}e5", bottle)
  }

  before = copy state
  expect send(edit state, fetching.write(before)) == Counts {}
  expect state.wines.all().to_list() == before.wines.all().to_list()
  expect state.bottles.all().to_list() == before.bottles.all().to_list()
}

// What texts are drawn from, to try their marks.
table Piece | text: Str {
  comma     | ","
  semicolon | ";"
  space     | " "
  quote     | `"`
  mark      | "'"
  equals    | "="
  plus      | "+"
  minus     | "-"
  at        | "@"
  wide      | "＝"
  letter    | "é"
  digit     | "1"
}

type Pieces = List<Piece> where it.size > 0

fn has_formula(sheet: Str, separators: AsciiSet) -> Bool {
  sheet.lines().any(line => line.split_in(separators).any(cell => {
    start = cell.trim_chars(ascii_set(` "`))
    ["=", "+", "-", "@", "＝"].any(sign => start.starts_with(sign))
  }))
}

test "no text gives a formula, however its sheet is split, and the sheet goes back unchanged" (
  texts: [Pieces; 4],
) {
  labels = texts.map(pieces => saved(pieces.map(piece => "{piece.text}").join("")))
  details: List<Details> = labels[2..].map(label => Map.of_pairs([("producer", Value.text(label))]))
  var state = empty_cellar()
  state.wines.put("w", Wine { name: labels[0], details: details[0] })
  state.bottles.put("b", Bottle {
    wine_id: "w",
    vintage: none,
    size: labels[1],
    details: details[1],
    stock: 0,
    prices: Prices { shop: 9.9 },
  })

  sheet = fetching.write(state)
  for separators in [ascii_set(";"), ascii_set(","), ascii_set(";,")] {
    expect not has_formula(sheet, separators)
  }

  expect send(edit state, sheet) == Counts {}
}

test "two wines that an earlier release left the same are no fault, and the first is joined" {
  var state = empty_cellar()
  expect send(edit state, "name;size\nAnjou;Demie\nBrouilly;Demie") is not none
  [first, second] = state.wines.all().keys() else panic("two wines were added")
  state.wines.put(second, Wine { name: Label("Anjou"), details: Map() })
  sheet = fetching.write(state) + ";;Anjou;;Magnum;;;;;;;;"
  expect apply(edit state, sheet, () => "added") == Counts { bottles_added: 1 }
  expect state.bottles.get("added")?.wine_id == first
}

// Next is a plain model of the ticket. Values are few, so that they often clash, and 0 stands
// for no vintage, producer or price.
type Few = Int where 0 <= it <= 2
type Slot = Int where 0 <= it <= 3
type Part = name | producer | vintage | price | stock

// One bottle. `wine` tells its wine from the others, and `has_moved` says whether its stock has
// ever changed.
data Plain { wine: Int, values: [Int; 5], has_moved: Bool = false }

fn Plain.get(self, part: Part) -> Int { @values[Int(part)] }

fn Plain.wine_values(self) -> (Int, Int) { (@get(:name), @get(:producer)) }

fn opening() -> List<Plain> {
  [
    Plain { wine: 0, values: [0, 0, 0, 1, 1] },
    Plain { wine: 0, values: [0, 0, 1, 1, 1] },
    Plain { wine: 1, values: [1, 0, 0, 0, 1] },
    Plain { wine: 2, values: [1, 1, 0, 2, 0] },
  ]
}

// A wine's value is set for all of its bottles.
fn set(edit model: List<Plain>, slot: Int, part: Part, value: Int) {
  if part is :stock and value != model[slot].get(:stock) { model[slot].has_moved = true }
  wine = model[slot].wine
  for at in 0..model.size {
    if at == slot or (part is :name | :producer and model[at].wine == wine) {
      model[at].values[Int(part)] = value
    }
  }
}

fn has_duplicates(model: [Plain]) -> Bool {
  for at, a in model {
    for b in model[..at] {
      if a.wine != b.wine and a.wine_values() == b.wine_values() { return true }
      if a.wine == b.wine and a.get(:vintage) == b.get(:vintage) { return true }
    }
  }

  false
}

fn stored(model: [Plain]) -> State {
  var state = empty_cellar()
  for at, plain in model {
    [name, producer, vintage, price, stock] = plain.values
    var details: Details = Map()
    if producer != 0 { details["producer"] = Value.text(Label("P{producer}")) }
    state.wines.put("a{plain.wine}", Wine { name: Label("N{name}"), details })
    bottle = Bottle {
      wine_id: "a{plain.wine}",
      vintage: Year.of(vintage * 1000),
      size: Label("Demie"),
      details: Map(),
      stock,
      prices: Prices { shop: Price.of(cellar.Euros.units(price * 100)) },
    }

    state.bottles.put("b{at}", bottle)
  }

  state
}

// A row of the sheet, which adds a bottle if it has no slot.
data Sent { slot: Int?, values: [Int; 5] }

fn sheet_of(rows: [Sent], fetched: State) -> Text {
  stamps = fetching.write(fetched).lines()[1..].map(line => line.split(';').list()[..2].join(";"))
  var sheet = "id;stamp;size;name;wine.producer;vintage;price.shop;stock\n"
  for row in rows {
    [name, producer, vintage, price, stock] = row.values
    cells: List<Text> = [
      if row.slot is some(slot) { stamps[slot] } else { ";" },
      "Demie;N{name}",
      if producer == 0 { "" } else { "P{producer}" },
      if vintage == 0 { "" } else { "{vintage}000" },
      if price == 0 { "" } else { "{price}" },
      "{stock}\n",
    ]
    sheet.add(cells.join(";"))
  }

  sheet
}

// The cellar as the sheet leaves it, or none if it's refused.
fn expected(rows: [Sent], fetched: [Plain], now: [Plain]) -> List<Plain>? {
  var after = copy now
  for at, row in rows {
    slot = row.slot else continue
    if fetched[slot].values[..4] != now[slot].values[..4] { return none }
    for earlier in rows[..at] {
      other = earlier.slot else continue
      if other == slot { return none }
      if now[other].wine == now[slot].wine and earlier.values[..2] != row.values[..2] {
        return none
      }
    }

    for part in [Part.name, :producer, :vintage, :price] {
      set(edit after, slot, part, row.values[Int(part)])
    }

    if row.values[4] != fetched[slot].get(:stock) {
      if now[slot].has_moved { return none }
      set(edit after, slot, :stock, row.values[4])
    }
  }

  for row in rows.filter(each => each.slot is none) {
    same = after.first_where(plain => plain.values[..2] == row.values[..2])
    after.push(Plain { wine: same?.wine else after.size, values: row.values })
  }

  if has_duplicates(after) { none } else { after }
}

// Each wine with its bottles, in the order that they were entered and without their ids.
fn contents(state: State) -> List<(Wine, List<Bottle>)> {
  state.wines.all().map(row => {
    bottles = state.bottles.all_with_key(it => it.wine, row.key()).values()
    (row.value(), bottles.map(bottle => Bottle { ..bottle, wine_id: "" }))
  })
}

// What's done in the spreadsheet, or `meanwhile` to the cellar itself.
type Step =
  | meanwhile(Slot, Part, Few)
  | edit_cell(Slot, Part, Few)
  | edit_wine(Slot, Part, Few)
  | drop_row(Slot)
  | copy_row(Slot)
  | add_row(Slot, [Few; 5])

type Steps = List<Step> where it.size <= 4

test "a sheet is saved or refused as a plain model says" (steps: Steps, is_reversed: Bool) {
  var now = opening()
  var rows = List.filled_by(4, at => Sent { slot: at, values: opening()[at].values })
  for step in steps {
    match step {
      :meanwhile(slot, part, value) => {
        var next = copy now
        set(edit next, slot, part, value)
        if not has_duplicates(next) { now = next }
      }
      :edit_cell(at, part, value) => if at < rows.size { rows[at].values[Int(part)] = value }
      :edit_wine(slot, part, value) => for edit row in rows {
        if row.slot is some(own) and now[own].wine == now[slot].wine {
          row.values[Int(part)] = value
        }
      }
      :drop_row(at) => if at < rows.size { rows.remove(at) }
      :copy_row(at) => if at < rows.size { rows.push(copy rows[at]) }
      :add_row(at, values) => {
        [name, producer, vintage, price, stock] = values
        rows.insert(min(at, rows.size), Sent {
          slot: none,
          values: [name, producer, vintage, price, stock],
        })
      }
    }
  }

  if is_reversed { rows.reverse() }
  var state = stored(now)
  counts = send(edit state, sheet_of(rows, stored(opening())))
  after = expected(rows, opening(), now)
  expect contents(state) == contents(stored(after else now))
  expect counts == after.map(model => Counts {
    wines_added: Set.of(model.map(plain => plain.wine)).size - 3,
    wines_changed: [1, 2, 3].count(at => model[at].wine_values() != now[at].wine_values()),
    bottles_added: model.size - 4,
    bottles_changed: [0, 1, 2, 3].count(at => model[at].values[2..] != now[at].values[2..]),
  })
}

// Last, a model of sheets that leave out some of the `wine.` columns. A wine is its name and then
// its value for each of these fields, where 0 stands for none.
const sketched_fields: List<Text> = ["grape", "producer", "region"]

type Bit = Int where 0 <= it <= 1
type Sketch = [Bit; 4]

// The cells that a sheet with those of the columns has for a wine.
fn cells_of(wine: Sketch, is_sent: [Bool]) -> Text {
  var cells = "N{wine[0]}"
  for at, value in wine[1..] {
    if is_sent[at] {
      cells.add(if value == 0 { ";" } else { ";V" })
    }
  }

  cells
}

fn header_of(is_sent: [Bool]) -> Text {
  var header = "id;stamp;size;name"
  for at, name in sketched_fields {
    if is_sent[at] { header.add(";wine.{name}") }
  }

  header
}

fn cellar_of(wines: [Sketch]) -> State {
  var state = State {}, sheet = header_of([true; 3])
  for name in sketched_fields { state.fields.put(name, Frozen.of(Field {})) }
  for wine in wines { sheet.add("\n;;Demie;{cells_of(wine, [true; 3])}") }
  expect send(edit state, sheet)?.wines_added == wines.size
  state
}

// The wine with its values in the sheet's columns taken from `row`.
fn overlaid(take wine: Sketch, row: Sketch, is_sent: [Bool]) -> Sketch {
  for at in 0..4 {
    if at == 0 or is_sent[at - 1] { wine[at] = row[at] }
  }

  wine
}

// The column that's needed to tell a row from the cellar's wines, if any is.
fn needed_column(row: Sketch, wines: [Sketch], is_sent: [Bool]) -> Text? {
  if wines.has(overlaid([0; 4], row, is_sent)) { return none }
  alike = wines.filter(wine => cells_of(wine, is_sent) == cells_of(row, is_sent))
  at = try [0, 1, 2].find_where(i => not is_sent[i] and alike.any(wine => wine[i + 1] != 0))
  "wine.{sketched_fields[at]}"
}

test "a row is refused just if only columns that are left out tell its new wine from another" (
  entered: [Sketch; 4],
  is_sent: [Bool; 3],
  added: [Sketch; 3],
  edit_of_first: Sketch,
) {
  var wines = List<Sketch>()
  for wine in entered { wines.push_unique(wine) }
  before = cellar_of(wines)
  var state = copy before, sheet = header_of(is_sent)
  for row in added { sheet.add("\n;;Magnum;{cells_of(row, is_sent)}") }

  edited = overlaid(wines[0], edit_of_first, is_sent)
  if not wines.has(edited) {
    id_and_stamp = fetching.write(state).lines()[1].split(';').list()[..2].join(";")
    sheet.add("\n{id_and_stamp};Demie;{cells_of(edited, is_sent)}")
    wines[0] = edited
  }

  var wanted = List<Text>()
  for at, row in added {
    if needed_column(row, wines, is_sent) is some(heading) {
      wanted.push("{at + 2} ambiguous {heading}")
    } else if added[..at].any(other => cells_of(other, is_sent) == cells_of(row, is_sent)) {
      wanted.push("{at + 2} duplicate")
    }
  }

  var found = List<Problem>()
  _ = send_or_fail(edit state, sheet) catch bad { found = bad.problems }
  expect problem.in_words(found) == wanted

  for row in added { wines.push_unique(overlaid([0; 4], row, is_sent)) }
  after = if wanted.is_empty() { cellar_of(wines) } else { before }
  expect state.wines.all().values() == after.wines.all().values()
}
