// Reads what each row of a sent sheet asks for, and holds it against the cellar as it is now.
import /src/cellar { Bottle, Stock, Tally, Wine }
import /src/field { Schema }
import /src/state { State, max_bottles }
import ./column { BadCell, Column, Row }
import ./file { Line }
import ./problem { Fault, Problem, max_problems }
import ./stamp

// A bottle and its wine, as a row would leave them.
pub data Entry { row: Int, id: Text, wine: Wine, bottle: Bottle }

// Edits and additions are in row order. An addition has yet to be given its `id` and its bottle's
// `wine_id`.
pub data Entries {
  columns: List<Column> = [],
  edits: List<Entry> = [],
  additions: List<Entry> = [],
}

// A file can hold millions of rows. This many additions either have all the duplicates that a reply
// can list, or break the quota. The sheet is refused either way, so later ones are only checked.
const enough_additions = max_bottles + max_problems

// Fails with the rows that are faulty by themselves, repeat an id or disagree about a wine.
pub fn read_all(sheet: [u8], state: State) -> Entries {
  schema = state.schema()
  var entries = Entries {}, ids = Set<Text>(), first_of_wine = Map<Text, Int>()
  entries.columns = file.each_line(sheet, schema, line => {
    id = line.text(:id)
    if id.is_empty() {
      addition = added(line, schema)
      if entries.additions.size < enough_additions { entries.additions.push(addition) }
      return
    }

    bottle =
      state.bottles.get(id) else fail fault(line, :not_found, Column.id, "No bottle has this id.")
    if ids.has(id) {
      fail fault(line, :duplicate, Column.id, "An earlier row has this id.")
    }

    ids.add(id)

    wine = state.wines.get(bottle.wine_id) else panic("every bottle has its wine")
    entry = edited(line, id, wine, bottle, state.tally(id, bottle), schema)
    first_at = first_of_wine.get_or_insert(bottle.wine_id, entries.edits.size)
    if entries.edits.get(first_at) is some(first) and first.wine != entry.wine {
      message = "Row {first.row} is of the same wine, and has another value."
      fail fault(line, :disagrees, difference(first.wine, entry.wine), message)
    }

    entries.edits.push(entry)
  })

  entries
}

fn added(line: Line, schema: Schema) -> Entry {
  var row = Row {}
  fill(edit row, line, schema)
  stock = row.stock else 0
  finished(line, row, "", stock)
}

fn edited(line: Line, id: Str, wine: Wine, bottle: Bottle, now: Tally, schema: Schema) -> Entry {
  proved require now.stock == bottle.stock

  // A row is taken only with a stamp of the values that its bottle and wine have now. To change the
  // stock, it has to be a stamp of the present tally too.
  claim if succeeds {
    stamp.fetched_tally(line.text(:stamp), id, wine, bottle) is some(then)
      and line.text(:stamp) == stamp.of(id, wine, bottle, then)
      and (result.bottle.stock == bottle.stock or then == now)
  }

  claim if succeeds { result.bottle.wine_id == bottle.wine_id }

  sent_stamp = line.text(:stamp)
  fetched = stamp.fetched_tally(sent_stamp, id, wine, bottle) else {
    message = "The stamp isn't that of the bottle and its wine as they are now. Fetch a new sheet."
    fail fault(line, :stale, none, message)
  }

  var row = Row(id, sent_stamp, wine, bottle)
  row.stock = fetched.stock
  fill(edit row, line, schema)
  stock = stock_to_save(fetched, required(line, :stock, row.stock), now) else {
    message = "The stock has changed since it was fetched as {fetched.stock}. It's now {now.stock}."
    fail fault(line, :stale, Column.stock, message)
  }

  finished(line, row, bottle.wine_id, stock)
}

// Returns none if saving what was sent would undo a sale or a delivery.
fn stock_to_save(fetched: Tally, sent: Stock, now: Tally) -> Stock? {
  claim (result is none) == (sent != fetched.stock and now != fetched)
  claim if result is some(stock) { stock - now.stock == sent - fetched.stock }

  if sent == fetched.stock { now.stock } else if now == fetched { sent } else { none }
}

fn fill(edit row: Row, line: Line, schema: Schema) {
  for at, each in line.columns {
    row.set(each, line.cells[at], schema) catch BadCell(bad) {
      fail fault(line, :bad_value, each, "This has to be {bad.expected}.")
    }
  }
}

fn finished(line: Line, take row: Row, wine_id: Str, stock: Stock) -> Entry {
  Row { id, stamp: _, name, vintage, size, stock: _, prices, wine_details, bottle_details } =
    take row
  Entry {
    row: line.number,
    id,
    wine: Wine { name: required(line, :name, name), details: wine_details },
    bottle: Bottle {
      wine_id,
      vintage,
      size: required(line, :size, size),
      details: bottle_details,
      stock,
      prices,
    },
  }
}

fn required<T>(line: Line, place: Column, take value: T?) -> T {
  value else fail fault(line, :bad_value, place, "This can't be empty.")
}

// A column in which two unequal wines differ.
fn difference(a: Wine, b: Wine) -> Column {
  for name in (a.details.keys() + b.details.keys()).sorted() {
    if a.details.get(name) != b.details.get(name) { return :wine_detail(name) }
  }

  :name
}

fn fault(line: Line, error: Fault, place: Column?, message: Str) -> Problem {
  Problem { row: line.number, error, column: place.map(each => each.heading()), message }
}
