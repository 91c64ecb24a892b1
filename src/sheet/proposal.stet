// Reads what each row of a sent sheet asks for, and holds it against the cellar as it is now.
import /src/cellar { Bottle, Prices, Stock, Tally, Wine, Year }
import /src/field { Details, Schema }
import /src/label { Label }
import /src/state { State, max_bottles }
import ./column { BadCell, Column, Row }
import ./file { Record }
import ./problem { Fault, Problem, max_problems }
import ./stamp

// What a row says of a bottle and its wine, without saying which bottle or which wine.
pub data Draft {
  row: Int,
  wine: Wine,
  vintage: Year?,
  size: Label,
  details: Details,
  stock: Stock,
  prices: Prices,
}

// A bottle and its wine, as a row would leave them.
pub data Change { row: Int, bottle_id: Text, wine: Wine, bottle: Bottle }

pub fn Draft.with_ids(take self, wine_id: Str, bottle_id: Str) -> Change {
  Draft { row, wine, vintage, size, details, stock, prices } = take self
  Change { row, bottle_id, wine, bottle: Bottle { wine_id, vintage, size, details, stock, prices } }
}

// All that a sheet asks for. Its edits and its additions are each in row order.
pub data Proposal {
  columns: List<Column> = [],
  edits: List<Change> = [],
  additions: List<Draft> = [],
}

// A file can hold millions of rows. This many additions either have all the duplicates that a reply
// can list, or break the quota. The sheet is refused either way, so later ones are only checked.
const enough_additions = max_bottles + max_problems

// Fails with the rows that are faulty by themselves, repeat an id or disagree about a wine.
pub fn of(sheet: [u8], state: State) -> Proposal {
  schema = state.schema()
  var asked = Proposal {}, ids = Set<Text>(), first_of_wine = Map<Text, Int>()
  asked.columns = file.each_record(sheet, schema, record => {
    id = record.text(:id)
    if id.is_empty() {
      addition = added(record, schema)
      if asked.additions.size < enough_additions { asked.additions.push(addition) }
      return
    }

    bottle =
      state.bottles.get(id) else fail fault(record, :not_found, Column.id, "No bottle has this id.")
    if ids.has(id) {
      fail fault(record, :duplicate, Column.id, "An earlier row has this id.")
    }

    ids.add(id)

    change = edited(record, id, state.wine_of(bottle), bottle, state.tally(id, bottle), schema)
    first_at = first_of_wine.get_or_insert(bottle.wine_id, asked.edits.size)
    if asked.edits.get(first_at) is some(first) and first.wine != change.wine {
      message = "Row {first.row} is of the same wine, and has another value."
      fail fault(record, :disagrees, difference(first.wine, change.wine), message)
    }

    asked.edits.push(change)
  })

  asked
}

fn added(record: Record, schema: Schema) -> Draft {
  var row = Row {}
  fill(edit row, record, schema)
  stock = row.stock else 0
  drafted(record, row, stock)
}

fn edited(
  record: Record,
  id: Str,
  wine: Wine,
  bottle: Bottle,
  now: Tally,
  schema: Schema,
) -> Change {
  proved require now.stock == bottle.stock

  // A row is taken only with a stamp of the values that its bottle and wine have now. To change the
  // stock, it has to be a stamp of the present tally too.
  claim if succeeds {
    stamp.fetched_tally(record.text(:stamp), id, wine, bottle) is some(then)
      and record.text(:stamp) == stamp.of(id, wine, bottle, then)
      and (result.bottle.stock == bottle.stock or then == now)
  }

  claim if succeeds { result.bottle.wine_id == bottle.wine_id }

  sent_stamp = record.text(:stamp)
  fetched = stamp.fetched_tally(sent_stamp, id, wine, bottle) else {
    message = "The stamp isn't that of the bottle and its wine as they are now. Fetch a new sheet."
    fail fault(record, :stale, none, message)
  }

  var row = Row(id, sent_stamp, wine, bottle)
  row.stock = fetched.stock
  fill(edit row, record, schema)
  stock = stock_to_save(fetched, required(record, :stock, row.stock), now) else {
    message = "The stock has changed since it was fetched as {fetched.stock}. It's now {now.stock}."
    fail fault(record, :stale, Column.stock, message)
  }

  drafted(record, row, stock).with_ids(bottle.wine_id, id)
}

// Returns none if saving what was sent would undo a sale or a delivery.
fn stock_to_save(fetched: Tally, sent: Stock, now: Tally) -> Stock? {
  claim (result is none) == (sent != fetched.stock and now != fetched)
  claim if result is some(stock) { stock - now.stock == sent - fetched.stock }

  if sent == fetched.stock { now.stock } else if now == fetched { sent } else { none }
}

fn fill(edit row: Row, record: Record, schema: Schema) {
  for at, each in record.columns {
    row.set(each, record.cells[at], schema) catch BadCell(bad) {
      fail fault(record, :bad_value, each, "This has to be {bad.expected}.")
    }
  }
}

fn drafted(record: Record, take row: Row, stock: Stock) -> Draft {
  Row { id: _, stamp: _, name, vintage, size, stock: _, prices, wine_details, bottle_details } =
    take row
  Draft {
    row: record.number,
    wine: Wine { name: required(record, :name, name), details: wine_details },
    vintage,
    size: required(record, :size, size),
    details: bottle_details,
    stock,
    prices,
  }
}

fn required<T>(record: Record, place: Column, take value: T?) -> T {
  value else fail fault(record, :bad_value, place, "This can't be empty.")
}

// A column in which two unequal wines differ.
fn difference(a: Wine, b: Wine) -> Column {
  for name in (a.details.keys() + b.details.keys()).sorted() {
    if a.details.get(name) != b.details.get(name) { return :wine_detail(name) }
  }

  :name
}

fn fault(record: Record, error: Fault, place: Column?, message: Str) -> Problem {
  Problem { row: record.number, error, column: place.map(each => each.heading()), message }
}
