// Holds sheets with edited, dropped, copied and added rows against a plain model of their rules,
// while the cellar changes too.
import /src/cellar { Bottle, Euros, Price, Prices, Wine, Year }
import /src/field { Details, Value }
import /src/label { Label }
import /src/state { State }
import ./sending { Counts, empty_cellar, ids_and_stamps, send }

// Values are few, so that they often clash, and 0 stands for no producer, vintage or price.
type Few = Int where 0 <= it <= 2

data Values { name: Few, producer: Few, vintage: Few, price: Few, stock: Few }
type Part = name | producer | vintage | price | stock

fn Values.set(edit self, part: Part, value: Few) {
  match part {
    :name => @name = value
    :producer => @producer = value
    :vintage => @vintage = value
    :price => @price = value
    :stock => @stock = value
  }
}

fn Values.of_wine(self) -> (Int, Int) { (@name, @producer) }

fn Values.of_bottle(self) -> (Int, Int, Int) { (@vintage, @price, @stock) }

fn Values.stock_aside(self) -> Values { Values { ..self, stock: 0 } }

// One bottle. `wine` tells its wine from the others, and `has_moved` says whether its stock has
// ever changed.
data Plain { wine: Int, values: Values, has_moved: Bool = false }

// The cellar when the sheet is fetched.
const opening: List<Plain> = [
  Plain { wine: 0, values: Values { name: 0, producer: 0, vintage: 0, price: 1, stock: 1 } },
  Plain { wine: 0, values: Values { name: 0, producer: 0, vintage: 1, price: 1, stock: 1 } },
  Plain { wine: 1, values: Values { name: 1, producer: 0, vintage: 0, price: 0, stock: 1 } },
  Plain { wine: 2, values: Values { name: 1, producer: 1, vintage: 0, price: 2, stock: 0 } },
]

// One of those bottles, or a row of the sheet.
type Slot = Int where 0 <= it <= 3

// A wine's value is set for all of its bottles.
fn set(edit model: List<Plain>, slot: Int, part: Part, value: Few) {
  if part is :stock and value != model[slot].values.stock { model[slot].has_moved = true }
  wine = model[slot].wine
  for at in 0..model.size {
    if at == slot or (part is :name | :producer and model[at].wine == wine) {
      model[at].values.set(part, value)
    }
  }
}

fn has_duplicates(model: [Plain]) -> Bool {
  for at, a in model {
    for b in model[..at] {
      if a.wine != b.wine and a.values.of_wine() == b.values.of_wine() { return true }
      if a.wine == b.wine and a.values.vintage == b.values.vintage { return true }
    }
  }

  false
}

// A row of the sheet, which adds a bottle if it has no slot.
data Sent { slot: Int?, values: Values }

// The cellar as the sheet leaves it, or none if it's refused.
fn expected(rows: [Sent], now: [Plain]) -> List<Plain>? {
  var after = copy now
  for at, row in rows {
    slot = row.slot else continue
    (fetched, sent) = (opening[slot].values, row.values)
    if fetched.stock_aside() != now[slot].values.stock_aside() { return none }
    for earlier in rows[..at] {
      other = earlier.slot else continue
      if other == slot { return none }
      if now[other].wine == now[slot].wine and earlier.values.of_wine() != sent.of_wine() {
        return none
      }
    }

    set(edit after, slot, :name, sent.name)
    set(edit after, slot, :producer, sent.producer)
    set(edit after, slot, :vintage, sent.vintage)
    set(edit after, slot, :price, sent.price)
    if sent.stock != fetched.stock {
      if now[slot].has_moved { return none }
      set(edit after, slot, :stock, sent.stock)
    }
  }

  for row in rows.filter(each => each.slot is none) {
    same = after.first_where(plain => plain.values.of_wine() == row.values.of_wine())
    after.push(Plain { wine: same?.wine else after.size, values: row.values })
  }

  if has_duplicates(after) { none } else { after }
}

fn expected_counts(before: [Plain], after: [Plain]) -> Counts {
  var changed_wines = Set<Int>(), bottles_changed = 0
  for slot, was in before {
    if after[slot].values.of_wine() != was.values.of_wine() { changed_wines.add(was.wine) }
    if after[slot].values.of_bottle() != was.values.of_bottle() { bottles_changed += 1 }
  }

  Counts {
    wines_added: wine_count(after) - wine_count(before),
    wines_changed: changed_wines.size,
    bottles_added: after.size - before.size,
    bottles_changed,
  }
}

fn wine_count(model: [Plain]) -> Int { Set.of(model.map(plain => plain.wine)).size }

fn stored(model: [Plain]) -> State {
  var state = empty_cellar()
  for at, plain in model {
    Values { name, producer, vintage, price, stock } = plain.values
    var details: Details = Map()
    if producer != 0 { details["producer"] = Value.text(Label("P{producer}")) }
    state.wines.put("a{plain.wine}", Wine { name: Label("N{name}"), details })
    bottle = Bottle {
      wine_id: "a{plain.wine}",
      vintage: Year.of(vintage * 1000),
      size: Label("Demie"),
      details: Map(),
      stock,
      prices: Prices { shop: Price.of(Euros.units(price * 100)) },
    }

    state.bottles.put("b{at}", bottle)
  }

  state
}

fn sheet_of(rows: [Sent]) -> Text {
  stamps = ids_and_stamps(stored(opening))
  var sheet = "id;stamp;size;name;wine.producer;vintage;price.shop;stock\n"
  for row in rows {
    Values { name, producer, vintage, price, stock } = row.values
    cells: List<Text> = [
      if row.slot is some(slot) { stamps[slot] } else { ";" },
      "Demie;N{name}",
      if producer == 0 { "" } else { "P{producer}" },
      if vintage == 0 { "" } else { "{vintage}000" },
      if price == 0 { "" } else { "{price}" },
      "{stock}\n",
    ]
    sheet.add(cells.join(";"))
  }

  sheet
}

// Each wine with its bottles, in the order that they were entered and without their ids.
fn contents(state: State) -> List<(Wine, List<Bottle>)> {
  state.wines.all().map(row => {
    bottles = state.bottles.all_with_key(it => it.wine, row.key()).values()
    (row.value(), bottles.map(bottle => Bottle { ..bottle, wine_id: "" }))
  })
}

// What's done in the spreadsheet, or `meanwhile` to the cellar itself.
type Step =
  | meanwhile(Slot, Part, Few)
  | edit_cell(Slot, Part, Few)
  | edit_wine(Slot, Part, Few)
  | drop_row(Slot)
  | copy_row(Slot)
  | add_row(Slot, Values)

type Steps = List<Step> where it.size <= 4

test "a sheet is saved or refused as a plain model says" (steps: Steps, is_reversed: Bool) {
  var now = copy opening
  var rows = List.filled_by(opening.size, at => Sent { slot: at, values: opening[at].values })
  for step in steps {
    match step {
      :meanwhile(slot, part, value) => {
        var next = copy now
        set(edit next, slot, part, value)
        if not has_duplicates(next) { now = next }
      }
      :edit_cell(at, part, value) => if at < rows.size { rows[at].values.set(part, value) }
      :edit_wine(slot, part, value) => for edit row in rows {
        if row.slot is some(own) and now[own].wine == now[slot].wine { row.values.set(part, value) }
      }
      :drop_row(at) => if at < rows.size { rows.remove(at) }
      :copy_row(at) => if at < rows.size { rows.push(copy rows[at]) }
      :add_row(at, values) => rows.insert(min(at, rows.size), Sent { slot: none, values })
    }
  }

  if is_reversed { rows.reverse() }
  var state = stored(now)
  outcome = send(edit state, sheet_of(rows))
  match expected(rows, now) {
    some(after) => {
      expect outcome == :saved(expected_counts(now, after))
      expect contents(state) == contents(stored(after))
    }
    none => expect outcome is :refused(_) and contents(state) == contents(stored(now))
  }
}
