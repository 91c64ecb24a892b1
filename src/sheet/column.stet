// A sheet's columns, and the values that a row has in them.
import /src/cellar { Bottle, Price, Prices, Stock, Wine, Year }
import /src/field { Details, Field, Schema, Value }
import /src/label { Label }
import /src/template { Customer }
import ./figures
import ./marks { marked, marked_number, unmarked }

pub type Column =
  | id
  | stamp
  | name
  | vintage
  | size
  | stock
  | price(Customer)
  | wine_detail(Text)
  | bottle_detail(Text)

pub fn Column.heading(self) -> Text {
  match self {
    :id => "id"
    :stamp => "stamp"
    :name => "name"
    :vintage => "vintage"
    :size => "size"
    :stock => "stock"
    :price(customer) => "price.{customer.name}"
    :wine_detail(name) => "wine.{name}"
    :bottle_detail(name) => "bottle.{name}"
  }
}

pub fn Column.wine_field(self) -> Text? {
  if self is :wine_detail(name) { name } else { none }
}

// In the order that a fetched sheet has them.
pub fn all(schema: Schema) -> List<Column> {
  own_fields = schema.fields.keys().filter(name => not field.is_built_in(name)).sorted()
  var columns: List<Column> = [:id, :stamp, :name, :vintage, :size, :stock]
  columns.append(Customer.all.map(customer => Column.price(customer)))
  columns.append(own_fields.map(name => Column.wine_detail(name)))
  columns.append(own_fields.map(name => Column.bottle_detail(name)))
  columns
}

// A bottle and its wine, as one row has them. Any cell may be empty.
pub data Row {
  id: Text = "",
  stamp: Text = "",
  name: Label? = none,
  vintage: Year? = none,
  size: Label? = none,
  stock: Stock? = none,
  prices: Prices = Prices {},
  wine_details: Details = Map(),
  bottle_details: Details = Map(),
}

pub fn Row.new(id: Str, stamp: Str, wine: Wine, bottle: Bottle) -> Row {
  Bottle { wine_id: _, vintage, size, details, stock, prices } = bottle
  Row {
    id,
    stamp,
    name: wine.name,
    vintage,
    size,
    stock,
    prices,
    wine_details: wine.details,
    bottle_details: details,
  }
}

pub fn Row.cell(self, column: Column) -> Text {
  text: Text? = match column {
    :id => marked(@id)
    :stamp => marked(@stamp)
    :name => @name.map(name => marked(name.words))
    :vintage => @vintage.map(year => "{year}")
    :size => @size.map(size => marked(size.words))
    :stock => @stock.map(count => "{count}")
    :price(:restaurant) => @prices.restaurant.map(price => figures.price_text(price))
    :price(:shop) => @prices.shop.map(price => figures.price_text(price))
    :price(:private) => @prices.private.map(price => figures.price_text(price))
    :wine_detail(name) => @wine_details.get(name).map(value => detail_cell(value))
    :bottle_detail(name) => @bottle_details.get(name).map(value => detail_cell(value))
  }

  text else ""
}

fn detail_cell(value: Value) -> Text {
  match value {
    :number(number) => marked_number(figures.number_text(number))
    :text(text) => marked(text.words)
  }
}

// Says what the cell should have been.
pub data BadCell { expected: Text }

const a_label = "one line of 1 to 200 bytes"

// Takes a cell's value, and an empty cell removes it. Text that the row already has isn't read
// again, since an earlier release may have saved what would now be tidied or refused.
pub fn Row.set(edit self, column: Column, written: Str, schema: Schema) {
  text = unmarked(written)
  if text == unmarked(@cell(column)) { return }

  match column {
    :id => @id = text
    :stamp => @stamp = text
    :name => @name = unless_empty(text, Label.read(text), a_label)
    :vintage => @vintage = unless_empty(text, read_year(text), "a year of four digits")
    :size => @size = read_label(text, schema.field("size"))
    :stock => @stock = unless_empty(text, read_stock(text), "a whole number from 0 to 1,000,000")
    :price(:restaurant) => @prices.restaurant = read_price(text)
    :price(:shop) => @prices.shop = read_price(text)
    :price(:private) => @prices.private = read_price(text)
    :wine_detail(name) => set_detail(edit @wine_details, name, text, schema.field(name))
    :bottle_detail(name) => set_detail(edit @bottle_details, name, text, schema.field(name))
  }
}

// Only an empty cell may have no value.
fn unless_empty<T>(text: Str, take value: T?, expected: Str) -> T? {
  if value is none and not text.is_empty() { fail BadCell { expected } }
  value
}

fn read_year(text: Str) -> Year? { Year.of(try figures.read_integer(text)) }

fn read_stock(text: Str) -> Stock? { Stock.of(try figures.read_integer(text)) }

fn read_price(text: Str) -> Price? {
  unless_empty(
    text,
    figures.read_price(text),
    "a price from 0,01 to 1000000, with at most two decimals",
  )
}

fn read_label(text: Str, definition: Field) -> Label? {
  found = try unless_empty(text, Label.read(text), a_label)
  if not definition.accepts(:text(found)) {
    fail BadCell { expected: "one of the field's choices" }
  }

  found
}

fn read_value(text: Str, definition: Field) -> Value? {
  match definition.kind {
    :text | :choice => Value.text(try read_label(text, definition))
    :number => Value.number(
      try unless_empty(text, figures.read_number(text), "a number with at most three decimals")
    )
  }
}

fn set_detail(edit details: Details, name: Str, text: Str, definition: Field) {
  match read_value(text, definition) {
    some(value) => details[name] = value
    none => details.retain((other, _) => other != name)
  }
}
