// A sheet's columns, and the values that a row has in them.
import /src/cellar { Bottle, Prices, Stock, Wine, Year }
import /src/field { Details, Schema, Value }
import /src/label { Label }
import /src/template { Customer }
import ./cell

pub type Column =
  | id
  | stamp
  | name
  | vintage
  | size
  | stock
  | price(Customer)
  | wine_detail(Text)
  | bottle_detail(Text)

pub fn Column.heading(self) -> Text {
  match self {
    :id => "id"
    :stamp => "stamp"
    :name => "name"
    :vintage => "vintage"
    :size => "size"
    :stock => "stock"
    :price(customer) => "price.{customer.name}"
    :wine_detail(name) => "wine.{name}"
    :bottle_detail(name) => "bottle.{name}"
  }
}

// In the order that a fetched sheet has them.
pub fn all(schema: Schema) -> List<Column> {
  own_fields = schema.fields.keys().filter(name => not field.is_built_in(name)).sorted()
  var columns: List<Column> = [:id, :stamp, :name, :vintage, :size, :stock]
  columns.append(Customer.all.map(customer => Column.price(customer)))
  columns.append(own_fields.map(name => Column.wine_detail(name)))
  columns.append(own_fields.map(name => Column.bottle_detail(name)))
  columns
}

// A bottle and its wine, as one row has them. Any cell may be empty.
pub data Row {
  id: Text = "",
  stamp: Text = "",
  name: Label? = none,
  vintage: Year? = none,
  size: Label? = none,
  stock: Stock? = none,
  prices: Prices = Prices {},
  wine_details: Details = Map(),
  bottle_details: Details = Map(),
}

pub fn Row.new(id: Str, stamp: Str, wine: Wine, bottle: Bottle) -> Row {
  Bottle { wine_id: _, vintage, size, details, stock, prices } = bottle
  Row {
    id,
    stamp,
    name: wine.name,
    vintage,
    size,
    stock,
    prices,
    wine_details: wine.details,
    bottle_details: details,
  }
}

pub fn Row.cell(self, column: Column) -> Text {
  text: Text? = match column {
    :id => cell.marked(@id)
    :stamp => cell.marked(@stamp)
    :name => @name.map(name => cell.marked(name.words))
    :vintage => @vintage.map(year => "{year}")
    :size => @size.map(size => cell.marked(size.words))
    :stock => @stock.map(count => "{count}")
    :price(:restaurant) => @prices.restaurant.map(price => cell.price_text(price))
    :price(:shop) => @prices.shop.map(price => cell.price_text(price))
    :price(:private) => @prices.private.map(price => cell.price_text(price))
    :wine_detail(name) => @wine_details.get(name).map(value => detail_cell(value))
    :bottle_detail(name) => @bottle_details.get(name).map(value => detail_cell(value))
  }

  text else ""
}

fn detail_cell(value: Value) -> Text {
  match value {
    :number(number) => cell.marked_number(cell.number_text(number))
    :text(text) => cell.marked(text.words)
  }
}
