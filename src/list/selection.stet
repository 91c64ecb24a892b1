// Decides which bottles are on a list, and at what price.
import /src/cellar { Bottle, Price, Prices, Stock, Wine }
import /src/field { Details, Number, Value }
import /src/template { Customer, Filter, Template }

// A bottle with all that's true of it. `values` has the built-in fields too. `wine_details` are
// its wine's, even where the bottle has its own.
pub data Item {
  bottle_id: Text,
  wine_id: Text,
  values: Frozen<Details>,
  wine_details: Frozen<Details>,
  stock: Stock,
  prices: Prices,
}

pub spec fn is_item_for(item: Item, bottle: Bottle, wine: Wine) -> Bool {
  has_vintage = match bottle.vintage {
    some(year) => item.values.get("vintage") is some(:number(number)) and number == Number(year)
    none => item.values.get("vintage") == field.no_vintage
  }

  has_details = every name: Text {
    name is "name" | "size" | "vintage"
      or item.values.get(name) == (bottle.details.get(name) else wine.details.get(name))
  }

  item.wine_id == bottle.wine_id
    and item.wine_details == wine.details
    and item.stock == bottle.stock
    and item.prices == bottle.prices
    and item.values.get("name") == Value.text(wine.name)
    and item.values.get("size") == Value.text(bottle.size)
    and has_vintage
    and has_details
}

pub fn Item.new(bottle_id: Str, bottle: Bottle, wine: Wine) -> Item {
  claim result.bottle_id == bottle_id and is_item_for(result, bottle, wine)

  var values = copy wine.details
  for name, value in bottle.details { values[name] = value }
  values["name"] = :text(wine.name)
  values["size"] = :text(bottle.size)
  values["vintage"] = if bottle.vintage is some(year) {
    :number(Number(year))
  } else {
    field.no_vintage
  }

  Item {
    bottle_id,
    wine_id: bottle.wine_id,
    values: Frozen.of(values),
    wine_details: Frozen.of(wine.details),
    stock: bottle.stock,
    prices: bottle.prices,
  }
}

pub data Offer { item: Item, price: Price }

// The specs below say what NOTES.md does, and share nothing with the code that they judge.
pub spec fn qualifies(item: Item, layout: Template) -> Bool {
  is_asked_for(item, layout) and price_meant(item, layout) is not none
}

pub spec fn price_meant(item: Item, layout: Template) -> Price? {
  match layout.customer {
    :restaurant => item.prices.restaurant
    :shop => item.prices.shop
    :private => item.prices.private
  }
}

pub spec fn is_asked_for(item: Item, layout: Template) -> Bool {
  item.stock >= layout.min_stock
    and every name, filter in layout.filters { meets(item.values.get(name), filter) }
}

spec fn meets(value: Value?, filter: Filter) -> Bool {
  has_range = filter.min is not none or filter.max is not none
  found = value else return filter.any_of is none and not has_range
  is_in_range = match found {
    :number(number) => (filter.min else number) <= number <= (filter.max else number)
    :text(_) => not has_range
  }

  is_in_range
    and (if filter.any_of is some(wanted) { wanted.has(found) } else { true })
    and every refused in filter.none_of { refused != found }
}

// Returns the bottles that qualify, in the order that they were given.
pub fn offers(items: [Item], layout: Template) -> List<Offer> {
  claim identical(result.map(offer => offer.item), items.filter(item => qualifies(item, layout)))

  // Nobody is shown another customer's price, or a bottle that there's too little of.
  claim every offer in result { price_meant(offer.item, layout) == offer.price }
  claim every offer in result { offer.item.stock >= layout.min_stock }

  var found = List<Offer>()
  for item in items {
    if is_wanted(item, layout) and price_for(item.prices, layout.customer) is some(price) {
      found.push(Offer { item, price })
    }
  }

  found
}

// Returns the ids of the bottles that would qualify if staff gave them a price.
pub fn unpriced(items: [Item], layout: Template) -> List<Text> {
  claim result
    == items
      .filter(item => is_asked_for(item, layout) and not qualifies(item, layout))
      .map(item => item.bottle_id)

  items
    .filter(item => is_wanted(item, layout) and price_for(item.prices, layout.customer) is none)
    .map(item => item.bottle_id)
}

fn price_for(prices: Prices, customer: Customer) -> Price? {
  match customer {
    :restaurant => prices.restaurant
    :shop => prices.shop
    :private => prices.private
  }
}

fn is_wanted(item: Item, layout: Template) -> Bool {
  claim result == is_asked_for(item, layout)

  item.stock >= layout.min_stock and passes_filters(item, layout)
}

fn passes_filters(item: Item, layout: Template) -> Bool {
  layout.filters.all((name, filter) => passes(item.values.get(name), filter))
}

fn passes(value: read Value?, filter: Filter) -> Bool {
  claim result == meets(value, filter)

  if value is some(found) and filter.none_of.has(found) { return false }
  if filter.any_of is some(wanted) and not (value is some(found) and wanted.has(found)) {
    return false
  }

  if filter.min is some(low) and not (value is some(:number(number)) and number >= low) {
    return false
  }

  if filter.max is some(high) and not (value is some(:number(number)) and number <= high) {
    return false
  }

  true
}
