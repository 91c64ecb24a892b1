// Decides which bottles are on a list, and at what price.
import /src/cellar { Bottle, Price, Prices, Stock, Wine }
import /src/field { Details, Number, Value }
import /src/template { Customer, Filter, Template }

// A bottle with all that's true of it. `values` has the built-in fields too.
pub data Item {
  bottle_id: Text,
  wine_id: Text,
  values: Frozen<Details>,
  stock: Stock,
  prices: Prices,
}

pub fn Item.new(bottle_id: Str, bottle: Bottle, wine: Wine) -> Item {
  var values = copy wine.details
  for name, value in bottle.details { values[name] = value }
  values["name"] = :text(wine.name)
  values["size"] = :text(bottle.size)
  values["vintage"] = if bottle.vintage is some(year) {
    :number(Number(year))
  } else {
    field.no_vintage
  }

  Item {
    bottle_id,
    wine_id: bottle.wine_id,
    values: Frozen.of(values),
    stock: bottle.stock,
    prices: bottle.prices,
  }
}

pub data Offer { item: Item, price: Price }

spec fn qualifies(item: Item, layout: Template) -> Bool {
  has_price = match layout.customer {
    :restaurant => item.prices.restaurant is not none
    :shop => item.prices.shop is not none
    :private => item.prices.private is not none
  }

  has_price and item.stock >= layout.min_stock and passes_filters(item, layout)
}

// Returns the bottles that qualify, in the order that they were given.
pub fn offers(items: [Item], layout: Template) -> List<Offer> {
  claim identical(result.map(offer => offer.item), items.filter(item => qualifies(item, layout)))

  // Nobody is shown another customer's price, or a bottle that there's too little of.
  claim every offer in result {
    match layout.customer {
      :restaurant => offer.item.prices.restaurant == offer.price
      :shop => offer.item.prices.shop == offer.price
      :private => offer.item.prices.private == offer.price
    }
  }

  claim every offer in result { offer.item.stock >= layout.min_stock }

  var found = List<Offer>()
  for item in items {
    if is_wanted(item, layout) and price_for(item.prices, layout.customer) is some(price) {
      found.push(Offer { item, price })
    }
  }

  found
}

// Returns the ids of the bottles that would qualify if staff gave them a price.
pub fn unpriced(items: [Item], layout: Template) -> List<Text> {
  items
    .filter(item => is_wanted(item, layout) and price_for(item.prices, layout.customer) is none)
    .map(item => item.bottle_id)
}

fn price_for(prices: Prices, customer: Customer) -> Price? {
  match customer {
    :restaurant => prices.restaurant
    :shop => prices.shop
    :private => prices.private
  }
}

fn is_wanted(item: Item, layout: Template) -> Bool {
  item.stock >= layout.min_stock and passes_filters(item, layout)
}

fn passes_filters(item: Item, layout: Template) -> Bool {
  layout.filters.all((name, filter) => passes(item.values.get(name), filter))
}

fn passes(value: read Value?, filter: Filter) -> Bool {
  if value is some(found) and filter.none_of.has(found) { return false }
  if filter.any_of is some(wanted) and not (value is some(found) and wanted.has(found)) {
    return false
  }

  if filter.min is some(low) and not (value is some(:number(number)) and number >= low) {
    return false
  }

  if filter.max is some(high) and not (value is some(:number(number)) and number <= high) {
    return false
  }

  true
}
