// A stamp stands for what a row held when it was fetched. It's worked out from those values alone,
// so nothing is stored for it, and it outlasts restarts.
//
// It's the stock, which a sent row needs to know, and then a hash of the whole row.
import codec
import json { Json }
import sha256
import /src/cellar { Bottle, Prices, Stock, Wine, Year }
import /src/field { SortedDetails }
import /src/label { Label }

// A change to this record makes every sheet that was fetched before it stale.
data Held is Json {
  id: Text,
  name: Label,
  wine_details: SortedDetails,
  vintage: Year?,
  size: Label,
  bottle_details: SortedDetails,
  stock: Stock,
  prices: Prices,
}

// The stamp of this bottle's row, at a time when it had this stock. The first letter keeps a
// spreadsheet from taking it for a number.
pub fn of(id: Str, wine: Wine, bottle: Bottle, stock: Stock) -> Text {
  Wine { name, details: wine_details } = wine
  Bottle { wine_id: _, vintage, size, details, stock: _, prices } = bottle
  held = Held {
    id,
    name,
    wine_details: field.sorted(wine_details),
    vintage,
    size,
    bottle_details: field.sorted(details),
    stock,
    prices,
  }

  "s{stock}x{codec.hex(sha256.sha256(json.encode(held))[..12])}"
}

// Returns the stock that the row was fetched with. That's none if the stamp isn't this bottle's, or
// if any other value has come to differ.
pub fn fetched_stock(stamp: Str, id: Str, wine: Wine, bottle: Bottle) -> Stock? {
  digits = try stamp.cut('x').0.strip_prefix("s")
  stock = try Stock.of(try digits.to_int())
  if stamp == of(id, wine, bottle, stock) { stock } else { none }
}
