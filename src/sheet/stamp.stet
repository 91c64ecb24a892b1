// A stamp stands for what a row held when it was fetched. It's worked out from the cellar alone,
// so a fetch stores nothing, and it outlasts restarts.
//
// It's the stock's tally, which a sent row needs to know, and then a hash of the whole row.
import codec
import json { Json }
import sha256
import /src/cellar { Bottle, Prices, Stock, Tally, Wine, Year }
import /src/field { SortedDetails }
import /src/label { Label }

// A change to this record makes every sheet that was fetched before it stale.
data Held is Json {
  id: Text,
  name: Label,
  wine_details: SortedDetails,
  vintage: Year?,
  size: Label,
  bottle_details: SortedDetails,
  tally: Tally,
  prices: Prices,
}

// The stamp of this bottle's row, at a time when it had this tally. The first letter keeps a
// spreadsheet from taking it for a number.
pub fn of(id: Str, wine: Wine, bottle: Bottle, tally: Tally) -> Text {
  Wine { name, details: wine_details } = wine
  Bottle { wine_id: _, vintage, size, details, stock: _, prices } = bottle
  held = Held {
    id,
    name,
    wine_details: field.sorted(wine_details),
    vintage,
    size,
    bottle_details: field.sorted(details),
    tally,
    prices,
  }

  "s{tally.stock}x{tally.changes}x{codec.hex(sha256.sha256(json.encode(held))[..12])}"
}

// Returns the tally that the row was fetched with. That's none if the stamp isn't this bottle's, or
// if any value but the stock has come to differ.
pub fn fetched_tally(stamp: Str, id: Str, wine: Wine, bottle: Bottle) -> Tally? {
  (stock, rest) = (try stamp.strip_prefix("s")).cut('x')
  (changes, _) = (try rest).cut('x')
  tally = Tally { stock: try Stock.of(try stock.to_int()), changes: try changes.to_int() }
  if stamp == of(id, wine, bottle, tally) { tally } else { none }
}
