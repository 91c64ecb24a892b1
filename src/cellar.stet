// What the cellar holds.
import json { Json }
import server/store
import ./field { Details }
import ./first_version { BottleV1, WineV1 }
import ./label { Label }

// A wine, whatever its vintage or bottle size.
pub data Wine { name: Label, details: Details }

pub Wine is store.Row {
  version = 2
  fn upgrade(take old: WineV1) -> Wine { old.upgraded() }
}

pub type Year = Int where 1000 <= it <= 9999
pub type Stock = Int where 0 <= it <= 1_000_000
pub type Euros = Decimal(2)
pub type Price = Euros where 0.01 <= it <= 1_000_000

// A bottle isn't offered to a kind of customer that it has no price for.
pub data Prices { restaurant: Price? = none, shop: Price? = none, private: Price? = none }
pub Prices is Json

// One vintage of a wine, in one size. Its own details take the place of the wine's.
pub data Bottle {
  wine_id: Text,
  vintage: Year?,
  size: Label,
  details: Details,
  stock: Stock,
  prices: Prices,
}

pub Bottle is store.Row {
  version = 2
  fn upgrade(take old: BottleV1) -> Bottle { old.upgraded() }
}

// A bottle's stock, and how many times it has changed. So a stock that has come back to the same
// figure has another tally.
pub data Tally { stock: Stock, changes: Int }

pub fn moved_stock(stock: Stock, change: Int) -> Stock? {
  claim (result is not none) == (0 <= stock + change <= 1_000_000)
  claim if result is some(moved) { moved == stock + change }

  Stock.of(try change.checked_add(stock))
}
