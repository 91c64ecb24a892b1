// When a sent sheet may set a stock.
import server/scenarios { kill, power_loss, start }
import /src/main { with_server }
import ./helpers/cellars {
  Huet, Loire, add_bottle, deliver, move_stock, open_huet, open_loire, sell, set_stock, shop_price,
  stock_of,
}
import ./helpers/grids { Grid, fetch_grid, repriced, send_grid, send_sheet, summary }
import ./helpers/people { with_key }

with scenarios

test "a sheet sets a stock only if it's still as fetched" {
  with_server(() => {
    Huet { ann, a, b, .. } = open_huet()
    var grid = fetch_grid(ann)
    grid.set(2, "stock", "30")
    grid.set(3, "stock", "12")
    sell(ann, a, 1)
    expect send_grid(ann, grid) == ["2 stale stock"] and stock_of(ann, b) == 0

    grid.set(2, "stock", "24")
    expect send_grid(ann, grid) == ["bottles_changed 1"]
    expect stock_of(ann, a) == 23 and stock_of(ann, b) == 12
    expect send_grid(ann, grid) == ["3 stale stock"]
  })
}

test "a sheet that's sent again doesn't bring back the bottles that were sold" {
  with_server(() => {
    Loire { owner, a, .. } = open_loire(stock: 0)
    var grid = fetch_grid(owner)
    grid.set(2, "stock", "12")
    expect send_grid(owner, grid) == ["bottles_changed 1"]
    sell(owner, a, 12)
    kill()
    start([])

    grid.set(2, "price.shop", "22")
    for query in ["?preview=true", ""] {
      expect summary(send_sheet(owner, grid.text(), query)) == ["2 stale stock"]
      expect stock_of(owner, a) == 0 and shop_price(owner, a) == "20.00"
    }

    grid.set(2, "stock", "0")
    expect send_grid(owner, grid) == ["bottles_changed 1"]
    expect stock_of(owner, a) == 0 and shop_price(owner, a) == "22.00"
  })
}

test "a stock that has come back has changed, and one that a request left alone hasn't" {
  with_server(() => {
    Loire { owner, a, .. } = open_loire(stock: 0)
    var grid = fetch_grid(owner)
    deliver(owner, a, 6)
    set_stock(owner, a, 0)
    grid.set(2, "stock", "12")
    expect send_grid(owner, grid) == ["2 stale stock"]

    grid = fetch_grid(owner)
    grid.set(2, "stock", "12")
    expect summary(send_sheet(owner, grid.text(), "?preview=true")) == ["bottles_changed 1"]
    set_stock(owner, a, 0)
    expect move_stock(with_key(owner, "sale"), a, -1).status() == 409
    expect send_grid(owner, grid) == ["bottles_changed 1"] and stock_of(owner, a) == 12
  })
}

// Stocks are small, so that they often come back to a figure.
type SmallStock = Int where 0 <= it <= 1

type StockStep =
  | by_movement(SmallStock)
  | by_patch(SmallStock)
  | by_sheet(SmallStock)
  | oversell
  | reprice_and_undo
  | crash

fn with_stock(take grid: Grid, stock: Int) -> Grid {
  grid.set(2, "stock", "{stock}")
  grid
}

test "a sheet may set a stock just if nothing has changed it since the fetch" (
  steps: [StockStep; 12],
) {
  with_server(() => {
    Loire { owner, wine, a } = open_loire(stock: 0)
    other = add_bottle(owner, wine, 2020, stock: 6, shop: 20)

    // The stock after each step, and the sheet that was fetched then.
    var stocks: List<Int> = [0], sheets: List<Grid> = [fetch_grid(owner)]
    for at, step in steps {
      match step {
        :by_movement(stock) => expect move_stock(owner, a, stock - stocks[at]).status() == 200
        :by_patch(stock) => set_stock(owner, a, stock)
        :by_sheet(stock) => {
          expect send_sheet(owner, with_stock(sheets[at], stock).text()).status() == 200
        }
        :oversell => expect move_stock(owner, a, -3).status() == 409
        :reprice_and_undo => {
          expect owner.patch("/bottles/{a}", `{"prices":{"shop":21}}`).status() == 200
          expect send_grid(owner, repriced(owner, 20)) == ["bottles_changed 1"]
        }
        :crash => {
          power_loss()
          start([])
        }
      }

      deliver(owner, other, 1)
      stocks.push(match step {
        :by_movement(stock) | :by_patch(stock) | :by_sheet(stock) => stock
        else => stocks[at]
      })

      sheets.push(fetch_grid(owner))
      for fetched_at, grid in sheets {
        has_changed = stocks[fetched_at..].any(stock => stock != stocks[fetched_at])
        expect summary(send_sheet(owner, with_stock(grid, 12).text(), "?preview=true"))
          == [if has_changed { "2 stale stock" } else { "bottles_changed 1" }]
        expect send_grid(owner, grid).is_empty()
      }

      expect stock_of(owner, a) == stocks[at + 1]
    }
  })
}
