// Keeping each wine's bottles, with their prices and stock.
import tasks
import server/scenarios { kill, start }
import /src/main { with_server }
import ./helpers/cellars { add_chablis, move_stock, open_cellar, sell, stock_of }
import ./helpers/people { hire, with_key }

with scenarios

test "staff change one price and leave the rest, and that survives a crash" {
  with_server(() => {
    ann = hire(open_cellar(), "ann")
    id = add_chablis(ann, 12)
    expect ann.patch("/bottles/{id}", `{"prices":{"shop":21.5,"private":null}}`).status() == 200

    kill()
    start([])
    bottle = ann.get("/bottles/{id}")
    expect bottle.json_at("prices") == `{"restaurant":18.00,"shop":21.50}`
    expect bottle.int_at("stock") == 12
  })
}

test "a price, a count or a year that's out of range is refused" {
  with_server(() => {
    owner = open_cellar()
    id = add_chablis(owner, 12)
    for body in [
      `{"prices":{"shop":0}}`,
      `{"prices":{"shop":9.999}}`,
      `{"prices":{"shop":1000000.01}}`,
      `{"prices":{"friend":5}}`,
      `{"stock":-1}`,
      `{"vintage":22}`,
      `{"details":{"colour":"Bleu"}}`,
    ] {
      expect owner.patch("/bottles/{id}", body).status() == 400
    }

    for change in [-13, 999_989, Int.max_value(), Int.min_value()] {
      expect move_stock(owner, id, change).status() == 409
    }
  })
}

test "a bottle can't be entered twice, or lose its wine or its size" {
  with_server(() => {
    owner = open_cellar()
    id = add_chablis(owner, 12)
    wine = owner.get("/bottles/{id}").text_at("wine_id")
    expect owner.post("/wines/{wine}/bottles", `{"vintage":2022,"size":"75  cl"}`).status() == 409
    expect owner.get("/wines/{wine}/bottles").int_at("bottles.size") == 1
    expect owner.delete("/wines/{wine}").status() == 409

    only_magnums = `{"kind":"choice","order":["Magnum"]}`
    expect owner.put("/fields/size", only_magnums).status() == 409
    expect owner.delete("/bottles/{id}").status() == 204
    expect owner.put("/fields/size", only_magnums).status() == 200
    expect owner.post("/wines/{wine}/bottles", `{"size":"75 cl"}`).text_at("field") == "size"
    expect owner.delete("/wines/{wine}").status() == 204
  })
}

test "a wine that doesn't exist has no bottles, and can't be given one" {
  with_server(() => {
    owner = open_cellar()
    expect owner.get("/wines/lost/bottles").status() == 404
    expect owner.post("/wines/lost/bottles", `{"size":"75 cl"}`).status() == 404
  })
}

test "when two people sell the last case while a third changes its price, one sale and the price are kept" {
  with_server(() => {
    owner = open_cellar()
    sellers = [hire(owner, "ann"), hire(owner, "bo")]
    id = add_chablis(owner, 7)
    statuses = simulate(only: [], () => tasks.map_index(3, i => {
      if i == 2 {
        return owner.patch("/bottles/{id}", `{"prices":{"shop":20}}`).status()
      }

      move_stock(sellers[i], id, -6).status()
    }))

    expect statuses.sorted() == [200, 200, 409]
    bottle = owner.get("/bottles/{id}")
    expect bottle.int_at("stock") == 1 and bottle.json_at("prices.shop") == "20.00"
  })
}

test "whatever fails, an acknowledged sale is kept and a retry doesn't count it twice" {
  with_server(() => {
    owner = open_cellar()
    id = add_chablis(owner, 12)
    tills = List.filled_by(3, sale => with_key(owner, "sale-{sale}"))
    replies = simulate(() => tasks.map_index(3, sale => move_stock(tills[sale], id, -1)))
    acknowledged = replies.count(reply => reply.end is :status(200))
    expect stock_of(owner, id) <= 12 - acknowledged

    for till in tills { sell(till, id, 1) }
    expect stock_of(owner, id) == 9
  })
}
