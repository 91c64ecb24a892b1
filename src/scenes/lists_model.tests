// Holds each customer's list against a plain record of what staff did.
import json
import server/scenarios { TestClient, kill, start }
import /src/main { with_server }
import /src/template { Customer }
import ./helpers/cellars { add_bottle, add_wine, move_stock, open_cellar, stock_of }
import ./helpers/layouts { Layout, first_page, lay_out }
import ./helpers/people { hire }

with scenarios

type Slot = Int where 0 <= it <= 2
type WholeEuros = Int where 1 <= it <= 999
type Change = Int where -3 <= it <= 3

type Action =
  | set_price(Slot, Customer, WholeEuros?)
  | move_stock(Slot, Change)
  | rename_wine(Slot)
  | replace(Slot)
  | crash

type Actions = List<Action> where it.size <= 12

data ModelBottle { id: Text, wine_id: Text, name: Text, stock: Int, prices: [Int?; 3] }

fn add_model_bottle(client: TestClient, name: Str) -> ModelBottle {
  wine_id = add_wine(client, name)
  id = add_bottle(client, wine_id, size: "Demie", stock: 2, restaurant: 1, shop: 2, private: 3)
  ModelBottle { id, wine_id, name, stock: 2, prices: [1, 2, 3] }
}

fn is_title(line: Str) -> Bool { line.starts_with("Tarif") or line.starts_with("-") }

// Each wine has one bottle, so a list is a name and then a price, over and over.
fn expect_list(client: TestClient, customer: Customer, model: [ModelBottle]) {
  wanted = model
    .sorted_by(bottle => bottle.name)
    .filter(bottle => bottle.stock > 0)
    .flat_map(bottle => match bottle.prices[Int(customer)] {
      some(euros) => [bottle.name, "  NM, Demie  {euros},00 €"]
      none => List<Text>()
    })

  page = first_page(client, customer.name).replace(".", "")
  expect page.lines().map(line => "{line}").filter(line => not is_title(line)) == wanted
}

test "whatever staff do, each customer's list agrees with a plain record of it" (actions: Actions) {
  with_server(() => {
    owner = open_cellar()
    ann = hire(owner, "ann")
    for customer in Customer.all { lay_out(owner, Layout { name: customer.name, customer }) }

    var model = ["Anjou", "Brouilly", "Chinon"].map(name => add_model_bottle(ann, name))
    for step, action in actions {
      match action {
        :set_price(slot, customer, euros) => {
          price = if euros is some(amount) { "{amount}" } else { "null" }
          body = `{"prices":{"` + customer.name + `":` + price + "}}"
          expect ann.patch("/bottles/{model[slot].id}", body).status() == 200
          model[slot].prices[Int(customer)] = euros
        }
        :move_stock(slot, change) => {
          status = move_stock(ann, model[slot].id, change).status()
          expect status == if model[slot].stock + change < 0 { 409 } else { 200 }
          if status == 200 { model[slot].stock += change }
        }
        :rename_wine(slot) => {
          model[slot].name = "Volnay {10 + step}"
          body = json.object().put("name", model[slot].name).finish()
          expect ann.patch("/wines/{model[slot].wine_id}", body).status() == 200
        }
        :replace(slot) => {
          expect ann.delete("/bottles/{model[slot].id}").status() == 204
          model[slot] = add_model_bottle(ann, "Morgon {10 + step}")
        }
        :crash => {
          kill()
          start([])
        }
      }

      expect model.all(bottle => stock_of(ann, bottle.id) == bottle.stock)
      for customer in Customer.all { expect_list(ann, customer, model) }
    }
  })
}
