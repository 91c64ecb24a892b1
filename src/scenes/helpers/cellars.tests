// Fills a cellar through the routes, and changes its stock.
import json { Json }
import server/scenarios { Reply, TestClient }
import ./people { hire, log_in }

// Each field's name, and the JSON that defines it.
pub type Fields = List<(Text, Text)>

const usual_fields: Fields = [
  ("region", `{"order":["Champagne","Loire","Bourgogne"]}`),
  ("colour", `{"kind":"choice","order":["Blanc","Rouge"]}`),
  ("producer", `{}`),
  ("alcohol", `{"kind":"number","suffix":" % vol."}`),
  ("size", `{"order":["Demie","75 cl","Magnum"]}`),
]

// Signs the owner in, and defines the fields.
pub fn open_cellar(fields: Fields = usual_fields) -> TestClient {
  owner = log_in("odile")
  for (name, body) in fields { expect owner.put("/fields/{name}", body).status() == 200 }
  owner
}

// Returns the id of what was made.
pub fn create(client: TestClient, path: Str, body: Str) -> Text {
  reply = client.post(path, body)
  expect reply.status() == 201
  reply.text_at("id")
}

// `details` is a JSON object.
pub fn add_wine(client: TestClient, name: Str, details: Str? = none) -> Text {
  var body = json.object().put("name", name)
  if details is some(object) { body = body.raw("details", object) }
  create(client, "/wines", body.finish())
}

data SentPrices is Json { restaurant: F64? = none, shop: F64? = none, private: F64? = none }

// What isn't given is left out of the request.
pub fn add_bottle(
  client: TestClient,
  wine: Str,
  vintage: Int? = none,
  size: Str = "75 cl",
  stock: Int? = none,
  restaurant: F64? = none,
  shop: F64? = none,
  private: F64? = none,
  details: Str? = none,
) -> Text {
  prices = SentPrices { restaurant, shop, private }
  var body = json.object().put("size", size)
  if vintage is some(year) { body = body.put("vintage", year) }
  if stock is some(count) { body = body.put("stock", count) }
  if prices != SentPrices {} { body = body.put("prices", prices) }
  if details is some(object) { body = body.raw("details", object) }
  create(client, "/wines/{wine}/bottles", body.finish())
}

pub const chablis_details = `{"region":"Bourgogne","colour":"Blanc","producer":"Droin"}`

// Adds a wine with the usual fields, and returns the id of its one bottle.
pub fn add_chablis(client: TestClient, stock: Int) -> Text {
  wine = add_wine(client, "Chablis", chablis_details)
  add_bottle(client, wine, 2022, stock: stock, restaurant: 18, private: 29)
}

// The smallest cellar: one wine, whose region is Loire, with the bottle `a`.
pub data Loire { owner: TestClient, wine: Text, a: Text }

pub fn open_loire(stock: Int = 6, fields: Fields = [("region", `{}`)]) -> Loire {
  owner = open_cellar(fields)
  wine = add_wine(owner, "Vouvray", `{"region":"Loire"}`)
  Loire { owner, wine, a: add_bottle(owner, wine, 2019, stock: stock, shop: 20) }
}

// A cellar with one wine, Huet's Vouvray, whose bottles `a` and `b` have a value in each kind of
// column. Ann is on its staff.
pub data Huet { owner: TestClient, ann: TestClient, wine: Text, a: Text, b: Text }

pub fn open_huet() -> Huet {
  owner = open_cellar([("producer", `{"prefix":"Domaine "}`), ("alcohol", `{"kind":"number"}`)])
  ann = hire(owner, "ann")
  wine = add_wine(ann, "Vouvray", `{"producer":"Huet","alcohol":12.5}`)
  a = add_bottle(ann, wine, 2019, stock: 24, shop: 26.5)
  b = add_bottle(ann, wine, 2020, shop: 1250, details: `{"alcohol":13}`)
  Huet { owner, ann, wine, a, b }
}

pub fn move_stock(client: TestClient, bottle: Str, change: Int) -> Reply {
  client.post("/bottles/{bottle}/stock", json.object().put("change", change).finish())
}

pub fn sell(client: TestClient, bottle: Str, count: Size) {
  expect move_stock(client, bottle, -count).status() == 200
}

pub fn deliver(client: TestClient, bottle: Str, count: Size) {
  expect move_stock(client, bottle, count).status() == 200
}

pub fn set_stock(client: TestClient, bottle: Str, stock: Int) {
  body = json.object().put("stock", stock).finish()
  expect client.patch("/bottles/{bottle}", body).status() == 200
}

pub fn stock_of(client: TestClient, bottle: Str) -> Int {
  client.get("/bottles/{bottle}").int_at("stock")
}

pub fn shop_price(client: TestClient, bottle: Str) -> Text {
  client.get("/bottles/{bottle}").json_at("prices.shop")
}
