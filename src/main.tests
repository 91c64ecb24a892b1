// These tests run the real server on a simulated network, disk and clock.
import json
import server/scenarios { TestClient, anonymous, as_user }

with scenarios

fn with_server(scene: fn()) {
  scenarios.run(main, settings: ["OWNER_NAME=owner", "OWNER_PASSWORD=owner password"], scene)
}

fn log_in(name: Str) -> TestClient {
  as_user(name)
    .with_login(anonymous().post("/login", "name={name}&password={name}+password", :form))
}

fn hire(owner: TestClient, name: Str) -> TestClient {
  body = json.object().put("name", name).put("password", "{name} password").finish()
  expect owner.post("/staff", body).status() == 201
  log_in(name)
}

test "the owner defines a field, and a stranger can't" {
  with_server(() => {
    body = `{"order":["Champagne"," Loire"]}`
    expect anonymous().put("/fields/region", body).status() == 401
    expect log_in("owner").put("/fields/region", body).json_at("order") == `["Champagne","Loire"]`
  })
}

test "a field that makes no sense is refused" {
  with_server(() => {
    owner = log_in("owner")
    for (name, body, code) in [
      ("vintage", `{}`, "built_in"),
      ("size", `{"kind":"number"}`, "size_is_text"),
      ("alcohol", `{"kind":"number","order":["12"]}`, "numbers_have_no_order"),
      ("colour", `{"kind":"choice"}`, "no_choices"),
      ("region", `{"order":["Loire","Loire "]}`, "repeated_value"),
    ] {
      reply = owner.put("/fields/{name}", body)
      expect reply.status() == 400 and reply.text_at("error") == code
    }
  })
}

test "staff can't do the owner's work, and lose their access when they're removed" {
  with_server(() => {
    owner = log_in("owner")
    ann = hire(owner, "ann")
    id = owner.get("/staff").text_at("staff.0.id")
    expect ann.put("/fields/region", `{}`).status() == 403
    expect ann.post("/staff", `{"name":"bo","password":"bo password"}`).status() == 403
    expect ann.delete("/staff/{id}").status() == 403

    expect owner.delete("/staff/{id}").status() == 204
    expect ann.post("/logout", "").status() == 401
    expect owner.get("/staff").int_at("staff.size") == 0
  })
}

test "a new password replaces the one that the owner chose" {
  with_server(() => {
    ann = hire(log_in("owner"), "ann")
    body = `{"old_password":"ann password","new_password":"known only to her"}`
    expect ann.post("/password", body).status() == 200
    expect anonymous().post("/login", `{"name":"ann","password":"ann password"}`).status() == 401
    expect anonymous().post("/login", `{"name":"ann","password":"known only to her"}`).status()
      == 200
  })
}

// Logs the owner in, and defines the fields that the other tests use.
fn open_cellar() -> TestClient {
  owner = log_in("owner")
  for (name, body) in [
    ("region", `{"order":["Champagne","Loire","Bourgogne"]}`),
    ("colour", `{"kind":"choice","order":["Blanc","Rouge"]}`),
    ("producer", `{}`),
    ("alcohol", `{"kind":"number","suffix":" % vol."}`),
    ("size", `{"order":["Demie","75 cl","Magnum"]}`),
  ] {
    expect owner.put("/fields/{name}", body).status() == 200
  }

  owner
}

fn create(client: TestClient, path: Str, body: Str) -> Text {
  reply = client.post(path, body)
  expect reply.status() == 201
  reply.text_at("id")
}

const chablis =
  `{"name":"Chablis","details":{"region":"Bourgogne","colour":"Blanc","producer":"Droin"}}`

test "staff add, change and remove a wine" {
  with_server(() => {
    ann = hire(open_cellar(), "ann")
    id = create(ann, "/wines", chablis)
    expect ann.post("/wines", chablis).text_at("error") == "duplicate"

    expect ann.patch("/wines/{id}", `{"details":{"producer":null,"alcohol":12.5}}`).status() == 200
    expect ann.get("/wines").json_at("wines.0.details")
      == `{"region":"Bourgogne","colour":"Blanc","alcohol":12.500}`

    expect ann.delete("/wines/{id}").status() == 204
    expect ann.get("/wines/{id}").status() == 404
  })
}

test "a wine's details have to fit the owner's fields" {
  with_server(() => {
    owner = open_cellar()
    for (details, code) in [
      (`{"grape":"Gamay"}`, "unknown_field"),
      (`{"vintage":2020}`, "unknown_field"),
      (`{"colour":"Bleu"}`, "bad_value"),
      (`{"alcohol":"13"}`, "bad_value"),
      (`{"region":21}`, "bad_value"),
    ] {
      reply = owner.post("/wines", `{"name":"Morgon","details":` + details + "}")
      expect reply.status() == 400 and reply.text_at("error") == code
    }
  })
}

test "a field can't be changed or removed from under its values" {
  with_server(() => {
    owner = open_cellar()
    _ = create(owner, "/wines", chablis)
    expect owner.put("/fields/colour", `{"kind":"choice","order":["Rouge"]}`).status() == 409
    expect owner.put("/fields/region", `{"kind":"number"}`).status() == 409
    expect owner.delete("/fields/region").status() == 409
    expect owner.delete("/fields/size").status() == 400

    expect owner.put("/fields/region", `{"order":["Jura"]}`).status() == 200
    expect owner.delete("/fields/alcohol").status() == 204
    expect not owner.get("/fields").contains("alcohol")
  })
}
