// These tests run the real server on a simulated network, disk and clock.
import json
import server/scenarios { TestClient, anonymous, as_user }

with scenarios

fn with_server(scene: fn()) {
  scenarios.run(main, settings: ["OWNER_NAME=owner", "OWNER_PASSWORD=owner password"], scene)
}

fn log_in(name: Str) -> TestClient {
  as_user(name)
    .with_login(anonymous().post("/login", "name={name}&password={name}+password", :form))
}

fn hire(owner: TestClient, name: Str) -> TestClient {
  body = json.object().put("name", name).put("password", "{name} password").finish()
  expect owner.post("/staff", body).status() == 201
  log_in(name)
}

test "the owner defines a field, and a stranger can't" {
  with_server(() => {
    body = `{"order":["Champagne"," Loire"]}`
    expect anonymous().put("/fields/region", body).status() == 401
    expect log_in("owner").put("/fields/region", body).json_at("order") == `["Champagne","Loire"]`
  })
}

test "a field that makes no sense is refused" {
  with_server(() => {
    owner = log_in("owner")
    for (name, body, code) in [
      ("vintage", `{}`, "built_in"),
      ("size", `{"kind":"number"}`, "size_is_text"),
      ("alcohol", `{"kind":"number","order":["12"]}`, "numbers_have_no_order"),
      ("colour", `{"kind":"choice"}`, "no_choices"),
      ("region", `{"order":["Loire","Loire "]}`, "repeated_value"),
    ] {
      reply = owner.put("/fields/{name}", body)
      expect reply.status() == 400 and reply.text_at("error") == code
    }
  })
}

test "staff can't do the owner's work, and lose their access when they're removed" {
  with_server(() => {
    owner = log_in("owner")
    ann = hire(owner, "ann")
    id = owner.get("/staff").text_at("staff.0.id")
    expect ann.put("/fields/region", `{}`).status() == 403
    expect ann.post("/staff", `{"name":"bo","password":"bo password"}`).status() == 403
    expect ann.delete("/staff/{id}").status() == 403

    expect owner.delete("/staff/{id}").status() == 204
    expect ann.post("/logout", "").status() == 401
    expect owner.get("/staff").int_at("staff.size") == 0
  })
}

test "a new password replaces the one that the owner chose" {
  with_server(() => {
    ann = hire(log_in("owner"), "ann")
    body = `{"old_password":"ann password","new_password":"known only to her"}`
    expect ann.post("/password", body).status() == 200
    expect anonymous().post("/login", `{"name":"ann","password":"ann password"}`).status() == 401
    expect anonymous().post("/login", `{"name":"ann","password":"known only to her"}`).status()
      == 200
  })
}
