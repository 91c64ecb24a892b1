// These tests run the real server on a simulated network, disk and clock.
import server/scenarios { TestClient, anonymous, as_user }

with scenarios

fn with_server(scene: fn()) {
  scenarios.run(main, settings: ["OWNER_NAME=owner", "OWNER_PASSWORD=owner password"], scene)
}

fn log_in(name: Str) -> TestClient {
  as_user(name)
    .with_login(anonymous().post("/login", "name={name}&password={name}+password", :form))
}

test "the owner defines a field, and a stranger can't" {
  with_server(() => {
    body = `{"order":["Champagne"," Loire"]}`
    expect anonymous().put("/fields/region", body).status() == 401
    expect log_in("owner").put("/fields/region", body).json_at("order") == `["Champagne","Loire"]`
  })
}

test "a field that makes no sense is refused" {
  with_server(() => {
    owner = log_in("owner")
    for (name, body, code) in [
      ("vintage", `{}`, "built_in"),
      ("size", `{"kind":"number"}`, "size_is_text"),
      ("alcohol", `{"kind":"number","order":["12"]}`, "numbers_have_no_order"),
      ("colour", `{"kind":"choice"}`, "no_choices"),
      ("region", `{"order":["Loire","Loire "]}`, "repeated_value"),
    ] {
      reply = owner.put("/fields/{name}", body)
      expect reply.status() == 400 and reply.text_at("error") == code
    }
  })
}
