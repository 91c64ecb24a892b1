// Defining, changing and removing fields.
import server/scenarios { anonymous }
import /src/main { with_server }
import ./helpers/cellars { add_chablis, add_wine, chablis_details, open_cellar }
import ./helpers/people { log_in }

with scenarios

test "the owner defines a field, and a stranger can't" {
  with_server(() => {
    body = `{"order":["Champagne"," Loire"]}`
    expect anonymous().put("/fields/region", body).status() == 401
    expect log_in("odile").put("/fields/region", body).json_at("order") == `["Champagne","Loire"]`
  })
}

test "a field that makes no sense is refused" {
  with_server(() => {
    owner = log_in("odile")
    for (name, body, code) in [
      ("vintage", `{}`, "built_in"),
      ("size", `{"kind":"number"}`, "size_is_text"),
      ("alcohol", `{"kind":"number","order":["12"]}`, "numbers_have_no_order"),
      ("colour", `{"kind":"choice"}`, "no_choices"),
      ("region", `{"order":["Loire","Loire "]}`, "repeated_value"),
    ] {
      reply = owner.put("/fields/{name}", body)
      expect reply.status() == 400 and reply.text_at("error") == code
    }
  })
}

test "an owner who has all 30 fields can still order the sizes" {
  with_server(() => {
    owner = log_in("odile")
    for i in 0..30 { expect owner.put("/fields/field{i}", `{}`).status() == 200 }
    expect owner.put("/fields/size", `{"order":["Demie","Magnum"]}`).status() == 200
    expect owner.put("/fields/region", `{}`).status() == 409
  })
}

test "a field can't be changed or removed from under its values" {
  with_server(() => {
    owner = open_cellar()
    _ = add_wine(owner, "Chablis", chablis_details)
    expect owner.put("/fields/colour", `{"kind":"choice","order":["Rouge"]}`).status() == 409
    expect owner.put("/fields/region", `{"kind":"number"}`).status() == 409
    expect owner.delete("/fields/region").status() == 409
    expect owner.delete("/fields/size").status() == 400

    expect owner.put("/fields/region", `{"order":["Jura"]}`).status() == 200
    expect owner.delete("/fields/alcohol").status() == 204
    expect not owner.get("/fields").contains("alcohol")
  })
}

test "a field can't be changed or removed from under a bottle's own detail" {
  with_server(() => {
    owner = open_cellar()
    id = add_chablis(owner, 12)
    expect owner.patch("/bottles/{id}", `{"details":{"alcohol":12.5}}`).status() == 200
    expect owner.put("/fields/alcohol", `{"kind":"text"}`).status() == 409
    expect owner.delete("/fields/alcohol").status() == 409

    expect owner.patch("/bottles/{id}", `{"details":{"alcohol":null}}`).status() == 200
    expect owner.delete("/fields/alcohol").status() == 204
  })
}
