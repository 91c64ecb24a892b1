// Keeping the cellar's wines.
import server/scenarios
import /src/main { with_server }
import ./helpers/cellars {
  Loire, add_bottle, add_wine, chablis_details, create, open_cellar, open_loire,
}
import ./helpers/people { hire }

with scenarios

test "staff add, change and remove a wine" {
  with_server(() => {
    ann = hire(open_cellar(), "ann")
    chablis = `{"name":"Chablis","details":` + chablis_details + "}"
    id = create(ann, "/wines", chablis)
    expect ann.post("/wines", chablis).text_at("error") == "duplicate"

    expect ann.patch("/wines/{id}", `{"details":{"producer":null,"alcohol":12.5}}`).status() == 200
    expect ann.get("/wines").json_at("wines.0.details")
      == `{"region":"Bourgogne","colour":"Blanc","alcohol":12.500}`

    expect ann.delete("/wines/{id}").status() == 204
    expect ann.get("/wines/{id}").status() == 404
  })
}

test "a wine's details have to fit the owner's fields" {
  with_server(() => {
    owner = open_cellar()
    for (details, code) in [
      (`{"grape":"Gamay"}`, "unknown_field"),
      (`{"vintage":2020}`, "unknown_field"),
      (`{"colour":"Bleu"}`, "bad_value"),
      (`{"alcohol":"13"}`, "bad_value"),
      (`{"region":21}`, "bad_value"),
    ] {
      reply = owner.post("/wines", `{"name":"Morgon","details":` + details + "}")
      expect reply.status() == 400 and reply.text_at("error") == code
    }
  })
}

test "wines are listed a page at a time, as they were entered" {
  with_server(() => {
    owner = open_loire().owner
    for name in ["Chinon", "Anjou"] { _ = add_wine(owner, name) }

    first = owner.get("/wines?limit=2")
    expect first.int_at("wines.size") == 2
    expect first.text_at("wines.0.name") == "Vouvray" and first.text_at("wines.1.name") == "Chinon"

    last = owner.get("/wines?limit=2&from={first.text_at("next").percent_encode()}")
    expect last.int_at("wines.size") == 1 and last.text_at("wines.0.name") == "Anjou"
    expect last.json_at("next") == "null"

    for limit in [0, 201] { expect owner.get("/wines?limit={limit}").status() == 400 }
  })
}

test "a change can't make a wine the same as another, or a bottle" {
  with_server(() => {
    Loire { owner, wine, .. } = open_loire()
    chinon = add_wine(owner, "Chinon", `{"region":"Loire"}`)
    b = add_bottle(owner, wine, 2020)
    for (path, change) in [
      ("/wines/{chinon}", `{"name":"Vouvray"}`),
      ("/bottles/{b}", `{"vintage":2019}`),
    ] {
      before = owner.get(path).body
      reply = owner.patch(path, change)
      expect reply.status() == 409 and reply.text_at("error") == "duplicate"
      expect owner.get(path).body == before
    }
  })
}
