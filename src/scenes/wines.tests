// Keeping the cellar's wines.
import server/scenarios
import /src/main { with_server }
import ./helpers/cellars { chablis_details, create, open_cellar }
import ./helpers/people { hire }

with scenarios

test "staff add, change and remove a wine" {
  with_server(() => {
    ann = hire(open_cellar(), "ann")
    chablis = `{"name":"Chablis","details":` + chablis_details + "}"
    id = create(ann, "/wines", chablis)
    expect ann.post("/wines", chablis).text_at("error") == "duplicate"

    expect ann.patch("/wines/{id}", `{"details":{"producer":null,"alcohol":12.5}}`).status() == 200
    expect ann.get("/wines").json_at("wines.0.details")
      == `{"region":"Bourgogne","colour":"Blanc","alcohol":12.500}`

    expect ann.delete("/wines/{id}").status() == 204
    expect ann.get("/wines/{id}").status() == 404
  })
}

test "a wine's details have to fit the owner's fields" {
  with_server(() => {
    owner = open_cellar()
    for (details, code) in [
      (`{"grape":"Gamay"}`, "unknown_field"),
      (`{"vintage":2020}`, "unknown_field"),
      (`{"colour":"Bleu"}`, "bad_value"),
      (`{"alcohol":"13"}`, "bad_value"),
      (`{"region":21}`, "bad_value"),
    ] {
      reply = owner.post("/wines", `{"name":"Morgon","details":` + details + "}")
      expect reply.status() == 400 and reply.text_at("error") == code
    }
  })
}
