// Keeping templates.
import server/scenarios
import /src/main { with_server }
import ./helpers/cellars { open_cellar }
import ./helpers/layouts { Layout, for_restaurants, lay_out, try_lay_out }
import ./helpers/people { hire }

with scenarios

test "the owner keeps templates, which staff can only read" {
  with_server(() => {
    owner = open_cellar()
    ann = hire(owner, "ann")
    layout = Layout {
      ..for_restaurants,
      group_by: ["region"],
      filters: `{"vintage":{"any_of":[2022,"NM"]}}`,
    }

    expect try_lay_out(ann, layout).status() == 403
    lay_out(owner, layout)
    expect ann.get("/templates").text_at("templates.chr.group_by.0") == "region"
    expect ann.delete("/templates/chr").status() == 403
    expect owner.delete("/templates/chr").status() == 204
    expect ann.get("/templates/chr").status() == 404
  })
}

test "a template has to fit the fields and its page" {
  plain = for_restaurants
  with_server(() => {
    owner = open_cellar()
    for (layout, place) in [
      (Layout { ..plain, group_by: ["grape"] }, "group_by[0]"),
      (Layout { ..plain, group_by: ["region"], describe: ["size", "region"] }, "describe[1]"),
      (Layout { ..plain, describe: ["name"] }, "describe[0]"),
      (Layout { ..plain, index_by: ["name", "name"] }, "index_by[1]"),
      (Layout { ..plain, filters: `{"colour":{"none_of":["blanc"]}}` }, "filters.colour"),
      (Layout { ..plain, filters: `{"region":{"min":1}}` }, "filters.region"),
      (Layout { ..plain, filters: `{"vintage":{"min":2020,"max":2010}}` }, "filters.vintage"),
      (Layout { ..plain, lines: 5 }, "page.lines"),
      (Layout { ..plain, width: 40, title: "é".repeat(31) }, "title"),
    ] {
      reply = try_lay_out(owner, layout)
      expect reply.status() == 400 and reply.text_at("field") == place
    }
  })
}

test "a field can't be changed or removed from under a template" {
  with_server(() => {
    owner = open_cellar()
    lay_out(owner, Layout {
      ..for_restaurants,
      group_by: ["region"],
      describe: ["alcohol"],
      index_by: ["producer"],
      filters: `{"colour":{"any_of":["Blanc"]}}`,
    })

    expect owner.put("/fields/colour", `{"kind":"choice","order":["Rouge"]}`).status() == 409
    for name in ["region", "alcohol", "producer", "colour"] {
      expect owner.delete("/fields/{name}").status() == 409
    }
  })
}
