// These tests find each route by themselves, including any that's added later.
import json
import server/access_test
import server/request_search
import server/scenarios
import /src/main { with_server }
import ./helpers/cellars { add_bottle, add_wine, chablis_details, open_cellar, sell }
import ./helpers/grids { send_sheet }
import ./helpers/layouts { Layout, for_restaurants, lay_out }
import ./helpers/people { hire }

with scenarios

fn set_up_team(name: Str) -> access_test.Customer {
  owner = open_cellar()
  clerk = hire(owner, name)
  wine = add_wine(clerk, "Chablis", chablis_details.replace("Droin", name))
  sell(clerk, add_bottle(clerk, wine, stock: 2, restaurant: 18), 1)
  lay_out(owner, Layout { ..for_restaurants, group_by: ["region"], describe: ["producer"] })
  expect send_sheet(clerk, "name;size;stock\nSheet of {name};75 cl;3\n").status() == 200
  for path in ["/sheet", "/templates/chr", "/lists/chr", "/lists/chr/text"] {
    expect clerk.get(path).status() == 200
  }

  // The access test makes up filters in pairs, with text and then with numbers. It takes their
  // fields from these requests, so it needs a pair of each kind, in this order.
  by_text = `{"any_of":["Loire"],"none_of":["Jura"]}`
  by_number = `{"any_of":[12],"none_of":[13],"min":11,"max":14}`
  for filters in [
    `"region":` + by_text + `,"producer":` + by_text,
    `"vintage":` + by_number + `,"alcohol":` + by_number,
  ] {
    lay_out(owner, Layout {
      ..for_restaurants,
      name: "spare",
      describe: ["colour", "size"],
      filters: "\{{filters}}",
    })
  }

  expect owner.delete("/templates/spare").status() == 204

  passwords =
    json.object().put("old_password", "{name}2 password").put("new_password", "another password")
  expect hire(owner, "{name}2").post("/password", passwords.finish()).status() == 200

  access_test.Customer {
    people: [owner, clerk],
    refused: [
      (clerk, "PUT DELETE /fields/*"),
      (clerk, "PUT DELETE /templates/*"),
      (clerk, "/staff/*"),
    ],
  }
}

test "strangers see nothing, and staff can't use the owner's routes" {
  set_time_limit(5m)
  access_test.run(with_server, set_up_team, [:shared("/*")])
}

test "no sequence of requests breaks a rule or panics" (seed: request_search.Seed) {
  set_time_limit(5m)
  request_search.run(with_server, seed, set_up_team)
}
