// What a fetched sheet holds, and that it can be sent back.
import server/scenarios { anonymous }
import /src/main { with_server }
import ./helpers/cellars { Huet, add_bottle, add_wine, open_huet, open_loire }
import ./helpers/grids { fetch_grid, send_grid, send_sheet, summary }

with scenarios

test "staff fetch the cellar as a sheet, and a stranger can't" {
  with_server(() => {
    Huet { owner, ann, a, b, .. } = open_huet()
    stamps = fetch_grid(ann).column("stamp")
    reply = ann.get("/sheet")
    expect reply.body
      == "\u{feff}id;stamp;name;vintage;size;stock;price.restaurant;price.shop;price.private;"
        + "wine.alcohol;wine.producer;bottle.alcohol;bottle.producer\r\n"
        + "{a};{stamps[0]};Vouvray;2019;75 cl;24;;26,50;;12,5;Huet;;\r\n"
        + "{b};{stamps[1]};Vouvray;2020;75 cl;0;;1250,00;;12,5;Huet;13;\r\n"
    expect reply.header("content-type") == "text/csv; charset=utf-8"
    expect reply.header("content-disposition").starts_with("attachment")

    expect owner.put("/fields/size", `{"suffix":" btl"}`).status() == 200
    expect owner.get("/sheet").body == reply.body
    expect anonymous().get("/sheet").status() == 401
  })
}

test "a sheet has the wines as they were entered, each with its bottles as they were" {
  with_server(() => {
    Huet { ann, wine, a, b, .. } = open_huet()
    _ = add_wine(ann, "With no bottles")
    later = add_wine(ann, `=Anjou; "sec"`)
    c = add_bottle(ann, later, size: "1,5")
    d = add_bottle(ann, wine, 1990, "Demie")
    expect fetch_grid(ann).column("id") == [a, b, d, c]
    expect ann.get("/sheet").body.ends_with(`;"'=Anjou; ""sec""";;'1,5;0;;;;;;;` + "\r\n")
  })
}

test "a sheet that's sent back unedited changes nothing, and a stranger can't send one" {
  with_server(() => {
    ann = open_huet().ann
    fetched = ann.get("/sheet").body
    expect summary(send_sheet(ann, fetched)).is_empty()
    expect ann.get("/sheet").body == fetched
    expect send_sheet(anonymous(), fetched).status() == 401
  })
}

test "a formula after a comma is marked, and the name reads back as it was" {
  names: List<Text> = [
    "X,=1+1,",
    "X,'=1+1,",
    "Y, @SUM(1),-2",
    `Z;,"+3"`,
    "Roy, père et fils",
    "Hoogh, 't Zand",
  ]
  with_server(() => {
    owner = open_loire().owner
    for name in names {
      _ = add_bottle(owner, add_wine(owner, name), 2020, stock: 6, shop: 20)
    }

    grid = fetch_grid(owner)
    expect grid.column("name")[1..5] == ["X,'=1+1,", "X,''=1+1,", "Y,' @SUM(1),'-2", `Z;,'"+3"`]
    expect grid.column("name")[5..] == names[4..]
    expect send_grid(owner, grid).is_empty()

    for id in grid.column("id") {
      wine = owner.get("/bottles/{id}").text_at("wine_id")
      for path in ["/bottles/{id}", "/wines/{wine}"] { expect owner.delete(path).status() == 204 }
    }

    expect send_grid(owner, grid.only(grid.rows[0][2..])) == ["wines_added 7", "bottles_added 7"]
    wines = owner.get("/wines")
    expect List.filled_by(7, at => wines.text_at("wines.{at}.name")) == ["Vouvray"] + names
  })
}
