// What a fetched sheet holds, and that it can be sent back.
import server/scenarios { anonymous }
import /src/main { with_server }
import ./helpers/cellars { Huet, add_bottle, add_wine, open_huet }
import ./helpers/grids { fetch_grid, send_sheet, summary }

with scenarios

test "staff fetch the cellar as a sheet, and a stranger can't" {
  with_server(() => {
    Huet { owner, ann, a, b, .. } = open_huet()
    stamps = fetch_grid(ann).column("stamp")
    reply = ann.get("/sheet")
    expect reply.body
      == "\u{feff}id;stamp;name;vintage;size;stock;price.restaurant;price.shop;price.private;"
        + "wine.alcohol;wine.producer;bottle.alcohol;bottle.producer\r\n"
        + "{a};{stamps[0]};Vouvray;2019;75 cl;24;;26,50;;12,5;Huet;;\r\n"
        + "{b};{stamps[1]};Vouvray;2020;75 cl;0;;1250,00;;12,5;Huet;13;\r\n"
    expect reply.header("content-type") == "text/csv; charset=utf-8"
    expect reply.header("content-disposition").starts_with("attachment")

    expect owner.put("/fields/size", `{"suffix":" btl"}`).status() == 200
    expect owner.get("/sheet").body == reply.body
    expect anonymous().get("/sheet").status() == 401
  })
}

test "a sheet has the wines as they were entered, each with its bottles as they were" {
  with_server(() => {
    Huet { ann, wine, a, b, .. } = open_huet()
    _ = add_wine(ann, "With no bottles")
    later = add_wine(ann, `=Anjou; "sec"`)
    c = add_bottle(ann, later, size: "1,5")
    d = add_bottle(ann, wine, 1990, "Demie")
    expect fetch_grid(ann).column("id") == [a, b, d, c]
    expect ann.get("/sheet").body.ends_with(`;"'=Anjou; ""sec""";;'1,5;0;;;;;;;` + "\r\n")
  })
}

test "a sheet that's sent back unedited changes nothing, and a stranger can't send one" {
  with_server(() => {
    ann = open_huet().ann
    fetched = ann.get("/sheet").body
    expect summary(send_sheet(ann, fetched)).is_empty()
    expect ann.get("/sheet").body == fetched
    expect send_sheet(anonymous(), fetched).status() == 401
  })
}
