// Rows of a sent sheet that add a bottle, and perhaps its wine.
import server/scenarios
import /src/main { with_server }
import ./helpers/cellars { Fields, Loire, open_huet, open_loire, sell }
import ./helpers/grids { fetch_grid, send_grid, send_sheet, summary }
import ./helpers/people { with_key }

with scenarios

const new_wines = """
  name;vintage;size;stock;price.shop;wine.producer
  Clos d’Or;2020;75 cl;6;18.5;"Roy; père et fils"
  Clos d'Or;;Magnum;;40;"Roy; père et fils"
  '=Brut;;75 cl;3;;
  """

test "a sheet adds wines and bottles in row order, and only once" {
  with_server(() => {
    ann = open_huet().ann
    expect summary(send_sheet(ann, new_wines)) == ["wines_added 2", "bottles_added 3"]
    expect ann.get("/wines").text_at("wines.2.name") == "=Brut"

    grid = fetch_grid(ann)
    expect grid.column("name")[2..] == ["Clos d'Or", "Clos d'Or", "'=Brut"]
    expect grid.column("stock")[2..] == ["6", "0", "3"]
    expect send_grid(ann, grid).is_empty()
    expect summary(send_sheet(ann, new_wines)) == ["2 duplicate", "3 duplicate", "4 duplicate"]
  })
}

test "a sheet with faulty rows is told each, and adds nothing" {
  with_server(() => {
    ann = open_huet().ann
    text = "name;size;price.shop\nChinon;75 cl;19\n;;\nChinon;Magnum;1.250\n;75 cl;12\n"
    expect summary(send_sheet(ann, text)) == ["4 bad_value price.shop", "5 bad_value name"]
    expect summary(send_sheet(ann, text.replace("shop", "shops"))) == ["1 bad_column price.shops"]
    expect summary(send_sheet(ann, "name\nChinon")) == ["2 bad_value size"]
    expect not ann.get("/wines").contains("Chinon")
  })
}

test "a sheet's row that's copied without its id is the later one's fault, whatever its stamp" {
  with_server(() => {
    ann = open_huet().ann
    var grid = fetch_grid(ann)
    grid.rows.insert(1, copy grid.rows[2])
    grid.set(2, "id", "")
    expect send_grid(ann, grid) == ["4 duplicate"]

    grid.set(4, "vintage", "2021")
    expect send_grid(ann, grid) == ["bottles_added 1", "bottles_changed 1"]
  })
}

test "a sheet that repeats an idempotency key gets its first reply, and a preview leaves the key" {
  with_server(() => {
    ann = open_huet().ann
    keyed = with_key(ann, "spring")
    preview = send_sheet(keyed, new_wines, "?preview=true")
    expect fetch_grid(ann).rows.size == 3
    for _ in 0..2 { expect send_sheet(keyed, new_wines).body == preview.body }
    expect fetch_grid(ann).rows.size == 6
    expect send_sheet(keyed, "name;size").text_at("error") == "key_reused"
  })
}

// This sheet has no column for the region of the cellar's Vouvray.
const short_sheet = "name;vintage;size;stock;price.shop\nVouvray;2019;75 cl;6;30"
const two_fields: Fields = [("producer", `{}`), ("region", `{}`)]

fn short_sheet_with(heading: Str, text: Str) -> Text {
  short_sheet.replace("\n", ";{heading}\n") + ";{text}"
}

test "a sheet that leaves out a wine's column doesn't enter that wine twice" {
  with_server(() => {
    Loire { owner, wine, .. } = open_loire(fields: two_fields)
    for text in [short_sheet, short_sheet_with("wine.producer", "")] {
      for query in ["?preview=true", ""] {
        reply = send_sheet(owner, text, query)
        expect summary(reply) == ["2 ambiguous wine.region"]
        expect reply.text_at("problems.0.message").contains("Add the column wine.region")
      }
    }

    whole = short_sheet_with("wine.region", "Loire")
    expect summary(send_sheet(owner, whole)) == ["2 duplicate"]
    expect summary(send_sheet(owner, whole.replace("2019", "2020"))) == ["bottles_added 1"]
    expect owner.get("/wines").int_at("wines.size") == 1
    expect owner.get("/wines/{wine}/bottles").int_at("bottles.size") == 2
  })
}

test "a short sheet adds a wine that differs in a column that it has" {
  text = each(short_sheet_with("wine.producer", "Huet"), short_sheet.replace("Vouvray", "Chinon"))
  with_server(() => {
    expect summary(send_sheet(open_loire(fields: two_fields).owner, text))
      == ["wines_added 1", "bottles_added 1"]
  })
}

test "an empty cell makes a wine with no value, which a short sheet then joins" {
  with_server(() => {
    owner = open_loire(fields: two_fields).owner
    expect summary(send_sheet(owner, short_sheet_with("wine.region", "")))
      == ["wines_added 1", "bottles_added 1"]
    expect summary(send_sheet(owner, short_sheet.replace("2019", "2020"))) == ["bottles_added 1"]
    expect fetch_grid(owner).column("wine.region") == ["Loire", "", ""]
  })
}

test "a sheet doesn't bring back a removed bottle, and a wine with no bottles isn't entered twice" {
  with_server(() => {
    Loire { owner, wine, a } = open_loire()
    fetched = owner.get("/sheet").body
    sell(owner, a, 1)
    expect owner.delete("/bottles/{a}").status() == 204
    expect summary(send_sheet(owner, fetched)) == ["2 not_found id"]
    expect owner.get("/wines/{wine}/bottles").int_at("bottles.size") == 0

    expect summary(send_sheet(owner, "name;size\nVouvray;Magnum")) == ["2 ambiguous wine.region"]
    expect summary(send_sheet(owner, "name;size;wine.region\nVouvray;Magnum;Loire"))
      == ["bottles_added 1"]
  })
}
