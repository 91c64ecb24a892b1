// Fetches, edits and sends sheets.
import csv
import json
import server/scenarios { Reply, TestClient }
import /src/sheet/problem { Problem }

// A sheet's cells. Its rows are numbered as a spreadsheet does, so the header is row 1.
pub data Grid { rows: List<List<Text>> }

fn Grid.position(self, heading: Str) -> Int {
  @rows[0].find_where(each => each == heading) else panic("the sheet has that column")
}

pub fn Grid.get(self, row: Int, heading: Str) -> Text { @rows[row - 1][@position(heading)] }

pub fn Grid.column(self, heading: Str) -> List<Text> {
  @rows[1..].map(cells => cells[@position(heading)])
}

pub fn Grid.only(self, headings: [Text]) -> Grid {
  Grid { rows: @rows.map(cells => headings.map(heading => cells[@position(heading)])) }
}

pub fn Grid.text(self) -> Text {
  var writer = csv.Writer.for_programs(';')
  for cells in @rows { writer.write_row(cells) }
  writer.take_text()
}

pub fn Grid.set(edit self, row: Int, heading: Str, text: Str) {
  at = @position(heading)
  @rows[row - 1][at] = text
}

pub fn Grid.add(edit self, line: Str) { @rows.append(csv.rows(line, ';')) }

pub fn fetch_grid(client: TestClient) -> Grid {
  reply = client.get("/sheet")
  expect reply.status() == 200
  Grid { rows: csv.rows(reply.body, ';') }
}

// The fetched sheet of a cellar with two bottles, with one shop price for both.
pub fn repriced(client: TestClient, euros: Int) -> Grid {
  var grid = fetch_grid(client)
  for row in [2, 3] { grid.set(row, "price.shop", "{euros}") }
  grid
}

pub fn send_sheet(client: TestClient, text: Str, query: Str = "") -> Reply {
  client.with_header("content-type", "text/csv").call_with_bytes("POST", "/sheet{query}", text)
}

pub fn send_grid(client: TestClient, grid: Grid) -> List<Text> {
  summary(send_sheet(client, grid.text()))
}

// The counts that aren't 0, or else the row, error and column of each problem.
pub fn summary(reply: Reply) -> List<Text> {
  if reply.status() == 200 {
    names: List<Text> = ["wines_added", "wines_changed", "bottles_added", "bottles_changed"]
    return names.filter(name => reply.int_at(name) != 0).map(name => "{name} {reply.int_at(name)}")
  }

  expect reply.status() == 422 and reply.text_at("error") == "bad_sheet"
  problem.in_words(json.decode<List<Problem>>(reply.json_at("problems")))
}
