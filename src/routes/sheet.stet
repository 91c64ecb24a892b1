// The routes by which staff keep the whole cellar in a spreadsheet.
import error
import json { Json }
import url
import server/http { Request, Response }
import server/sheets
import server/verbs { Verbs }
import /src/access { Worker }
import /src/sheet/fetching
import /src/sheet/problem { BadSheet, Problem }
import /src/sheet/sending
import /src/state { database }
import ./limits

pub fn add_routes(edit router: http.Router<Text>) {
  router.with(limits.whole_cellar, group => {
    group.read("GET /sheet", fetch)
    group.with(http.Options { max_body: 16 << 20 }, upload => upload.write("POST /sheet", send))
  })
}

fn fetch(_: Worker, request: Request) -> Response {
  database.read(request, state => {
    http.bytes(200, sheets.content_type, fetching.write(state).into_bytes())
      .as_attachment("cellar.csv")
  })
}

data Wanted is http.Query { preview: Bool = false }
data Refusal is Json { error: Text, message: Text, problems: List<Problem> }

// The sheet is checked and saved in one change, so no sale or other sheet can come between the two,
// and a repeat gets the first reply instead of being found stale.
fn send(caller: Worker, request: Request, query: http.Later<Wanted>, body: http.Body) -> Response {
  refuse_unknown_parameters(request)
  wanted = query.read()
  database.write(request, caller, (state, tx) => {
    if wanted.preview { tx.dry_run() }
    http.json_of(
      200,
      sending.apply(edit state, body.bytes, () => tx.new_id()),
    ) catch BadSheet(bad) {
      message = "The sheet has faulty rows, so none of it was saved."
      http.json(422, json.encode(Refusal { error: "bad_sheet", message, problems: bad.problems }))
    }
  })
}

// The library would ignore them, and then a misspelled `preview` would save the sheet.
fn refuse_unknown_parameters(request: Request) {
  query = request.target().cut('?').1 else return
  for parameter in url.parse_query(query) {
    if parameter.name != "preview" {
      fail error.with_field(error.bad_request("the only parameter is preview"), parameter.name)
    }
  }
}
