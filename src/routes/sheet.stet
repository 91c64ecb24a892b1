// The routes by which staff keep the whole cellar in a spreadsheet.
import server/http { Request, Response }
import server/sheets
import server/verbs { Verbs }
import /src/access { Worker }
import /src/sheet/fetching
import /src/state { database }

pub fn add_routes(edit router: http.Router<Text>) {
  // These limits leave room for the largest cellar that the quotas allow.
  router.with(http.Options { memory: 2 << 30, cpu: 60s, time_limit: 2m }, group => {
    group.read("GET /sheet", fetch)
  })
}

fn fetch(_: Worker, request: Request) -> Response {
  database.read(request, state => {
    http.bytes(200, sheets.content_type, fetching.write(state).into_bytes())
      .as_attachment("cellar.csv")
  })
}
