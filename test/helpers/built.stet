// Runs and calls the built server. A script is given its path in PROGRAM and its address in URL.
import exec
import json { Json }
import settings
import web

data Session is Json { token: Text }

// Starts the server, and waits until it says that it's ready.
pub fn start() -> exec.Child {
  program = settings.program("PROGRAM") else panic("PROGRAM isn't set")
  owner: List<exec.EnvVar> = [
    exec.EnvVar { name: "OWNER_NAME", value: "owner" },
    exec.EnvVar { name: "OWNER_PASSWORD", value: "owner password" },
  ]
  options = exec.Start { output: :pipe, settings: owner, overrides: exec.any_environment() }
  :started(server) = exec.start(program, options) else panic("the server didn't start")
  if Exec.stream(server, :output)?.next() is none { panic("the server didn't start") }
  server
}

// Asks the server to stop, which it has to do cleanly.
pub fn stop(take server: exec.Child) {
  if exec.stop(server, :term, 30s) is not :exited(0) { panic("the server didn't stop cleanly") }
}

pub fn call(api: web.Client, method: Str, path: Url, body: Str = "") -> web.Response {
  var request = web.Request { method, max_body: 1 << 30, timeout: 2m }
  if body != "" { request.body = :bytes("application/json", body) }
  api.request(path, request)
}

// A client that's signed in as the owner.
pub fn owner() -> web.Client {
  url = settings.url("URL") else panic("URL isn't set")
  var api = web.Client { site: web.site(url) }
  token = api.post_json<Session>("/login", `{"name":"owner","password":"owner password"}`).token
  api.auth = web.bearer_from_secret(copy token, url)
  api
}

// The parts of a list's JSON that the scripts read.
pub data Line { kind: Text, text: Text, bottle_id: Text?, bottle_ids: List<Text>? }
pub data Page { lines: List<Line> }
pub data PriceList { pages: List<Page> }
pub PriceList is Json

pub fn get_list(api: web.Client, name: Str) -> PriceList {
  json.decode<PriceList>(call(api, "GET", "/lists/{name}").body)
}

pub data Counts {
  wines_added: Int = 0,
  wines_changed: Int = 0,
  bottles_added: Int = 0,
  bottles_changed: Int = 0,
}

pub Counts is Json

pub fn sheet_request(sheet: Str) -> web.Request {
  web.Request { method: "POST", body: :bytes("text/csv", sheet), timeout: 2m }
}

pub fn send_sheet(api: web.Client, sheet: Str) -> Counts {
  json.decode<Counts>(api.request("/sheet", sheet_request(sheet)).body)
}
