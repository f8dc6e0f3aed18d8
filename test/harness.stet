// What the scripts in this folder share: running the built server, and calling it as the admin.
import exec
import json { Json }
import settings
import time { Timestamp }
import web

const admin_token = "5be1c07a94d3f2682a7fd01c3e9b4856"

pub fn check(holds: Bool, what: Literal) {
  if not holds { panic(what) }
}

// Starts the server, and waits until it says that it's ready.
pub fn start() -> exec.Child {
  program = settings.program("PROGRAM") else panic("PROGRAM isn't set")
  options = exec.Start {
    output: :pipe,
    env: [exec.Variable { name: "ADMIN_TOKEN", value: admin_token }],
    overrides: exec.any_environment(),
  }

  :started(server) = exec.start(program, options) else panic("the server didn't start")
  check(Exec.stream(server, :output)?.next() is not none, "the server didn't start")
  server
}

pub fn stop(take server: exec.Child) {
  check(exec.stop(server, :term, 10s) is :exited(0), "the server didn't stop cleanly")
}

pub fn holder_of(token: Str) -> web.Client {
  url = settings.url("URL") else panic("URL isn't set")
  web.Client { site: web.site(url), auth: web.bearer_from_secret(token, url) }
}

pub fn admin() -> web.Client { holder_of(admin_token) }

// This admin waits for as long as the server lets a request run.
pub fn patient_admin() -> web.Client { web.Client { ..admin(), timeout: 30s } }

pub fn put(api: web.Client, path: Url, body: json.Whole) {
  _ = api.request(path, web.Request { method: "PUT", body: :json(body) })
}

pub data Created is Json { id: Text, token: Text = "" }
pub data Version is Json { language: Text, text: Text, reading_seconds: Int }
pub data Stay is Json { crew: Text, screen: Text, start: Timestamp, end: Timestamp }

pub fn record(api: web.Client, stays: [Stay]) {
  for batch in stays.chunks(200) {
    _ = api.post("/stays", :json(json.object().put("stays", batch).finish()))
  }
}

pub data Page is Json { items: List<json.RawJson>, next: Text? }

// How many items a list has, on all of its pages.
pub fn count<E>(page_at: fn(Str) -> Page fails E) -> Int {
  var total = 0, cursor = ""
  loop {
    page = page_at(cursor)
    total += page.items.size
    cursor = page.next else return total
  }
}
