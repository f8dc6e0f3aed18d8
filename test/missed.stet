// Runs the built server with 100 notices that 40 crews haven't seen in 1,680 stays each, and times
// every page of /missed. Then it shows each crew every notice, and times them again.
import json { Json }
import tasks
import time { Timestamp }
import web
import ./harness { check, Created, put, record, Stay, Version }

const crew_count = 40
const language_count = 4
const notice_count = 100

// Real time passes, so each crew has 7 stays of a second at each of 240 screens.
const screen_count = 240
const stays_at_each = 7

data Notice is Json { title: Text, audience: List<Text>, end: Timestamp, versions: List<Version> }
data Crew is Json { status: Text }
data Missed is Json { notice: Text, crews: List<Crew> }
data Page is Json { items: List<Missed>, next: Text? }

fn wait_until(moment: Moment) { _ = tasks.sleep(max(moment - Clock.now(), 0s)) }

fn next_second() -> Moment { Clock.now().round_down(1s) + 1s }

fn stay(crew: Int, screen: Str, begins: Moment, length: Duration) -> Stay {
  (from, until) = (Timestamp.of(begins), Timestamp.of(begins + length))
  Stay { crew: "crew-{crew}", screen, start: from, end: until }
}

// Returns the notices' ids.
fn post_notices(api: web.Client) -> List<Text> {
  audience = List.filled_by(crew_count, number => "crew-{number}")
  for number, crew in audience {
    language = "l{number % language_count}"
    put(api, "/crews/{crew}", json.object().put("name", crew).put("language", language).finish())
  }

  versions = List.filled_by(language_count, number => {
    Version { language: "l{number}", text: "x", reading_seconds: 90 }
  })

  notice = Notice {
    title: "Menu",
    audience,
    end: Timestamp.of(next_second() + 24h * 365),
    versions,
  }

  List.filled_by(notice_count, _ => api.post_json<Created>("/notices", json.encode(notice)).id)
}

fn pass_unseen(api: web.Client) {
  from = next_second()
  for number in 0..screen_count {
    put(api, "/screens/line-{number}", `{"name":"Line","place":"bench"}`)
    record(api, List.filled_by(crew_count * stays_at_each, at => {
      stay(at % crew_count, "line-{number}", from + 1s * (at / crew_count), 1s)
    }))
  }

  wait_until(from + 1s * stays_at_each)
}

// The crews of each language are at ten screens at about the same time, and each shows ten of the
// notices.
fn show_everything(api: web.Client) {
  displays = List.filled_by(10 * language_count, number => {
    put(api, "/screens/hall-{number}", `{"name":"Hall","place":"break_area"}`)
    key = json.object().put("name", "Hall").put("role", "display").put("screen", "hall-{number}")
    api.post_json<Created>("/keys", key.finish()).token
  })

  var from = Clock.now()
  for number, token in displays {
    crews = List.filled_by(crew_count / language_count, at => {
      at * language_count + number % language_count
    })

    from = next_second() + 10s
    record(api, crews.map(crew => stay(crew, "hall-{number}", from, 1s * (notice_count / 10))))
    _ = harness.holder_of(token).post("/display/rotation", :json("\{}"))
  }

  wait_until(from + 1s * (notice_count / 10))
}

fn missed(api: web.Client, limit: Int) -> List<Missed> {
  var items = List<Missed>(), cursor = ""
  loop {
    asked = Clock.monotonic()
    page = api.get_json<Page>("/missed?limit={limit}&cursor={cursor}")
    check(Clock.monotonic() - asked < 5s, "a page took over 5 seconds")
    items.append(take page.items)
    cursor = page.next else return items
  }
}

fn main() {
  server = harness.start()
  api = harness.patient_admin()
  notices = post_notices(api)
  pass_unseen(api)

  listed = missed(api, 100)
  check(listed.map(it => it.notice).sorted() == notices.sorted(), "each notice is listed once")
  check(
    listed.all(it => it.crews.count(crew => crew.status == "not_shown") == crew_count),
    "every crew is listed as not shown",
  )

  for id in notices {
    for number in 0..language_count {
      put(api, "/notices/{id}/versions/l{number}", `{"text":"x","reading_seconds":1}`)
    }
  }

  show_everything(api)
  for limit in [1, 100] {
    check(missed(api, limit).is_empty(), "a notice is still listed")
  }

  harness.stop(server)
}
