// Helpers for the tests that run the real server on a simulated network, disk and clock.
import json
import time
import server/scenarios { Reply, TestClient, as_user }
import ./main

// The access test tries tokens that are easy to guess.
pub const admin_token = "7c41e09ab3d25f86c1e4907db5a83f62"

// Starts an empty server at a time that `at` takes. Without one, that's just after 09:00 on 1
// March.
pub fn with_server(from: Str? = none, scene: fn()) {
  scenarios.run(main.main, autostart: false, settings: ["ADMIN_TOKEN={admin_token}"], () => {
    if from is some(when) { scenarios.move_clock(time_until(when)) }
    scenarios.start([])
    scene()
  })
}

// The scene starts with the screen gown, and is given its display.
pub fn with_gown(from: Str = "07:00:00", scene: fn(TestClient)) {
  with_server(from, () => scene(add_screen("gown")))
}

pub fn admin() -> TestClient {
  as_user("admin").with_header("authorization", "Bearer {admin_token}")
}

pub fn holder_of(name: Str, issued: Reply) -> TestClient {
  as_user(name).with_header("authorization", "Bearer {issued.text_at("token")}")
}

// Issues a key for a "supervisor" or a "planner".
pub fn person(role: Str) -> TestClient {
  holder_of(role, admin().post("/keys", json.object().put("name", role).put("role", role).finish()))
}

// Adds a screen, and returns its display.
pub fn add_screen(id: Str) -> TestClient {
  screen = json.object().put("name", id).put("place", "bench").finish()
  expect admin().put("/screens/{id}", screen).status() == 201
  key = json.object().put("name", id).put("role", "display").put("screen", id).finish()
  holder_of(id, admin().post("/keys", key))
}

// Adds or moves a worker, whose badge is "badge-" and their id.
pub fn put_worker(id: Str, crew: Str) -> Reply {
  worker = json.object().put("name", id).put("badge", "badge-{id}").put("crew", crew).finish()
  admin().put("/workers/{id}", worker)
}

pub fn add_crew(id: Str, language: Str, workers: [Str] = []) {
  crew = json.object().put("name", id).put("language", language).finish()
  expect admin().put("/crews/{id}", crew).status() == 201
  for worker in workers { expect put_worker(worker, id).status() == 201 }
}

// A time in 2027, such as "03-08T10:00:00". Without a date, as in "10:00:00", it's on 1 March.
pub fn at(when: Str) -> Text {
  if when.contains("T") { "2027-{when}Z" } else { "2027-03-01T{when}Z" }
}

pub fn stay_json(crew: Str, screen: Str, start: Str, end: Str) -> Text {
  json.object()
    .put("crew", crew)
    .put("screen", screen)
    .put("start", at(start))
    .put("end", at(end))
    .finish()
}

pub fn post_stays(stays: [Text]) -> Reply {
  admin().post("/stays", `{"stays":[` + stays.join(",") + "]}")
}

// Returns the stay's id.
pub fn add_stay(crew: Str, screen: Str, start: Str, end: Str) -> Text {
  post_stays([stay_json(crew, screen, start, end)]).text_at("stays.0.id")
}

data Version is json.Json { language: Text, text: Text, reading_seconds: Int }

// A notice in English.
pub fn notice_json(
  title: Str,
  audience: [Text],
  importance: Str = "routine",
  seconds: Int = 20,
  start: Str? = none,
  end: Str = "18:00:00",
) -> Text {
  versions = [Version { language: "en", text: "{title}!", reading_seconds: seconds }]
  var notice =
    json.object().put("title", title).put("audience", audience).put("importance", importance)
  if start is some(when) { notice = notice.put("start", at(when)) }
  notice.put("end", at(end)).put("versions", versions).finish()
}

// Returns the notice's id.
pub fn post_notice(
  title: Str,
  audience: [Text],
  importance: Str = "routine",
  seconds: Int = 20,
  start: Str? = none,
  end: Str = "18:00:00",
) -> Text {
  body = notice_json(title, audience, importance, seconds, start, end)
  admin().post("/notices", body).text_at("id")
}

pub fn correct(notice: Str, language: Str, text: Str, seconds: Int) -> Reply {
  body = json.object().put("text", text).put("reading_seconds", seconds).finish()
  admin().put("/notices/{notice}/versions/{language}", body)
}

// The showings in a reply, such as "10:00:00 Gloves, 10:00:20 Masks".
pub fn listing(reply: Reply) -> Text {
  entries = List.filled_by(reply.int_at("showings.size"), index => {
    title = admin().get("/notices/{reply.text_at("showings.{index}.notice")}").text_at("title")
    "{reply.text_at("showings.{index}.start")[11..19]} {title}"
  })

  entries.join(", ")
}

pub fn previewed(screen: Str) -> Text {
  listing(admin().get("/screens/{screen}/rotation?minutes=1440"))
}

pub fn fetched(display: TestClient) -> Text { listing(display.post("/display/rotation", "")) }

pub fn time_until(when: Str) -> Duration {
  goal = time.parse(at(when)) else panic("a test's time is valid")
  goal - Moment.from_ms(scenarios.checkpoint().at)
}

pub fn wait_until(when: Str) { scenarios.wait(time_until(when)) }

// Fetches now and after each pause, and lists each showing that the display was given.
pub fn play_until(display: TestClient, when: Str, pause: Duration = 30s) -> Text {
  var played = List<Text>()
  while time_until(when) > 0s {
    for entry in fetched(display).split_text(", ") {
      if not entry.is_empty() { played.push_unique(entry) }
    }

    scenarios.wait(min(pause, max(time_until(when), 0s)))
  }

  played.join(", ")
}

pub fn swipe(display: TestClient, notice: Str, worker: Str) -> Reply {
  body = json.object().put("notice", notice).put("badge", "badge-{worker}").finish()
  display.post("/display/acknowledgements", body)
}

data ShortNotice is json.Json { title: Text, required: Int, missing: Int, reason: Text }
data ShortStay is json.Json { crew: Text, start: Text, unplaced: List<ShortNotice> }
data Report is json.Json { items: List<ShortStay> }

// The entries on one page of `/unplaced`. In "day 09:10:00 Spill 1/2 no_screen_time", the stay that
// starts then is missing one of two showings.
pub fn unplaced(query: Str = "") -> List<Text> {
  report = json.try_decode<Report>(admin().get("/unplaced?{query}").body)
    else panic("the reply is a report")
  expect report.items.all(stay => not stay.unplaced.is_empty())
  report.items.flat_map(stay => stay.unplaced.map(it => {
    "{stay.crew} {stay.start[11..19]} {it.title} {it.missing}/{it.required} {it.reason}"
  }))
}
