// Helpers for the tests that run the real server on a simulated network, disk and clock.
import json
import time
import server/scenarios { Reply, TestClient, as_user }
import ./main

// The access test tries tokens that are easy to guess.
pub const admin_token = "7c41e09ab3d25f86c1e4907db5a83f62"

pub fn with_server(scene: fn()) {
  scenarios.run(main.main, settings: ["ADMIN_TOKEN={admin_token}"], scene)
}

// Starts a server at 07:00 with the screen gown, and gives the scene its display.
pub fn with_gown(scene: fn(TestClient)) {
  scenarios.run(main.main, autostart: false, settings: ["ADMIN_TOKEN={admin_token}"], () => {
    scenarios.move_clock(time_until("07:00:00"))
    scenarios.start([])
    scene(add_screen("gown"))
  })
}

pub fn admin() -> TestClient {
  as_user("admin").with_header("authorization", "Bearer {admin_token}")
}

pub fn holder_of(name: Str, issued: Reply) -> TestClient {
  as_user(name).with_header("authorization", "Bearer {issued.text_at("token")}")
}

// Issues a key for a "supervisor" or a "planner".
pub fn person(role: Str) -> TestClient {
  holder_of(role, admin().post("/keys", json.object().put("name", role).put("role", role).finish()))
}

// Adds a screen, and returns its display.
pub fn add_screen(id: Str) -> TestClient {
  screen = json.object().put("name", id).put("place", "bench").finish()
  expect admin().put("/screens/{id}", screen).status() == 201
  key = json.object().put("name", id).put("role", "display").put("screen", id).finish()
  holder_of(id, admin().post("/keys", key))
}

// Adds or moves a worker, whose badge is "badge-" and their id.
pub fn put_worker(id: Str, crew: Str) -> Reply {
  worker = json.object().put("name", id).put("badge", "badge-{id}").put("crew", crew).finish()
  admin().put("/workers/{id}", worker)
}

pub fn add_crew(id: Str, language: Str, workers: [Str] = []) {
  crew = json.object().put("name", id).put("language", language).finish()
  expect admin().put("/crews/{id}", crew).status() == 201
  for worker in workers { expect put_worker(worker, id).status() == 201 }
}

// A time such as "10:00:00", on the day that every scene starts just after 09:00.
pub fn at(clock: Str) -> Text { "2027-03-01T{clock}Z" }

pub fn stay_json(crew: Str, screen: Str, start: Str, end: Str) -> Text {
  json.object()
    .put("crew", crew)
    .put("screen", screen)
    .put("start", at(start))
    .put("end", at(end))
    .finish()
}

pub fn post_stays(stays: [Text]) -> Reply {
  admin().post("/stays", `{"stays":[` + stays.join(",") + "]}")
}

// Returns the stay's id.
pub fn add_stay(crew: Str, screen: Str, start: Str, end: Str) -> Text {
  post_stays([stay_json(crew, screen, start, end)]).text_at("stays.0.id")
}

data Version is json.Json { language: Text, text: Text, reading_seconds: Int }

// A notice in English.
pub fn notice_json(
  title: Str,
  audience: [Text],
  importance: Str = "routine",
  seconds: Int = 20,
  start: Str? = none,
  end: Str = "18:00:00",
) -> Text {
  versions = [Version { language: "en", text: "{title}!", reading_seconds: seconds }]
  var notice =
    json.object().put("title", title).put("audience", audience).put("importance", importance)
  if start is some(clock) { notice = notice.put("start", at(clock)) }
  notice.put("end", at(end)).put("versions", versions).finish()
}

// Returns the notice's id.
pub fn post_notice(
  title: Str,
  audience: [Text],
  importance: Str = "routine",
  seconds: Int = 20,
  start: Str? = none,
  end: Str = "18:00:00",
) -> Text {
  body = notice_json(title, audience, importance, seconds, start, end)
  admin().post("/notices", body).text_at("id")
}

pub fn correct(notice: Str, language: Str, text: Str, seconds: Int) -> Reply {
  body = json.object().put("text", text).put("reading_seconds", seconds).finish()
  admin().put("/notices/{notice}/versions/{language}", body)
}

// The showings in a reply, such as "10:00:00 Gloves, 10:00:20 Masks".
pub fn listing(reply: Reply) -> Text {
  entries = List.filled_by(reply.int_at("showings.size"), index => {
    title = admin().get("/notices/{reply.text_at("showings.{index}.notice")}").text_at("title")
    "{reply.text_at("showings.{index}.start")[11..19]} {title}"
  })

  entries.join(", ")
}

pub fn previewed(screen: Str) -> Text {
  listing(admin().get("/screens/{screen}/rotation?minutes=1440"))
}

pub fn fetched(display: TestClient) -> Text { listing(display.post("/display/rotation", "")) }

pub fn time_until(clock: Str) -> Duration {
  goal = time.parse(at(clock)) else panic("a test's time is valid")
  goal - Moment.from_ms(scenarios.checkpoint().at)
}

pub fn wait_until(clock: Str) { scenarios.wait(time_until(clock)) }

// Fetches every 30 seconds, and lists each showing that the display was given.
pub fn play_until(display: TestClient, clock: Str) -> Text {
  var played = List<Text>()
  while time_until(clock) > 0s {
    for entry in fetched(display).split_text(", ") {
      if not entry.is_empty() { played.push_unique(entry) }
    }

    scenarios.wait(min(30s, max(time_until(clock), 0s)))
  }

  played.join(", ")
}

pub fn swipe(display: TestClient, notice: Str, worker: Str) -> Reply {
  body = json.object().put("notice", notice).put("badge", "badge-{worker}").finish()
  display.post("/display/acknowledgements", body)
}

// Gown from 01:00Z to 01:05Z on weekdays.
pub const week: Text =
  `{"crew":"day","zone":"Asia/Bangkok","first_day":"2027-03-01","cycle_days":7,`
    + `"stays":[{"days":[1,2,3,4,5],"screen":"gown","start":"08:00","end":"08:05"}]}`

pub fn put_pattern(id: Str, body: Str) -> Reply { admin().put("/patterns/{id}", body) }

// The time until one such as "03-01T00:00" in 2027.
pub fn time_until_date(date: Str) -> Duration {
  goal = time.parse("2027-{date}:00Z") else panic("a test's time is valid")
  goal - Moment.from_ms(scenarios.checkpoint().at)
}

pub fn wait_for_date(date: Str) { scenarios.wait(time_until_date(date)) }

// Starts a server at `from`, with two screens and a crew.
pub fn with_day_crew(from: Str = "03-01T00:00", scene: fn()) {
  scenarios.run(main.main, autostart: false, settings: ["ADMIN_TOKEN={admin_token}"], () => {
    scenarios.move_clock(time_until_date(from))
    scenarios.start([])
    _ = (add_screen("gown"), add_screen("bench"))
    add_crew("day", "en")
    scene()
  })
}

pub fn post_canteen() {
  body = notice_json("Canteen", ["day"], seconds: 30).replace("03-01", "03-31")
  expect admin().post("/notices", body).status() == 201
}

data Listed<T> { items: List<T>, next: Text? }
Listed<T: json.Json> is json.Json

// The items on all of a list's pages. The path has to have a query.
pub fn all_items<T: json.Json + Owned>(path: Str) -> List<T> {
  var items = List<T>(), cursor = ""
  loop {
    page = json.try_decode<Listed<T>>(admin().get("{path}&cursor={cursor}").body)
      else panic("the reply is a page")
    items.append(take page.items)
    cursor = page.next else return items
  }
}

data ListedStay is json.Json { id: Text, start: Text, end: Text, pattern: Text? }

// Each is such as "03-01T01:00 03-01T01:05".
pub fn stays_at(screen: Str) -> List<Text> {
  all_items<ListedStay>("/screens/{screen}/stays?").map(it => "{it.start[5..16]} {it.end[5..16]}")
}

pub fn ids_at(screen: Str, pattern: Str) -> List<Text> {
  all_items<ListedStay>("/screens/{screen}/stays?")
    .filter(it => it.pattern == pattern)
    .map(it => it.id)
}

data ListedSkip is json.Json { pattern: Text, date: Text, reason: Text }

// Each is such as "week 03-02 overlap".
pub fn skipped(query: Str = "") -> List<Text> {
  all_items<ListedSkip>("/skipped?{query}").map(it => "{it.pattern} {it.date[5..]} {it.reason}")
}

// Week's stays on these days of March.
pub fn mornings(days: [Int], hour: Str = "01") -> List<Text> {
  days.map(number => "03-{number.zero_pad(2)}T{hour}:00 03-{number.zero_pad(2)}T{hour}:05")
}

// Fills gown's quota for 3 March with another crew's stays, and returns the id of one.
pub fn fill_third_of_march() -> Text {
  add_crew("night", "en")
  clock =
    List.filled_by(301, second => "10:{(second / 60).zero_pad(2)}:{(second % 60).zero_pad(2)}")
  batches = List
    .filled_by(300, at => stay_json("night", "gown", clock[at], clock[at + 1]))
    .map(stay => stay.replace("03-01", "03-03"))
  _ = post_stays(batches[..200])
  post_stays(batches[200..]).text_at("stays.0.id")
}

// Records day at gown by hand, on a date such as "03-02".
pub fn by_hand(date: Str, start: Str, end: Str) -> Reply {
  post_stays([stay_json("day", "gown", start, end).replace("03-01", date)])
}

pub fn cancel_third_of_march() {
  expect admin().delete("/stays/{ids_at("gown", "week")[2]}").status() == 204
}
