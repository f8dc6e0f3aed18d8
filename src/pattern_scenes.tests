// Helpers for the scenes about patterns of shifts.
import json
import server/scenarios { Reply }
import ./scenes { add_crew, add_screen, admin, post_notice, post_stays, stay_json, with_gown }

// Day is at gown from 01:00Z to 01:05Z on the first five days of each seven.
pub fn week_from(first_day: Str) -> Text {
  `{"crew":"day","zone":"Asia/Bangkok","first_day":"`
    + first_day
    + `","cycle_days":7,`
    + `"stays":[{"days":[1,2,3,4,5],"screen":"gown","start":"08:00","end":"08:05"}]}`
}

// 1 March is a Monday, so these are weekdays.
pub const week: Text = week_from("2027-03-01")

pub fn put_pattern(id: Str, body: Str) -> Reply { admin().put("/patterns/{id}", body) }

// The scene starts with the screens gown and bench, and the crew day.
pub fn with_day_crew(from: Str = "00:00:00", scene: fn()) {
  with_gown(from, _ => {
    _ = add_screen("bench")
    add_crew("day", "en")
    scene()
  })
}

pub fn post_canteen() {
  _ = post_notice("Canteen", ["day"], seconds: 30, end: "03-31T18:00:00")
}

data Listed<T> { items: List<T>, next: Text? }
Listed<T: json.Json> is json.Json

// The items on all of a list's pages. The path has to have a query.
pub fn all_items<T: json.Json + Owned>(path: Str) -> List<T> {
  var items = List<T>(), cursor = ""
  loop {
    page = json.try_decode<Listed<T>>(admin().get("{path}&cursor={cursor}").body)
      else panic("the reply is a page")
    items.append(take page.items)
    cursor = page.next else return items
  }
}

data ListedStay is json.Json { id: Text, start: Text, end: Text, pattern: Text? }

// Each is such as "03-01T01:00 03-01T01:05".
pub fn stays_at(screen: Str) -> List<Text> {
  all_items<ListedStay>("/screens/{screen}/stays?").map(it => "{it.start[5..16]} {it.end[5..16]}")
}

pub fn ids_at(screen: Str, pattern: Str) -> List<Text> {
  all_items<ListedStay>("/screens/{screen}/stays?")
    .filter(it => it.pattern == pattern)
    .map(it => it.id)
}

data ListedSkip is json.Json { pattern: Text, date: Text, reason: Text }

// Each is such as "week 03-02 overlap".
pub fn skipped(query: Str = "") -> List<Text> {
  all_items<ListedSkip>("/skipped?{query}").map(it => "{it.pattern} {it.date[5..]} {it.reason}")
}

// Week's stays on these days of March.
pub fn mornings(days: [Int], hour: Str = "01") -> List<Text> {
  days.map(number => "03-{number.zero_pad(2)}T{hour}:00 03-{number.zero_pad(2)}T{hour}:05")
}

// Fills gown's quota for 3 March with another crew's stays, and returns the id of one.
pub fn fill_third_of_march() -> Text {
  add_crew("night", "en")
  times = List.filled_by(
    301,
    second => "03-03T10:{(second / 60).zero_pad(2)}:{(second % 60).zero_pad(2)}",
  )
  batches = List.filled_by(300, at => stay_json("night", "gown", times[at], times[at + 1]))
  _ = post_stays(batches[..200])
  post_stays(batches[200..]).text_at("stays.0.id")
}

// Records day at gown by hand, on a date such as "03-02".
pub fn by_hand(date: Str, start: Str, end: Str) -> Reply {
  post_stays([stay_json("day", "gown", "{date}T{start}", "{date}T{end}")])
}

pub fn cancel_third_of_march() {
  expect admin().delete("/stays/{ids_at("gown", "week")[2]}").status() == 204
}
