// Runs the built server with one screen at every quota: 200 critical notices in 20 languages, for
// 200 crews that have 300 overlapping stays a day. Then it adds 30 screens that are full all day,
// and one that's mostly filled by extra showings.
// Tests of behavior are in src/.
import exec
import json { Json }
import time { Timestamp }
import web
import ./harness { check, count, Created, Page, put, record, Stay, Version }

const crew_count = 200
const notice_count = 200
const language_count = 20
const stays_a_day = 300
const corrections_of_each = 25

data Notice is Json {
  title: Text,
  importance: Text,
  audience: List<Text>,
  end: Timestamp,
  versions: List<Version>,
}

data Showing is Json { notice: Text, language: Text, start: Moment, end: Moment }
data Rotation is Json { showings: List<Showing> }

// Returns the id of the last notice.
fn fill(api: web.Client) -> Text {
  put(api, "/screens/hall", `{"name":"Hall","place":"break_area"}`)
  crews = List.filled_by(crew_count, number => "crew-{number}")
  for number, crew in crews {
    language = "l{number % language_count}"
    put(api, "/crews/{crew}", json.object().put("name", crew).put("language", language).finish())
  }

  yesterday = Clock.now().round_down(24h) - 24h
  stays = List.filled_by(3 * stays_a_day, number => {
    begins = yesterday + 24h * number / stays_a_day
    Stay {
      crew: crews[number % crew_count],
      screen: "hall",
      start: Timestamp.of(begins),
      end: Timestamp.of(begins + 15h),
    }
  })

  record(api, stays)

  versions = List.filled_by(language_count, number => {
    Version { language: "l{number}", text: "x".repeat(8_000), reading_seconds: 1 + number % 4 }
  })

  notice = Notice {
    title: "Spill",
    importance: "critical",
    audience: crews,
    end: Timestamp.of(yesterday + 96h),
    versions,
  }

  var id = ""
  for _ in 0..notice_count {
    id = api.post_json<Created>("/notices", json.encode(notice)).id
  }

  id
}

// Corrects every version many times, and ends with the reading times that were posted.
fn correct_often(api: web.Client, notice: Str) {
  for round in reverse 0..corrections_of_each {
    for number in 0..language_count {
      seconds = 1 + number % 4 + round
      wording = json.object().put("text", "y".repeat(8_000)).put("reading_seconds", seconds)
      put(api, "/notices/{notice}/versions/l{number}", wording.finish())
    }
  }
}

// Each stay is just long enough for its crew's notices, which take a second each.
fn add_full_screen(api: web.Client, screen: Str, from: Moment) {
  put(api, "/screens/{screen}", `{"name":"Line","place":"bench"}`)
  length = 1s * (3 * notice_count)
  stays = List.filled_by(140, number => {
    begins = from + length * number
    Stay { crew: "crew-0", screen, start: Timestamp.of(begins), end: Timestamp.of(begins + length) }
  })

  record(api, stays)
}

// 50 crews in five languages take turns to arrive, and each stays for four hours. Their notices
// take a second each.
fn add_long_stays(api: web.Client, screen: Str, from: Moment) {
  put(api, "/screens/{screen}", `{"name":"Bay","place":"bench"}`)
  stays = List.filled_by(stays_a_day, number => {
    begins = from + 24h * number / stays_a_day
    crew = "crew-{4 * (number % 50)}"
    Stay { crew, screen, start: Timestamp.of(begins), end: Timestamp.of(begins + 4h) }
  })

  record(api, stays)
}

// Items this large end a page before its limit.
fn count_missed(api: web.Client) -> Int {
  count(cursor => api.get_json<Page>("/missed?limit=500&cursor={cursor}"))
}

// The stays that are short at one moment, on one screen or on all of them.
fn count_unplaced(api: web.Client, at: Moment, screen: Str) -> Int {
  count(cursor => {
    api.get_json<Page>("/unplaced?since={at}&until={at + 1s}&screen={screen}&cursor={cursor}")
  })
}

fn main() {
  var server = harness.start()
  api = harness.patient_admin()  // Planning 31 screens takes seconds.
  notice = fill(api)

  key = api.post_json<Created>("/keys", `{"name":"Hall","role":"display","screen":"hall"}`)
  display = harness.holder_of(key.token)
  given = display.post_json<Rotation>("/display/rotation", "\{}").showings
  last_given = given.last() else panic("the display was given nothing")

  correct_often(api, notice)

  // What the display was given is really on the disk.
  _ = exec.stop(server, :kill, 0s)
  server = harness.start()
  planned = api.get_json<Rotation>("/screens/hall/rotation?minutes=1440").showings
  check(planned.has(last_given), "a showing that was handed out is lost")
  check(planned.size > 10_000, "the screen is mostly idle")
  for at in 1..planned.size {
    check(planned[at - 1].end <= planned[at].start, "two showings overlap")
  }

  check(
    not api.get_json<Page>("/unplaced?limit=500").items.is_empty(),
    "nothing is reported as unplaced",
  )
  check(count_missed(api) == notice_count, "a missed notice is left out")
  _ = api.get("/notices/{notice}/reach")
  versions = api.get_json<Notice>("/notices/{notice}").versions
  check(versions.all(it => it.text.starts_with("y")), "a correction is lost")

  // Together, these screens' plans would take more memory than a request may have.
  soon = Clock.now().round_down(1m) + 10m
  for number in 0..30 { add_full_screen(api, "line-{number}", soon) }
  check(
    count_unplaced(api, soon, "") == count_unplaced(api, soon, "hall"),
    "the other screens change the report",
  )

  // Less than half of these showings are required.
  add_long_stays(api, "bay", soon)
  with_extras = api.get_json<Rotation>("/screens/bay/rotation?minutes=1440").showings
  check(with_extras.size > 50_000, "long stays lack their extra showings")

  harness.stop(server)
}
