// Runs the built server with 500 patterns of the largest size. Each crew has two that are the same,
// so half of their stays are skipped until the other half's patterns are deleted.
import json { Json }
import tasks
import time { Date }
import web
import ./harness { check, count, Page, put }

const crew_count = 250
const screen_count = 17  // With 20 stays a day for each crew, most of these are at their quota.
const dates = 13
const stay_count = crew_count * 20 * dates

data Entry is Json { days: List<Int>, screen: Text, start: Text, end: Text }

data Pattern is Json {
  crew: Text,
  zone: Text = "UTC",
  first_day: Date,
  last_day: Date,
  cycle_days: Int = 56,
  days_off: List<Date>,
  stays: List<Entry>,
}

// None of its stays begins or comes due while this runs.
fn pattern(crew: Int, today: Date) -> Pattern {
  stays = List.filled_by(200, number => Entry {
    days: List.filled_by(56, it => it + 1).filter(it => it % 10 == number / 20),
    screen: "s{crew % screen_count}",
    start: "{(number % 20).zero_pad(2)}:00",
    end: "{(number % 20).zero_pad(2)}:30",
  })

  Pattern {
    crew: "c{crew}",
    first_day: Date.from_day_number(today.day_number() + 2),
    last_day: Date.from_day_number(today.day_number() + 1 + dates),
    days_off: List.filled_by(100, it => Date.from_day_number(it)),
    stays,
  }
}

fn count_stays(api: web.Client) -> Int {
  var total = 0
  for screen in 0..screen_count {
    total += count(
      cursor => api.get_json<Page>("/screens/s{screen}/stays?limit=500&cursor={cursor}")
    )
  }

  total
}

fn main() {
  server = harness.start()
  api = harness.admin()

  for screen in 0..screen_count {
    put(api, "/screens/s{screen}", `{"name":"Line","place":"bench"}`)
  }

  today = time.date(Clock.now())
  for crew in 0..crew_count {
    put(api, "/crews/c{crew}", `{"name":"Crew","language":"en"}`)
    for copy_name in ["a", "b"] {
      put(api, "/patterns/{copy_name}{crew}", json.encode(pattern(crew, today)))
    }
  }

  check(
    count(cursor => api.get_json<Page>("/patterns?limit=500&cursor={cursor}")) == 2 * crew_count,
    "a pattern isn't listed",
  )
  check(count_stays(api) == stay_count, "a stay isn't on record once")
  check(
    count(cursor => api.get_json<Page>("/skipped?limit=500&cursor={cursor}")) == stay_count,
    "a skipped stay isn't listed once",
  )

  for crew in 0..crew_count {
    _ = api.request("/patterns/a{crew}", web.Request { method: "DELETE" })
  }

  deadline = Clock.monotonic() + 1m
  while not api.get_json<Page>("/skipped?limit=1").items.is_empty() {
    check(Clock.monotonic() < deadline, "the skipped stays weren't made within a minute")
    _ = tasks.sleep(500ms)
  }

  check(count_stays(api) == stay_count, "a stay that was skipped isn't on record once")
  harness.stop(server)
}
