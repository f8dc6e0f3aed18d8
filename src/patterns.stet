// The routes for the patterns of crews' shifts.
import error
import json { Json }
import time { Date }
import tzdata
import server/http { Request, Response }
import server/verbs { Verbs }
import ./access { Office, Planner }
import ./crews
import ./names { Code }
import ./paging { Page, Paging }
import ./roster
import ./screens
import ./shifts { CycleDay, Entry, Pattern }
import ./spans
import ./state { database, longest_stay, State }

const max_patterns = 500
const max_entries_in_day = 20

pub fn add_routes(edit router: http.Router<Text>) {
  router.read("GET /patterns", list)
  router.read("GET /patterns/:id", show)
  router.with(http.Options { max_body: 1 << 20 }, group => group.write("PUT /patterns/:id", save))
  router.write("DELETE /patterns/:id", remove)
}

data PatternView is Json {
  id: Text,
  crew: Text,
  zone: Text,
  first_day: Date,
  last_day: Date?,
  cycle_days: Int,
  days_off: List<Date>,
  stays: List<Entry>,
}

fn view(id: Str, pattern: Pattern) -> PatternView {
  Pattern { crew, zone, first_day, last_day, cycle_days, days_off, entries, .. } = pattern
  PatternView { id, crew, zone, first_day, last_day, cycle_days, days_off, stays: entries }
}

fn list(_: Office, request: Request, paging: Paging) -> Page<PatternView> {
  database.read(request, state => {
    page = state.patterns.all().page(paging.cursor, paging.limit, view)
    Page { items: page.items, next: page.next }
  })
}

fn show(_: Office, request: Request, id: Code) -> PatternView {
  database.read(request, state => view(id, error.found(state.patterns.get(id))))
}

type Entries = List<Entry> where 1 <= it.size <= 200, "must have 1 to 200 entries"
type DaysOff = List<Date> where it.size <= 100, "must have at most 100 dates"

data PatternBody is Json {
  crew: Code,
  zone: Text,
  first_day: Date,
  last_day: Date?,
  cycle_days: CycleDay,
  days_off: DaysOff = [],
  stays: Entries,
}

fn save(planner: Planner, request: Request, id: Code, body: PatternBody) -> Response {
  database.write(request, planner.by, (state, tx) => {
    pattern = checked(state, body)
    is_new = not state.patterns.has(id)
    if is_new and state.patterns.size() >= max_patterns {
      fail error.conflict("there are at most {max_patterns} patterns", code: "over_quota")
    }

    roster.save(edit state, edit tx, id, pattern)
    http.json_of(if is_new { 201 } else { 200 }, view(id, pattern))
  })
}

fn checked(state: State, body: PatternBody) -> Pattern {
  PatternBody { crew, zone, first_day, last_day, cycle_days, days_off, stays } = body
  crews.check_exists(state, crew)
  error.check(tzdata.load(zone) is not none, "there's no such time zone", code: "unknown_zone")
  error.check(
    first_day <= (last_day else first_day),
    "the last day can't be before the first",
    code: "bad_time",
  )

  for index, entry in stays {
    check_entry(state, entry, cycle_days) catch e { fail error.with_field(e, "stays[{index}]") }
  }

  for cycle_day in 1..=cycle_days {
    error.check(
      stays.count(entry => entry.days.has(cycle_day)) <= max_entries_in_day,
      "a day of the cycle has at most {max_entries_in_day} entries",
      code: "too_many_entries",
    )
  }

  error.check(
    not shifts.any_overlap(stays, cycle_days),
    "two entries overlap at one screen",
    code: "overlapping_stay",
  )
  Pattern { crew, zone, first_day, last_day, cycle_days, days_off, entries: stays }
}

fn check_entry(state: State, entry: Entry, cycle_days: CycleDay) {
  screens.check_exists(state, entry.screen)
  error.check(
    0 < entry.length() <= longest_stay,
    "an entry lasts from 1 second to 24 hours",
    code: "bad_time",
  )

  days = entry.days
  error.check(
    0 < days.size == Set.of(days).size and days.all(it => it <= cycle_days),
    "an entry needs one or more days of the cycle, with no repeats",
    code: "bad_days",
  )
}

fn remove(planner: Planner, request: Request, id: Code) -> Response {
  database.write(request, planner.by, (state, tx) => {
    _ = error.found(state.patterns.get(id))
    roster.remove(edit state, id, spans.second_of(tx.now))
    http.empty(204)
  })
}
