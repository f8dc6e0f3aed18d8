// When each crew is near each screen.
import error
import json { Json }
import time { Timestamp }
import server/http { Request, Response }
import server/verbs { Verbs }
import ./access { Office, Planner }
import ./crews
import ./names { Code }
import ./paging { Page, PageSize }
import ./roster
import ./screens
import ./sightings
import ./spans { day, Span }
import ./state { database, longest_stay, State, Stay }

const max_stays_per_screen_day = 300

pub fn add_routes(edit router: http.Router<Text>) {
  router.read("GET /screens/:id/stays", list)
  router.write("POST /stays", record)
  router.write("DELETE /stays/:id", remove)
}

pub spec fn is_recorded(state: State, stay: Stay) -> Bool {
  any id: Text { state.stays.row(id) == stay }
}

// The stays at a screen that overlap `period`, in the order that they start.
pub fn at_screen(state: State, screen: Str, period: Span) -> List<Stay> {
  claim every stay in result { is_recorded(state, stay) and stay.screen == screen }

  at_screen = state.stays.all_by(it => it.by_screen)
  near = at_screen.from((screen, period.start - longest_stay)).before((screen, period.end))

  // A proof doesn't know what an index on disk holds, so the screen is tested again.
  near.values().filter(stay => stay.screen == screen and stay.span.overlaps(period))
}

// A crew's stays at one screen never overlap, so there's at most one.
pub fn starting_at(state: State, crew: Str, screen: Str, start: Int) -> Stay? {
  claim if result is some(found) { is_recorded(state, found) }

  state.stays.all_with_key(it => it.by_crew_and_screen, (crew, screen, start)).values().first()
}

data StayView is Json {
  id: Text,
  crew: Text,
  screen: Text,
  start: Timestamp,
  end: Timestamp,
  pattern: Text?,
}

fn view(id: Str, stay: Stay) -> StayView {
  (start, end) = (spans.timestamp(stay.span.start), spans.timestamp(stay.span.end))
  StayView { id, crew: stay.crew, screen: stay.screen, start, end, pattern: stay.pattern }
}

data Wanted is http.Query { since: Timestamp?, cursor: Text = "", limit: PageSize = 100 }

// Lists the stays that end after `since`, or all of them.
fn list(_: Office, request: Request, id: Code, wanted: Wanted) -> Page<StayView> {
  since = if wanted.since is some(sent) { spans.read_second(sent) } else { 0 }
  database.read(request, state => {
    _ = error.found(state.screens.get(id))
    near = state.stays.all_by(it => it.by_screen).under(id).from((id, since - longest_stay))
    page = near.page(wanted.cursor, wanted.limit, (stay_id, stay) => {
      if stay.span.end > since { view(stay_id, stay) } else { none }
    })

    Page { items: page.items, next: page.next }
  })
}

data NewStay is Json { crew: Code, screen: Code, start: Timestamp, end: Timestamp }
type Batch = List<NewStay> where 1 <= it.size <= 200, "must have 1 to 200 stays"
data NewStays is Json { stays: Batch }
data Recorded is Json { stays: List<StayView> }

// Saves all of the stays, or none. A refusal says which one was at fault.
fn record(planner: Planner, request: Request, new: NewStays) -> Response {
  database.write(request, planner.by, (state, tx) => {
    var stays = List<StayView>()
    for index, sent in new.stays {
      stay = checked(state, sent) catch e { fail error.with_field(e, "stays[{index}]") }
      id = tx.new_id()
      add(edit state, id, stay)
      stays.push(view(id, stay))
    }

    http.json_of(201, Recorded { stays })
  })
}

fn checked(state: State, sent: NewStay) -> Stay {
  crews.check_exists(state, sent.crew)
  screens.check_exists(state, sent.screen)
  span = spans.read_span(sent.start, sent.end)
  error.check(span.length() <= longest_stay, "a stay lasts at most 24 hours", code: "bad_time")

  stay = Stay { crew: sent.crew, screen: sent.screen, span }
  if overlapping(state, stay) is not none {
    fail error.conflict("that crew is already at that screen then", code: "overlapping_stay")
  }

  if room_in_day(state, stay) <= 0 {
    fail error.conflict(
      "a screen has at most {max_stays_per_screen_day} stays a day",
      code: "over_quota",
    )
  }

  stay
}

// A crew's stays at one screen never overlap, so only the last to start before this one ends could.
pub fn overlapping(state: State, stay: Stay) -> Stay? {
  claim if result is some(found) { is_recorded(state, found) }

  there = state.stays.all_by(it => it.by_crew_and_screen).under((stay.crew, stay.screen))
  last = there.before((stay.crew, stay.screen, stay.span.end)).reversed().limit(1).values()
  last.first_where(other => other.span.overlaps(stay.span))
}

// How many more stays the screen can take on the day that this one starts.
pub fn room_in_day(state: State, stay: Stay) -> Int {
  max_stays_per_screen_day
    - state.stays.count_by(it => it.by_day, (stay.screen, stay.span.start / day))
}

pub fn add(edit state: State, id: Str, stay: Stay) {
  state.stays.insert(id, stay)
  sightings.note_stay(edit state, stay)
}

pub fn discard(edit state: State, id: Str, stay: Stay) {
  state.stays.remove(id)
  state.revision += 1
  sightings.forget_stay(edit state, stay)
}

fn remove(planner: Planner, request: Request, id: Str) -> Response {
  database.write(request, planner.by, (state, _) => {
    stay = error.found(state.stays.get(id))
    discard(edit state, id, stay)
    roster.cancel(edit state, stay)
    http.empty(204)
  })
}
