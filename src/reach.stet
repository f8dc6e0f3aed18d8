// The reports of which crews have had a chance to read a notice. They're worked out from the stays
// and the showings each time, so they follow a planner's corrections.
import error
import json { Json }
import time { Timestamp }
import server/http { Request }
import server/verbs { Verbs }
import ./access { Office }
import ./attendance { Attendance }
import ./needs { counts_in, Showing }
import ./paging { Page, PageSize }
import ./settling
import ./slots { was_handed_out }
import ./spans { day, Second, Span }
import ./state { database, Notice, State, Stay }
import ./stays { is_recorded }

pub fn add_routes(edit router: http.Router<Text>) {
  router.read("GET /notices/:id/reach", show)
  router.read("GET /missed", list_missed)
}

// All but the first two say why a crew has had no chance so far.
table Status     | is_reached: Bool {
  acknowledged   | true
  had_chance     | true
  no_translation | false
  stay_to_come   | false
  not_shown      | false
  no_stay        | false
}

// Whether a display was given a showing that counts for the crew in this stay, and that has ended.
pub spec fn had_chance_in(state: State, notice: Str, language: Str, stay: Stay, now: Int) -> Bool {
  any showing: Showing {
    was_handed_out(state, stay.screen, showing)
      and counts_in(showing, notice, language, stay.span)
      and showing.span.end <= now
  }
}

pub spec fn had_chance(state: State, notice: Str, crew: Str, now: Int) -> Bool {
  state.crews.row(crew) is some(saved) and any stay: Stay {
    is_recorded(state, stay)
      and stay.crew == crew
      and had_chance_in(state, notice, saved.language, stay, now)
  }
}

// A report asks this for every notice and crew, so it mustn't go through a crew's history.
fn status_of(
  state: State,
  edit attendance: Attendance,
  id: Str,
  notice: Notice,
  crew: Str,
  now: Second,
) -> Status {
  claim (result is :acknowledged) == settling.is_acknowledged(state, id, crew, now)
  claim if result is :had_chance { had_chance(state, id, crew, now) }

  if settling.counts_as_acknowledged(state, id, crew, now) { return :acknowledged }
  if notice.version_in(state.language_of(crew)) is none { return :no_translation }
  if has_had_chance(state, id, notice, crew, now) { return :had_chance }

  Span { start, end } = notice.runs
  if notice.withdrawn_at is none and attendance.has_stay(state, crew, max(start, now), end) {
    return :stay_to_come
  }

  closed_at = min(notice.withdrawn_at else end, end)
  if attendance.has_stay(state, crew, start, closed_at) { :not_shown } else { :no_stay }
}

fn has_had_chance(state: State, id: Str, notice: Notice, crew: Str, now: Second) -> Bool {
  claim if result { had_chance(state, id, crew, now) }

  shown_in_sighted_stay(state, id, crew, now)
    or shown_after_withdrawal(state, id, notice, crew, now)
}

// Sightings say which stays to look in. One is made as its showing is handed out, so that showing
// may not have ended yet.
fn shown_in_sighted_stay(state: State, id: Str, crew: Str, now: Second) -> Bool {
  claim if result { had_chance(state, id, crew, now) }

  language = state.language_of(crew)
  for row in state.sightings.all().under((id, crew)).through((id, crew, now)) {
    (_, _, start, screen) = row.key()
    stay = stays.starting_at(state, crew, screen, start)
      else panic("a sighting is removed with its stay")
    if stay.crew != crew { panic("the index has just this crew's stays") }
    if was_shown(state, id, language, stay, now) { return true }
  }

  false
}

// A showing that was handed out is still played after a withdrawal. A stay that starts after the
// withdrawal can cover it, but has no sighting if it's recorded later, since `sightings.note_stay`
// only looks at the notices that are on after its start.
fn shown_after_withdrawal(state: State, id: Str, notice: Notice, crew: Str, now: Second) -> Bool {
  claim if result { had_chance(state, id, crew, now) }

  withdrawn_at = notice.withdrawn_at else return false
  language = state.language_of(crew)
  of_crew = state.stays.all_by(it => it.by_crew)
  for row in of_crew.from((crew, withdrawn_at)).before((crew, min(notice.runs.end, now))) {
    stay = row.value()
    if stay.crew != crew { panic("the index has just this crew's stays") }
    if was_shown(state, id, language, stay, now) { return true }
  }

  false
}

// Whether a showing in this language has been played to its end, wholly within the stay.
pub fn was_shown(state: State, notice: Str, language: Str, stay: Stay, now: Second) -> Bool {
  claim if result { had_chance_in(state, notice, language, stay, now) }

  // It misses no chance either, given that the index found the first showing, which is only tested.
  claim slots.first_of(_, notice, language, stay.screen, stay.span.start) called
  claim every slots.first_of returned first {
    if slots.are_apart(state)
        and slots.is_first_of(first, state, notice, language, stay.screen, stay.span.start) {
      result == had_chance_in(state, notice, language, stay, now)
    }
  }

  first = slots.first_of(state, notice, language, stay.screen, stay.span.start) else return false
  first.span.end <= min(stay.span.end, now)
}

data CrewReach is Json { crew: Text, status: Status, workers: Int, acknowledged: Int }
data Reach is Json { notice: Text, title: Text, crews: List<CrewReach> }

fn crew_reach(state: State, notice: Str, crew: Str, status: Status) -> CrewReach {
  workers = state.workers.all_with_key(it => it.crew, crew).keys()
  acknowledged = workers.count(worker => state.acknowledgements.has((notice, worker)))
  CrewReach { crew, status, workers: workers.size, acknowledged }
}

fn show(_: Office, request: Request, id: Str) -> Reach {
  now = spans.second_of(Clock.now())
  database.read(request, state => {
    notice = error.found(state.notices.get(id))
    var attendance = Attendance.new()
    crews = notice.audience.map(crew => {
      crew_reach(state, id, crew, status_of(state, edit attendance, id, notice, crew, now))
    })

    Reach { notice: id, title: notice.title, crews }
  })
}

data MissedCrew is Json { crew: Text, status: Status }
data Missed is Json { notice: Text, title: Text, crews: List<MissedCrew> }
data Wanted is http.Query { since: Timestamp?, cursor: Text = "", limit: PageSize = 100 }

// Lists each notice that has been on after `since`, and that some crew has had no chance to read.
// One that was withdrawn is no longer meant to be read.
fn list_missed(_: Office, request: Request, wanted: Wanted) -> Page<Missed> {
  now = spans.second_of(Clock.now())
  since = if wanted.since is some(sent) { spans.read_second(sent) } else { now - 7 * day }
  database.read(request, state => {
    recent = state.notices.all_by(it => it.last_on).after(since)
    var attendance = Attendance.new()
    page = recent.page(wanted.cursor, wanted.limit, (id, notice) => {
      if notice.withdrawn_at is not none or now < notice.runs.start { return none }
      crews = missed_crews(state, edit attendance, id, notice, now)
      if crews.is_empty() { none } else { Missed { notice: id, title: notice.title, crews } }
    })

    Page { items: page.items, next: page.next }
  })
}

fn missed_crews(
  state: State,
  edit attendance: Attendance,
  id: Str,
  notice: Notice,
  now: Second,
) -> List<MissedCrew> {
  // A crew is never left out unless it has acknowledged the notice, or had a chance to read it.
  claim every crew in notice.audience {
    settling.is_acknowledged(state, id, crew, now)
      or had_chance(state, id, crew, now)
      or any entry in result { entry.crew == crew }
  }

  claim every entry in result {
    notice.audience.has(entry.crew) and not settling.is_acknowledged(state, id, entry.crew, now)
  }

  var missed = List<MissedCrew>()
  for crew in notice.audience {
    status = status_of(state, edit attendance, id, notice, crew, now)
    if not status.is_reached { missed.push(MissedCrew { crew, status }) }
  }

  missed
}
