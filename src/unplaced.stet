// The report of required showings that weren't placed, or that the forecast has no room for.
import error
import json { Json }
import time { Timestamp }
import server/http { Request }
import server/verbs { Verbs }
import ./access { Office }
import ./forecast
import ./names { Code }
import ./needs { Need, Shortfall }
import ./paging { Page, PageSize }
import ./requirements { is_required }
import ./screens
import ./spans { day, Second, Span }
import ./state { database, longest_stay, State, Stay }
import ./survey { Survey }

const max_days = 8
const max_entries_in_page = 10_000

pub fn add_routes(edit router: http.Router<Text>) { router.read("GET /unplaced", list) }

type Reason = no_translation | too_little_time | no_screen_time

fn reason_for(need: Need) -> Reason {
  seconds = need.reading_seconds else return :no_translation
  if need.window.length() < seconds * need.required() { :too_little_time } else { :no_screen_time }
}

data Unplaced is Json { notice: Text, title: Text, required: Int, missing: Int, reason: Reason }

data StayReport is Json {
  stay: Text,
  crew: Text,
  screen: Text,
  start: Timestamp,
  end: Timestamp,
  is_over: Bool,
  unplaced: List<Unplaced>,
}

data Wanted is http.Query {
  since: Timestamp?,
  until: Timestamp?,
  screen: Code?,
  cursor: Text = "",
  limit: PageSize = 100,
}

fn Wanted.period(self, now: Second) -> Span {
  since = if @since is some(sent) { spans.read_second(sent) } else { Second(now - day) }
  until = if @until is some(sent) {
    spans.read_second(sent)
  } else {
    Second(now + forecast.horizon)
  }

  error.check(
    until <= now + forecast.horizon,
    "only the next 24 hours are planned",
    code: "bad_time",
  )
  error.check(
    0 < until - since <= max_days * day,
    "a report covers 1 second to {max_days} days",
    code: "bad_time",
  )
  Span { start: since, end: until }
}

// Lists the stays in a period that are short of any showing, in the order that they start.
fn list(_: Office, request: Request, wanted: Wanted) -> Page<StayReport> {
  now = spans.second_of(Clock.now())
  period = wanted.period(now)
  database.read(request, state => {
    if wanted.screen is some(screen) { screens.check_exists(state, screen) }

    earliest = Second(max(period.start - longest_stay, 0))
    var survey = Survey.new(state, earliest, now)
    first = Position.of_cursor(wanted.cursor) else Position { start: earliest, stay: "" }
    var page = Earliest { limit: wanted.limit }
    for screen in state.screens.all().keys() {
      if wanted.screen is some(only) and only != screen { continue }
      at_screen = state.stays.all_by(it => it.by_screen)
      for row in at_screen.from((screen, max(first.start, earliest))).before((screen, period.end)) {
        (id, stay) = (row.key(), row.value())
        position = Position { start: stay.span.start, stay: id }
        if page.next is some(next) and next < position { break }
        if position < first or not stay.span.overlaps(period) { continue }
        if report(edit survey, id, stay) is some(found) { page.add(position, found) }
      }
    }

    Page { items: page.reports.map(((_, found)) => found), next: page.next.map(it => it.cursor()) }
  })
}

// Where a stay comes in the report.
data Position { start: Int, stay: Text }
Position is Ordered

fn Position.cursor(self) -> Text { "{@start}.{@stay}" }

// As in the other lists, anything that isn't a cursor asks for the first page.
fn Position.of_cursor(cursor: Str) -> Position? {
  (start, stay) = cursor.cut('.')
  Position { start: try start.to_int(), stay: try stay }
}

// One page of the earliest reports, gathered a screen at a time. `next` is the first that's left
// out.
type Earliest {
  limit: PageSize,
  reports: List<(Position, StayReport)> = [],
  next: Position? = none,
}

fn Earliest.add(edit self, take position: Position, take found: StayReport) {
  @reports.insert(@reports.partition_point(((other, _)) => other < position), (position, found))
  while @reports.size > 1 and @is_too_large() { @next = @reports.pop()?.0 }
}

fn Earliest.is_too_large(self) -> Bool {
  @reports.size > @limit or @reports.sum(((_, found)) => found.unplaced.size) > max_entries_in_page
}

// Returns none if the stay is short of nothing.
fn report(edit survey: Survey, id: Str, stay: Stay) -> StayReport? {
  claim every need: Need {
    if is_required(survey.state, stay, need, survey.now) {
      survey.times_placed(stay, need) >= need.required()
        or (result is some(sent)
          and any entry in sent.unplaced { describes(entry, survey, stay, need) })
    }
  }

  claim if result is some(sent) {
    sent.stay == id
      and sent.crew == stay.crew
      and sent.screen == stay.screen
      and every entry in sent.unplaced {
        any need: Need {
          is_required(survey.state, stay, need, survey.now) and describes(entry, survey, stay, need)
        }
      }
  }

  found = survey.shortfalls_in(stay)
  if found.is_empty() { return none }
  unplaced = found.map(short => entry_for(survey.state, short))
  (start, end) = (spans.timestamp(stay.span.start), spans.timestamp(stay.span.end))
  is_over = stay.span.end <= survey.now
  StayReport { stay: id, crew: stay.crew, screen: stay.screen, start, end, is_over, unplaced }
}

spec fn describes(entry: Unplaced, survey: Survey, stay: Stay, need: Need) -> Bool {
  entry.notice == need.notice
    and entry.required == need.required()
    and entry.missing == need.required() - survey.times_placed(stay, need)
    and entry.missing > 0
    and (entry.reason is :no_translation) == (need.reading_seconds is none)
}

fn entry_for(state: State, short: Shortfall) -> Unplaced {
  Shortfall { need, missing } = short
  title =
    state.notices.read(need.notice, notice => notice.title) else panic("a notice is never removed")
  Unplaced {
    notice: need.notice,
    title,
    required: need.required(),
    missing,
    reason: reason_for(need),
  }
}
