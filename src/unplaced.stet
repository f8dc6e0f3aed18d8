// The report of required showings that weren't placed, or that the forecast has no room for.
import error
import json { Json }
import time { Timestamp }
import server/http { Request }
import server/verbs { Verbs }
import ./access { Office }
import ./forecast
import ./names { Code }
import ./needs { Need, Shortfall, Showing }
import ./notices
import ./paging { Page, PageSize }
import ./requirements
import ./slots
import ./spans { day, Second, Span }
import ./state { database, longest_stay, Notice, State, Stay }

const max_days = 8

pub fn add_routes(edit router: http.Router<Text>) { router.read("GET /unplaced", list) }

type Reason = no_translation | too_little_time | no_screen_time

fn reason_for(need: Need) -> Reason {
  seconds = need.reading_seconds else return :no_translation
  if need.window.length() < seconds * need.required { :too_little_time } else { :no_screen_time }
}

data Unplaced is Json { notice: Text, title: Text, required: Int, missing: Int, reason: Reason }

data StayReport is Json {
  stay: Text,
  crew: Text,
  screen: Text,
  start: Timestamp,
  end: Timestamp,
  is_over: Bool,
  unplaced: List<Unplaced>,
}

data Wanted is http.Query {
  since: Timestamp?,
  until: Timestamp?,
  screen: Code?,
  cursor: Text = "",
  limit: PageSize = 100,
}

fn Wanted.period(self, now: Second) -> Span {
  since = if @since is some(sent) { spans.read_second(sent) } else { Second(now - day) }
  until = if @until is some(sent) {
    spans.read_second(sent)
  } else {
    Second(now + forecast.horizon)
  }

  error.check(
    until <= now + forecast.horizon,
    "only the next 24 hours are planned",
    code: "bad_time",
  )
  error.check(
    0 < until - since <= max_days * day,
    "a report covers 1 second to {max_days} days",
    code: "bad_time",
  )
  Span { start: since, end: until }
}

// Lists the stays in a period that are short of any showing, in the order that they start.
fn list(_: Office, request: Request, wanted: Wanted) -> Page<StayReport> {
  now = spans.second_of(Clock.now())
  period = wanted.period(now)
  database.read(request, state => {
    if wanted.screen is some(screen) {
      error.check(state.screens.has(screen), "there's no such screen", code: "unknown_screen")
    }

    earliest = Second(max(period.start - longest_stay, 0))
    on = notices.on_after(state, earliest)
    near = state.stays.all_by(it => it.by_start).from(earliest).before(period.end)
    var forecasts = Map<Text, List<Showing>>()
    page = near.page(wanted.cursor, wanted.limit, (id, stay) => {
      if not stay.span.overlaps(period) { return none }
      if wanted.screen is some(screen) and screen != stay.screen { return none }

      is_over = stay.span.end <= now
      var showings = slots.handed_out(state, stay.screen, stay.span)
      if not is_over {
        planned = forecasts.get_or_insert_by(
          stay.screen,
          () => forecast.for_screen(state, stay.screen, now),
        )
        showings.append(planned.filter(showing => showing.span.overlaps(stay.span)))
      }

      found = needs.shortfalls(requirements.needs_in(state, stay, on, now), showings)
      if found.is_empty() { none } else { report(state, id, stay, is_over, found) }
    })

    Page { items: page.items, next: page.next }
  })
}

fn report(state: State, id: Str, stay: Stay, is_over: Bool, found: [Shortfall]) -> StayReport {
  unplaced = found.map(short => {
    Shortfall { need, missing } = short
    title = state.notices.read(need.notice, notice => notice.title)
      else panic("a notice is never removed")
    Unplaced {
      notice: need.notice,
      title,
      required: need.required,
      missing,
      reason: reason_for(need),
    }
  })

  (start, end) = (spans.timestamp(stay.span.start), spans.timestamp(stay.span.end))
  StayReport { stay: id, crew: stay.crew, screen: stay.screen, start, end, is_over, unplaced }
}
