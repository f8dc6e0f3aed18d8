// The report of the coming stays that patterns call for, and that aren't on record.
import json { Json }
import time { Date, Timestamp }
import server/http { Request }
import server/verbs { Verbs }
import ./access { Office }
import ./crews
import ./names { Code }
import ./paging { Page, PageSize }
import ./roster
import ./spans { Second }
import ./state { database, Skip, SkipReason, State }

pub fn add_routes(edit router: http.Router<Text>) { router.read("GET /skipped", list) }

data SkipView is Json {
  pattern: Text,
  crew: Text,
  screen: Text,
  date: Date,
  start: Timestamp,
  end: Timestamp,
  reason: SkipReason,
}

// Returns none for a date that isn't due yet, which a clock that ran fast may have left.
fn view(state: State, skip: Skip, last_dates: Map<Text, Date>) -> SkipView? {
  call = skip.call
  last_date = last_dates.get(call.pattern) else panic("a pattern's skips are removed with it")
  if call.date > last_date { return none }

  // Other stays may have come and gone since it was skipped.
  reason = if roster.outcome_of(state, call) is :skipped(latest) { latest } else { skip.reason }
  (start, end) = (spans.timestamp(Second(call.start)), spans.timestamp(Second(call.end)))
  SkipView {
    pattern: call.pattern,
    crew: call.crew,
    screen: call.screen,
    date: call.date,
    start,
    end,
    reason,
  }
}

data Wanted is http.Query { crew: Code?, cursor: Text = "", limit: PageSize = 100 }

fn list(_: Office, request: Request, wanted: Wanted) -> Page<SkipView> {
  now = spans.second_of(Clock.now())
  database.read(request, state => {
    last_dates = roster.last_dates_due(state, now)
    (cursor, limit) = (wanted.cursor, wanted.limit)
    page = if wanted.crew is some(crew) {
      crews.check_exists(state, crew)
      of_crew = state.skips.all_with_key(it => it.crew, crew)
      of_crew.from(now + 1).page(cursor, limit, (_, skip) => view(state, skip, last_dates))
    } else {
      state.skips.all()
        .from(now + 1)
        .page(cursor, limit, (_, skip) => view(state, skip, last_dates))
    }

    Page { items: page.items, next: page.next }
  })
}
