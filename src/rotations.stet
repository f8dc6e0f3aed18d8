// The routes that give out a screen's rotation.
import error
import json { Json }
import time { Timestamp }
import server/http { Request }
import server/verbs { Verbs }
import ./access { Office }
import ./forecast
import ./names { Code }
import ./needs { Showing }
import ./slots
import ./spans { Span }
import ./state { database, State }

pub fn add_routes(edit router: http.Router<Text>) {
  router.read("GET /screens/:id/rotation", preview)
}

type Minutes = Int where 1 <= it <= 1_440
data Wanted is http.Query { minutes: Minutes = 60 }

data PreviewEntry is Json {
  notice: Text,
  language: Text,
  start: Timestamp,
  end: Timestamp,
  is_handed_out: Bool,
}

data Preview is Json { showings: List<PreviewEntry> }

fn preview_entry(showing: Showing, is_handed_out: Bool) -> PreviewEntry {
  (start, end) = (spans.timestamp(showing.span.start), spans.timestamp(showing.span.end))
  PreviewEntry { notice: showing.notice, language: showing.language, start, end, is_handed_out }
}

// The showings that start in the next few minutes. Looking at them hands nothing out.
fn preview(_: Office, request: Request, id: Code, wanted: Wanted) -> Preview {
  now = spans.second_of(Clock.now())
  period = Span { start: now, end: now + wanted.minutes * 60 }
  database.read(request, state => {
    _ = error.found(state.screens.get(id))
    var showings = slots.handed_out(state, id, period).map(showing => preview_entry(showing, true))
    for showing in forecast.for_screen(state, id, now, :preview).showings {
      if showing.span.start < period.end { showings.push(preview_entry(showing, false)) }
    }

    Preview { showings: showings.sorted_by(entry => entry.start) }
  })
}
