// A screen's rotation has two parts. What its display has been given is stored, and never changes.
// The rest is a forecast, which is planned afresh from the current data whenever it's wanted.
import ./arranging { LastShown }
import ./draft { has_no_room, never_overlap, serves }
import ./needs { Need, Showing, times_shown }
import ./notices
import ./planner
import ./requirements
import ./slots
import ./spans { day, Second, Span }
import ./state { State }
import ./stays

// The forecast covers the stays that begin within this many seconds.
pub const horizon = day

// Nothing is planned sooner than this, so that a display has a showing before it's due.
const delivery_seconds = 3

// The showings that are planned after those that were handed out, in order of time.
pub fn for_screen(state: State, screen: Str, now: Second) -> List<Showing> {
  ahead = stays.at_screen(state, screen, Span { start: now, end: now + horizon })
  first = ahead.first() else return []
  on = notices.on_after(state, now)
  needs = ahead.flat_map(stay => requirements.needs_in(state, stay, on, now))
  handed_out =
    slots.handed_out(state, screen, Span { start: first.span.start, end: spans.last_second })
  open = Span {
    start: max(now + delivery_seconds, slots.busy_until(state, screen)),
    end: spans.last_second,
  }

  further_showings(needs, handed_out, open, last_shown(state, needs))
    .sorted_by(showing => showing.span.start)
}

fn further_showings(
  all: [Need],
  handed_out: [Showing],
  open: Span,
  take shown: LastShown,
) -> List<Showing> {
  claim never_overlap(result)
  claim every showing in result {
    open.contains(showing.span) and any need in all { serves(showing, need) }
  }

  claim every need in all {
    times_shown(handed_out, need) + times_shown(result, need) >= need.required
      or has_no_room(result, open, need)
  }

  planner.plan(needs.shortfalls(all, handed_out), open, shown)
}

fn last_shown(state: State, all: [Need]) -> LastShown {
  var found: LastShown = Map()
  for need in all {
    key = (need.notice, need.crew)
    if not found.has(key) { found[key] = state.last_shown.get(key) else 0 }
  }

  found
}
