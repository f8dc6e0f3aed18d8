// A screen's rotation has two parts. What its display has been given is stored, and never changes.
// The rest is a forecast, which is planned afresh from the current data whenever it's wanted, but
// keeps what the last fetch promised of critical notices.
import ./draft { has_no_room, never_overlap, serves, suits }
import ./extras
import ./free_time { FreeTime }
import ./needs { any_starts, counts_for, Need, Showing, times_shown }
import ./notices
import ./planner
import ./promises { Promised }
import ./requirements { is_required }
import ./sightings
import ./slots { times_handed_out, was_handed_out }
import ./spans { day, Second, Span }
import ./state { Promise, State, Stay }
import ./stays { is_recorded }
import ./turns { LastShown }

// The forecast covers the stays that begin within this many seconds.
pub const horizon = day

// Nothing is planned sooner than this, so that a display has a showing before it's due.
const delivery_seconds = 3

// Whether the showings fit around those that were handed out, and leave the display time to get
// them.
pub spec fn are_playable(showings: [Showing], state: State, screen: Str, now: Int) -> Bool {
  never_overlap(showings)
    and every showing in showings { is_open(state, screen, showing.span, now) }
}

spec fn is_open(state: State, screen: Str, span: Span, now: Int) -> Bool {
  span.start >= now + delivery_seconds and slots.is_clear(state, screen, span)
}

// Whether some crew at the screen needs the showing, which has its language and reading time.
pub spec fn is_needed(showing: Showing, state: State, screen: Str, now: Int) -> Bool {
  any stay: Stay, need: Need {
    is_recorded(state, stay)
      and stay.screen == screen
      and is_required(state, stay, need, now)
      and serves(showing, need)
  }
}

// Whether the stay gets all that it requires, apart from what would fit nowhere in the open time.
spec fn is_provided_for(
  stay: Stay,
  planned: [Showing],
  state: State,
  screen: Str,
  now: Int,
) -> Bool {
  every need: Need {
    if is_required(state, stay, need, now) {
      times_handed_out(state, screen, need) + times_shown(planned, need) >= need.required()
        or every span: Span {
          if suits(span, need) and is_open(state, screen, span, now) {
            any showing in planned { showing.span.overlaps(span) }
          }
        }
    }
  }
}

// Rule 18. Wherever the plan leaves idle time that would fit a notice that's due, the crew has a
// showing within five minutes of the due time, or else between then and that idle time.
spec fn is_never_kept_waiting(
  stay: Stay,
  planned: [Showing],
  state: State,
  screen: Str,
  now: Int,
) -> Bool {
  every need: Need, round: Int, idle: Span {
    due = extras.due_time(need, round)
    if is_required(state, stay, need, now)
        and 0 <= round < need.required()
        and due <= idle.start
        and suits(idle, need)
        and is_open(state, screen, idle, now)
        and every showing in planned { not showing.span.overlaps(idle) } {
      any_starts(planned, need, due - 300, max(due + 300, idle.start))
        or any_given(state, screen, need, due - 300, max(due + 300, idle.start))
    }
  }
}

// Whether one that was handed out counts for the need, and starts from `first` to `last`.
spec fn any_given(state: State, screen: Str, need: Need, first: Int, last: Int) -> Bool {
  any showing: Showing {
    was_handed_out(state, screen, showing)
      and counts_for(showing, need)
      and first <= showing.span.start <= last
  }
}

proof fn on_time_means_no_wait(
  stay: Stay,
  planned: [Showing],
  state: State,
  screen: Str,
  now: Int,
  handed_out: [Showing],
  open: FreeTime,
) {
  require every showing in handed_out { was_handed_out(state, screen, showing) }
  require every span: Span { open.is_free(span) == is_open(state, screen, span, now) }
  require every need: Need, round: Int {
    if is_required(state, stay, need, now)
        and now < need.window.end
        and 0 <= round < need.required() {
      extras.is_on_time(need, extras.due_time(need, round), handed_out, planned, open)
    }
  }

  claim is_never_kept_waiting(stay, planned, state, screen, now)
}

pub data Forecast {
  showings: List<Showing> = [],     // planned around those that were handed out, in order of time
  promises: List<Promise>? = none,  // what a fetch has to store, unless it's stored already
}

// A report leaves out the extra showings, which take time to plan and make up for no shortfall.
pub type Purpose = report | preview | fetch

pub fn for_screen(state: State, screen: Str, now: Second, purpose: Purpose) -> Forecast {
  claim are_playable(result.showings, state, screen, now)
  claim every showing in result.showings { is_needed(showing, state, screen, now) }
  claim every showing in result.showings { state.notices.row(showing.notice)?.withdrawn_at is none }

  // A proof can't tell that an index on disk misses no stay, so this is about those that it found.
  claim any stays.at_screen(_, asked, period) returned found {
    asked == screen
      and period.start == now
      and period.end == now + day
      and every stay in found { is_provided_for(stay, result.showings, state, screen, now) }
      and (purpose is :report or every stay in found {
        is_never_kept_waiting(stay, result.showings, state, screen, now)
      })
  }

  ahead = stays.at_screen(state, screen, Span { start: now, end: now + horizon })
  earliest = ahead.map(stay => stay.span.start).min() else return Forecast {}
  all = needs_of(state, ahead, now)
  handed_out = slots.handed_out(state, screen, Span { start: earliest, end: spans.last_second })
  open = slots.time_left(state, screen, now + delivery_seconds)
  stored = promises.unfulfilled(state.promises.get(screen) else [], all, handed_out)
  shown = last_shown(state, all)
  var planned = further_showings(all, handed_out, open, shown, stored, purpose is :fetch)

  // An extra showing is never promised, since its time could then be held against a required one.
  if purpose is not :report {
    planned.showings = extras.added_to(planned.showings, all, handed_out, open)
    prove every stay in ahead {
      is_never_kept_waiting(stay, planned.showings, state, screen, now)
    } by {
      on_time_means_no_wait(stay, planned.showings, state, screen, now, handed_out, open)
    }
  }

  // A need that `all` leaves out has no time left, so nothing would fit it.
  prove every stay in ahead { is_provided_for(stay, planned.showings, state, screen, now) }

  planned
}

// What the stays require, of the notices that aren't over.
fn needs_of(state: State, ahead: [Stay], now: Second) -> List<Need> {
  claim every need in result {
    any stay in ahead { is_required(state, stay, need, now) }
  }

  claim every stay in ahead {
    every need: Need {
      if is_required(state, stay, need, now) and now < need.window.end { result.has(need) }
    }
  }

  on = notices.on_after(state, now)
  var all = List<Need>()
  for stay in ahead { all.append(requirements.needs_in(state, stay, on, now)) }
  all
}

fn further_showings(
  all: [Need],
  handed_out: [Showing],
  open: FreeTime,
  take shown: LastShown,
  stored: [Promise],
  is_fetch: Bool,
) -> Forecast {
  claim never_overlap(result.showings)
  claim every showing in result.showings {
    open.is_free(showing.span) and any need in all { serves(showing, need) }
  }

  claim every need in all {
    times_shown(handed_out, need) + times_shown(result.showings, need) >= need.required()
      or has_no_room(result.showings, open, need)
  }

  owed = needs.shortfalls(all, handed_out)
  promised = Promised(stored, owed, open, shown)
  showings = planner.plan(owed, open, shown, promised).sorted_by(showing => showing.span.start)
  renewed = if is_fetch { promised.renewed(showings, owed, open) } else { none }
  Forecast { showings, promises: renewed }
}

fn last_shown(state: State, all: [Need]) -> LastShown {
  var found: LastShown = Map()
  for (notice, crew) in Set.of(all.map(need => (need.notice, need.crew))) {
    if sightings.last_shown(state, notice, crew) is some(start) { found[(notice, crew)] = start }
  }

  found
}
