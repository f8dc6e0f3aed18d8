// A screen's rotation has two parts. What its display has been given is stored, and never changes.
// The rest is a forecast, which is planned afresh from the current data whenever it's wanted, but
// keeps what the last fetch promised of critical notices.
import ./draft { has_no_room, never_overlap, serves }
import ./extras
import ./free_time { FreeTime }
import ./guarantees { are_playable, is_needed, is_never_kept_waiting, is_provided_for }
import ./needs { Need, Showing, times_shown }
import ./notices
import ./planner
import ./promises { Promised }
import ./requirements { is_required }
import ./sightings
import ./slots
import ./spans { day, Second, Span }
import ./state { Promise, State, Stay }
import ./stays
import ./turns { LastShown }

// The forecast covers the stays that begin within this many seconds.
pub const horizon = day

// Nothing is planned sooner than this, so that a display has a showing before it's due.
pub const delivery_seconds = 3

pub data Forecast {
  showings: List<Showing> = [],     // planned around those that were handed out, in order of time
  promises: List<Promise>? = none,  // what a fetch has to store, unless it's stored already
}

// A report leaves out the extra showings, which take time to plan and make up for no shortfall.
// Only a fetch makes promises.
pub type Purpose = report | preview | fetch

pub fn for_screen(state: State, screen: Str, now: Second, purpose: Purpose) -> Forecast {
  claim are_playable(result.showings, state, screen, now)
  claim every showing in result.showings { is_needed(showing, state, screen, now) }
  claim every showing in result.showings { state.notices.row(showing.notice)?.withdrawn_at is none }

  // A proof can't tell that an index on disk misses no stay, so this is about those that it found.
  claim any stays.at_screen(_, asked, period) returned found {
    asked == screen
      and period.start == now
      and period.end == now + day
      and every stay in found { is_provided_for(stay, result.showings, state, screen, now) }
      and (purpose is :report or every stay in found {
        is_never_kept_waiting(stay, result.showings, state, screen, now)
      })
  }

  ahead = stays.at_screen(state, screen, Span { start: now, end: now + horizon })
  earliest = ahead.map(stay => stay.span.start).min() else return Forecast {}
  all = needs_of(state, ahead, now)
  handed_out = slots.handed_out(state, screen, Span { start: earliest, end: spans.last_second })
  open = slots.time_left(state, screen, now + delivery_seconds)
  var planned = required_showings(state, screen, all, handed_out, open, purpose)

  // An extra showing is never promised, since its time could then be held against a required one.
  if purpose is not :report {
    planned.showings = extras.added_to(planned.showings, all, handed_out, open)
    prove every stay in ahead {
      is_never_kept_waiting(stay, planned.showings, state, screen, now)
    } by {
      guarantees.on_time_means_no_wait(stay, planned.showings, state, screen, now, handed_out, open)
    }
  }

  // A need that `all` leaves out has no time left, so nothing would fit it.
  prove every stay in ahead { is_provided_for(stay, planned.showings, state, screen, now) }

  planned
}

// What the stays require, of the notices that aren't over.
fn needs_of(state: State, ahead: [Stay], now: Second) -> List<Need> {
  claim every need in result {
    any stay in ahead { is_required(state, stay, need, now) }
  }

  claim every stay in ahead {
    every need: Need {
      if is_required(state, stay, need, now) and now < need.window.end { result.has(need) }
    }
  }

  on = notices.on_after(state, now)
  var all = List<Need>()
  for stay in ahead { all.append(requirements.needs_in(state, stay, on, now)) }
  all
}

// Keep this a call of its own, so that its lists are freed before extra showings are added. On a
// screen at every quota, a fetch is near a request's memory limit, and hasn't room for both steps'
// lists at once.
fn required_showings(
  state: State,
  screen: Str,
  all: [Need],
  handed_out: [Showing],
  open: FreeTime,
  purpose: Purpose,
) -> Forecast {
  claim never_overlap(result.showings)
  claim every showing in result.showings {
    open.is_free(showing.span) and any need in all { serves(showing, need) }
  }

  claim every need in all {
    times_shown(handed_out, need) + times_shown(result.showings, need) >= need.required()
      or has_no_room(result.showings, open, need)
  }

  owed = needs.shortfalls(all, handed_out)
  shown = last_shown(state, all)
  promised = Promised(state.promises.get(screen) else [], all, handed_out, owed, open, shown)
  showings = planner.plan(owed, open, shown, promised).sorted_by(showing => showing.span.start)
  match purpose {
    :fetch => Forecast { showings, promises: promised.renewed(showings, owed, open) }
    :report | :preview => Forecast { showings }
  }
}

fn last_shown(state: State, all: [Need]) -> LastShown {
  var found: LastShown = Map()
  for (notice, crew) in Set.of(all.map(need => (need.notice, need.crew))) {
    if sightings.last_shown(state, notice, crew) is some(start) { found[(notice, crew)] = start }
  }

  found
}
