// The terms in which src/forecast.stet claims what a screen's plan does. None of this runs.
import ./draft { never_overlap, serves, suits }
import ./extras
import ./forecast { delivery_seconds }
import ./free_time { FreeTime }
import ./needs { any_starts, counts_for, Need, Showing, times_shown }
import ./requirements { is_required }
import ./slots { times_handed_out, was_handed_out }
import ./spans { Span }
import ./state { State, Stay }
import ./stays { is_recorded }

// Whether the showings fit around those that were handed out, and leave the display time to get
// them.
pub spec fn are_playable(showings: [Showing], state: State, screen: Str, now: Int) -> Bool {
  never_overlap(showings)
    and every showing in showings { is_open(state, screen, showing.span, now) }
}

spec fn is_open(state: State, screen: Str, span: Span, now: Int) -> Bool {
  span.start >= now + delivery_seconds and slots.is_clear(state, screen, span)
}

// Whether some crew at the screen needs the showing, which has its language and reading time.
pub spec fn is_needed(showing: Showing, state: State, screen: Str, now: Int) -> Bool {
  any stay: Stay, need: Need {
    is_recorded(state, stay)
      and stay.screen == screen
      and is_required(state, stay, need, now)
      and serves(showing, need)
  }
}

// Whether the stay gets all that it requires, apart from what would fit nowhere in the open time.
pub spec fn is_provided_for(
  stay: Stay,
  planned: [Showing],
  state: State,
  screen: Str,
  now: Int,
) -> Bool {
  every need: Need {
    if is_required(state, stay, need, now) {
      times_handed_out(state, screen, need) + times_shown(planned, need) >= need.required()
        or every span: Span {
          if suits(span, need) and is_open(state, screen, span, now) {
            any showing in planned { showing.span.overlaps(span) }
          }
        }
    }
  }
}

// Rule 18. Wherever the plan leaves idle time that would fit a notice that's due, the crew has a
// showing within five minutes of the due time, or else between then and that idle time.
pub spec fn is_never_kept_waiting(
  stay: Stay,
  planned: [Showing],
  state: State,
  screen: Str,
  now: Int,
) -> Bool {
  every need: Need, round: Int, idle: Span {
    due = extras.due_time(need, round)
    if is_required(state, stay, need, now)
        and 0 <= round < need.required()
        and due <= idle.start
        and suits(idle, need)
        and is_open(state, screen, idle, now)
        and every showing in planned { not showing.span.overlaps(idle) } {
      any_starts(planned, need, due - 300, max(due + 300, idle.start))
        or any_given(state, screen, need, due - 300, max(due + 300, idle.start))
    }
  }
}

// Whether one that was handed out counts for the need, and starts from `first` to `last`.
spec fn any_given(state: State, screen: Str, need: Need, first: Int, last: Int) -> Bool {
  any showing: Showing {
    was_handed_out(state, screen, showing)
      and counts_for(showing, need)
      and first <= showing.span.start <= last
  }
}

pub proof fn on_time_means_no_wait(
  stay: Stay,
  planned: [Showing],
  state: State,
  screen: Str,
  now: Int,
  handed_out: [Showing],
  open: FreeTime,
) {
  require every showing in handed_out { was_handed_out(state, screen, showing) }
  require every span: Span { open.is_free(span) == is_open(state, screen, span, now) }
  require every need: Need, round: Int {
    if is_required(state, stay, need, now)
        and now < need.window.end
        and 0 <= round < need.required() {
      extras.is_on_time(need, extras.due_time(need, round), handed_out, planned, open)
    }
  }

  claim is_never_kept_waiting(stay, planned, state, screen, now)
}
