// Reads the showings that displays have been given.
import ./free_time { FreeTime }
import ./needs { counts_for, Need, Showing, times_shown }
import ./spans { Second, Span }
import ./state { Slot, State }

pub spec fn was_handed_out(state: State, screen: Str, showing: Showing) -> Bool {
  state.slots.row((screen, showing.span.start)) is some(slot)
    and slot.notice == showing.notice
    and slot.language == showing.language
    and slot.seconds == showing.span.end - showing.span.start
}

// How many of the screen's stored showings count for the need.
pub spec fn times_handed_out(state: State, screen: Str, need: Need) -> Int {
  range_list(need.stay.start, need.stay.end).count(start => counts_at(state, screen, start, need))
}

spec fn counts_at(state: State, screen: Str, start: Int, need: Need) -> Bool {
  any showing: Showing {
    showing.span.start == start
      and was_handed_out(state, screen, showing)
      and counts_for(showing, need)
  }
}

// The stored showings that start in `period`.
pub fn handed_out(state: State, screen: Str, period: Span) -> List<Showing> {
  claim lists(result, state, screen, period.start, period.end)
  claim every start in period.start..period.end {
    if state.slots.row((screen, start)) is some(slot) {
      any showing in result {
        showing.span.start == start and showing.span.end == start + slot.seconds
      }
    }
  }

  claim every need: Need {
    if period.contains(need.stay) {
      times_shown(result, need) == times_handed_out(state, screen, need)
    }
  } by {
    counts_agree(result, state, screen, period.start, period.end, need)
  }

  rows = state.slots.all().from((screen, period.start)).before((screen, period.end)).to_list()
  prove every (key, slot) in rows { identical(state.slots.row(key), some(slot)) }
  prove every (key, _) in rows { key.0 == screen and period.start <= key.1 < period.end }
  prove every start in period.start..period.end {
    if state.slots.row((screen, start)) is not none {
      any row in rows { row.0 == (screen, start) }
    }
  }

  prove every j in 0..rows.size {
    every i in 0..j { rows[i].0.1 < rows[j].0.1 }
  }

  rows.map((((_, start), slot)) => showing_of(start, slot))
}

fn showing_of(start: Int, slot: Slot) -> Showing {
  span = Span { start, end: start + slot.seconds }
  Showing { notice: slot.notice, language: slot.language, span }
}

// Whether these are just the stored showings that start from `from` and before `until`, in order.
pub spec fn lists(showings: [Showing], state: State, screen: Str, from: Int, until: Int) -> Bool {
  every showing: Showing {
    showings.has(showing)
      == (from <= showing.span.start < until and was_handed_out(state, screen, showing))
  }
    and every j in 0..showings.size {
      every i in 0..j { showings[i].span.start < showings[j].span.start }
    }
}

proof fn counts_agree(
  showings: [Showing],
  state: State,
  screen: Str,
  from: Int,
  until: Int,
  need: Need,
) {
  require lists(showings, state, screen, from, until), from <= need.stay.start
  decreases until - from
  claim times_shown(showings, need) == range_list(need.stay.start, min(until, need.stay.end))
    .count(start => counts_at(state, screen, start, need))

  if until <= from { return }
  if showings.last() is some(latest) and latest.span.start == until - 1 {
    counts_agree(showings[..showings.size - 1], state, screen, from, until - 1, need)
  } else {
    counts_agree(showings, state, screen, from, until - 1, need)
  }
}

pub fn any_start_in(state: State, screen: Str, period: Span) -> Bool {
  starting = state.slots.all().from((screen, period.start)).before((screen, period.end))
  not starting.limit(1).keys().is_empty()
}

// The first stored showing of a notice in one language that starts at `from` or later.
pub fn first_of(state: State, notice: Str, language: Str, screen: Str, from: Second) -> Showing? {
  claim if result is some(first) { is_one_of(first, state, notice, language, screen, from) }

  same = state.slots.all_by(it => it.by_notice).under((notice, language, screen))
  rows = same.from((notice, language, screen, from)).limit(1).to_list()
  ((found_at, start), slot) = try rows.first()

  // A proof doesn't know what an index on disk holds.
  if found_at != screen or slot.notice != notice or slot.language != language or start < from {
    panic("the index gives only the rows that were asked for")
  }

  showing_of(start, slot)
}

pub spec fn is_first_of(
  first: Showing?,
  state: State,
  notice: Str,
  language: Str,
  screen: Str,
  from: Int,
) -> Bool {
  every showing: Showing {
    if is_one_of(showing, state, notice, language, screen, from) {
      first is some(found) and found.span.start <= showing.span.start
    }
  }
}

spec fn is_one_of(
  showing: Showing,
  state: State,
  notice: Str,
  language: Str,
  screen: Str,
  from: Int,
) -> Bool {
  was_handed_out(state, screen, showing)
    and showing.notice == notice
    and showing.language == language
    and from <= showing.span.start
}

// Rule 1, for what's stored.
pub spec fn are_apart(state: State) -> Bool {
  every screen: Text, start: Int, later: Int {
    if state.slots.row((screen, start)) is some(slot) and start < later < start + slot.seconds {
      state.slots.row((screen, later)) is none
    }
  }
}

pub proof fn apart_at_first() { claim are_apart(State {}) }

// Whether no stored showing overlaps the span.
pub spec fn is_clear(state: State, screen: Str, span: Span) -> Bool {
  every start: Int {
    if state.slots.row((screen, start)) is some(slot) {
      start + slot.seconds <= span.start or span.end <= start
    }
  }
}

pub const longest_showing = 600  // The claim below is false if a Slot can be longer.

// The time from `from` on that no stored showing takes.
pub fn time_left(state: State, screen: Str, from: Second) -> FreeTime {
  claim every span: Span {
    result.is_free(span) == (from <= span.start and is_clear(state, screen, span))
  }

  near = Span { start: from - longest_showing, end: spans.last_second }
  FreeTime(from, handed_out(state, screen, near).map(showing => showing.span))
}
