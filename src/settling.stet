// A notice is settled for a crew while all of the crew's workers have acknowledged it. The periods
// in which it was are stored, so that planning needn't read every worker's acknowledgements.
import ./notices
import ./spans { last_second, Second, Span }
import ./state { State }

pub spec fn is_settled(state: State, notice: Str, crew: Str) -> Bool {
  state.settled.row((notice, crew)) is some(periods)
    and periods.last() is some(latest)
    and latest.end == last_second
}

// Whether the crew needn't be shown the notice by `deadline`.
pub spec fn is_excused(state: State, notice: Str, crew: Str, deadline: Int, now: Int) -> Bool {
  (deadline <= now or is_settled(state, notice, crew))
    and state.settled.row((notice, crew)) is some(periods)
    and any period in periods { period.start < deadline <= period.end }
}

pub fn is_settled_now(state: State, notice: Str, crew: Str) -> Bool {
  claim result == is_settled(state, notice, crew)

  state.settled.get((notice, crew)) is some(periods) and is_ongoing(periods)
}

fn is_ongoing(periods: [Span]) -> Bool { periods.last()?.end == last_second }

// Whether the notice is settled at the crew's `deadline` for seeing it, which may be still to come.
pub fn is_settled_by(state: State, notice: Str, crew: Str, deadline: Second, now: Second) -> Bool {
  claim result == is_excused(state, notice, crew, deadline, now)

  periods = state.settled.get((notice, crew)) else return false

  // After the clock is set back, a period that a newcomer has ended can cover a time to come.
  (deadline <= now or is_ongoing(periods))
    and periods.any(period => period.start < deadline <= period.end)
}

// Call this after any change to who is in the crew.
pub fn review_crew(edit state: State, crew: Str, now: Second) {
  for (id, notice) in notices.on_after(state, now) {
    if notice.audience.has(crew) { review(edit state, id, crew, now) }
  }
}

// Begins or ends a settled period, if the crew has just become all acknowledged or stopped being
// so. Earlier periods are kept, so that a newcomer doesn't make past stays look neglected.
pub fn review(edit state: State, notice: Str, crew: Str, now: Second) {
  // A crew with no workers on record can't acknowledge, and so goes on being shown its notices.
  workers = state.workers.all_with_key(it => it.crew, crew).keys()
  is_settled =
    not workers.is_empty() and workers.all(worker => state.acknowledgements.has((notice, worker)))

  if is_settled == is_settled_now(state, notice, crew) { return }

  var periods = state.settled.get((notice, crew)) else []
  if is_settled {
    periods.push(Span { start: now, end: last_second })
  } else if periods.pop() is some(ongoing) and spans.between(ongoing.start, now) is some(ended) {
    periods.push(ended)
  }

  state.settled.put((notice, crew), periods)
}
