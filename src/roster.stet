// Turns the stays that a pattern calls for into stays on record, or into entries in the list of
// those that were skipped.
import time { Date }
import server/saved_state { Tx }
import ./shifts { Call, Pattern }
import ./spans { Second }
import ./state {
  Cancellation, cancelled_stay, longest_stay, Skip, SkipKey, SkipReason, State, Stay,
}
import ./stays

// Rule 11: whether every stay is as it was, apart from the pattern's own that haven't begun.
spec fn spares_other_stays(before: State, after: State, id: Str, now: Int) -> Bool {
  every key: Text {
    if before.stays.row(key) is some(was) {
      identical(after.stays.row(key), some(was)) or (was.pattern == id and now < was.span.start)
    }
  }
}

pub fn save(edit state: State, edit tx: Tx, id: Str, pattern: Pattern) {
  claim spares_other_stays(old state, state, id, tx.now.seconds())

  now = spans.second_of(tx.now)
  state.revision += 1
  state.patterns.put(id, Pattern { ..pattern, revision: state.revision })
  withdraw(edit state, id, now)
  for call in pattern.coming_calls(id, now) {
    invariant spares_other_stays(old state, state, id, now) and tx.now == old tx.now

    place(edit state, edit tx, call)
  }
}

pub fn remove(edit state: State, id: Str, now: Second) {
  state.patterns.remove(id)
  withdraw(edit state, id, now)
}

// Undoes what the pattern did for the time to come, apart from the stays and cancellations that
// it still calls for.
fn withdraw(edit state: State, id: Str, now: Second) {
  claim spares_other_stays(old state, state, id, now)

  for key in state.skips.all_with_key(it => it.pattern, id).keys() { state.skips.remove(key) }

  coming = state.stays.all_by(it => it.by_pattern).under(id).after((id, now))
  for (stay_id, stay) in coming.to_list() {
    if stay.pattern != id or stay.span.start <= now { panic("the index has just its coming stays") }
    if not is_called_for(state, stay) { stays.discard(edit state, stay_id, stay) }
  }

  for key in state.cancellations.all().under(id).keys() {
    if not is_called_for(state, cancelled_stay(key)) { state.cancellations.remove(key) }
  }
}

// Call this after a planner removes a stay. One that has begun is cancelled too, since the clock
// may be set back.
pub fn cancel(edit state: State, stay: Stay) {
  key = stay.cancellation_key() else return
  call = call_for(state.patterns.get(key.0) else return, key.0, stay) else return
  state.cancellations.put(key, Cancellation {})
  state.skips.put(skip_key(call), Skip { call, reason: :cancelled })
}

pub fn is_called_for(state: State, stay: Stay) -> Bool {
  id = stay.pattern else return false
  state.patterns.read(id, pattern => call_for(pattern, id, stay) is not none) == true
}

fn call_for(pattern: Pattern, id: Str, stay: Stay) -> Call? {
  pattern.calls_around(id, stay.span.start, days: 0).first_where(call => stay_for(call) == stay)
}

// Returns none if a change of the local clock leaves it empty or too long.
fn stay_for(call: Call) -> Stay? {
  span = try spans.between(try Second.of(call.start), try Second.of(call.end))
  if span.length() > longest_stay { return none }
  Stay { crew: call.crew, screen: call.screen, span, pattern: call.pattern }
}

pub fn skip_key(call: Call) -> SkipKey {
  (call.start, call.pattern, call.screen, call.date, call.local_start)
}

// By pattern, the last date whose stays are recorded by now.
pub fn last_dates_due(state: State, now: Second) -> Map<Text, Date> {
  Map.of_pairs(state.patterns.all().map(row => (row.key(), row.read(it => it.last_date_due(now)))))
}

// What has become of a stay that a pattern calls for.
pub type Outcome = on_record | skipped(SkipReason) | due(Stay)

pub fn outcome_of(state: State, call: Call) -> Outcome {
  stay = stay_for(call) else return :skipped(:clock_change)
  if state.is_cancelled(stay) { return :skipped(:cancelled) }
  if stays.overlapping(state, stay) is some(other) {
    return if other == stay { :on_record } else { :skipped(:overlap) }
  }

  if stays.room_in_day(state, stay) <= 0 { :skipped(:over_quota) } else { :due(stay) }
}

// Records the stay, or lists it as skipped. `held_back` is a reason to skip it even if it would
// fit.
pub fn place(edit state: State, edit tx: Tx, call: Call, held_back: SkipReason? = none) {
  // Rule 10, for one stay.
  claim (stay_for(call) is some(stay) and stays.is_recorded(state, stay))
    or state.skips.row(skip_key(call))?.call == call

  // It displaces no stay.
  claim every key: Text {
    (old state).stays.row(key) is none
      or identical(state.stays.row(key), (old state).stays.row(key))
  }

  match (outcome_of(state, call), held_back) {
    (:on_record, _) => {}
    (:skipped(reason), _) | (_, some(reason)) =>
      state.skips.put(skip_key(call), Skip { call, reason })
    (:due(stay), none) => {
      stays.add(edit state, tx.new_id(), stay)
      state.skips.remove(skip_key(call))
    }
  }
}
