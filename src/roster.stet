// Turns the stays that a pattern calls for into stays on record, or into entries in the list of
// those that were skipped.
import time { Date }
import server/saved_state { Tx }
import ./shifts { Call, Pattern }
import ./spans { Second, Span }
import ./state { Cancellation, longest_stay, Skip, SkipKey, SkipReason, State, Stay }
import ./stays

pub fn save(edit state: State, edit tx: Tx, id: Str, pattern: Pattern) {
  now = spans.second_of(tx.now)
  withdraw(edit state, id, pattern, now)
  state.patterns.put(id, pattern)
  for call in pattern.coming_calls(id, now) { place(edit state, edit tx, call) }
}

pub fn remove(edit state: State, id: Str, now: Second) {
  withdraw(edit state, id, none, now)
  state.patterns.remove(id)
}

// Undoes what the pattern did for the time to come, apart from what its replacement calls for too.
fn withdraw(edit state: State, id: Str, replacement: Pattern?, now: Second) {
  for key in state.skips.all_with_key(it => it.pattern, id).keys() { state.skips.remove(key) }

  coming = state.stays.all_by(it => it.by_pattern).under(id).after((id, now))
  for (stay_id, stay) in coming.to_list() {
    if call_for(replacement, id, stay) is none { stays.discard(edit state, stay_id, stay) }
  }

  for key in state.cancellations.all().under(id).keys() {
    (_, crew, screen, start, end) = key
    stay = Stay { crew, screen, span: Span { start, end }, pattern: id }
    if call_for(replacement, id, stay) is none { state.cancellations.remove(key) }
  }
}

// Call this after a planner removes a stay. One that has begun is cancelled too, since the clock
// may be set back.
pub fn cancel(edit state: State, stay: Stay) {
  key = stay.cancellation_key() else return
  call = call_for(state.patterns.get(key.0), key.0, stay) else return
  state.cancellations.put(key, Cancellation {})
  state.skips.put(skip_key(call), Skip { call, reason: :cancelled })
}

fn call_for(pattern: Pattern?, id: Str, stay: Stay) -> Call? {
  (try pattern).calls_around(id, stay.span.start, days: 0)
    .first_where(call => stay_for(call) == stay)
}

// Returns none if a change of the local clock leaves it empty or too long.
fn stay_for(call: Call) -> Stay? {
  span = try spans.between(try Second.of(call.start), try Second.of(call.end))
  if span.length() > longest_stay { return none }
  Stay { crew: call.crew, screen: call.screen, span, pattern: call.pattern }
}

fn skip_key(call: Call) -> SkipKey {
  (call.start, call.pattern, call.screen, call.date, call.local_start)
}

// By pattern, the last date whose stays are recorded by now.
pub fn last_dates_due(state: State, now: Second) -> Map<Text, Date> {
  Map.of_pairs(state.patterns.all().map(row => (row.key(), row.read(it => it.last_date_due(now)))))
}

pub type Standing = on_record | skipped(SkipReason) | due(Stay)

pub fn standing_of(state: State, call: Call) -> Standing {
  stay = stay_for(call) else return :skipped(:clock_change)
  if stay.cancellation_key() is some(key) and state.cancellations.has(key) {
    return :skipped(:cancelled)
  }

  if stays.overlapping(state, stay) is some(other) {
    return if other == stay { :on_record } else { :skipped(:overlap) }
  }

  if stays.room_in_day(state, stay) <= 0 { :skipped(:over_quota) } else { :due(stay) }
}

fn place(edit state: State, edit tx: Tx, call: Call) {
  match standing_of(state, call) {
    :on_record => {}
    :skipped(reason) => state.skips.put(skip_key(call), Skip { call, reason })
    :due(stay) => stays.add(edit state, tx.new_id(), stay)
  }
}
