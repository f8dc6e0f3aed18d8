// A notice is settled for a crew while all of the crew's workers have acknowledged it. The periods
// in which it was are stored, so that planning needn't read every worker's acknowledgements.
//
// A change to a crew leaves alone the notices that have ended. If the clock is then set back, they
// come back on with periods that may be out of date, so for those the workers are asked instead,
// until src/wrong_clock.stet has corrected them.
import ./moves
import ./notices
import ./spans { last_second, Second, Span }
import ./state { Notice, State }

pub spec fn is_settled(state: State, notice: Str, crew: Str) -> Bool {
  state.settled.row((notice, crew)) is some(periods)
    and periods.last() is some(latest)
    and latest.end == last_second
}

// The periods agree with the crew's workers for each notice that ends after this. Older data has no
// such time, and so none of its periods are trusted.
spec fn reviewed_at(state: State, crew: Str) -> Int { state.reviews.row(crew) else last_second }

// Whether the notice is on or waiting at `moment`.
pub spec fn is_open(state: State, id: Str, moment: Int) -> Bool {
  state.notices.row(id) is some(notice) and notice.withdrawn_at is none and moment < notice.runs.end
}

// What planning and the reports mean by a crew's having acknowledged a notice.
pub spec fn is_acknowledged(state: State, notice: Str, crew: Str, now: Int) -> Bool {
  if is_open(state, notice, now) and not is_open(state, notice, reviewed_at(state, crew)) {
    all_acknowledged(state, notice, crew)
  } else {
    is_settled(state, notice, crew)
  }
}

// Whether the crew needn't be shown the notice by `deadline`.
pub spec fn is_excused(state: State, notice: Str, crew: Str, deadline: Int, now: Int) -> Bool {
  if deadline <= now { return was_settled(state, notice, crew, deadline) }
  is_acknowledged(state, notice, crew, now)
    and (was_settled(state, notice, crew, deadline) or not is_settled(state, notice, crew))
}

// Whether the notice is settled in the last second before `moment`.
spec fn was_settled(state: State, notice: Str, crew: Str, moment: Int) -> Bool {
  state.settled.row((notice, crew)) is some(periods)
    and any period in periods { period.start < moment <= period.end }
}

// The rule, in terms of the workers themselves.
pub spec fn all_acknowledged(state: State, notice: Str, crew: Str) -> Bool {
  (any worker: Text { state.workers.row(worker)?.crew == crew }) and every worker: Text {
    if state.workers.row(worker)?.crew == crew {
      state.acknowledgements.row((notice, worker)) is not none
    }
  }
}

// Whether the stored periods agree with the workers and their acknowledgements, as far as
// `reviewed_at` says. `State.rules` proves that each change keeps this true, whatever its time.
pub spec fn agrees_with_workers(state: State) -> Bool {
  is_well_formed(state) and every crew: Text { agrees_for_crew(state, crew) }
}

spec fn agrees_for_crew(state: State, crew: Str) -> Bool {
  every notice: Text {
    if is_open(state, notice, reviewed_at(state, crew)) and is_for(state, notice, crew) {
      is_settled(state, notice, crew) == all_acknowledged(state, notice, crew)
    }
  }
}

pub spec fn is_for(state: State, id: Str, crew: Str) -> Bool {
  state.notices.row(id) is some(notice) and notice.audience.has(crew)
}

// A new notice has no rows left over under its id, and only a crew's last period can be ongoing.
spec fn is_well_formed(state: State) -> Bool {
  every notice: Text { is_well_formed_for(state, notice) }
}

spec fn is_well_formed_for(state: State, notice: Str) -> Bool {
  if state.notices.row(notice) is none {
    return every id: Text {
      state.acknowledgements.row((notice, id)) is none and state.settled.row((notice, id)) is none
    }
  }

  every crew: Text {
    if state.settled.row((notice, crew)) is some(periods) {
      every i in 0..periods.size - 1 { periods[i].end < last_second }
    }
  }
}

// Whether no period starts after `now`, which is so unless the clock has been set back.
pub spec fn began_by(state: State, now: Int) -> Bool {
  every key: (Text, Text) {
    if state.settled.row(key) is some(periods) {
      every period in periods { period.start <= now }
    }
  }
}

// Whether a change at `now` left earlier times as settled or unsettled as they were.
pub spec fn keeps_the_past(before: State, after: State, now: Int) -> Bool {
  every notice: Text, crew: Text, moment: Int {
    if moment <= now {
      was_settled(after, notice, crew, moment) == was_settled(before, notice, crew, moment)
    }
  }
}

pub proof fn agrees_at_first(now: Int) {
  claim agrees_with_workers(State {}) and began_by(State {}, now)
}

// `now` is any time at all, so this holds whatever the clock has done.
pub proof fn follows_the_workers(state: State, notice: Str, crew: Str, now: Int) {
  require agrees_with_workers(state), is_open(state, notice, now), is_for(state, notice, crew)
  claim is_acknowledged(state, notice, crew, now) == all_acknowledged(state, notice, crew)
}

pub proof fn began_as_time_passes(state: State, now: Int, later: Int) {
  require now <= later
  claim if began_by(state, now) { began_by(state, later) }
}

// What holds of any review at `now`.
pub spec fn is_review(before: State, after: State, now: Int) -> Bool {
  identical(after, State { ..before, settled: after.settled, reviews: after.reviews })
    and keeps_the_past(before, after, now)
    and (began_by(after, now) or not began_by(before, now))
}

// Goes only by the stored periods, which may be stale.
pub fn has_ongoing_period(state: State, notice: Str, crew: Str) -> Bool {
  claim result == is_settled(state, notice, crew)

  state.settled.get((notice, crew)) is some(periods) and is_ongoing(periods)
}

fn is_ongoing(periods: [Span]) -> Bool { periods.last()?.end == last_second }

fn periods_may_be_stale(state: State, id: Str, crew: Str, now: Second) -> Bool {
  claim result == (is_open(state, id, now) and not is_open(state, id, reviewed_at(state, crew)))

  reviewed = state.reviews.get(crew) else last_second
  now < reviewed
    and state.notices.read(id, it => it.withdrawn_at is none and now < it.runs.end <= reviewed)
      == true
}

// What the reports say of the crew. It goes by the periods, or by the workers if those may be
// stale.
pub fn counts_as_acknowledged(state: State, notice: Str, crew: Str, now: Second) -> Bool {
  claim result == is_acknowledged(state, notice, crew, now)

  if periods_may_be_stale(state, notice, crew, now) {
    return every_worker_swiped(state, notice, crew)
  }

  has_ongoing_period(state, notice, crew)
}

// Whether a stay needs no showing of the notice, since it's settled at the crew's `deadline` for
// seeing it. That may be past, or still to come.
pub fn can_go_without(state: State, notice: Str, crew: Str, deadline: Second, now: Second) -> Bool {
  claim result == is_excused(state, notice, crew, deadline, now)

  periods = state.settled.get((notice, crew)) else []
  is_covered = periods.any(period => period.start < deadline <= period.end)
  if deadline <= now { return is_covered }
  if periods_may_be_stale(state, notice, crew, now) {
    return every_worker_swiped(state, notice, crew) and (is_covered or not is_ongoing(periods))
  }

  // After the clock is set back, a period that a newcomer has ended can cover a time to come.
  is_covered and is_ongoing(periods)
}

// Call this after any change to who is in the crew.
pub fn review_crew(edit state: State, crew: Str, now: Second) {
  claim is_review(old state, state, now)
  claim if is_well_formed(old state) { is_well_formed(state) and agrees_for_crew(state, crew) }
  claim every notice: Text, other: Text {
    if other != crew {
      is_settled(state, notice, other) == is_settled(old state, notice, other)
        and reviewed_at(state, other) == reviewed_at(old state, other)
    }
  }

  // Rule 17, for the move itself.
  claim every notice: Text, asked: Int {
    if now <= asked and not notices.is_on_after(state, notice, now) {
      is_acknowledged(state, notice, crew, asked) == is_settled(old state, notice, crew)
    }
  }

  on = notices.on_after(state, now)
  for index, (id, notice) in on {
    invariant if is_well_formed(old state) {
      is_well_formed(state) and every (done, earlier) in on[..index] {
        if earlier.audience.has(crew) {
          is_settled(state, done, crew) == all_acknowledged(old state, done, crew)
        }
      }
    }

    if notice.audience.has(crew) { review(edit state, id, crew, now) }
  }

  state.reviews.put(crew, now)
}

// Begins or ends a settled period, if the crew has just become all acknowledged or stopped being
// so. Earlier periods are kept, so that a newcomer doesn't make past stays look neglected.
pub fn review(edit state: State, notice: Str, crew: Str, now: Second) {
  require now < last_second
  claim is_review(old state, state, now) and identical(state.reviews, old state.reviews)
  claim every other: (Text, Text) {
    if other != (notice, crew) {
      identical(state.settled.row(other), (old state).settled.row(other))
    }
  }

  claim if is_well_formed(old state) and state.notices.row(notice) is not none {
    is_well_formed(state)
      and is_settled(state, notice, crew) == all_acknowledged(old state, notice, crew)
  }

  var periods = state.settled.get((notice, crew)) else []
  if every_worker_swiped(state, notice, crew) {
    if is_ongoing(periods) { return }
    periods.push(Span { start: now, end: last_second })
  } else {
    // After the clock is set back, more than the last period may reach past now.
    if periods.all(period => period.end <= now) { return }
    periods = periods.filter_map(period => spans.between(period.start, min(period.end, now)))
  }

  state.settled.put((notice, crew), periods)
}

// Call this after a swipe for a notice that has ended, by a worker who's now in `present_crew`. It
// may complete the acknowledgement of the crew that they were in then, and never undoes one.
pub inline fn review_late(
  edit state: State,
  id: Str,
  notice: Notice,
  worker: Str,
  present_crew: Str,
  now: Second,
) {
  close_ended(edit state, present_crew, now)
  crew = moves.crew_at_end(state, worker, id, notice) else return
  var periods = state.settled.get((id, crew)) else []
  if not notice.audience.has(crew) or is_ongoing(periods) { return }

  for member in moves.workers_at_end(state, crew, id, notice) {
    if not state.acknowledgements.has((id, member)) { return }
  }

  close_ended(edit state, crew, now)
  periods.push(Span { start: now, end: last_second })
  state.settled.put((id, crew), periods)
}

// Records that the periods of notices that have ended may no longer agree with the crew's workers.
inline fn close_ended(edit state: State, crew: Str, now: Second) {
  if state.reviews.get(crew) is some(reviewed) and reviewed < now { state.reviews.put(crew, now) }
}

// Goes only by the crew's present workers. A crew with none on record can't acknowledge, and so
// goes on being shown its notices.
pub fn every_worker_swiped(state: State, notice: Str, crew: Str) -> Bool {
  claim result == all_acknowledged(state, notice, crew)

  workers = state.workers.all_with_key(it => it.crew, crew).keys()
  for worker in workers {
    if not state.acknowledgements.has((notice, worker)) { return false }
  }

  not workers.is_empty()
}
