// Records patterns' stays as their dates come due, and skipped ones once their obstacles have gone.
//
// A round compares all that the patterns call for with what's stored. Nothing says how far an
// earlier round got, so neither a crash nor a wrong clock can leave a gap. It reads a snapshot and
// saves in small changes, so that displays don't wait for it.
import cores
import tasks
import time { Date }
import server/http
import server/rules
import server/saved_state { Tx }
import server/store
import ./roster
import ./shifts { Call }
import ./spans { day, Second }
import ./state { database, SkipReason, State }
import ./stays

const calls_per_change = 100

pub fn add_task(edit router: http.Router<Text>) { router.background(() => keep_up()) }

// All that can give a round new work to do.
data Conditions { now: Second, revision: Int, last_dates: Map<Text, Date> }

fn Conditions.follow_quietly(self, earlier: Conditions) -> Bool {
  earlier.now <= @now and earlier.revision == @revision and earlier.last_dates == @last_dates
}

fn keep_up() {
  var idle: Conditions? = none  // These are the latest, if there was nothing to do in them.
  loop {
    (snapshot, now) = (database.state(), spans.second_of(Clock.now()))
    last_dates = roster.last_dates_due(snapshot, now)
    conditions = Conditions { now, revision: snapshot.revision, last_dates }
    if idle is some(earlier) and conditions.follow_quietly(earlier) {
      idle = conditions
    } else {
      // Its steps may be overtaken by events, so a round that had any is followed by another.
      steps = plan(snapshot, now) else return
      for batch in steps.chunks(calls_per_change) {
        goes_on = database.change(rules.no_caller(), (state, tx) => {
          carry_out(edit state, edit tx, batch, conditions)
        })

        if not goes_on { break }
      }

      has_pruned = prune_skips()
      idle = if steps.is_empty() and not has_pruned { conditions } else { none }
    }

    if tasks.sleep(5s) is not :woke { return }
  }
}

// A stay to record, or with a `reason`, to list as skipped. `room` is what its screen had left that
// day.
data Step { call: Call, is_listed: Bool, reason: SkipReason?, room: Int }

// Returns none if the task is canceled.
fn plan(snapshot: Frozen<State>, now: Second) -> List<Step>? {
  var steps = List<Step>()
  for id in snapshot.patterns.all().keys() {
    steps.append(store.read_state(copy snapshot, state => steps_for(state, id, now)))
    if not tasks.yield_now() { return none }
  }

  cores.compute(() => take_turns(steps))
}

fn steps_for(state: State, id: Str, now: Second) -> List<Step> {
  calls = state.patterns.read(id, it => it.coming_calls(id, now)) else panic("it's in the snapshot")
  calls.filter_map(call => {
    (reason, room): (SkipReason?, Int) = match roster.outcome_of(state, call) {
      :on_record => return none
      :skipped(why) => (why, 0)
      :due(stay) => (none, stays.room_in_day(state, stay))
    }

    is_listed = state.skips.has(roster.skip_key(call))
    if is_listed and reason is not none { none } else { Step { call, is_listed, reason, room } }
  })
}

// Decides which of the stays that are due together give way to others. That's settled before any is
// saved, or room that a planner makes during the round would go to whichever came next.
fn take_turns(steps: [Step]) -> List<Step> {
  var busy_until = Map<(Text, Text), Int>(), taken = Map<(Text, Int), Int>()
  var decided = steps.sorted_by(step => (step.call.start, step.call.pattern[..]))
  for edit step in decided {
    if step.reason is not none { continue }
    Call { crew, screen, start, end, .. } = step.call
    if busy_until.get((crew, screen)) is some(until) and start < until {
      step.reason = :overlap
    } else if (taken.get((screen, start / day)) else 0) >= step.room {
      step.reason = :over_quota
    } else {
      busy_until[(crew, screen)] = end
      taken.increment((screen, start / day))
    }
  }

  decided.retain(step => step.reason is none or not step.is_listed)
  decided
}

// Returns false if the clock has been set back, since the steps may then be for dates that aren't
// due.
fn carry_out(edit state: State, edit tx: Tx, steps: [Step], planned: Conditions) -> Bool {
  now = spans.second_of(tx.now)
  if now < planned.now { return false }
  for Step { call, reason, .. } in steps {
    is_unchanged = state.patterns.read(call.pattern, it => it.revision <= planned.revision) == true
    if is_unchanged and now < call.start { roster.place(edit state, edit tx, call, reason) }
  }

  true
}

// Forgets the skipped stays that have begun, and returns whether there were any.
fn prune_skips() -> Bool {
  var has_pruned = false
  loop {
    removed = database.change(rules.no_caller(), (state, tx) => {
      begun = state.skips.all().through(spans.second_of(tx.now)).limit(calls_per_change).keys()
      for key in begun { state.skips.remove(key) }
      begun.size
    })

    if removed == 0 { return has_pruned }
    has_pruned = true
  }
}
