// A worker's move leaves alone the notices that have ended. If the clock was fast and is then set
// back, those come back on, and the move turns out to have come in time for them. This notices
// that, and corrects the crews' settled periods (src/settling.stet) and the count of moves that
// came in time (src/moves.stet).
import tasks
import server/http
import server/rules
import ./notices
import ./settling { agrees_with_workers, all_acknowledged, is_review, is_settled }
import ./spans { last_second, Second }
import ./state { database, State }

pub fn add_task(edit router: http.Router<Text>) { router.background(() => watch_clock()) }

// Nothing that's stored shows that the clock was set back once it has caught up again, so this has
// to notice in the meantime, even if no request comes.
fn watch_clock() {
  loop {
    for crew in crews_in_doubt(database.state(), spans.second_of(Clock.now())) {
      database.change(rules.no_caller(), (state, tx) => {
        correct_periods(edit state, crew, spans.second_of(tx.now))
      })
    }

    if not notices_in_doubt(database.state(), spans.second_of(Clock.now())).is_empty() {
      database.change(rules.no_caller(), (state, tx) => {
        count_moves_in_time(edit state, spans.second_of(tx.now))
      })
    }

    if tasks.sleep(2s) is not :woke { return }
  }
}

// The crews whose last review was at a time that's still to come, or isn't known.
fn crews_in_doubt(state: State, now: Second) -> List<Text> {
  state.crews.all().keys().filter(crew => now < (state.reviews.get(crew) else last_second))
}

// Corrects the periods of a crew that's in doubt, since they're all that a report has to go by once
// a stay or a notice is over. A notice that's waiting is left until it starts, or a clock that's
// wrongly years behind would rewrite the past of every notice.
fn correct_periods(edit state: State, crew: Str, now: Second) {
  claim is_review(old state, state, now)
  claim if agrees_with_workers(old state) { agrees_with_workers(state) }

  on = notices.on_after(state, now)
  var is_done = true
  for index, (id, notice) in on {
    invariant if agrees_with_workers(old state) { agrees_with_workers(state) }
    invariant if agrees_with_workers(old state) and is_done {
      every (done, earlier) in on[..index] {
        if earlier.audience.has(crew) and earlier.withdrawn_at is none {
          is_settled(state, done, crew) == all_acknowledged(old state, done, crew)
        }
      }
    }

    if not notice.audience.has(crew) or notice.withdrawn_at is not none { continue }
    if notice.runs.start <= now {
      settling.review(edit state, id, crew, now)
    } else if is_done {
      is_done = settling.has_ongoing_period(state, id, crew)
        == settling.every_worker_swiped(state, id, crew)
    }
  }

  if is_done { state.reviews.put(crew, now) }
}

// The notices that are on, though a move is dated after their end. That takes a clock that has been
// set back, and the move then came in time for them.
fn notices_in_doubt(state: State, now: Second) -> List<Text> {
  latest = state.moves.all_by(it => it.at).reversed().limit(1).values().first()?.at else return []
  var found = List<Text>()
  for (id, notice) in state.notices.all_by(it => it.last_on).after(now).through(latest).to_list() {
    is_on = notice.withdrawn_at is none and notice.runs.start <= now
    if is_on and state.moves_in_time.get(id) != state.moves.size() { found.push(id) }
  }

  found
}

// Records that every move so far came before those notices' ends, for late swipes to go by.
fn count_moves_in_time(edit state: State, now: Second) {
  claim identical(state, State { ..old state, moves_in_time: state.moves_in_time })

  for id in notices_in_doubt(state, now) { state.moves_in_time.put(id, state.moves.size()) }
}
