// Chooses a screen's showings. Finding the best plan is NP-hard, so for each spell in which crews
// are at the screen, this tries a few strategies and keeps the one that loses least.
import ./arranging { arrange, is_sound, Kept, Strategy, wastes_no_room }
import ./draft { Draft }
import ./first_round { Firsts }
import ./free_time { FreeTime }
import ./needs { Shortfall, Showing }
import ./precedence { LastShown, Series, Standing }
import ./spans { Second }

const first_choice = Strategy { order: :deadline, spreads_repeats: true }

const by_deadline = Strategy { order: :deadline, spreads_repeats: false }
const by_importance = Strategy { order: :importance, spreads_repeats: false }
const in_rounds = Strategy { order: :rounds, spreads_repeats: false }

const fallbacks = [by_deadline, by_importance, in_rounds]

// Returns showings for what's `owed`, in no particular order.
pub fn plan(
  owed: [Shortfall],
  open: FreeTime,
  take last_shown: LastShown = Map(),
) -> List<Showing> {
  claim is_sound(result, owed, open)
  claim wastes_no_room(result, owed, open)

  by_start = owed.sorted_by(short => short.need.window.start)
  var showings = List<Showing>(), first = 0
  while first < by_start.size {
    // Earlier spells end before the later ones start, which is why their showings can just be
    // joined.
    invariant 0 <= first <= by_start.size and is_break(by_start, first)
    invariant is_sound(showings, by_start[..first], open)
    invariant wastes_no_room(showings, by_start[..first], open)

    end = spell_end(by_start, first)
    best = best_draft(by_start[first..end], open, last_shown)
    showings.extend(best.tally.showings)
    note_shown(edit last_shown, best, by_start[first..end])
    first = end
  }

  showings
}

fn note_shown(edit last_shown: LastShown, draft: Draft, owed: [Shortfall]) {
  for Shortfall { need, .. } in owed {
    if draft.tally.count_for(need) == 0 { continue }
    key = (need.notice, need.crew)
    last_shown[key] = precedence.after_showing(need, last_shown.get(key))
  }
}

// Whether every window before `at` has ended by the time that any later one starts.
spec fn is_break(owed: [Shortfall], at: Int) -> Bool {
  every i in 0..at {
    every j in at..owed.size { owed[i].need.window.end <= owed[j].need.window.start }
  }
}

// The next break after `first`. What lies between two breaks can be planned by itself.
fn spell_end(by_start: [Shortfall], first: Size) -> Size {
  proved require first < by_start.size and is_break(by_start, first)
  proved require every j in 0..by_start.size {
    every i in 0..j {
      by_start[i].need.window.start <= by_start[j].need.window.start
    }
  }

  claim first < result <= by_start.size and is_break(by_start, result)

  var busy_until = by_start[first].need.window.end
  for at in first + 1..by_start.size {
    invariant every i in first..at { by_start[i].need.window.end <= busy_until }

    window = by_start[at].need.window
    if window.start >= busy_until { return at }
    busy_until = max(busy_until, window.end)
  }

  by_start.size
}

fn best_draft(owed: [Shortfall], open: FreeTime, last_shown: LastShown) -> Draft {
  claim is_sound(result.tally.showings, owed, open)
  claim wastes_no_room(result.tally.showings, owed, open)

  series = precedence.series_in(owed, last_shown)
  var best = arrange(owed, open, first_choice, series), least = assess(best, owed, series)
  for strategy in fallbacks {
    if least.loss == Loss {} { break }
    firsts = if strategy == by_importance { first_round.lay_out(owed, open, series) } else { Map() }
    other = arrange(owed, open, strategy, series, keeping(firsts))
    outcome = assess(other, owed, series)
    if outcome.loss < least.loss { (best, least) = (other, outcome) }
  }

  // The best of those may still have given time to a need out of its turn. Putting that right can
  // leave a gap for another, so this goes on until nothing changes. Only the first pass may move
  // showings aside, or a long spell could take dozens.
  var may_move = true
  while not least.loss.unseen.is_empty() {
    firsts = first_round.lay_out(owed, open, series, least.firsts, may_move)
    if Set.of(firsts.keys()) == Set.of(least.firsts.keys()) { break }

    other = arrange(owed, open, by_importance, series, keeping(firsts))
    outcome = assess(other, owed, series)
    if not may_move and outcome.loss >= least.loss { break }
    (best, least, may_move) = (other, outcome, false)
  }

  best
}

fn keeping(firsts: Firsts) -> List<Kept> { firsts.map((index, start) => Kept { index, start }) }

// Losses are compared in the order of these fields.
data Loss {
  // The notices that a crew wouldn't see at all in its stay. Their standings are negated and the
  // worst loss is first, so that it outweighs any number of lesser ones.
  unseen: List<(Int, Int)> = [],
  showings: Int = 0,  // all that are missing
}

Loss is Ordered

// What a draft loses, and the first showing of each need that it serves.
data Outcome { loss: Loss, firsts: Firsts }

fn assess(draft: Draft, owed: [Shortfall], all: [Series]) -> Outcome {
  var showings = 0, unseen = List<Standing>(), firsts: Firsts = Map()
  for Shortfall { need, missing } in owed {
    if need.reading_seconds is none { continue }  // No strategy could show it.
    showings += max(missing - draft.tally.count_for(need), 0)
  }

  for series in all {
    var shown_at = series.shown_at
    for index in series.indexes {
      need = owed[index].need
      if draft.tally.first_start_for(need) is some(start) {
        firsts[index] = start
        shown_at = precedence.after_showing(need, shown_at)
      } else {
        unseen.push(precedence.standing(need, shown_at))
      }
    }
  }

  worst_first = unseen.sorted().map(((place, shown_at)) => (-place, -shown_at))
  Outcome { loss: Loss { unseen: worst_first, showings }, firsts }
}
