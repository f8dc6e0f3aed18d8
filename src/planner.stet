// Chooses a screen's showings. Finding the best plan is NP-hard, so for each spell in which crews
// are at the screen, this tries a few strategies and keeps the one that loses least.
import ./arranging { arrange, is_sound, LastShown, Strategy, wastes_no_room }
import ./draft { Draft }
import ./free_time { FreeTime }
import ./needs { Shortfall, Showing }

const first_choice = Strategy { order: :deadline, spreads_repeats: true }

const fallbacks = [
  Strategy { order: :deadline, spreads_repeats: false },
  Strategy { order: :importance, spreads_repeats: false },
  Strategy { order: :rounds, spreads_repeats: false },
]

// Returns showings for what's `owed`, in no particular order.
pub fn plan(
  owed: [Shortfall],
  open: FreeTime,
  take last_shown: LastShown = Map(),
) -> List<Showing> {
  claim is_sound(result, owed, open)
  claim wastes_no_room(result, owed, open)

  by_start = owed.sorted_by(short => short.need.window.start)
  var showings = List<Showing>(), first = 0
  while first < by_start.size {
    // Earlier spells end before the later ones start, which is why their showings can just be
    // joined.
    invariant 0 <= first <= by_start.size and is_break(by_start, first)
    invariant is_sound(showings, by_start[..first], open)
    invariant wastes_no_room(showings, by_start[..first], open)

    end = spell_end(by_start, first)
    best = best_draft(by_start[first..end], open, last_shown)
    showings.extend(best.tally.showings)
    note_shown(edit last_shown, best, by_start[first..end])
    first = end
  }

  showings
}

fn note_shown(edit last_shown: LastShown, draft: Draft, owed: [Shortfall]) {
  for Shortfall { need, .. } in owed {
    if draft.tally.count_for(need) > 0 { last_shown[(need.notice, need.crew)] = need.stay.start }
  }
}

// Whether every window before `at` has ended by the time that any later one starts.
spec fn is_break(owed: [Shortfall], at: Int) -> Bool {
  every i in 0..at {
    every j in at..owed.size { owed[i].need.window.end <= owed[j].need.window.start }
  }
}

// The next break after `first`. What lies between two breaks can be planned by itself.
fn spell_end(by_start: [Shortfall], first: Size) -> Size {
  proved require first < by_start.size and is_break(by_start, first)
  proved require every j in 0..by_start.size {
    every i in 0..j {
      by_start[i].need.window.start <= by_start[j].need.window.start
    }
  }

  claim first < result <= by_start.size and is_break(by_start, result)

  var busy_until = by_start[first].need.window.end
  for at in first + 1..by_start.size {
    invariant every i in first..at { by_start[i].need.window.end <= busy_until }

    window = by_start[at].need.window
    if window.start >= busy_until { return at }
    busy_until = max(busy_until, window.end)
  }

  by_start.size
}

fn best_draft(owed: [Shortfall], open: FreeTime, last_shown: LastShown) -> Draft {
  claim is_sound(result.tally.showings, owed, open)
  claim wastes_no_room(result.tally.showings, owed, open)

  var best = arrange(owed, open, first_choice, last_shown), least = loss(best, owed, last_shown)
  for strategy in fallbacks {
    if least == Loss {} { break }
    other = arrange(owed, open, strategy, last_shown)
    other_loss = loss(other, owed, last_shown)
    if other_loss < least { (best, least) = (other, other_loss) }
  }

  best
}

// Losses are compared in the order of these fields.
data Loss {
  // The notices that a crew wouldn't see at all in its stay.
  critical: Int = 0,
  important: Int = 0,
  routine: Int = 0,

  neglect: Int = 0,   // the lower, the more recently their crews last saw those notices
  showings: Int = 0,  // all that are missing
}

Loss is Ordered

fn loss(draft: Draft, owed: [Shortfall], last_shown: LastShown) -> Loss {
  var lost = Loss {}
  for Shortfall { need, missing } in owed {
    if need.reading_seconds is none { continue }  // No strategy could show it.
    still_missing = max(missing - draft.tally.count_for(need), 0)
    lost.showings += still_missing
    if still_missing < need.required { continue }
    lost.neglect -= last_shown.get((need.notice, need.crew)) else 0
    match need.required {
      3 => lost.critical += 1
      2 => lost.important += 1
      else => lost.routine += 1
    }
  }

  lost
}
