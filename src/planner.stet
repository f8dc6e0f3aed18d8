// Chooses a screen's required showings. It cuts the day into spells, and plans one at a time.
import ./arranging { arrange, is_sound, Strategy, wastes_no_room }
import ./draft { Draft }
import ./fairness
import ./free_time { FreeTime }
import ./needs { Shortfall, Showing }
import ./promise_keeping
import ./promises { Promised }
import ./spells { Spell }
import ./spreading
import ./strategies
import ./turns { LastShown }

// Returns showings for what's `owed`, in no particular order.
pub fn plan(
  owed: [Shortfall],
  open: FreeTime,
  take last_shown: LastShown = Map(),
  promised: Promised = promises.nothing,
) -> List<Showing> {
  claim is_sound(result, owed, open)
  claim wastes_no_room(result, owed, open)

  by_start = owed.sorted_by(short => short.need.window.start)
  var showings = List<Showing>(), first = 0
  while first < by_start.size {
    // Earlier spells end before the later ones start, which is why their showings can just be
    // joined.
    invariant 0 <= first <= by_start.size and is_break(by_start, first)
    invariant is_sound(showings, by_start[..first], open)
    invariant wastes_no_room(showings, by_start[..first], open)

    end = spell_end(by_start, first)
    in_spell = by_start[first..end]
    spell = Spell { owed: in_spell, open, series: turns.series_in(in_spell, last_shown, _ => true) }
    best = plan_spell(spell, promised)
    showings.extend(best.tally.showings)
    note_shown(edit last_shown, spell, best)
    first = end
  }

  showings
}

// For any time that spreading leaves free.
const to_fill_in = Strategy { order: :importance, spreads_repeats: true }

fn plan_spell(spell: Spell, promised: Promised) -> Draft {
  claim spell.allows(result)

  fresh = fairness.repair(spell, strategies.best_attempt(spell), firm: Set())
  var best = promise_keeping.keep(spell, promised, fresh).draft

  // One move can make room for another, or for a showing that was left out.
  while spreading.spread(best, spell.owed) is some(spread) {
    best = arrange(spell.owed, spell.open, to_fill_in, spell.series, spread)
  }

  best
}

// What a crew is shown in one spell bears on whose turn it is in the next. A need that was
// handed a showing is in no series, but its sighting is in `last_shown` already.
fn note_shown(edit last_shown: LastShown, spell: Spell, draft: Draft) {
  for series in spell.series {
    shown_at =
      series.walk(spell.owed, turn => draft.tally.count_for(spell.owed[turn.index].need) > 0)
    need = spell.owed[series.indexes[0]].need
    if shown_at is some(start) { last_shown[(need.notice, need.crew)] = start }
  }
}

// Whether every window before `at` has ended by the time that any later one starts.
spec fn is_break(owed: [Shortfall], at: Int) -> Bool {
  every i in 0..at {
    every j in at..owed.size { owed[i].need.window.end <= owed[j].need.window.start }
  }
}

// The next break after `first`. What lies between two breaks can be planned by itself.
fn spell_end(by_start: [Shortfall], first: Size) -> Size {
  proved require first < by_start.size and is_break(by_start, first)
  proved require every j in 0..by_start.size {
    every i in 0..j {
      by_start[i].need.window.start <= by_start[j].need.window.start
    }
  }

  claim first < result <= by_start.size and is_break(by_start, result)

  var busy_until = by_start[first].need.window.end
  for at in first + 1..by_start.size {
    invariant every i in first..at { by_start[i].need.window.end <= busy_until }

    window = by_start[at].need.window
    if window.start >= busy_until { return at }
    busy_until = max(busy_until, window.end)
  }

  by_start.size
}
