// Chooses a screen's showings. Finding the best plan is NP-hard, so for each spell in which crews
// are at the screen, this tries a few strategies and keeps the one that loses least.
import ./arranging { arrange, is_sound, Placement, Strategy, wastes_no_room }
import ./draft { Draft }
import ./first_round { WhenFull }
import ./free_time { FreeTime }
import ./needs { Shortfall, Showing }
import ./precedence { Standing }
import ./promises { Promised }
import ./spans { Second }
import ./spreading
import ./turns { LastShown, Series }

const first_choice = Strategy { order: :deadline, spreads_repeats: true }

const by_deadline = Strategy { order: :deadline, spreads_repeats: false }
const by_importance = Strategy { order: :importance, spreads_repeats: false }
const in_rounds = Strategy { order: :rounds, spreads_repeats: false }

const fallbacks = [by_deadline, by_importance, in_rounds]

// For any time that spreading leaves free.
const to_fill_in = Strategy { order: :importance, spreads_repeats: true }

// Returns showings for what's `owed`, in no particular order.
pub fn plan(
  owed: [Shortfall],
  open: FreeTime,
  take last_shown: LastShown = Map(),
  promised: Promised = promises.nothing,
) -> List<Showing> {
  claim is_sound(result, owed, open)
  claim wastes_no_room(result, owed, open)

  by_start = owed.sorted_by(short => short.need.window.start)
  var showings = List<Showing>(), first = 0
  while first < by_start.size {
    // Earlier spells end before the later ones start, which is why their showings can just be
    // joined.
    invariant 0 <= first <= by_start.size and is_break(by_start, first)
    invariant is_sound(showings, by_start[..first], open)
    invariant wastes_no_room(showings, by_start[..first], open)

    end = spell_end(by_start, first)
    in_spell = by_start[first..end]
    spell = Spell { owed: in_spell, open, series: turns.series_in(in_spell, last_shown, _ => true) }
    best = best_draft(spell, promised)
    showings.extend(best.tally.showings)
    note_shown(edit last_shown, spell, best)
    first = end
  }

  showings
}

// What a crew is shown in one spell bears on whose turn it is in the next.
fn note_shown(edit last_shown: LastShown, spell: Spell, draft: Draft) {
  for series in spell.series {
    shown_at =
      series.walk(spell.owed, turn => draft.tally.count_for(spell.owed[turn.index].need) > 0)
    need = spell.owed[series.indexes[0]].need
    if shown_at is some(start) { last_shown[(need.notice, need.crew)] = start }
  }
}

// Whether every window before `at` has ended by the time that any later one starts.
spec fn is_break(owed: [Shortfall], at: Int) -> Bool {
  every i in 0..at {
    every j in at..owed.size { owed[i].need.window.end <= owed[j].need.window.start }
  }
}

// The next break after `first`. What lies between two breaks can be planned by itself.
fn spell_end(by_start: [Shortfall], first: Size) -> Size {
  proved require first < by_start.size and is_break(by_start, first)
  proved require every j in 0..by_start.size {
    every i in 0..j {
      by_start[i].need.window.start <= by_start[j].need.window.start
    }
  }

  claim first < result <= by_start.size and is_break(by_start, result)

  var busy_until = by_start[first].need.window.end
  for at in first + 1..by_start.size {
    invariant every i in first..at { by_start[i].need.window.end <= busy_until }

    window = by_start[at].need.window
    if window.start >= busy_until { return at }
    busy_until = max(busy_until, window.end)
  }

  by_start.size
}

fn best_draft(spell: Spell, promised: Promised) -> Draft {
  claim is_sound(result.tally.showings, spell.owed, spell.open)
  claim wastes_no_room(result.tally.showings, spell.owed, spell.open)

  var best = spell.keeping(promised, spell.in_turn(spell.best_attempt(), Set())).draft

  // One move can make room for another, or for a showing that was left out.
  while spreading.spread(best, spell.owed) is some(spread) {
    best = arrange(spell.owed, spell.open, to_fill_in, spell.series, spread)
  }

  best
}

type Spell { owed: [Shortfall], open: read FreeTime, series: List<Series> }

// A draft, what it loses, and the first showing of each need that it serves.
type Attempt { draft: Draft, loss: Loss, firsts: List<Placement> }

fn indexes_of(firsts: [Placement]) -> Set<Size> { Set.of(firsts.map(first => first.index)) }

spec fn Spell.allows(self, attempt: Attempt) -> Bool {
  is_sound(attempt.draft.tally.showings, @owed, @open)
    and wastes_no_room(attempt.draft.tally.showings, @owed, @open)
}

fn Spell.best_attempt(self) -> Attempt {
  claim @allows(result)

  var best = @attempt(first_choice, [])
  for strategy in fallbacks {
    if best.loss == Loss {} { break }
    firsts = if strategy == by_importance { first_round.afresh(@owed, @open, @series) } else { [] }

    other = @attempt(strategy, firsts)
    if other.loss < best.loss { best = other }
  }

  best
}

// An attempt may have given time to a need out of its turn. Putting that right can leave a gap for
// another, so this goes on until nothing changes. Only the first pass may move showings aside, or a
// long spell could take dozens.
fn Spell.in_turn(self, take best: Attempt, firm: Set<Size>) -> Attempt {
  proved require @allows(best)
  claim @allows(result)

  var when_full = WhenFull.move_others
  while not best.loss.critical.is_empty() or not best.loss.others.is_empty() {
    firsts = first_round.revised(@owed, @open, @series, best.firsts, firm, when_full)
    if indexes_of(firsts) == indexes_of(best.firsts) { break }

    other = @attempt(by_importance, firsts)
    if when_full is :go_without and other.loss >= best.loss { break }
    (best, when_full) = (other, :go_without)
  }

  best
}

// If a fresh attempt goes back on the last plan, this starts again from the times that were
// promised.
fn Spell.keeping(self, promised: Promised, take fresh: Attempt) -> Attempt {
  proved require @allows(fresh)
  claim @allows(result)

  (starts, firm) = @promises(promised)
  upset = upset_by(fresh, starts, firm)
  if upset.dropped == 0 and upset.unpromised == 0 { return fresh }

  kept = first_round.revised(@owed, @open, @series, starts, firm, :move_others)
  held = @in_turn(@attempt(by_importance, kept), firm)
  if upset < upset_by(held, starts, firm) { fresh } else { held }
}

// The starts that were promised, and the needs for which that's firm, by their indexes.
fn Spell.promises(self, promised: Promised) -> (List<Placement>, Set<Size>) {
  var starts = List<Placement>(), firm = Set<Size>()
  for index in @series.flat_map(series => series.indexes) {
    terms = promised.terms_for(@owed[index].need) else continue
    if terms.start is some(start) { starts.push(Placement { index, start }) }
    if terms.is_firm { firm.add(index) }
  }

  (starts, firm)
}

// How an attempt differs from what was promised, compared in the order of these fields. So even
// after a change, a promised showing is only given up to do better for critical notices.
data Upset {
  broken: Int,      // firm needs that lose their showing
  unpromised: Int,  // firm needs that gain one
  critical: Unseen,
  dropped: Int,  // all the needs that lose one
  loss: Loss,
}

Upset is Ordered

fn upset_by(attempt: Attempt, starts: [Placement], firm: Set<Size>) -> Upset {
  (promised, shown) = (indexes_of(starts), indexes_of(attempt.firsts))
  dropped = promised.filter(index => not shown.has(index))
  Upset {
    broken: dropped.count(index => firm.has(index)),
    unpromised: firm.count(index => shown.has(index) and not promised.has(index)),
    critical: attempt.loss.critical,
    dropped: dropped.size,
    loss: attempt.loss,
  }
}

// The notices that a crew wouldn't see at all in its stay. Their standings are negated and the
// worst loss is first, so that it outweighs any number of lesser ones.
type Unseen = List<(Int, Int)>

fn worst_first(standings: [Standing]) -> Unseen {
  standings.sorted().map(((place, shown_at)) => (-place, -shown_at))
}

// Losses are compared in the order of these fields.
data Loss {
  critical: Unseen = [],
  others: Unseen = [],
  showings: Int = 0,  // all that are missing
}

Loss is Ordered

// Places the showings in `kept`, and then the rest by the strategy.
fn Spell.attempt(self, strategy: Strategy, kept: [Placement]) -> Attempt {
  claim @allows(result)

  one_for_each_start = Map.of(kept, first => (first.start, first))
  draft = arrange(@owed, @open, strategy, @series, one_for_each_start.values())
  var showings = 0
  var firsts = List<Placement>()
  var critical = List<Standing>()
  var others = List<Standing>()
  for Shortfall { need, missing } in @owed {
    if need.reading_seconds is none { continue }  // No strategy could show it.
    showings += max(missing - draft.tally.count_for(need), 0)
  }

  for series in @series {
    _ = series.walk(@owed, turn => {
      need = @owed[turn.index].need
      start = draft.tally.first_start_for(need) else {
        edit unseen = if need.required == 3 { critical } else { others }
        unseen.push(precedence.standing(need, turn.shown_at))
        return false
      }

      firsts.push(Placement { index: turn.index, start })
      true
    })
  }

  loss = Loss { critical: worst_first(critical), others: worst_first(others), showings }
  Attempt { draft, loss, firsts }
}
