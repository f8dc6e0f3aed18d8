// Holds a spell's plan to what the last fetch promised of critical notices (src/promises.stet).
import ./arranging { needs_placed, Placement }
import ./fairness
import ./first_round
import ./losses { Loss }
import ./promises { Promised }
import ./spells { Attempt, Spell }

// If a fresh attempt goes back on the last plan, this starts again from the times that were
// promised, and returns whichever of the two upsets less.
pub fn keep(spell: Spell, promised: Promised, take fresh: Attempt) -> Attempt {
  proved require spell.allows(fresh.draft)
  claim spell.allows(result.draft)

  commitments = commitments_in(spell, promised)
  upset = commitments.upset_by(fresh)
  if upset.dropped == 0 and upset.unpromised == 0 { return fresh }

  firsts = first_round.revised(spell, commitments.firsts, commitments.firm, :move_others)
  held = fairness.repair(spell, spell.attempt_around(firsts), commitments.firm)
  if upset.is_less_than(commitments.upset_by(held)) { fresh } else { held }
}

// The first showings that were promised in a spell, and the indexes of the needs that are firm.
data Commitments { firsts: List<Placement> = [], firm: Set<Size> = Set() }

fn commitments_in(spell: Spell, promised: Promised) -> Commitments {
  var found = Commitments {}
  for index in spell.series.flat_map(series => series.indexes) {
    terms = promised.terms_for(spell.owed[index].need) else continue
    if terms.start is some(start) { found.firsts.push(Placement { index, start }) }
    if terms.is_firm { found.firm.add(index) }
  }

  found
}

// How an attempt differs from what was promised.
data Upset {
  broken: Int,      // firm needs that lose their showing
  unpromised: Int,  // firm needs that gain one
  dropped: Int,     // all the needs that lose one
  loss: Loss,
}

// Even after a change, a promised showing is only given up to do better for critical notices.
fn Upset.is_less_than(self, other: Upset) -> Bool {
  if @broken != other.broken { return @broken < other.broken }
  if @unpromised != other.unpromised { return @unpromised < other.unpromised }
  if @loss.critical != other.loss.critical {
    return @loss.critical.is_less_than(other.loss.critical)
  }

  if @dropped != other.dropped { return @dropped < other.dropped }
  @loss.is_less_than(other.loss)
}

fn Commitments.upset_by(self, attempt: Attempt) -> Upset {
  (promised, shown) = (needs_placed(@firsts), needs_placed(attempt.firsts))
  dropped = promised.difference(shown)
  Upset {
    broken: dropped.count(index => @firm.has(index)),
    unpromised: @firm.count(index => shown.has(index) and not promised.has(index)),
    dropped: dropped.size,
    loss: attempt.loss,
  }
}
