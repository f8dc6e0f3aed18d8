// The attempt that loses least may still have given time to a need out of its turn. This gives that
// time to the need whose turn it is.
import ./arranging { needs_placed }
import ./first_round { WhenFull }
import ./spells { Attempt, Spell }

// Putting one turn right can leave a gap for another, so this goes on until nothing changes. The
// needs whose indexes are in `firm` keep their showings.
pub fn repair(spell: Spell, take best: Attempt, firm: Set<Size>) -> Attempt {
  proved require spell.allows(best.draft)
  claim spell.allows(result.draft)

  // Only the first pass may move showings aside, or a long spell could take dozens.
  var when_full = WhenFull.move_others
  while best.loss.has_unseen() {
    firsts = first_round.revised(spell, best.firsts, firm, when_full)
    if needs_placed(firsts) == needs_placed(best.firsts) { break }

    // The first pass stands whatever it loses. Later ones have to do better, so that this ends.
    other = spell.attempt_around(firsts)
    if when_full is :go_without and not other.loss.is_less_than(best.loss) { break }
    (best, when_full) = (other, :go_without)
  }

  best
}
