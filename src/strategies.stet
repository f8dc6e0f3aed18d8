// Finding the best plan for a spell is NP-hard, so this tries a few strategies and keeps the one
// that loses least.
import ./arranging { Strategy }
import ./first_round
import ./spells { Attempt, Spell }

// These are tried in order, until one loses nothing. They pack repeats together, to fit more in.
type Fallback = by_deadline | by_precedence | in_rounds

pub fn best_attempt(spell: Spell) -> Attempt {
  claim spell.allows(result.draft)

  var best = spell.attempt(Strategy { order: :deadline, spreads_repeats: true })
  for fallback in Fallback.all {
    if best.loss.is_nothing() { break }
    other = match fallback {
      :by_deadline => spell.attempt(Strategy { order: :deadline, spreads_repeats: false })
      :in_rounds => spell.attempt(Strategy { order: :rounds, spreads_repeats: false })

      // A strategy can't follow precedence by itself. It ranks the needs just once, though each
      // showing changes whose turn it is, and it can't move a showing aside to let another in.
      :by_precedence => spell.attempt_around(first_round.afresh(spell))
    }

    if other.loss.is_less_than(best.loss) { best = other }
  }

  best
}
