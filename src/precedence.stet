// How much it matters that a stay gets its one showing of a notice. That depends on what the crew
// has had, including in earlier stays of the same plan.
import ./needs { Need }
import ./spans { Second }
import ./state { Importance }

// The first matters most.
type Precedence = critical | new_important | new_routine | important | routine

table precedence_of(importance: Importance, is_new: Bool) -> Precedence {
  :critical  | _     => :critical
  :important | true  => :new_important
  :routine   | true  => :new_routine
  :important | false => :important
  :routine   | false => :routine
}

// Whose turn it is. A lower standing goes first: by precedence, and then by how long the crew has
// gone without the notice. Never having had it counts as longest.
pub type Standing = (Int, Int)

pub fn standing(need: Need, shown_at: Second?) -> Standing {
  (Int(precedence_of(need.importance, shown_at is none)), shown_at else 0)
}
