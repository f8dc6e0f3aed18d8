// How much it matters that a stay gets its one showing of a notice. That depends on what the crew
// has had, including in earlier stays of the same plan.
import ./needs { Need }
import ./spans { Second }

// The first matters most.
type Precedence = critical | new_important | new_routine | important | routine

// A more important notice is one that requires more showings.
fn of(need: Need, shown_at: Second?) -> Precedence {
  match (need.required, shown_at) {
    (3, _) => :critical
    (2, none) => :new_important
    (2, _) => :important
    (_, none) => :new_routine
    else => :routine
  }
}

// Whose turn it is. A lower standing goes first: by precedence, and then by how long the crew has
// gone without the notice. Never having had it counts as longest.
pub type Standing = (Int, Int)

pub fn standing(need: Need, shown_at: Second?) -> Standing {
  (Int(of(need, shown_at)), shown_at else 0)
}
