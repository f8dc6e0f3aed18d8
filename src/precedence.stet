// What decides which need goes first. Each record here, and each rank that's built from them, is
// compared by its fields in order, and the lower goes first.
import ./needs { Need }
import ./spans { Second }
import ./state { Importance }

// How much it matters that a stay gets its one showing of a notice. The first matters most.
type Precedence = critical | new_important | new_routine | important | routine

table precedence_of(importance: Importance, is_new: Bool) -> Precedence {
  :critical  | _     => :critical
  :important | true  => :new_important
  :routine   | true  => :new_routine
  :important | false => :important
  :routine   | false => :routine
}

// A position in Precedence's list, since cases can't be compared with `<`.
pub type Tier = Size

// Puts the more important notice first, whether or not it's new.
pub fn by_importance(need: Need) -> Tier { Int(precedence_of(need.importance, is_new: false)) }

// Whose turn it is.
pub data Standing {
  tier: Tier,
  shown_at: Second,  // so the crew that has gone longest without the notice goes first
}

Standing is Ordered

// For a stay's first showing. Never having had the notice counts as the longest wait.
pub fn standing(need: Need, shown_at: Second?) -> Standing {
  tier = Int(precedence_of(need.importance, is_new: shown_at is none))
  Standing { tier, shown_at: shown_at else 0 }
}

// Crews don't take turns at repeats.
pub fn repeat_standing(need: Need) -> Standing {
  Standing { tier: by_importance(need), shown_at: 0 }
}

// Whose time runs out first.
pub data Deadline {
  at: Second,
  seconds_there: Int,  // by then, so the crew that came last goes first
}

Deadline is Ordered

pub fn deadline(need: Need) -> Deadline {
  Deadline { at: need.window.end, seconds_there: need.window.end - need.stay.start }
}
