// How much it matters that a stay gets its one showing of a notice. That depends on what the crew
// has had, including in earlier stays of the same plan.
import ./needs { Need, Shortfall }
import ./spans { Second }

// By notice and crew, the start of the last stay in which the crew was shown the notice. A notice
// that's new to the crew has no entry.
pub type LastShown = Map<(Text, Text), Second>

// The first matters most.
type Precedence = critical | new_important | new_routine | important | routine

// A more important notice is one that requires more showings.
fn of(need: Need, shown_at: Second?) -> Precedence {
  match (need.required, shown_at) {
    (3, _) => :critical
    (2, none) => :new_important
    (2, _) => :important
    (_, none) => :new_routine
    else => :routine
  }
}

// Whose turn it is. A lower standing goes first: by precedence, and then by how long the crew has
// gone without the notice. Never having had it counts as longest.
pub type Standing = (Int, Int)

pub fn standing(need: Need, shown_at: Second?) -> Standing {
  (Int(of(need, shown_at)), shown_at else 0)
}

// When the crew was last shown the notice, once this need has a showing. After the clock is set
// back, a later stay may have had one already.
pub fn after_showing(need: Need, shown_at: Second?) -> Second {
  max(need.stay.start, shown_at else 0)
}

// One crew's needs of one notice, as their indexes in order of time. `shown_at` is from before the
// first.
pub data Series { shown_at: Second?, indexes: List<Size> }

// Groups the needs that have had no showing, and could have one. `owed` is in order of time.
pub fn series_in(owed: [Shortfall], last_shown: LastShown) -> List<Series> {
  var found = Map<(Text, Text), Series>()
  for index, Shortfall { need, missing } in owed {
    if missing < need.required or need.reading_seconds is none { continue }
    key = (need.notice, need.crew)
    found.get_or_insert(key, Series { shown_at: last_shown.get(key), indexes: [] }).indexes
      .push(index)
  }

  found.values()
}
