// What an attempt at a spell leaves out, and which of two such losses is less.
import ./precedence { Standing }

// The needs whose crews wouldn't see the notice at all in their stays.
pub type Unseen { worst_first: List<Standing> }

pub fn Unseen.new(take standings: List<Standing>) -> Unseen {
  Unseen { worst_first: standings.sorted() }
}

pub fn Unseen.is_empty(self) -> Bool { @worst_first.is_empty() }

// The worst need in which the two differ decides, so it outweighs any number of lesser ones.
pub fn Unseen.is_less_than(self, other: Unseen) -> Bool {
  for at, standing in @worst_first {
    rival = other.worst_first.get(at) else return false
    if standing != rival { return rival < standing }
  }

  @worst_first.size < other.worst_first.size
}

pub data Loss {
  critical: Unseen,
  others: Unseen,
  showings: Int,  // all that are missing, including repeats
}

pub fn Loss.has_unseen(self) -> Bool { not @critical.is_empty() or not @others.is_empty() }

pub fn Loss.is_nothing(self) -> Bool { not @has_unseen() and @showings == 0 }

pub fn Loss.is_less_than(self, other: Loss) -> Bool {
  if @critical != other.critical { return @critical.is_less_than(other.critical) }
  if @others != other.others { return @others.is_less_than(other.others) }
  @showings < other.showings
}

test "one need outweighs any number whose turn comes after it" {
  (first, later) = (Standing { tier: 0, shown_at: 5 }, Standing { tier: 0, shown_at: 6 })
  best_first = [
    Unseen([]),
    Unseen([later]),
    Unseen([later, later]),
    Unseen([first]),
    Unseen([later, first]),
  ]
  (one, other) = (each(0..5), each(0..5))
  expect best_first[one].is_less_than(best_first[other]) == (one < other)
}
