// Among equals, the turn goes to the crew that has gone longest without its notice. A showing in
// one stay changes that for the next, so a plan has to walk through each crew's stays in order.
import ./needs { Need, Shortfall }
import ./spans { Second }

// By notice and crew, the start of the last stay in which the crew was shown the notice. A notice
// that's new to the crew has no entry.
pub type LastShown = Map<(Text, Text), Second>

// One crew's needs of one notice, as their indexes in what's owed, in order of time. `shown_at` is
// when the crew last had the notice before the first of them.
pub data Series { shown_at: Second?, indexes: List<Size> }

// Groups the needs that have had no showing and could have one, of those that are wanted. `owed` is
// in order of time.
pub fn series_in(
  owed: [Shortfall],
  last_shown: LastShown,
  is_wanted: fn(Need) -> Bool,
) -> List<Series> {
  var found = Map<(Text, Text), Series>()
  for index, Shortfall { need, missing } in owed {
    if missing < need.required() or need.reading_seconds is none or not is_wanted(need) { continue }
    key = (need.notice, need.crew)
    found.get_or_insert(key, Series { shown_at: last_shown.get(key), indexes: [] }).indexes
      .push(index)
  }

  found.values()
}

// The need at `index` in what's owed, and when its crew will last have had the notice by then.
pub data Turn { index: Size, shown_at: Second? }

// How far a walk through one series has come.
pub type Walk { ahead: [Size], shown_at: Second? }

pub fn Walk.new(series: Series) -> Walk {
  Walk { ahead: series.indexes, shown_at: series.shown_at }
}

// Returns none at the end of the series.
pub fn Walk.turn(self) -> Turn? { Turn { index: try @ahead.first(), shown_at: @shown_at } }

// Goes on to the next turn. `is_shown` says whether this one got a showing.
pub fn Walk.advance(edit self, owed: [Shortfall], is_shown: Bool) {
  // After the clock is set back, a later stay may have had the notice already.
  if is_shown {
    @shown_at = max(owed[@ahead[0]].need.stay.start, @shown_at else 0)
  }

  @ahead = @ahead[1..]
}

// Visits every turn, and returns when the crew will last have had the notice after them all.
// `visit` returns whether its turn gets a showing.
pub fn Series.walk(self, owed: [Shortfall], visit: fn(Turn) -> Bool) -> Second? {
  var walk = Walk(self)
  while walk.turn() is some(turn) { walk.advance(owed, visit(turn)) }
  walk.shown_at
}
