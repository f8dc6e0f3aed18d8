// One try at placing what's owed on a screen, in a given order.
import ./draft { Draft, has_no_room, never_overlap, serves }
import ./free_time { FreeTime }
import ./needs { Need, Shortfall, Showing, ShowingCount, times_shown }
import ./precedence { Series }
import ./spans { Second }

// `:deadline` serves the crew that leaves first, which fits the most in. The other two give every
// notice one showing before any is repeated. In each round, `:importance` begins with the
// notices that matter more, and `:rounds` with the crew that leaves first.
pub type Order = deadline | importance | rounds

// Repeats that are spread through a stay are likelier to be seen, but they break up the free time.
pub data Strategy { order: Order, spreads_repeats: Bool }

// What every plan has to meet, for what's `owed` and the time that's `open`.
pub spec fn is_sound(showings: [Showing], owed: [Shortfall], open: FreeTime) -> Bool {
  never_overlap(showings) and every showing in showings {
    open.is_free(showing.span) and any short in owed { serves(showing, short.need) }
  }
}

// A need is only left short if one more showing for it wouldn't fit anywhere.
pub spec fn wastes_no_room(showings: [Showing], owed: [Shortfall], open: FreeTime) -> Bool {
  every short in owed { is_met_or_full(showings, open, short.need, short.missing) }
}

pub spec fn is_met_or_full(showings: [Showing], open: FreeTime, need: Need, wanted: Int) -> Bool {
  times_shown(showings, need) >= wanted or has_no_room(showings, open, need)
}

// The `number`th of the showings that `owed[index]` is missing.
data Turn { index: Size, number: ShowingCount }

// A showing for `owed[index]` that's placed before any other.
pub data Kept { index: Size, start: Second }

pub fn arrange(
  owed: [Shortfall],
  open: FreeTime,
  strategy: Strategy,
  all: [Series],
  kept: [Kept] = [],
) -> Draft {
  claim is_sound(result.tally.showings, owed, open)
  claim wastes_no_room(result.tally.showings, owed, open)

  var draft = Draft.new(open)
  for Kept { index, start } in kept { top_up(edit draft, owed[index].need, 1, start) }
  if strategy.order is not :deadline { show_each_once(edit draft, owed, strategy.order, all) }

  turns = in_order(turns_for(owed, draft), owed, strategy.order, all)
  for at, turn in turns {
    invariant every done in turns[..at] {
      is_met_or_full(draft.tally.showings, open, owed[done.index].need, done.number)
    }

    short = owed[turn.index]
    from = if strategy.spreads_repeats {
      target(short.need, round_of(short, turn.number))
    } else {
      0
    }

    top_up(edit draft, short.need, turn.number, from)
  }

  draft
}

// The need at `position` in a series, waiting for its first showing.
data Waiting { rank: Rank, series: Size, position: Size, shown_at: Second? }

fn goes_first(one: Waiting, other: Waiting) -> Bool {
  (one.rank, one.series) < (other.rank, other.series)
}

// The first round. A showing changes the rank of the crew's next need of that notice, so each
// series has just one need in the queue at a time.
fn show_each_once(edit draft: Draft, owed: [Shortfall], order: Order, all: [Series]) {
  claim draft.open == old draft.open
  claim if is_sound(old draft.tally.showings, owed, draft.open) {
    is_sound(draft.tally.showings, owed, draft.open)
  }

  var queue = Heap<Waiting>()
  for series, Series { shown_at, indexes } in all {
    first = rank(owed[indexes[0]].need, 0, shown_at, order)
    queue.push(Waiting { rank: first, series, position: 0, shown_at }, goes_first)
  }

  is_one_stay =
    owed.all(short => (short.need.crew, short.need.stay) == (owed[0].need.crew, owed[0].need.stay))
  while queue.pop(goes_first) is some(Waiting { series, position, shown_at, .. }) {
    indexes = all[series].indexes
    need = owed[indexes[position]].need
    top_up(edit draft, need, 1, 0)
    if is_one_stay and draft.tally.count_for(need) == 0 {
      squeeze_in(edit draft, owed, indexes[position])
    }

    next = owed[indexes.get(position + 1) else continue].need
    is_shown = draft.tally.count_for(need) > 0
    since = if is_shown { some(precedence.after_showing(need, shown_at)) } else { shown_at }
    waiting = Waiting {
      rank: rank(next, 0, since, order),
      series,
      position: position + 1,
      shown_at: since,
    }

    queue.push(waiting, goes_first)
  }
}

// A notice that starts or ends during a stay can leave its free time in the wrong place, or in
// pieces. This lays out the first round afresh with `owed[index]` added, if it all fits that way.
// It would be too slow for a spell of many stays.
fn squeeze_in(edit draft: Draft, owed: [Shortfall], index: Size) {
  claim draft.open == old draft.open
  claim if is_sound(old draft.tally.showings, owed, draft.open) {
    is_sound(draft.tally.showings, owed, draft.open)
  }

  added = owed[index].need
  if draft.free_seconds_in(added.stay) < (added.reading_seconds else return) { return }

  wanted = owed.filter(short => short.need == added or draft.tally.count_for(short.need) > 0)
  var other = Draft.new(draft.open)
  for Shortfall { need, .. } in wanted.sorted_by(it => (it.need.window.end, it.need.window.start)) {
    top_up(edit other, need, 1, 0)
    if other.tally.count_for(need) == 0 { return }
  }

  draft = other
}

// Adds showings until the need has `wanted` of them, or there's no room. One that was placed for
// another crew may already count.
fn top_up(edit draft: Draft, need: Need, wanted: Int, from: Second) {
  claim draft.open == old draft.open
  claim is_met_or_full(draft.tally.showings, draft.open, need, wanted)
  claim every showing in draft.tally.showings {
    (old draft.tally.showings).has(showing) or serves(showing, need)
  }

  claim every other: Need, count: Int {
    if is_met_or_full(old draft.tally.showings, draft.open, other, count) {
      is_met_or_full(draft.tally.showings, draft.open, other, count)
    }
  }

  while draft.tally.count_for(need) < wanted {
    placed = draft.tally.showings.size
    draft.show(need, from)
    if draft.tally.showings.size == placed { return }
  }
}

// On a full screen, leaving out the needs that have no room saves most of the sorting.
fn turns_for(owed: [Shortfall], draft: Draft) -> List<Turn> {
  claim every turn in result { turn.index < owed.size }
  claim every index, short in owed {
    result.has(Turn { index, number: short.missing })
      or has_no_room(draft.tally.showings, draft.open, short.need)
  }

  var turns = List<Turn>()
  for index, short in owed {
    if not draft.has_room_for(short.need) { continue }
    for number in 1..=short.missing { turns.push(Turn { index, number }) }
  }

  turns
}

fn in_order(turns: [Turn], owed: [Shortfall], order: Order, all: [Series]) -> List<Turn> {
  var shown_at = List<Second?>.filled(owed.size, none)
  for series in all {
    for index in series.indexes { shown_at[index] = series.shown_at }
  }

  turns.sorted_by(turn => {
    round = round_of(owed[turn.index], turn.number)
    rank(owed[turn.index].need, round, if round == 0 { shown_at[turn.index] } else { none }, order)
  })
}

// How many showings in the stay come before this one, counting those that were handed out earlier.
fn round_of(short: Shortfall, number: ShowingCount) -> Int {
  short.need.required - short.missing + number - 1
}

type Rank = (Int, Int, Int, Int, Int)

// A lower rank goes first. Among equals, the one that the crew has gone longest without goes first,
// so that they take turns on a full screen. `:deadline` is for when everything fits, so it doesn't
// ask which notices are new.
fn rank(need: Need, round: Int, shown_at: Second?, order: Order) -> Rank {
  place = if round == 0 { Int(precedence.of(need, shown_at)) } else { -need.required }
  waited = shown_at else 0
  match order {
    :deadline => (need.window.end, -need.stay.start, round, -need.required, waited)
    :importance => (round, place, waited, need.window.end, -need.stay.start)
    :rounds => (round, need.window.end, -need.stay.start, place, waited)
  }
}

// Divides the window into equal parts, and returns the start of this round's.
fn target(need: Need, round: Int) -> Second {
  need.window.start + need.window.length() * round / need.required
}
