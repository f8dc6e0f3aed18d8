// One try at placing what's owed on a screen, in a given order.
import ./draft { Draft, has_no_room, never_overlap, serves }
import ./free_time { FreeTime }
import ./needs { Need, Shortfall, Showing, ShowingCount, times_shown }
import ./precedence { Deadline, Standing, Tier }
import ./spans { Second }
import ./turns { Series }

// `:deadline` serves the crew that leaves first, which fits the most in. The other two give every
// notice one showing before any is repeated. In each round, `:importance` begins with the
// notices that matter more, and `:rounds` with the crew that leaves first.
pub type Order = deadline | importance | rounds

// Repeats that are spread through a stay are likelier to be seen, but they break up the free time.
pub data Strategy { order: Order, spreads_repeats: Bool }

// What every plan has to meet, for what's `owed` and the time that's `open`.
pub spec fn is_sound(showings: [Showing], owed: [Shortfall], open: FreeTime) -> Bool {
  never_overlap(showings) and every showing in showings {
    open.is_free(showing.span) and any short in owed { serves(showing, short.need) }
  }
}

// A need is only left short if one more showing for it wouldn't fit anywhere.
pub spec fn wastes_no_room(showings: [Showing], owed: [Shortfall], open: FreeTime) -> Bool {
  every short in owed { is_met_or_full(showings, open, short.need, short.missing) }
}

pub spec fn is_met_or_full(showings: [Showing], open: FreeTime, need: Need, wanted: Int) -> Bool {
  times_shown(showings, need) >= wanted or has_no_room(showings, open, need)
}

// Asks for the `number`th of the showings that `owed[index]` is missing.
data Request { index: Size, number: ShowingCount }

// When a showing for `owed[index]` starts.
pub data Placement { index: Size, start: Second }

// The indexes of the needs that have one of these showings.
pub fn needs_placed(placements: [Placement]) -> Set<Size> { Set.of(placements.map(it => it.index)) }

// Places the showings in `kept`, and then the rest by the strategy.
pub fn arrange(
  owed: [Shortfall],
  open: FreeTime,
  strategy: Strategy,
  all: [Series],
  kept: [Placement] = [],
) -> Draft {
  claim is_sound(result.tally.showings, owed, open)
  claim wastes_no_room(result.tally.showings, owed, open)

  var draft = Draft.new(open)
  for Placement { index, start } in kept { draft.show(owed[index].need, start) }

  requests = in_order(requests_for(owed, draft), owed, strategy.order, all)
  for at, request in requests {
    invariant every done in requests[..at] {
      is_met_or_full(draft.tally.showings, open, owed[done.index].need, done.number)
    }

    short = owed[request.index]
    from = if strategy.spreads_repeats {
      target(short.need, round_of(short, request.number))
    } else {
      0
    }

    top_up(edit draft, short.need, request.number, from)
  }

  draft
}

// Adds showings until the need has `wanted` of them, or there's no room. One that was placed for
// another crew may already count.
fn top_up(edit draft: Draft, need: Need, wanted: Int, from: Second) {
  claim draft.open == old draft.open
  claim is_met_or_full(draft.tally.showings, draft.open, need, wanted)
  claim every showing in draft.tally.showings {
    (old draft.tally.showings).has(showing) or serves(showing, need)
  }

  claim every other: Need, count: Int {
    if is_met_or_full(old draft.tally.showings, draft.open, other, count) {
      is_met_or_full(draft.tally.showings, draft.open, other, count)
    }
  }

  while draft.tally.count_for(need) < wanted {
    placed = draft.tally.showings.size
    draft.show(need, from)
    if draft.tally.showings.size == placed { return }
  }
}

// On a full screen, leaving out the needs that have no room saves most of the sorting.
fn requests_for(owed: [Shortfall], draft: Draft) -> List<Request> {
  claim every request in result { request.index < owed.size }
  claim every index, short in owed {
    result.has(Request { index, number: short.missing })
      or has_no_room(draft.tally.showings, draft.open, short.need)
  }

  var requests = List<Request>()
  for index, short in owed {
    if not draft.has_room_for(short.need) { continue }
    for number in 1..=short.missing { requests.push(Request { index, number }) }
  }

  requests
}

// A request's rank in each Order. The lower goes first. `:deadline` is for when everything fits, so
// it doesn't ask which notices are new.
data ByDeadline { deadline: Deadline, round: Int, importance: Tier, shown_at: Second }
data ByImportance { round: Int, standing: Standing, deadline: Deadline }
data ByRounds { round: Int, deadline: Deadline, standing: Standing }

ByDeadline is Ordered
ByImportance is Ordered
ByRounds is Ordered

fn in_order(requests: [Request], owed: [Shortfall], order: Order, all: [Series]) -> List<Request> {
  var shown_at = List<Second?>.filled(owed.size, none)
  for series in all {
    for index in series.indexes { shown_at[index] = series.shown_at }
  }

  match order {
    :deadline => requests.sorted_by(request => {
      (round, standing, deadline) = ranking_of(request, owed, shown_at)
      importance = precedence.by_importance(owed[request.index].need)
      ByDeadline { deadline, round, importance, shown_at: standing.shown_at }
    })
    :importance => requests.sorted_by(request => {
      (round, standing, deadline) = ranking_of(request, owed, shown_at)
      ByImportance { round, standing, deadline }
    })
    :rounds => requests.sorted_by(request => {
      (round, standing, deadline) = ranking_of(request, owed, shown_at)
      ByRounds { round, deadline, standing }
    })
  }
}

// The request's round, standing and deadline. `shown_at` has an entry for each need that's owed.
fn ranking_of(
  request: Request,
  owed: [Shortfall],
  shown_at: [Second?],
) -> (Int, Standing, Deadline) {
  short = owed[request.index]
  round = round_of(short, request.number)
  standing = if round == 0 {
    precedence.standing(short.need, shown_at[request.index])
  } else {
    precedence.repeat_standing(short.need)
  }

  (round, standing, precedence.deadline(short.need))
}

// How many showings in the stay come before this one, counting those that were handed out earlier.
pub fn round_of(short: Shortfall, number: ShowingCount) -> Int {
  short.need.required() - short.missing + number - 1
}

// Divides the window into equal parts, and returns the start of this round's.
pub fn target(need: Need, round: Int) -> Second {
  need.window.start + need.window.length() * round / need.required()
}
