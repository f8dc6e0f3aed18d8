// The showings that a stay shares with another crew may all be far from its own due times. This
// gives it extra ones, in the time that the required showings leave idle.
import ./arranging { target }
import ./draft { Draft }
import ./free_time { FreeTime }
import ./needs { Need, Showing, Tally }
import ./spans { Second }

// A showing meets a due time if it starts within this many seconds, before or after.
const leeway = 300

// A time at which `all[index]` is due.
data Due { index: Size, at: Second }

// Returns the `required` showings and the extra ones, in order of time.
pub fn added_to(
  required: [Showing],
  all: [Need],
  handed_out: [Showing],
  open: FreeTime,
) -> List<Showing> {
  var draft = Draft.of(open, required)
  given = Tally.of(handed_out)
  dues = unmet(all, draft, given)
  proposed = without_spares(in_order(dues, all, copy draft, given), all)

  // Leaving one out can move others, so every due time is looked at again afterward.
  for Due { index, at } in proposed + dues {
    if wanted(all[index], at, draft, given) is some(showing) { draft.add(showing) }
  }

  draft.tally.showings.sorted_by(showing => showing.span.start)
}

fn unmet(all: [Need], draft: Draft, handed_out: Tally) -> List<Due> {
  var found = List<Due>()
  for index, need in all {
    for round in 0..need.required {
      at = target(need, round)
      if wanted(need, at, draft, handed_out) is not none { found.push(Due { index, at }) }
    }
  }

  found
}

// A showing in the first idle time from `due` on, unless another meets that time or comes first.
fn wanted(need: Need, due: Second, draft: Draft, handed_out: Tally) -> Showing? {
  span = try draft.first_room(need, due)
  (first, last) = (due - leeway, max(due + leeway, span.start))
  if handed_out.starts_any(need, first, last) or draft.tally.starts_any(need, first, last) {
    return none
  }

  Showing { notice: need.notice, language: need.language, span }
}

// Leaves out a due time that a later showing meets, as for a crew that comes a few minutes after.
fn without_spares(placed: [(Due, Showing)], all: [Need]) -> List<Due> {
  var kept = List<Due>(), later = Tally.new()
  for (due, showing) in reverse placed {
    if later.starts_any(all[due.index], due.at - leeway, due.at + leeway) { continue }
    kept.push(due)
    later.add(showing)
  }

  kept.reversed()
}

// Goes through the idle time, and gives each moment to the most important that's due and fits.
fn in_order(
  dues: [Due],
  all: [Need],
  take draft: Draft,
  handed_out: Tally,
) -> List<(Due, Showing)> {
  by_time = dues.sorted_by(due => due.at)
  var next = 0, waiting = Waiting {}, placed = List<(Due, Showing)>()
  for gap in copy draft.free.gaps {
    var now = gap.start
    while now < gap.end {
      while next < by_time.size and by_time[next].at <= now {
        waiting.push(by_time[next], all)
        next += 1
      }

      due = waiting.pop(gap.end - now) else {
        now = by_time.get(next)?.at else break
        continue
      }

      showing = wanted(all[due.index], due.at, draft, handed_out) else continue
      draft.add(showing)
      placed.push((due, showing))
      now = showing.span.end
    }
  }

  placed
}

// Due times that have come. They're kept by reading time, so that a short gap needn't go through
// all those that don't fit it.
type Waiting { by_seconds: Map<Int, Heap<Rank>> = Map() }

// The negated importance, and then a Due's time and index.
type Rank = (Int, Second, Size)

fn Waiting.push(edit self, due: Due, all: [Need]) {
  need = all[due.index]
  seconds = need.reading_seconds else panic("a showing was wanted for it")
  @by_seconds.get_or_insert(seconds, Heap())
    .push((-need.required, due.at, due.index), (a, b) => a < b)
}

// Removes the most important of those that fit in this many seconds.
fn Waiting.pop(edit self, room: Int) -> Due? {
  var best: (Rank, Int)? = none
  for seconds, ranks in @by_seconds {
    rank = ranks.peek() else continue
    if seconds <= room and not (best is some((ahead, _)) and ahead < rank) {
      best = (rank, seconds)
    }
  }

  ((_, at, index), seconds) = try best
  _ = @by_seconds[seconds].pop((a, b) => a < b)
  Due { index, at }
}
