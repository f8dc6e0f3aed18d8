// The showings that a stay shares with another crew may all be far from its own due times. This
// gives it extra ones, in the time that the required showings leave idle.
import ./arranging { target }
import ./draft { Draft, never_overlap, serves, suits }
import ./free_time { FreeTime }
import ./needs { any_starts, Need, Showing, Tally }
import ./precedence { Tier }
import ./spans { Second, Span }

// A showing meets a due time if it starts within this many seconds, before or after.
const leeway = 300

// When a notice is due in a stay. It's only for claims, and shares no code with the planner.
pub spec fn due_time(need: Need, round: Int) -> Int {
  need.window.start + (need.window.end - need.window.start) * round / need.required()
}

// Whether the crew is never left waiting beside an idle screen. For any idle time from `due` on
// that would fit the notice, a showing starts within five minutes of `due`, or else before that
// time.
pub spec fn is_on_time(
  need: Need,
  due: Int,
  handed_out: [Showing],
  planned: [Showing],
  open: FreeTime,
) -> Bool {
  every idle: Span {
    if suits(idle, need) and due <= idle.start and open.is_free(idle) {
      any showing in planned { showing.span.overlaps(idle) }
        or any_starts(handed_out, need, due - 300, max(due + 300, idle.start))
        or any_starts(planned, need, due - 300, max(due + 300, idle.start))
    }
  }
}

proof fn stays_on_time(
  need: Need,
  due: Int,
  handed_out: [Showing],
  fewer: [Showing],
  more: [Showing],
  open: FreeTime,
) {
  require every showing in fewer { more.has(showing) }
  claim if is_on_time(need, due, handed_out, fewer, open) {
    is_on_time(need, due, handed_out, more, open)
  }
}

// A time at which `all[index]` is due.
data Due { index: Size, at: Second }

// Returns the `required` showings and the extra ones, in order of time.
pub fn added_to(
  required: [Showing],
  all: [Need],
  handed_out: [Showing],
  open: FreeTime,
) -> List<Showing> {
  proved require never_overlap(required)
  proved require every showing in required { open.is_free(showing.span) }
  claim never_overlap(result)
  claim every showing in result {
    open.is_free(showing.span)
      and (required.has(showing) or any need in all { serves(showing, need) })
  }

  // Rule 18.
  claim every need in all {
    every round in 0..need.required() {
      is_on_time(need, due_time(need, round), handed_out, result, open)
    }
  }

  // Rule 19: every required showing keeps its time.
  claim every showing in required { result.has(showing) }
  claim every need: Need {
    needs.times_shown(result, need) >= needs.times_shown(required, need)
  }

  var draft = Draft.of(open, required)
  given = Tally.of(handed_out)
  dues = unmet(all, draft, given)
  proposed = without_spares(in_order(dues, all, copy draft, given), all)

  // Leaving one out can move others, so every due time is looked at again afterward.
  serve(edit draft, proposed + dues, all, given)
  spec unsorted = draft.tally.showings
  showings = draft.tally.showings.sorted_by(showing => showing.span.start)
  prove every need in all {
    every round in 0..need.required() {
      is_on_time(need, due_time(need, round), handed_out, showings, open)
    }
  } by {
    stays_on_time(need, due_time(need, round), handed_out, required, showings, open)
    stays_on_time(need, due_time(need, round), handed_out, unsorted, showings, open)
  }

  showings
}

spec fn needs_no_extra(need: Need, due: Int, draft: Draft, handed_out: Tally) -> Bool {
  is_on_time(need, due, handed_out.showings, draft.tally.showings, draft.open)
}

fn serve(edit draft: Draft, dues: [Due], all: [Need], handed_out: Tally) {
  claim draft.open == old draft.open
  claim draft.tally.showings.starts_with(old draft.tally.showings)
  claim every showing in draft.tally.showings {
    (old draft.tally.showings).has(showing) or any need in all { serves(showing, need) }
  }

  claim every due in dues {
    due.index < all.size and needs_no_extra(all[due.index], due.at, draft, handed_out)
  }

  for Due { index, at } in dues {
    if wanted(all[index], at, draft, handed_out) is some(showing) { draft.add(showing) }
  }
}

fn unmet(all: [Need], draft: Draft, handed_out: Tally) -> List<Due> {
  claim every index, need in all {
    every round in 0..need.required() {
      needs_no_extra(need, due_time(need, round), draft, handed_out)
        or any due in result { due.index == index and due.at == due_time(need, round) }
    }
  }

  var found = List<Due>()
  for index, need in all {
    for round in 0..need.required() {
      at = target(need, round)
      if wanted(need, at, draft, handed_out) is not none { found.push(Due { index, at }) }
    }
  }

  found
}

// A showing in the first idle time from `due` on, unless another meets that time or comes first.
fn wanted(need: Need, due: Second, draft: Draft, handed_out: Tally) -> Showing? {
  claim match result {
    some(showing) => draft.free.is_free(showing.span)
      and serves(showing, need)
      and is_on_time(need, due, handed_out.showings, draft.tally.showings + [showing], draft.open)
    none => needs_no_extra(need, due, draft, handed_out)
  }

  span = try draft.first_room(need, due)
  (first, last) = (due - leeway, max(due + leeway, span.start))
  if handed_out.starts_any(need, first, last) or draft.tally.starts_any(need, first, last) {
    return none
  }

  Showing { notice: need.notice, language: need.language, span }
}

// Leaves out a due time that a later showing meets, as for a crew that comes a few minutes after.
fn without_spares(placed: [(Due, Showing)], all: [Need]) -> List<Due> {
  var kept = List<Due>(), later = Tally.new()
  for (due, showing) in reverse placed {
    if later.starts_any(all[due.index], due.at - leeway, due.at + leeway) { continue }
    kept.push(due)
    later.add(showing)
  }

  kept.reversed()
}

// Goes through the idle time, and gives each moment to the most important that's due and fits.
fn in_order(
  dues: [Due],
  all: [Need],
  take draft: Draft,
  handed_out: Tally,
) -> List<(Due, Showing)> {
  by_time = dues.sorted_by(due => due.at)
  var next = 0, backlog = Backlog {}, placed = List<(Due, Showing)>()
  for gap in copy draft.free.gaps {
    var now = gap.start
    while now < gap.end {
      while next < by_time.size and by_time[next].at <= now {
        backlog.push(by_time[next], all)
        next += 1
      }

      due = backlog.pop(gap.end - now) else {
        now = by_time.get(next)?.at else break
        continue
      }

      showing = wanted(all[due.index], due.at, draft, handed_out) else continue
      draft.add(showing)
      placed.push((due, showing))
      now = showing.span.end
    }
  }

  placed
}

// Due times that have come. They're kept by reading time, so that a short gap needn't go through
// all those that don't fit it.
type Backlog { by_seconds: Map<Int, Heap<Overdue>> = Map() }

// The lower goes first: the more important notice, and then the one that's been due longest.
data Overdue { importance: Tier, at: Second, index: Size }

Overdue is Ordered

fn Backlog.push(edit self, due: Due, all: [Need]) {
  need = all[due.index]
  seconds = need.reading_seconds else panic("a showing was wanted for it")
  overdue = Overdue { importance: precedence.by_importance(need), at: due.at, index: due.index }
  @by_seconds.get_or_insert(seconds, Heap()).push(overdue, (a, b) => a < b)
}

// Removes the most important of those that fit in this many seconds.
fn Backlog.pop(edit self, room: Int) -> Due? {
  var best: (Overdue, Int)? = none
  for seconds, queue in @by_seconds {
    first = queue.peek() else continue
    if seconds <= room and not (best is some((ahead, _)) and ahead < first) {
      best = (first, seconds)
    }
  }

  (Overdue { index, at, .. }, seconds) = try best
  _ = @by_seconds[seconds].pop((a, b) => a < b)
  Due { index, at }
}
