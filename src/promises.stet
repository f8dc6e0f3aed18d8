// Planning the rest of a stay afresh can come to another answer, though nothing has changed. So
// each fetch stores what its plan does about critical notices, and the next has to do the same.
import xxh
import ./free_time { FreeTime }
import ./needs { Need, Shortfall, Showing, Tally }
import ./spans { last_second, Second, Span }
import ./state { Promise }
import ./turns { LastShown, Series }

// A screen's promises, as they bear on the plan that's being made.
pub type Promised {
  outstanding: List<Promise> = [],    // those that are still to be kept, in order of time
  starts: Map<u64, Second?> = Map(),  // theirs, by need
  changed_at: Second = last_second,   // when the first need that has changed since then begins
  critical: List<Series> = [],        // the needs that a promise can be about
}

pub const nothing = Promised {}

// `owed` is what `handed_out` leaves of `all` the needs.
pub fn Promised.new(
  stored: [Promise],
  all: [Need],
  handed_out: [Showing],
  owed: [Shortfall],
  open: FreeTime,
  last_shown: LastShown,
) -> Promised {
  served = critical_served(all, handed_out)
  var outstanding = List<Promise>(), missed = Set<u64>()
  for promise in stored {
    match fate_of(promise, served, open) {
      :stands => outstanding.push(promise)
      :missed => missed.add(promise.need)
      :fulfilled | :lapsed => {}
    }
  }

  // If nothing has changed, the needs that are waiting now would get the very same promises.
  starts = Map.of(outstanding, it => (it.need, it.start))
  critical = turns.series_in(owed, last_shown, need => need.is_critical())
  waiting = promises_for(critical, owed, need => try starts.get(digest(need)))
    .filter(it => has_room(it, open) or missed.has(it.need))

  changed_at = in_just_one(outstanding, waiting).map(it => it.window.start).min() else last_second
  Promised { outstanding, starts, changed_at, critical }
}

// What has become of a stored promise.
type Fate =
  | stands
  | fulfilled  // Its need has had a showing, even if an extra one, which isn't a change.
  | missed     // Its time has gone, which is a change if its need is still waiting.
  | lapsed     // It left its need out, and now no showing would fit.

fn fate_of(promise: Promise, served: Set<u64>, open: FreeTime) -> Fate {
  if served.has(promise.need) { return :fulfilled }
  if has_room(promise, open) { return :stands }
  if promise.start is none { :lapsed } else { :missed }
}

// The digests of the critical needs that have been handed a showing.
fn critical_served(all: [Need], handed_out: [Showing]) -> Set<u64> {
  tally = Tally.of(handed_out)
  var served = Set<u64>()
  for need in all {
    if need.is_critical() and tally.count_for(need) > 0 { served.add(digest(need)) }
  }

  served
}

// Whether its showing is in open time, or if it was promised none, whether one would fit.
fn has_room(promise: Promise, open: FreeTime) -> Bool {
  Promise { window, seconds, start, .. } = promise
  period = if start is some(at) { Span { start: at, end: at + seconds } } else { window }
  open.find_gap(period, seconds) is not none
}

fn in_just_one(these: [Promise], those: [Promise]) -> List<Promise> {
  if these == those { return [] }
  (one, other) = (Set.of(these), Set.of(those))
  these.filter(it => not other.has(it)) + those.filter(it => not one.has(it))
}

fn digest(need: Need) -> u64 {
  Need { notice, crew, window, reading_seconds, .. } = need
  xxh.xxh64("{notice} {crew} {window.start} {window.end} {reading_seconds else 0}")
}

// A promise for each need in the series, in the order that they're owed.
fn promises_for(all: [Series], owed: [Shortfall], start_of: fn(Need) -> Second?) -> List<Promise> {
  var made = List<Promise?>.filled(owed.size, none)
  for series in all {
    _ = series.walk(owed, turn => {
      need = owed[turn.index].need
      seconds = need.reading_seconds else panic("a need in a series can be shown")
      (shown_at, start) = (turn.shown_at, start_of(need))
      made[turn.index] = Promise {
        need: digest(need),
        window: need.window,
        seconds,
        shown_at,
        start,
      }

      start is not none
    })
  }

  made.filter_map(promise => promise)
}

// A firm need has to be shown if it was promised a start, and left out if it wasn't. A showing that
// it gained would change whose turn it is in later stays.
pub data Terms { start: Second?, is_firm: Bool }

// Returns none if the last plan didn't know of the need, or it isn't critical.
pub fn Promised.terms_for(self, need: Need) -> Terms? {
  if not need.is_critical() { return none }
  Terms { start: try @starts.get(digest(need)), is_firm: need.window.end <= @changed_at }
}

// What to store for a new plan, or none if the stored promises already say that.
pub fn Promised.renewed(
  self,
  planned: [Showing],
  owed: [Shortfall],
  open: FreeTime,
) -> List<Promise>? {
  tally = Tally.of(planned)
  made = promises_for(@critical, owed, need => tally.first_start_for(need))
    .filter(it => has_room(it, open))
  if @changed_at == last_second and made == @outstanding { none } else { made }
}
