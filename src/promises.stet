// Planning the rest of a stay afresh can come to another answer, though nothing has changed. So
// each fetch stores what its plan does about critical notices, and the next has to do the same.
import xxh
import ./free_time { FreeTime }
import ./needs { Need, Shortfall, Showing, Tally }
import ./precedence { LastShown }
import ./spans { last_second, Second, Span }
import ./state { Promise }

// A screen's promises, as they bear on the plan that's being made.
pub type Promised {
  standing: List<Promise> = [],       // those that are still to be kept, in order of time
  starts: Map<u64, Second?> = Map(),  // theirs, by need
  changed_at: Second = last_second,   // when the first need that has changed since then begins
}

pub const nothing = Promised {}

pub fn Promised.new(
  stored: [Promise],
  owed: [Shortfall],
  open: FreeTime,
  last_shown: LastShown,
) -> Promised {
  standing = stored.filter(it => has_room(it, open))
  starts = Map.of(standing, it => (it.need, it.start))

  // A start that's no longer open was handed out, unless its need is still waiting. Then the
  // display missed it, which is a change.
  gone = stored.filter(it => it.start is not none and not has_room(it, open))
  missed = Set.of(gone.map(it => it.need))
  waiting = in_turn(owed, copy last_shown, need => try starts.get(digest(need)))
    .filter(it => has_room(it, open) or missed.has(it.need))

  changed_at = in_just_one(standing, waiting).map(it => it.window.start).min() else last_second
  Promised { standing, starts, changed_at }
}

// Leaves out the promises whose needs have had a showing. An extra one can come before the one that
// was promised, which isn't a change.
pub fn unfulfilled(
  take stored: List<Promise>,
  all: [Need],
  handed_out: [Showing],
) -> List<Promise> {
  tally = Tally.of(handed_out)
  var fulfilled = Set<u64>()
  for need in all {
    if need.required == 3 and tally.count_for(need) > 0 { fulfilled.add(digest(need)) }
  }

  stored.retain(it => not fulfilled.has(it.need))
  stored
}

// Whether its showing is in open time, or if it was promised none, whether one would fit.
fn has_room(promise: Promise, open: FreeTime) -> Bool {
  Promise { window, seconds, start, .. } = promise
  period = if start is some(at) { Span { start: at, end: at + seconds } } else { window }
  open.find_gap(period, seconds) is not none
}

fn in_just_one(these: [Promise], those: [Promise]) -> List<Promise> {
  if these == those { return [] }
  (one, other) = (Set.of(these), Set.of(those))
  these.filter(it => not other.has(it)) + those.filter(it => not one.has(it))
}

fn digest(need: Need) -> u64 {
  Need { notice, crew, window, reading_seconds, .. } = need
  xxh.xxh64("{notice} {crew} {window.start} {window.end} {reading_seconds else 0}")
}

// A promise for each critical need that has had no showing, and could have one. Only those are
// missing three.
fn in_turn(
  owed: [Shortfall],
  take last_shown: LastShown,
  start_of: fn(Need) -> Second?,
) -> List<Promise> {
  var made = List<Promise>()
  for Shortfall { need, missing } in owed {
    if missing < 3 { continue }
    seconds = need.reading_seconds else continue
    key = (need.notice, need.crew)
    (shown_at, start) = (last_shown.get(key), start_of(need))
    if start is not none { last_shown[key] = precedence.after_showing(need, shown_at) }
    made.push(Promise { need: digest(need), window: need.window, seconds, shown_at, start })
  }

  made
}

// A firm need has to be shown if it was promised a start, and left out if it wasn't. A showing that
// it gained would change whose turn it is in later stays.
pub data Terms { start: Second?, is_firm: Bool }

// Returns none if the last plan didn't know of the need, or it isn't critical.
pub fn Promised.terms_for(self, need: Need) -> Terms? {
  if need.required < 3 { return none }
  Terms { start: try @starts.get(digest(need)), is_firm: need.window.end <= @changed_at }
}

// What to store for a new plan, or none if the stored promises already say that.
pub fn Promised.renewed(
  self,
  planned: [Showing],
  owed: [Shortfall],
  open: FreeTime,
  take last_shown: LastShown,
) -> List<Promise>? {
  tally = Tally.of(planned)
  made =
    in_turn(owed, last_shown, need => tally.first_start_for(need)).filter(it => has_room(it, open))
  if @changed_at == last_second and made == @standing { none } else { made }
}
