// Proposes one showing for each need, in order of precedence. A need only goes without for those
// whose turn came before its own, however many later ones would have fitted in its place.
import sorted { SortedSet }
import ./arranging { Placement }
import ./free_time { FreeTime }
import ./needs { Need, Shortfall }
import ./precedence { Deadline, Standing }
import ./slots { longest_showing }
import ./spans { Second, Span }
import ./spells { Spell }
import ./turns { Turn, Walk }

// A series whose next need is waiting for its first showing. The lower goes first.
data Contender {
  standing: Standing,
  is_added: Bool,  // The plan that's being revised has no showing for the need.
  deadline: Deadline,
  series: Size,
}

Contender is Ordered

fn goes_first(one: Contender, other: Contender) -> Bool { one < other }

// What a need that finds no room does. Moving other showings aside never takes them away.
pub type WhenFull = move_others | go_without

pub fn afresh(spell: Spell) -> List<Placement> { revised(spell, [], Set(), :move_others) }

// Changes only what's out of turn in another plan's first showings. Among equals, the needs that
// have one go first, and keep their times where they can.
//
// A need whose index is in `firm` keeps its showing whoever's turn it is, and moves nothing aside.
pub fn revised(
  spell: Spell,
  firsts: [Placement],
  firm: Set<Size>,
  when_full: WhenFull,
) -> List<Placement> {
  owed = spell.owed
  preferred = Map.of(firsts, first => (first.index, first.start))
  var layout = Layout { owed, free: spell.open }, queue = Heap<Contender>()
  for Placement { index, start } in firsts {
    if firm.has(index) { _ = layout.place(index, start) }
  }

  // A showing changes the rank of the crew's next need of that notice, so each series has just one
  // need in the queue at a time.
  var walks = spell.series.map(series => Walk(series))
  for series, walk in walks {
    turn = walk.turn() else continue
    queue.push(contender(series, turn, owed, preferred), goes_first)
  }

  while queue.pop(goes_first) is some(Contender { series, .. }) {
    edit walk = walks[series]
    index = walk.turn()?.index else panic("a series is only queued for a turn")
    is_shown = layout.spans.has(index)
      or layout.place(index, preferred.get(index) else 0)
      or (when_full is :move_others and not firm.has(index) and layout.squeeze_in(index))

    walk.advance(owed, is_shown)
    next = walk.turn() else continue
    queue.push(contender(series, next, owed, preferred), goes_first)
  }

  layout.spans.map((index, span) => Placement { index, start: span.start })
}

fn contender(
  series: Size,
  turn: Turn,
  owed: [Shortfall],
  preferred: Map<Size, Second>,
) -> Contender {
  need = owed[turn.index].need
  Contender {
    standing: precedence.standing(need, turn.shown_at),
    is_added: not preferred.has(turn.index),
    deadline: precedence.deadline(need),
    series,
  }
}

// Unlike a Draft's, these showings can be moved. Needs that share one have the same span.
type Layout {
  owed: [Shortfall],
  free: FreeTime,
  spans: Map<Size, Span> = Map(),
  by_start: SortedSet<(Int, Int)> = SortedSet.new(),  // start and index
  by_version: Map<(Text, Text), List<Size>> = Map(),  // by notice and language
  too_long: Map<Span, Int> = Map(),  // by window, the fewest seconds that couldn't be squeezed in
}

// Shares a showing, or else adds one, from `target` on if there's room then.
fn Layout.place(edit self, index: Size, target: Second) -> Bool {
  need = @owed[index].need
  seconds = need.reading_seconds else return false
  span =
    (@showing_for(need) else @free.reserve_from(target, need.window, seconds)) else return false
  @by_version.get_or_insert((need.notice, need.language), []).push(index)
  @set(index, span)
  true
}

fn Layout.showing_for(self, need: Need) -> Span? {
  same = try @by_version.get((need.notice, need.language))
  @spans[try same.first_where(other => need.window.contains(@spans[other]))]
}

fn Layout.set(edit self, index: Size, span: Span) {
  if @spans.get(index) is some(was) { _ = @by_start.remove((was.start, index)) }
  _ = @by_start.add((span.start, index))
  @spans[index] = span
}

// Moving the showings of more needs than this, besides the stay's own, would be too slow.
const most_others_moved = 50

// Earlier needs can leave a stay's free time in the wrong place, or in pieces. This lays out the
// showings around that stay afresh with `owed[index]` added, if they all fit that way.
fn Layout.squeeze_in(edit self, index: Size) -> Bool {
  added = @owed[index].need
  seconds = added.reading_seconds else return false
  if @too_long.get(added.window) is some(limit) and limit <= seconds { return false }

  if @in_the_way(added, seconds) is some(moved) and @rearrange(moved, index) { return true }
  @too_long[added.window] = seconds
  false
}

// The needs whose showings are in this one's stay, and if they're few, those that are in their way
// in turn. Returns none if there are too many, or no free time that they could move to.
fn Layout.in_the_way(self, need: Need, seconds: Int) -> List<Size>? {
  nearest = try @shown_during(need.stay, need)
  var reach = need.stay
  for index in nearest {
    window = @owed[index].need.window
    reach = Span { start: min(reach.start, window.start), end: max(reach.end, window.end) }
  }

  if @free.seconds_in(reach) < seconds { return none }
  @shown_during(reach, need) else nearest
}

// Returns none if too many are for other stays than the need's.
fn Layout.shown_during(self, period: Span, need: Need) -> List<Size>? {
  var found = List<Size>(), others = 0
  near = @by_start.iter().at_least((period.start - longest_showing, 0)).less_than((period.end, 0))
  for (_, index) in near {
    if not @spans[index].overlaps(period) { continue }
    found.push(index)
    other = @owed[index].need
    if other.stay != need.stay or other.crew != need.crew { others += 1 }
    if others > most_others_moved { return none }
  }

  found
}

fn Layout.rearrange(edit self, moved: [Size], added: Size) -> Bool {
  var free = copy @free
  for span in Set.of(moved.map(index => @spans[index])) { free.release(span) }

  windows = (moved + [added]).map(index => (@owed[index].need.window, index))
  by_end = windows.sorted_by(((window, index)) => (window.end, window.start, index))
  by_start = windows.sorted_by(((window, index)) => (window.start, window.end, index))
  for order in [by_end, by_start] {
    var trial = Layout { owed: @owed, free }
    if not order.all(((_, index)) => trial.place(index, 0)) { continue }

    need = @owed[added].need
    @by_version.get_or_insert((need.notice, need.language), []).push(added)
    for index, span in trial.spans { @set(index, span) }
    @free = trial.free
    return true
  }

  false
}
