// What a crew is owed in a stay, which showings count toward that, and what's left over. All of
// this is about one screen.
import ./spans { Second, Span }
import ./state { Importance }

pub type ReadingSeconds = Int where 1 <= it <= 600
pub type ShowingCount = Int where 1 <= it <= 3

pub data Showing { notice: Text, language: Text, span: Span }

// The showings of one notice that one crew requires during one stay.
pub data Need {
  crew: Text,
  notice: Text,
  language: Text,  // the crew's
  stay: Span,
  window: Span,  // the part of the stay in which the notice is on
  importance: Importance,
  reading_seconds: ReadingSeconds?,  // none if the notice has no version in this language
} where stay.contains(window)

pub fn Need.required(self) -> ShowingCount { @importance.showings_per_stay }

pub fn Need.is_critical(self) -> Bool { @importance is :critical }

// The spec's rule. It's only for claims, and shares no code with the counting that it checks.
pub spec fn counts_in(showing: Showing, notice: Str, language: Str, stay: Span) -> Bool {
  showing.notice == notice
    and showing.language == language
    and stay.start <= showing.span.start
    and showing.span.end <= stay.end
}

pub spec fn counts_for(showing: Showing, need: Need) -> Bool {
  counts_in(showing, need.notice, need.language, need.stay)
}

pub spec fn times_shown(showings: [Showing], need: Need) -> Int {
  showings.count(showing => counts_for(showing, need))
}

// Whether one that counts for the need starts at `first`, at `last` or in between.
pub spec fn any_starts(showings: [Showing], need: Need, first: Int, last: Int) -> Bool {
  any showing in showings {
    counts_for(showing, need) and first <= showing.span.start <= last
  }
}

// A list of showings, indexed so that counting for a need only visits those of its own notice.
pub type Tally {
  pub readonly showings: List<Showing>,
  spans: Map<(Text, Text), List<Span>>,  // by notice and language
}
  claim every need: Need { indexed(@spans, need) == times_shown(@showings, need) }
  claim every showing: Showing {
    @showings.has(showing)
      == (@spans.get((showing.notice, showing.language)) is some(same) and same.has(showing.span))
  }

spec fn indexed(spans: Map<(Text, Text), List<Span>>, need: Need) -> Int {
  same = spans.get((need.notice, need.language)) else return 0
  same.count(span => need.stay.contains(span))
}

pub fn Tally.new() -> Tally {
  claim result.showings.is_empty()

  Tally { showings: [], spans: Map() }
}

pub fn Tally.of(showings: [Showing]) -> Tally {
  claim result.showings == showings

  var tally = Tally.new()
  for showing in showings { tally.add(showing) }

  tally
}

pub fn Tally.add(edit self, showing: Showing) {
  claim @showings == old @showings + [showing]

  @spans.get_or_insert((showing.notice, showing.language), []).push(showing.span)
  @showings.push(showing)
}

pub fn Tally.count_for(self, need: Need) -> Size {
  claim result == times_shown(@showings, need)

  same = @spans.get((need.notice, need.language)) else return 0
  same.count(span => need.stay.contains(span))
}

pub fn Tally.starts_any(self, need: Need, first: Int, last: Int) -> Bool {
  claim result == any_starts(@showings, need, first, last)

  same = @spans.get((need.notice, need.language)) else return false
  prove every span in same {
    @showings.has(Showing { notice: need.notice, language: need.language, span })
  }

  same.any(span => first <= span.start <= last and need.stay.contains(span))
}

pub fn Tally.first_start_for(self, need: Need) -> Second? {
  same = try @spans.get((need.notice, need.language))
  same.filter_map(span => if need.stay.contains(span) { span.start } else { none }).min()
}

// The times of the showings that count for the need, in order.
pub fn Tally.spans_for(self, need: Need) -> List<Span> {
  same = @spans.get((need.notice, need.language)) else return []
  same.filter(span => need.stay.contains(span)).sorted_by(span => span.start)
}

pub data Shortfall { need: Need, missing: ShowingCount } where missing <= need.required()

// The needs that `showings` don't meet, and by how much.
pub fn shortfalls(needs: [Need], showings: [Showing]) -> List<Shortfall> {
  // Every required showing is either there or reported.
  claim every need in needs {
    times_shown(showings, need) >= need.required() or any short in result { short.need == need }
  }

  // Each report is of a real need, and has the exact number that's missing.
  claim every short in result {
    needs.has(short.need)
      and short.missing == short.need.required() - times_shown(showings, short.need)
  }

  tally = Tally.of(showings)
  var found = List<Shortfall>()
  for need in needs {
    shown = tally.count_for(need)
    if shown < need.required() {
      found.push(Shortfall { need, missing: need.required() - shown })
    }
  }

  found
}
