// One screen's showings while they're being placed. Whatever order a planner tries, a Draft can't
// overlap two showings or cut one short.
import ./free_time { FreeTime }
import ./needs { counts_for, Need, Showing, Tally, times_shown }
import ./spans { Second, Span }

pub spec fn never_overlap(showings: [Showing]) -> Bool {
  every j in 0..showings.size {
    every i in 0..j {
      showings[i].span.end <= showings[j].span.start
        or showings[j].span.end <= showings[i].span.start
    }
  }
}

// Whether `span` is the need's whole reading time, at a time when the crew and the notice are
// there.
pub spec fn suits(span: Span, need: Need) -> Bool {
  need.reading_seconds is some(seconds)
    and span.end - span.start == seconds
    and need.window.start <= span.start
    and span.end <= need.window.end
}

pub spec fn serves(showing: Showing, need: Need) -> Bool {
  counts_for(showing, need) and suits(showing.span, need)
}

// Whether every span in `open` that would suit the need runs into one of the showings.
pub spec fn has_no_room(showings: [Showing], open: FreeTime, need: Need) -> Bool {
  every span: Span {
    if open.is_free(span) and suits(span, need) {
      any showing in showings { showing.span.overlaps(span) }
    }
  }
}

pub type Draft {
  pub readonly open: FreeTime,
  pub readonly tally: Tally,
  pub readonly free: FreeTime,
}
  claim never_overlap(@tally.showings)
  claim every showing in @tally.showings { @open.is_free(showing.span) }
  claim every span: Span {
    @free.is_free(span)
      == (@open.is_free(span)
        and every showing in @tally.showings { not showing.span.overlaps(span) })
  }

// `open` is the time that showings may be placed in.
pub fn Draft.new(open: FreeTime) -> Draft {
  claim result.open == open and result.tally.showings.is_empty()

  Draft { open, tally: Tally.new(), free: open }
}

// It's quickest if the showings are in order of time.
pub fn Draft.of(open: FreeTime, showings: [Showing]) -> Draft {
  proved require never_overlap(showings)
  proved require every showing in showings { open.is_free(showing.span) }
  claim result.open == open and result.tally.showings == showings

  var draft = Draft.new(open)
  for at, showing in showings {
    invariant draft.open == open and draft.tally.showings == showings[..at]

    draft.add(showing)
  }

  draft
}

pub fn Draft.add(edit self, showing: Showing) {
  proved require @free.is_free(showing.span)
  claim @open == old @open and @tally.showings == old @tally.showings + [showing]

  _ = @free.reserve(showing.span, showing.span.length())
  @tally.add(showing)
}

// The earliest free time that suits the need, from `from` on.
pub fn Draft.first_room(self, need: Need, from: Second) -> Span? {
  claim if result is some(first) { @free.is_free(first) and suits(first, need) }
  claim every span: Span {
    if @free.is_free(span) and suits(span, need) and from <= span.start {
      result is some(first) and first.start <= span.start
    }
  }

  later = try spans.between(max(from, need.window.start), need.window.end)
  @free.first_span(later, try need.reading_seconds)
}

pub fn Draft.has_room_for(self, need: Need) -> Bool {
  claim result or has_no_room(@tally.showings, @open, need)

  need.reading_seconds is some(seconds) and @free.find_gap(need.window, seconds) is not none
}

// Adds a showing for the need, as soon from `target` on as there's room, or else as early as there
// is.
pub fn Draft.show(edit self, need: Need, target: Second) {
  claim @open == old @open
  claim (@tally.showings == old @tally.showings and has_no_room(@tally.showings, @open, need))
    or (@tally.showings.last() is some(added)
      and @tally.showings == old @tally.showings + [added]
      and serves(added, need))

  seconds = need.reading_seconds else return
  span = @free.reserve_from(target, need.window, seconds) else return
  @tally.add(Showing { notice: need.notice, language: need.language, span })
}
