// The time on one screen that no showing has taken. It's kept as gaps, since showings that are
// packed together leave few of those to search.
import ./spans { Span }

pub type FreeTime { gaps: List<Span> }
  claim every j in 0..@gaps.size {
    every i in 0..j { @gaps[i].end < @gaps[j].start }
  }

pub spec fn FreeTime.is_free(self, span: Span) -> Bool {
  any gap in @gaps { gap.start <= span.start and span.end <= gap.end }
}

pub fn FreeTime.new(all: Span) -> FreeTime {
  claim every span: Span { result.is_free(span) == all.contains(span) }

  FreeTime { gaps: [all] }
}

// Takes the earliest free span of this many seconds in `window`.
pub fn FreeTime.reserve(edit self, window: Span, seconds: Int) -> Span? {
  require seconds > 0
  claim if result is some(taken) {
    (old self).is_free(taken) and window.contains(taken) and taken.length() == seconds
  }

  // It takes that span, and no other time.
  claim every span: Span {
    @is_free(span)
      == ((old self).is_free(span) and not (result is some(taken) and taken.overlaps(span)))
  }

  // It only gives up if there's no room.
  claim if result is none {
    every span: Span {
      if window.contains(span) and span.length() == seconds { not @is_free(span) }
    }
  }

  at = try @gaps.find_where(
    gap => min(gap.end, window.end) - max(gap.start, window.start) >= seconds
  )
  start = max(@gaps[at].start, window.start)
  taken = Span { start, end: start + seconds }
  gap = @gaps.remove(at)
  if taken.end < gap.end { @gaps.insert(at, Span { start: taken.end, end: gap.end }) }
  if gap.start < taken.start {
    @gaps.insert(at, Span { start: gap.start, end: taken.start })
  }

  taken
}
