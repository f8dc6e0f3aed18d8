// The time on one screen that no showing has taken. It's kept as gaps, since showings that are
// packed together leave few of those to search.
import ./spans { last_second, Second, Span }

pub type FreeTime { pub readonly gaps: List<Span> }
  claim every j in 0..@gaps.size {
    every i in 0..j { @gaps[i].end < @gaps[j].start }
  }

pub spec fn FreeTime.is_free(self, span: Span) -> Bool {
  any gap in @gaps { gap.start <= span.start and span.end <= gap.end }
}

// All the time from `from` on, apart from the `busy` spans, which are in the order that they start.
pub fn FreeTime.new(from: Second, busy: [Span] = []) -> FreeTime {
  proved require every j in 0..busy.size {
    every i in 0..j { busy[i].start <= busy[j].start }
  }

  claim every span: Span { result.is_free(span) == avoids(span, from, busy) }

  var gaps = List<Span>(), start = from
  for index, taken in busy {
    // So far, the free time is the gaps, and everything from `start` on.
    invariant every span: Span {
      avoids(span, from, busy[..index])
        == (start <= span.start or any gap in gaps { gap.contains(span) })
    }

    invariant every gap in gaps {
      gap.end < start and every later in busy[index..] { gap.end <= later.start }
    }

    if spans.between(start, taken.start) is some(gap) { gaps.push(gap) }
    start = max(start, taken.end)
  }

  if spans.between(start, last_second) is some(rest) { gaps.push(rest) }
  FreeTime { gaps }
}

spec fn avoids(span: Span, from: Int, busy: [Span]) -> Bool {
  from <= span.start and every taken in busy { not taken.overlaps(span) }
}

pub fn FreeTime.seconds_in(self, period: Span) -> Int {
  @gaps.sum(gap => gap.shared_with(period)?.length() else 0)
}

// The position of the first gap that has this many seconds in `window`.
pub fn FreeTime.find_gap(self, window: Span, seconds: Int) -> Size? {
  claim if result is some(at) { at < @gaps.size and holds(@gaps[at], window, seconds) }
  claim if seconds > 0 {
    every at in 0..(result else @gaps.size) { not holds(@gaps[at], window, seconds) }
  }

  for at in @gaps.partition_point(gap => gap.end <= window.start)..@gaps.size {
    if @gaps[at].start >= window.end { break }
    if holds(@gaps[at], window, seconds) { return at }
  }

  none
}

fn holds(gap: Span, window: Span, seconds: Int) -> Bool {
  min(gap.end, window.end) - max(gap.start, window.start) >= seconds
}

// The earliest free span of this many seconds in `window`.
pub fn FreeTime.first_span(self, window: Span, seconds: Int) -> Span? {
  require seconds > 0
  claim if result is some(first) {
    @is_free(first) and window.contains(first) and first.length() == seconds
  }

  claim every span: Span {
    if @is_free(span) and window.contains(span) and span.length() == seconds {
      result is some(first) and first.start <= span.start
    }
  }

  start = max(@gaps[try @find_gap(window, seconds)].start, window.start)
  Span { start, end: start + seconds }
}

// The latest that a free span of this many seconds could start in `window`.
pub fn FreeTime.last_start(self, window: Span, seconds: Int) -> Second? {
  gap = try @gaps.last_where(it => holds(it, window, seconds))
  Second(min(gap.end, window.end) - seconds)
}

// Takes the earliest free span of this many seconds in `window`.
pub fn FreeTime.reserve(edit self, window: Span, seconds: Int) -> Span? {
  require seconds > 0
  claim if result is some(taken) {
    (old self).is_free(taken) and window.contains(taken) and taken.length() == seconds
  }

  // It takes that span, and no other time.
  claim every span: Span {
    @is_free(span)
      == ((old self).is_free(span) and not (result is some(taken) and taken.overlaps(span)))
  }

  // It only gives up if there's no room.
  claim if result is none {
    every span: Span {
      if window.contains(span) and span.length() == seconds { not @is_free(span) }
    }
  }

  at = try @find_gap(window, seconds)
  start = max(@gaps[at].start, window.start)
  taken = Span { start, end: start + seconds }
  gap = @gaps.remove(at)
  if taken.end < gap.end { @gaps.insert(at, Span { start: taken.end, end: gap.end }) }
  if gap.start < taken.start {
    @gaps.insert(at, Span { start: gap.start, end: taken.start })
  }

  // What's left is part of what was free, and clear of what was taken.
  prove every left in @gaps { left.end <= taken.start or taken.end <= left.start }
  prove every left in @gaps {
    any was in old @gaps { was.start <= left.start and left.end <= was.end }
  }

  taken
}

// Takes the earliest such span from `target` on, or else the earliest in `window`.
pub fn FreeTime.reserve_from(edit self, target: Second, window: Span, seconds: Int) -> Span? {
  require seconds > 0

  later = spans.between(max(target, window.start), window.end) else window
  @reserve(later, seconds) else @reserve(window, seconds)
}

// Gives back a span that was reserved.
pub fn FreeTime.release(edit self, span: Span) {
  at = @gaps.partition_point(gap => gap.end <= span.start)
  if at < @gaps.size and @gaps[at].start < span.end { panic("the span was reserved") }

  end = if at < @gaps.size and @gaps[at].start == span.end {
    @gaps.remove(at).end
  } else {
    span.end
  }

  if at > 0 and @gaps[at - 1].end == span.start {
    @gaps[at - 1].end = end
  } else {
    @gaps.insert(at, Span { start: span.start, end })
  }
}
