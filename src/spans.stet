// Stretches of time in whole seconds, and how the API writes their ends.
import error
import time { Timestamp }

pub const last_second = 253_402_300_799  // the last that RFC 3339 can write

// Seconds since 1970 in UTC.
pub type Second = Int where 0 <= it <= last_second

pub const day = 86_400

// A span includes its start and not its end, so two that only touch don't overlap.
pub data Span { start: Second, end: Second } where start < end

pub fn Span.length(self) -> Int { @end - @start }

// Many claims call these two, so each has one of its own, about the seconds that are in a span.
pub fn Span.contains(self, inner: Span) -> Bool {
  claim result == (@has(inner.start) and @has(inner.end - 1))

  @start <= inner.start and inner.end <= @end
}

pub fn Span.overlaps(self, other: Span) -> Bool {
  claim result == (@has(other.start) or other.has(@start))

  @start < other.end and other.start < @end
}

spec fn Span.has(self, second: Int) -> Bool { @start <= second < @end }

// Returns none if there's no time between the two.
pub fn between(start: Second, end: Second) -> Span? {
  if start < end { Span { start, end } } else { none }
}

pub fn Span.shared_with(self, other: Span) -> Span? {
  between(max(@start, other.start), min(@end, other.end))
}

pub fn second_of(now: Moment) -> Second {
  Second.of(now.seconds()) else panic("the clock is between 1970 and 9999")
}

pub fn timestamp(second: Second) -> Timestamp { Timestamp.of(Moment.from_seconds(second)) }

// A fraction is refused, since rounding could put a showing outside the time that was sent.
pub fn read_second(sent: Timestamp) -> Second {
  (seconds, nanoseconds) = sent.to_parts()
  error.check(nanoseconds == 0, "a time has to be a whole second", code: "bad_time")
  Second.of(seconds) else fail error.bad_request("a time can't be before 1970", code: "bad_time")
}

pub fn read_span(start: Timestamp, end: Timestamp) -> Span {
  between(read_second(start), read_second(end))
    else fail error.bad_request("the end has to be after the start", code: "bad_time")
}

test "spans that only touch don't overlap" {
  (early, late) = (Span { start: 0, end: 5 }, Span { start: 5, end: 9 })
  expect not early.overlaps(late) and early.shared_with(late) is none
  expect early.shared_with(Span { start: 4, end: 9 }) == Span { start: 4, end: 5 }
}
