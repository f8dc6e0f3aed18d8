const world = 24

type Tick = Int where 0 <= it < world
type Length = Int where 1 <= it <= 12
data Request { start: Tick, window_length: Length, seconds: Length }

test "it agrees with a list of busy seconds" (
  from: Tick,
  taken: List<(Tick, Length)>,
  requests: List<Request>,
) {
  busy = taken.sorted().map(((start, length)) => Span { start, end: start + length })
  var free = FreeTime.new(from, busy)
  var is_busy =
    List.filled_by(2 * world, at => at < from or busy.any(it => it.start <= at < it.end))
  for Request { start, window_length, seconds } in requests {
    end = start + window_length
    var expected: Span? = none
    for first in start..=end - seconds {
      if is_busy[first..first + seconds].has(true) { continue }
      for second in first..first + seconds { is_busy[second] = true }
      expected = Span { start: first, end: first + seconds }
      break
    }

    expect free.reserve(Span { start, end }, seconds) == expected
  }
}

test "time that's given back is as if it had never been taken" (requests: List<(Request, Bool)>) {
  var free = FreeTime.new(0), kept = List<Span>(), given_back = List<Span>()
  for (Request { start, window_length, seconds }, keeps) in requests {
    span = free.reserve(Span { start, end: start + window_length }, seconds) else continue
    if keeps { kept.push(span) } else { given_back.push(span) }
  }

  for span in given_back { free.release(span) }
  expect free == FreeTime.new(0, kept.sorted_by(span => span.start))
}
