const world = 24

type Tick = Int where 0 <= it < world
type Length = Int where 1 <= it <= 12
data Request { start: Tick, window_length: Length, seconds: Length }

test "it agrees with a list of busy seconds" (requests: List<Request>) {
  var free = FreeTime.new(Span { start: 0, end: world }), is_busy = List.filled(world, false)
  for Request { start, window_length, seconds } in requests {
    end = start + window_length
    var expected: Span? = none
    for first in start..=min(end, world) - seconds {
      if is_busy[first..first + seconds].has(true) { continue }
      for second in first..first + seconds { is_busy[second] = true }
      expected = Span { start: first, end: first + seconds }
      break
    }

    expect free.reserve(Span { start, end }, seconds) == expected
  }
}
