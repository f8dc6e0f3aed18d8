import ./state { Stay }

// Times are in quarters of a day, give or take a second, so some fall on either side of midnight.
type Quarter = Int where 1 <= it <= 16
type Nudge = Int where -1 <= it <= 1
type Lasts = Int where 1 <= it <= 4

fn second(time: (Quarter, Nudge)) -> Second { time.0 * day / 4 + time.1 }

test "a stay is found wherever a plain search finds one" (
  drawn: List<(Bool, (Quarter, Nudge), Lasts)>,
  questions: List<((Quarter, Nudge), (Quarter, Nudge))>,
) {
  var state = State {}, own = List<Span>(), attendance = Attendance.new()
  for at, (is_own, begins, lasts) in drawn {
    span = Span { start: second(begins), end: second(begins) + lasts * day / 4 }
    state.stays.put("{at}", Stay {
      crew: if is_own { "day" } else { "day-2" },
      screen: "{at}",
      span,
    })

    if is_own { own.push(span) }
  }

  for (from, until) in questions.map(((from, until)) => (second(from), second(until))) {
    expect attendance.has_stay(state, "day", from, until)
      == own.any(span => max(span.start, from) < min(span.end, until))
  }
}
