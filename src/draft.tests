const stay = Span { start: 100, end: 160 }

fn gloves(reading_seconds: needs.ReadingSeconds?) -> Need {
  Need {
    crew: "day",
    notice: "gloves",
    language: "en",
    stay,
    window: stay,
    importance: :critical,
    reading_seconds,
  }
}

fn starts(draft: Draft) -> List<Int> {
  draft.tally.showings.map(showing => Int(showing.span.start))
}

test "a showing goes at its target, or else wherever there's room, until the stay is full" {
  var draft = Draft.new(FreeTime(0))
  for _ in 0..4 { draft.show(gloves(20), 140) }
  expect starts(draft) == [140, 100, 120]
}

test "nothing is shown outside the open time, or without a version in the crew's language" {
  var draft = Draft.new(FreeTime(141))
  draft.show(gloves(20), 0)
  draft.show(gloves(none), 0)
  draft.show(gloves(19), 0)
  expect starts(draft) == [141]
}
