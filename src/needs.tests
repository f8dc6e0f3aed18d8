const stay = Span { start: 100, end: 200 }

fn gloves(importance: Importance) -> Need {
  Need {
    crew: "day",
    notice: "gloves",
    language: "en",
    stay,
    window: stay,
    importance,
    reading_seconds: 20,
  }
}

fn shown(start: Int, notice: Str = "gloves", language: Str = "en") -> Showing {
  Showing { notice, language, span: Span { start, end: start + 20 } }
}

test "a showing counts if it's wholly within the stay, even at its very edge" {
  expect shortfalls([gloves(:routine)], [shown(each(100, 140, 180))]).is_empty()
  expect shortfalls([gloves(:routine)], [shown(each(0, 99, 181, 200))]).size == 1
}

test "another language or another notice doesn't count" {
  expect shortfalls(
    [gloves(:routine)],
    [shown(100, language: "th"), shown(120, notice: "masks")],
  ).size == 1
}

test "a shortfall says how many showings are missing" {
  expect shortfalls([gloves(:critical)], [shown(100)])
    == [Shortfall { need: gloves(:critical), missing: 2 }]
}
