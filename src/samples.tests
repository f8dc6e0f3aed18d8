// Short ways to write the planner's input and output in tests.
import ./free_time { FreeTime }
import ./needs { Need, ReadingSeconds, Shortfall, Showing }
import ./spans { Second, Span }
import ./state { Importance }

pub const empty_screen = FreeTime(0)

// A need that has had no showings, of a crew that's known by its stay.
pub fn owed(
  notice: Str,
  stay: (Second, Second),
  seconds: ReadingSeconds,
  importance: Importance = :routine,
  language: Str = "en",
) -> Shortfall {
  span = Span { start: stay.0, end: stay.1 }
  crew = "{language} {stay}"
  need = Need {
    crew,
    notice,
    language,
    stay: span,
    window: span,
    importance,
    reading_seconds: seconds,
  }

  Shortfall { need, missing: need.required() }
}

// Such as "gloves@0 masks@20", in order of time.
pub fn timeline(showings: [Showing]) -> Text {
  in_order = showings.sorted_by(showing => showing.span.start)
  in_order.map(showing => "{showing.notice}@{showing.span.start}").join(" ")
}
