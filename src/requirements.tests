import ./spans { Span }
import ./state { Correction, Version }

const stay = Stay { crew: "day", screen: "gown", span: Span { start: 100, end: 200 } }

fn gloves(start: Int, end: Int) -> Notice {
  versions: List<Version> = [
    Version { language: "en", first_seconds: 20, added_at: 0 },
    Version { language: "th", first_seconds: 30, added_at: 199 },
    Version { language: "ms", first_seconds: 40, added_at: 200 },
  ]
  Notice {
    title: "Gloves",
    importance: :important,
    audience: ["day"],
    runs: Span { start, end },
    versions,
  }
}

// The stay's need, looking back on it.
fn need(notice: Notice, language: Str = "en") -> Need? {
  need_for("gloves", notice, stay, language, now: 1_000)
}

test "a notice is needed in the part of the stay in which it's on" {
  expect need(gloves(150, 900))?.window == Span { start: 150, end: 200 }
  expect need(each(gloves(0, 100), gloves(200, 900))) is none
  expect need(Notice { ..gloves(0, 900), audience: ["night"] }) is none
}

test "a withdrawal ends the need of a stay that's under way, but not of one that's over" {
  expect need(Notice { ..gloves(0, 900), withdrawn_at: 199 }) is none
  expect need(Notice { ..gloves(0, 900), withdrawn_at: 200 }) is not none
}

test "a need without a translation is still a need" {
  expect need(gloves(0, 900), "th") is some(Need { reading_seconds: some(30), .. })
  expect need(gloves(0, 900), each("ms", "zh")) is some(Need { reading_seconds: none, .. })
}

// Gloves, with corrections to its English, each as its time and its seconds.
fn corrected(made: [(Second, needs.ReadingSeconds)]) -> Notice {
  var notice = gloves(0, 900)
  notice.versions[0].corrections =
    made.map(((at, reading_seconds)) => Correction { reading_seconds, at })
  notice
}

test "a correction sets the reading time of a stay that's under way, but not of one that's over" {
  expect need(corrected([(199, 5)]))?.reading_seconds == 5
  expect need(corrected([(200, 5)]))?.reading_seconds == 20
  expect need(corrected([(50, 5), (150, 60), (200, 7)]))?.reading_seconds == 60
  expect need(corrected([(50, 5)]), "th")?.reading_seconds == 30
}

test "after the clock is set back, the correction that was made last is in force" {
  expect need_for("gloves", corrected([(50, 5), (800, 7)]), stay, "en", now: 199)?.reading_seconds
    == 7
  expect need(corrected([(150, 5), (50, 7)]))?.reading_seconds == 7
}
