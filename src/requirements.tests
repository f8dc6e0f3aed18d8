import ./spans { Span }
import ./state { Version }

const stay = Stay { crew: "day", screen: "gown", span: Span { start: 100, end: 200 } }

fn gloves(start: Int, end: Int) -> Notice {
  versions: List<Version> = [
    Version { language: "en", reading_seconds: 20, added_at: 0 },
    Version { language: "th", reading_seconds: 30, added_at: 199 },
    Version { language: "ms", reading_seconds: 40, added_at: 200 },
  ]
  Notice {
    title: "Gloves",
    importance: :important,
    audience: ["day"],
    runs: Span { start, end },
    versions,
  }
}

// The stay's need, looking back on it.
fn need(notice: Notice, language: Str = "en") -> Need? {
  need_for("gloves", notice, stay, language, now: 1_000)
}

test "a notice is needed in the part of the stay in which it's on" {
  expect need(gloves(150, 900))?.window == Span { start: 150, end: 200 }
  expect need(each(gloves(0, 100), gloves(200, 900))) is none
  expect need(Notice { ..gloves(0, 900), audience: ["night"] }) is none
}

test "a withdrawal ends the need of a stay that's under way, but not of one that's over" {
  expect need(Notice { ..gloves(0, 900), withdrawn_at: 199 }) is none
  expect need(Notice { ..gloves(0, 900), withdrawn_at: 200 }) is not none
}

test "a need without a translation is still a need" {
  expect need(gloves(0, 900), "th") is some(Need { reading_seconds: some(30), .. })
  expect need(gloves(0, 900), each("ms", "zh")) is some(Need { reading_seconds: none, .. })
}
