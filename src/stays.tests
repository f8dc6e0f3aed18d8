import tasks
import server/scenarios
import ./scenes { add_crew, add_screen, add_stay, admin, at, post_stays, stay_json, with_server }

fn with_floor(scene: fn()) {
  with_server(() => {
    _ = (add_screen("gown"), add_screen("cafe"))
    add_crew("day", "en")
    add_crew("night", "th")
    scene()
  })
}

test "stays are listed by their start, from a time on" with scenarios {
  with_floor(() => {
    _ = add_stay("night", "gown", "11:00:00", "11:05:00")
    first = add_stay("day", "gown", "10:00:00", "10:05:00")
    _ = add_stay("day", "cafe", "10:00:00", "10:05:00")
    expect admin().get("/screens/gown/stays?since={at("10:04:59")}").text_at("items.0.id") == first
    expect admin().get("/screens/gown/stays?since={at("10:05:00")}").int_at("items.size") == 1

    expect admin().delete("/stays/{first}").status() == 204
    expect admin().get("/screens/gown/stays").text_at("items.0.crew") == "night"
  })
}

test "a batch with an overlap saves nothing, and says which stay" with scenarios {
  with_floor(() => {
    first = stay_json("day", "gown", "10:00:00", "10:05:00")
    refused = post_stays([first, stay_json("day", "gown", "09:00:00", "10:00:01")])
    expect refused.status() == 409 and refused.text_at("field") == "stays[1]"
    expect admin().get("/screens/gown/stays").int_at("items.size") == 0

    expect post_stays([first, stay_json("day", "gown", "09:00:00", "10:00:00")]).status() == 201
  })
}

test "a stay needs a crew, a screen and 1 second to 24 hours" with scenarios {
  with_floor(() => {
    good = stay_json("day", "gown", "10:00:00", "10:05:00")
    for (part, bad) in [
      (`"day"`, `"dusk"`),
      (`"gown"`, `"roof"`),
      ("10:05:00", "10:00:00"),
      ("10:05:00", "10:05:00.5"),
      ("01T10:05:00", "02T10:00:01"),
      ("2027", "1969"),
    ] {
      expect post_stays([good.replace(part, bad)]).status() == 400
    }

    expect post_stays([stay_json("day", "gown", "10:00:00", "03-02T10:00:00")]).status() == 201
  })
}

test "when two planners record the same stay, only one succeeds" with scenarios {
  with_floor(() => {
    stay = stay_json("day", "gown", "10:00:00", "10:05:00")
    statuses = simulate(only: [], () => tasks.map_index(2, _ => post_stays([stay]).status()))
    expect statuses.has(201) and statuses.has(409)
  })
}

test "a crew's language is fixed once it has a stay" with scenarios {
  with_floor(() => {
    _ = add_stay("day", "gown", "10:00:00", "10:05:00")
    expect admin().put("/crews/day", `{"name":"Days","language":"en"}`).status() == 200
    expect admin().put("/crews/day", `{"name":"Days","language":"ms"}`).status() == 409
    expect admin().put("/crews/night", `{"name":"Nights","language":"ms"}`).status() == 200
  })
}

// Times and lengths are whole half days, give or take a second, so that their ends often meet.
type HalfDays = Int where 0 <= it <= 5
type Nudge = Int where -1 <= it <= 1

fn span_of(halves: HalfDays, nudge: Nudge, length: HalfDays, stretch: Nudge) -> spans.Span {
  start = max(halves * day / 2 + nudge, 0)
  Span { start, end: start + (length * day / 2 + stretch).clamp(1, longest_stay) }
}

// The forecast's proof takes it on trust that this lookup misses no stay.
test "a screen's stays are found, however long before the period they start" (
  drawn: [(Bool, HalfDays, Nudge, HalfDays, Nudge)],
  asked: (HalfDays, Nudge, HalfDays, Nudge),
) {
  var state = State {}, all = List<Stay>()
  for index, (is_here, halves, nudge, length, stretch) in drawn {
    screen = if is_here { "gown" } else { "gown-2" }
    all.push(Stay { crew: "day", screen, span: span_of(halves, nudge, length, stretch) })
    state.stays.put(index.zero_pad(6), all[index])
  }

  period = span_of(asked.0, asked.1, asked.2, asked.3)
  expected = all.filter(
    it => it.screen == "gown" and it.span.start < period.end and period.start < it.span.end
  )
  expect at_screen(state, "gown", period) == expected.sorted_by(it => it.span.start)
}

test "a screen takes 300 stays a day, and no more" with scenarios {
  with_floor(() => {
    clock =
      List.filled_by(302, second => "10:{(second / 60).zero_pad(2)}:{(second % 60).zero_pad(2)}")
    stays = List.filled_by(301, index => stay_json("day", "gown", clock[index], clock[index + 1]))
    for batch in stays[..300].chunks(200) { expect post_stays(batch).status() == 201 }
    expect post_stays(stays[300..]).text_at("error") == "over_quota"
    for (screen, date) in [("cafe", "03-01"), ("gown", "03-02")] {
      other = stay_json("day", screen, "{date}T{clock[300]}", "{date}T{clock[301]}")
      expect post_stays([other]).status() == 201
    }
  })
}
