import server/scenarios { wait }
import ./scenes {
  add_crew, add_screen, add_stay, admin, at, play_until, post_notice, swipe, with_server,
}
import ./state { Slot }

fn listed(crews: [MissedCrew]) -> Text {
  crews.map(entry => "{entry.crew} {entry.status.name}").join(", ")
}

fn statuses(notice: Str) -> Text {
  listed(json.decode<Missed>(admin().get("/notices/{notice}/reach").body).crews)
}

fn missed(query: Str = "") -> List<Text> {
  json.decode<Page<Missed>>(admin().get("/missed?{query}").body).items
    .map(item => listed(item.crews))
}

test "supervisors see which crews have had no chance, and why" with scenarios {
  with_server(() => {
    (display, _) = (add_screen("gown"), add_screen("unplugged"))
    add_crew("briefed", "en", ["ann"])
    add_crew("thai", "th")
    for crew in ["day", "late", "lab", "away"] { add_crew(crew, "en") }
    for crew in ["day", "thai"] { _ = add_stay(crew, "gown", "09:02:00", "09:03:00") }
    _ = add_stay("lab", "unplugged", "09:02:00", "09:03:00")
    _ = add_stay("late", "gown", "17:00:00", "17:03:00")
    id = post_notice("Spill", ["briefed", "day", "thai", "late", "lab", "away"])
    _ = swipe(display, id, "ann")
    _ = play_until(display, "09:04:00")

    without = "thai no_translation, late stay_to_come, lab not_shown, away no_stay"
    expect statuses(id) == "briefed acknowledged, day had_chance, {without}"
    expect admin().get("/notices/{id}/reach").int_at("crews.0.acknowledged") == 1
    expect missed() == [without]

    wait(192h)
    expect missed().is_empty()
    expect missed("since={at("09:00:00")}") == [without.replace("stay_to_come", "not_shown")]
  })
}

test "a chance is a finished showing, wholly within the stay and in the crew's language"
    with scenarios {
  with_server(() => {
    display = add_screen("gown")
    for crew in ["day", "came-late", "left-early", "exact"] { add_crew(crew, "en") }
    add_crew("thai", "th")
    _ = add_stay("day", "gown", "09:02:00", "09:03:00")
    id = post_notice("Spill", ["day", "came-late", "left-early", "exact", "thai"])
    _ = play_until(display, "09:02:19")
    expect statuses(id).starts_with("day stay_to_come")
    _ = play_until(display, "09:04:00")

    // The showing ran from 09:02:00 to 09:02:20, and these stays are recorded after it.
    _ = add_stay("came-late", "gown", "09:02:01", "09:03:00")
    _ = add_stay("left-early", "gown", "09:01:00", "09:02:19")
    _ = add_stay("exact", "gown", "09:02:00", "09:02:20")
    _ = add_stay("thai", "gown", "09:01:00", "09:03:00")
    _ = admin().post("/notices/{id}/versions", `{"language":"th","text":"หก","reading_seconds":5}`)
    expect missed() == ["came-late not_shown, left-early not_shown, thai not_shown"]
  })
}

test "a withdrawn notice isn't listed as missed, and has no stay to come" with scenarios {
  with_server(() => {
    _ = add_screen("gown")
    add_crew("day", "en")
    _ = add_stay("day", "gown", "10:00:00", "10:03:00")
    id = post_notice("Spill", ["day"])
    _ = admin().post("/notices/{id}/withdrawal", "")
    expect missed().is_empty() and statuses(id) == "day no_stay"
  })
}

test "a showing that outlived a withdrawal counts for a stay that's recorded later" with scenarios {
  with_server(() => {
    display = add_screen("gown")
    for crew in ["day", "lab"] { add_crew(crew, "en") }
    _ = add_stay("day", "gown", "09:02:00", "09:03:00")
    id = post_notice("Spill", ["day", "lab"])
    _ = play_until(display, "09:01:50")
    _ = admin().post("/notices/{id}/withdrawal", "")
    wait(2m)
    _ = add_stay("lab", "gown", each("09:01:49", "09:01:50", "09:02:00"), "09:03:00")
    expect statuses(id) == "day had_chance, lab had_chance"
  })
}

test "a stay that began almost a day before the notice counts" with scenarios {
  with_server(() => {
    display = add_screen("gown")
    add_crew("day", "en")
    id = post_notice("Spill", ["day"])
    _ = add_stay("day", "gown", "02-28T09:02:00", "09:02:00")
    expect statuses(id) == "day stay_to_come"
    _ = play_until(display, "09:03:00")
    expect statuses(id) == "day had_chance"
  })
}

type Few = Int where 0 <= it <= 3
type Early = Int where 0 <= it <= 20

// The proof takes it on trust that the index finds the first showing.
test "a chance is found wherever a plain search finds one" (
  drawn: [(Bool, Bool, Bool, Few, Few)],
  start: Early,
  length: Early,
  now: Early,
) {
  span = spans.Span { start, end: start + length + 1 }
  var state = State {}, free_from = 0, expected = false
  for (is_here, is_spill, is_english, gap, extra) in drawn {
    screen = if is_here { "gown" } else { "gown-2" }
    notice = if is_spill { "spill" } else { "spill-2" }
    language = if is_english { "en" } else { "en-us" }
    (begins, seconds) = (free_from + gap, extra + 1)
    state.slots.put((screen, begins), Slot { notice, language, seconds })
    free_from = begins + seconds
    is_within = span.start <= begins and free_from <= span.end
    if is_here and is_spill and is_english and is_within and free_from <= now { expected = true }
  }

  expect was_shown(state, "spill", "en", Stay { crew: "day", screen: "gown", span }, now)
    == expected
}

test "without `since`, the list of missed notices looks back a week" with scenarios {
  with_server(() => {
    _ = add_screen("gown")
    add_crew("day", "en")
    _ = add_stay("day", "gown", "10:00:00", "10:05:00")
    _ = post_notice("Canteen", ["day"], seconds: 30, end: "18:00:00")
    for (clock, notices) in [("17:00:00", 1), ("17:59:59", 1), ("18:00:00", 0), ("19:00:00", 0)] {
      scenarios.move_clock(scenes.time_until(clock) + 7 * 24h)
      expect missed().size == notices
    }
  })
}
