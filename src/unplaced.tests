import server/scenarios { TestClient }
import ./scenes {
  add_crew, add_screen, add_stay, admin, at, play_until, post_notice, put_worker, swipe, unplaced,
  wait_until, with_server,
}

// Ann's crew is at the screen for a minute from 09:10.
fn with_stay(scene: fn(TestClient)) {
  with_server(() => {
    display = add_screen("gown")
    add_crew("day", "en", ["ann"])
    _ = add_stay("day", "gown", "09:10:00", "09:11:00")
    scene(display)
  })
}

test "each missing showing is reported with its reason, the same before and after the stay"
    with scenarios {
  with_stay(display => {
    _ = add_screen("cafe")
    add_crew("night", "th")
    _ = add_stay("night", "cafe", "09:10:30", "09:12:00")
    _ = post_notice("Spill", ["day", "night"], "important", seconds: 25)
    _ = (post_notice("Menu", ["day"]), post_notice("Handbook", ["day"], seconds: 61))

    expected: List<Text> = [
      "day 09:10:00 Spill 1/2 no_screen_time",
      "day 09:10:00 Handbook 1/1 too_little_time",
      "night 09:10:30 Spill 2/2 no_translation",
    ]
    expect unplaced() == expected
    expect unplaced("screen=cafe") == expected[2..]
    expect unplaced("since={at("09:11:00")}") == expected[2..]
    expect unplaced("until={at("09:10:30")}") == expected[..2]
    expect unplaced("cursor={admin().get("/unplaced?limit=1").text_at("next")}") == expected[2..]

    for clock in ["09:10:30", "09:13:00"] {
      _ = play_until(display, clock)
      expect unplaced() == expected
    }
  })
}

test "showings that no display fetched are reported once they can't be made up" with scenarios {
  with_stay(_ => {
    _ = post_notice("Menu", ["day"])
    wait_until("09:10:37")
    expect unplaced().is_empty()
    wait_until("09:10:38")
    expect unplaced() == ["day 09:10:00 Menu 1/1 no_screen_time"]
  })
}

test "later acknowledgements, withdrawals and newcomers don't rewrite the past" with scenarios {
  with_stay(display => {
    (menu, masks, spill) =
      (post_notice("Menu", ["day"]), post_notice("Masks", ["day"]), post_notice("Spill", ["day"]))
    _ = swipe(display, spill, "ann")
    wait_until("09:12:00")
    _ = (swipe(display, menu, "ann"), admin().post("/notices/{masks}/withdrawal", ""))
    _ = (put_worker("bo", "day"), post_notice("Late", ["day"]))
    expect unplaced().sorted()
      == ["day 09:10:00 Masks 1/1 no_screen_time", "day 09:10:00 Menu 1/1 no_screen_time"]
  })
}

test "a report that would leave something out is refused" with scenarios {
  with_stay(_ => {
    for query in ["until=2027-03-03T00:00:00Z", "since=2027-02-01T00:00:00Z", "screen=roof"] {
      expect admin().get("/unplaced?{query}").status() == 400
    }
  })
}

test "a day-long stay is reported in its last second, with a notice that ended long before"
    with scenarios {
  with_server(() => {
    _ = add_screen("gown")
    add_crew("day", "en")
    _ = add_stay("day", "gown", "09:01:00", "03-02T09:01:00")
    _ = post_notice("Menu", ["day"], end: "09:02:00")
    scenarios.wait(30h)
    expect unplaced("since=2027-03-02T09:00:59Z") == ["day 09:01:00 Menu 1/1 no_screen_time"]
    expect unplaced("since=2027-03-02T09:01:00Z").is_empty()
  })
}

type Minute = Int where 10 <= it <= 13
type Few = Int where 1 <= it <= 3

test "the pages have each short stay once, in the order that they start" (
  drawn: List<(Few, Minute)>,
  limit: Few,
) with scenarios {
  with_server(() => {
    for screen in 1..=3 { _ = add_screen("{screen}") }
    var expected = List<(Int, Text)>()
    for crew, (screen, minute) in drawn.first_items(8) {
      add_crew("{crew}", "en")
      stay = add_stay("{crew}", "{screen}", "09:{minute}:00", "09:{minute}:30")
      if crew == 2 { continue }  // It has no notice, and so is short of nothing.
      _ = post_notice("Handbook", ["{crew}"], seconds: 31)
      expected.push((minute, stay))
    }

    var listed = List<Text>(), cursor = "nonsense"
    loop {
      reply = admin().get("/unplaced?limit={limit}&cursor={cursor}")
      page = json.decode<Page<StayReport>>(reply.body)
      listed.append(page.items.map(item => item.stay))
      cursor = page.next else break
      expect page.items.size == limit and listed.size < expected.size
    }

    expect listed == expected.sorted().map(((_, stay)) => stay)
  })
}

test "a page ends early at its limit on entries, but always has room for one stay" {
  entry = Unplaced { notice: "", title: "", required: 1, missing: 1, reason: :no_screen_time }
  (start, end) = (spans.timestamp(0), spans.timestamp(1))
  (entries, kept) = each((5_000, 2), (5_001, 1), (10_001, 1))
  short = List.filled(entries, entry)
  found = StayReport { stay: "", crew: "", screen: "", start, end, is_over: true, unplaced: short }

  var page = Earliest { limit: 500 }
  for second in [2, 0, 1] { page.add(Position { start: second, stay: "" }, found) }
  expect page.reports.size == kept and page.next?.start == kept
}

test "without `since`, the report looks back a day" with scenarios {
  with_server(() => {
    _ = add_screen("gown")
    add_crew("day", "en")
    _ = add_stay("day", "gown", "10:00:00", "10:05:00")
    _ = post_notice("Canteen", ["day"], seconds: 30)
    for (clock, stays) in [("09:00:00", 1), ("10:04:59", 1), ("10:05:00", 0), ("11:00:00", 0)] {
      scenarios.move_clock(scenes.time_until(clock) + 24h)
      expect unplaced().size == stays
    }
  })
}
