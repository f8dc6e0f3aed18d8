// Which notices a crew is shown when its stays are too short for all of them.
import tasks
import server/scenarios { TestClient }
import ./scenes {
  add_crew, add_screen, add_stay, admin, fetched, play_until, post_notice, previewed, unplaced,
  wait_until, with_server,
}

fn with_gloves_and_canteen(scene: fn(TestClient)) {
  with_server(() => {
    display = add_screen("gown")
    add_crew("day", "en")
    _ = post_notice("Gloves", ["day"], "important", seconds: 30)
    _ = post_notice("Canteen", ["day"], seconds: 30)
    scene(display)
  })
}

// At 10:00, 11:00 and 12:00. `end` is their minutes and seconds.
fn add_three_stays(end: Str) {
  for hour in 10..=12 { _ = add_stay("day", "gown", "{hour}:00:00", "{hour}:{end}") }
}

test "a new routine notice goes before an important one that the crew has had" with scenarios {
  with_gloves_and_canteen(display => {
    add_three_stays("00:30")
    expected = "10:00:00 Gloves, 11:00:00 Canteen, 12:00:00 Gloves"
    short: List<Text> = [
      "day 10:00:00 Gloves 1/2 too_little_time",
      "day 10:00:00 Canteen 1/1 no_screen_time",
      "day 11:00:00 Gloves 2/2 too_little_time",
      "day 12:00:00 Gloves 1/2 too_little_time",
      "day 12:00:00 Canteen 1/1 no_screen_time",
    ]
    expect previewed("gown") == expected and unplaced() == short
    expect play_until(display, "12:01:00") == expected and unplaced() == short
    expect admin().get("/missed").int_at("items.size") == 0
  })
}

test "a critical notice goes first, new or not" with scenarios {
  with_gloves_and_canteen(display => {
    add_three_stays("00:30")
    _ = post_notice("Spill", ["day"], "critical", seconds: 30)
    expected = "10:00:00 Spill, 11:00:00 Spill, 12:00:00 Spill"
    expect previewed("gown") == expected and play_until(display, "12:01:00") == expected

    missed = admin().get("/missed")
    expect missed.int_at("items.size") == 2
    for at, title in ["Gloves", "Canteen"] {
      expect missed.text_at("items.{at}.title") == title
      expect missed.text_at("items.{at}.crews.0.status") == "not_shown"
    }
  })
}

test "new notices get the time that a critical one leaves" with scenarios {
  with_gloves_and_canteen(display => {
    add_three_stays("01:00")
    _ = post_notice("Spill", ["day"], "critical", seconds: 30)
    expected = "10:00:00 Spill, 10:00:30 Gloves, 11:00:00 Spill, 11:00:30 Canteen, "
      + "12:00:00 Spill, 12:00:30 Gloves"
    expect previewed("gown") == expected and play_until(display, "12:01:00") == expected
  })
}

test "another screen's showing counts once it's fetched, and while its stay is on record"
    with scenarios {
  with_gloves_and_canteen(_ => {
    bench = add_screen("bench")
    at_bench = add_stay("day", "bench", "09:30:00", "09:30:30")
    _ = add_stay("day", "gown", "10:00:00", "10:00:30")
    expect previewed("bench") == "09:30:00 Gloves" and previewed("gown") == "10:00:00 Gloves"

    wait_until("09:29:30")
    expect fetched(bench) == "09:30:00 Gloves"
    wait_until("09:40:00")
    expect previewed("gown") == "10:00:00 Canteen"

    _ = admin().delete("/stays/{at_bench}")
    expect previewed("gown") == "10:00:00 Gloves"
  })
}

test "a forecast counts a crew's earlier stays, though another crew is there all along"
    with scenarios {
  with_gloves_and_canteen(display => {
    add_three_stays("00:30")
    add_crew("lab", "en")
    _ = add_stay("lab", "gown", "10:00:00", "13:00:00")
    _ = post_notice("Masks", ["lab"])
    expected = "10:00:00 Gloves, 10:00:30 Masks, 11:00:00 Canteen, 12:00:00 Gloves"
    expect previewed("gown") == expected and play_until(display, "12:01:00") == expected
  })
}

test "routine notices are seen, though important ones could fill all of 20 stays" with scenarios {
  with_server(() => {
    _ = add_screen("gown")
    add_crew("day", "en")
    for number in 0..20 {
      clock = "{10 + number / 6}:{number % 6}"
      _ = add_stay("day", "gown", "{clock}0:00", "{clock}4:00")
    }

    for _ in 0..8 { _ = post_notice("Gloves", ["day"], "important", seconds: 30) }
    for title in ["A", "B", "C"] { _ = post_notice(title, ["day"], seconds: 30) }

    shown = previewed("gown")
    expect shown.contains("10:10:00 A, 10:10:30 B, 10:11:00 C") and shown.count("Gloves") == 157
  })
}

test "a critical notice that's forecast is shown, however the rest is planned again"
    with scenarios {
  scenes.with_gown(display => {
    for crew in ["a", "b", "c"] { add_crew(crew, "en") }
    stays = [
      ("a", "10:00:40", "10:01:30"),
      ("b", "10:00:00", "10:01:50"),
      ("b", "10:01:50", "10:03:00"),
      ("c", "10:01:30", "10:03:00"),
    ]
    for (crew, start, end) in stays { _ = add_stay(crew, "gown", start, end) }

    _ = (post_notice("Menu", ["b"]), post_notice("Fire", ["b"], "critical"))
    dust = post_notice("Dust", ["c"], "critical", seconds: 15, end: "10:02:50")
    _ = (post_notice("Bus", ["c"]), post_notice("Bins", ["a"], seconds: 10))
    _ = post_notice("Gas", ["b"], "critical", seconds: 30)
    acid = post_notice("Acid", ["c"], "critical", seconds: 40)
    _ = post_notice("Masks", ["a"], "important", seconds: 40)

    wait_until("09:59:00")
    forecast = unseen_critical()
    wait_until("09:59:10")
    (displays, restarts) = each((1, false), (1, true), (3, false))
    for _ in 0..12 {
      _ = tasks.map_index(displays, _ => display.post("/display/rotation", ""))
      if restarts { scenarios.start([]) }
      expect unseen_critical() == forecast
      scenarios.wait(20s)
    }

    expect unseen_critical() == forecast
    for id in [dust, acid] {
      expect admin().get("/notices/{id}/reach").text_at("crews.0.status") == "had_chance"
    }
  })
}

// The entries for critical notices that a stay has no showing of.
fn unseen_critical() -> List<Text> { unplaced().filter(entry => entry.contains(" 3/3 ")) }

// Day and lab have room for one of their critical notices, and a fetch has promised it to day's.
fn with_promise(scene: fn(TestClient, Str)) {
  scenes.with_gown(display => {
    add_crew("day", "en", ["ann"])
    add_crew("lab", "en")
    _ = add_stay("day", "gown", "10:00:00", "10:00:50")
    _ = add_stay("lab", "gown", "10:00:00", "10:00:51")
    fire = post_notice("Fire", ["day"], "critical", seconds: 40)
    _ = post_notice("Gas", ["lab"], "critical", seconds: 20)
    _ = post_notice("Menu", ["lab"], seconds: 20)
    expect fetched(display) == "" and previewed("gown") == "10:00:00 Fire"
    scene(display, fire)
  })
}

test "a promised showing gives way once its crew has had the notice at another screen"
    with scenarios {
  with_promise((_, _) => {
    bench = add_screen("bench")
    _ = add_stay("day", "bench", "08:00:00", "08:00:40")
    wait_until("07:59:30")
    expect fetched(bench) == "08:00:00 Fire"
    expect previewed("gown") == "10:00:00 Gas, 10:00:20 Menu"
  })
}

test "an acknowledgement frees the time that was promised" with scenarios {
  with_promise((display, fire) => {
    _ = scenes.swipe(display, fire, "ann")
    expect previewed("gown") == "10:00:00 Gas, 10:00:20 Menu"
  })
}

test "what's left of a showing that the display missed goes to a critical notice" with scenarios {
  with_promise((display, _) => {
    wait_until("10:00:20")
    expect fetched(display) == "10:00:23 Gas"
  })
}

test "after a change, a promised showing isn't given up for one that's no more due" with scenarios {
  with_promise((_, _) => {
    add_crew("night", "en")
    _ = add_stay("night", "gown", "10:00:00", "10:00:45")
    _ = post_notice("Acid", ["night"], "critical", seconds: 40)
    expect previewed("gown") == "10:00:00 Fire"
  })
}
