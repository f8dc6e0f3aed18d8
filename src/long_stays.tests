// A long stay keeps its own times for a notice, whoever else passes the screen.
import json
import server/scenarios { TestClient }
import ./scenes {
  add_crew, add_stay, admin, fetched, play_until, post_notice, previewed, swipe, unplaced,
  wait_until,
}

// It's on for a week.
fn post(title: Str, importance: Str, audience: [Text] = ["bench", "lab"]) -> Text {
  post_notice(title, audience, importance, end: "03-08T07:00:00")
}

// Bench is at gown from 08:00 to 16:00, and lab at these times. The scene gets Fire's id.
fn with_lab(start: Str, end: Str, scene: fn(TestClient, Str)) {
  scenes.with_gown(display => {
    add_crew("bench", "en", ["ann"])
    add_crew("lab", "en")
    _ = add_stay("bench", "gown", "08:00:00", "16:00:00")
    _ = add_stay("lab", "gown", start, end)
    scene(display, post("Fire", "critical"))
  })
}

fn fire_at(times: Str) -> Text { times.words().map(clock => "{clock} Fire").join(", ") }

test "a crew that passes late doesn't keep a notice from the bench until then" with scenarios {
  set_time_limit(120s)
  with_lab("15:50:00", "15:53:00", (display, fire) => {
    expect previewed("gown") == fire_at("08:00:00 10:40:00 13:20:00 15:50:00 15:51:00 15:52:00")
    expect unplaced().is_empty()
    wait_until("07:58:50")
    expect play_until(display, "08:01:00", 20s) == fire_at("08:00:00")
    expect admin().get("/notices/{fire}/reach").text_at("crews.0.status") == "had_chance"
    wait_until("08:01:10")
    expect play_until(display, "16:01:00", 20s)
      == fire_at("10:40:00 13:20:00 15:50:00 15:51:00 15:52:00")
    expect unplaced().is_empty()
  })
}

test "a crew that passes early doesn't use up the bench's repeats" with scenarios {
  set_time_limit(120s)
  with_lab("08:00:00", "08:03:00", (display, _) => {
    expect previewed("gown") == fire_at("08:00:00 08:01:00 08:02:00 10:40:00 13:20:00")
    wait_until("07:58:50")
    expect play_until(display, "09:00:00", 20s) == fire_at("08:00:00 08:01:00 08:02:00")
    if each(false, true) { scenarios.start([]) }
    wait_until("09:00:10")
    expect play_until(display, "16:01:00", 20s) == fire_at("10:40:00 13:20:00")
  })
}

test "an extra showing that's never fetched isn't unplaced" with scenarios {
  with_lab("08:00:00", "08:03:00", (display, _) => {
    wait_until("07:58:50")
    _ = play_until(display, "09:00:00", 20s)
    wait_until("16:01:00")
    expect unplaced().is_empty()
  })
}

test "extra showings end with the crew's acknowledgement, or a withdrawal" with scenarios {
  set_time_limit(120s)
  with_lab("08:00:00", "08:03:00", (display, fire) => {
    wait_until("07:58:50")
    _ = play_until(display, "09:00:00", 20s)
    expect previewed("gown") == fire_at("10:40:00 13:20:00")
    if each(true, false) {
      expect swipe(display, fire, "ann").status() == 201
    } else {
      expect admin().post("/notices/{fire}/withdrawal", "").status() == 200
    }

    wait_until("09:00:10")
    expect play_until(display, "16:01:00", 20s) == ""
  })
}

test "a shared showing meets a due time that's up to five minutes before it" with scenarios {
  (start, end, times) = each(
    ("08:05:00", "08:08:00", "08:05:00 08:06:00 08:07:00 10:40:00 13:20:00"),
    ("08:05:01", "08:08:01", "08:00:00 08:05:01 08:06:01 08:07:01 10:40:00 13:20:00"),
  )
  with_lab(start, end, (_, _) => { expect previewed("gown") == fire_at(times) })
}

test "a shared showing meets a due time that's up to five minutes after it" with scenarios {
  (start, end, times) = each(
    ("10:33:00", "10:36:00", "08:00:00 10:33:00 10:34:00 10:35:00 13:20:00"),
    ("10:32:59", "10:35:59", "08:00:00 10:32:59 10:33:59 10:34:59 10:40:00 13:20:00"),
  )
  with_lab(start, end, (_, _) => { expect previewed("gown") == fire_at(times) })
}

test "two long stays share the due time that they have in common" with scenarios {
  with_lab("12:00:00", "16:00:00", (_, _) => {
    expect previewed("gown") == fire_at("08:00:00 10:40:00 12:00:00 13:20:00 14:40:00")
  })
}

test "notices of every importance get extra showings, the more important first" with scenarios {
  with_lab("13:00:00", "13:03:00", (_, _) => {
    _ = (post("Menu", "routine"), post("Masks", "important"))
    expect previewed("gown")
      == "08:00:00 Fire, 08:00:20 Masks, 08:00:40 Menu, 10:40:00 Fire, 12:00:00 Masks, "
        + "13:00:00 Fire, 13:00:20 Masks, 13:00:40 Menu, 13:01:00 Fire, 13:01:30 Masks, "
        + "13:02:00 Fire, 13:20:00 Fire"
  })
}

test "an extra showing waits for another crew's required one" with scenarios {
  with_lab("15:50:00", "15:53:00", (_, _) => {
    add_crew("night", "th")
    _ = add_stay("night", "gown", "08:00:00", "08:01:00")
    thai = json.object().put("language", "th").put("text", "x").put("reading_seconds", 60)
    bus = post("Bus", "routine", ["night"])
    expect admin().post("/notices/{bus}/versions", thai.finish()).status() == 201
    expect previewed("gown")
      == "08:00:00 Bus, " + fire_at("08:01:00 10:40:00 13:20:00 15:50:00 15:51:00 15:52:00")
    expect unplaced().is_empty()
  })
}

// Day, which has just Ann, is alone at gown from 08:00 to 16:00. The scene gets Fire's id.
fn with_day_alone(scene: fn(TestClient, Str)) {
  scenes.with_gown(display => {
    add_crew("day", "en", ["ann"])
    _ = add_stay("day", "gown", "08:00:00", "16:00:00")
    scene(display, post_notice("Fire", ["day"], "critical"))
  })
}

test "after a late start, the required showings that are overdue follow each other" with scenarios {
  with_day_alone((display, _) => {
    wait_until("14:00:00")
    expected = fire_at("14:00:03 14:00:23 14:00:43")
    expect fetched(display) == expected and previewed("gown") == expected
    expect unplaced().is_empty()
  })
}

test "whoever is given a leaver's id has the leaver's acknowledgements" with scenarios {
  with_day_alone((display, fire) => {
    expect swipe(display, fire, "ann").status() == 201
    expect admin().delete("/workers/ann").status() == 204
    expect previewed("gown") == fire_at("08:00:00 10:40:00 13:20:00")

    newcomer = `{"name":"Anita","badge":"another","crew":"day"}`
    expect admin().put("/workers/ann", newcomer).status() == 201
    expect previewed("gown") == ""
    expect admin().get("/notices/{fire}/reach").text_at("crews.0.status") == "acknowledged"
  })
}
