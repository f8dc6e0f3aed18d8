// A supervisor corrects a notice's wording.
import json
import sim
import tasks
import server/scenarios { Reply, TestClient, move_clock, wait }
import ./scenes {
  add_crew, add_stay, admin, correct, person, swipe, time_until, unplaced, wait_until,
}

const typo = "Wear the blue glvoes."
const fixed = "Wear the blue gloves."
const thai = `{"language":"th","text":"สวมถุงมือสีน้ำเงิน","reading_seconds":20}`

// Starts at 08:00, and gives the scene gown's display and the id of Gloves.
fn with_gloves(scene: fn(TestClient, Str)) {
  scenes.with_gown("08:00:00", display => {
    add_crew("day", "en", ["ann", "bob"])
    add_crew("night", "th")
    for (crew, hour) in [("day", "09"), ("night", "10"), ("day", "11")] {
      _ = add_stay(crew, "gown", "{hour}:00:00", "{hour}:01:00")
    }

    gloves = scenes.notice_json(
      "Gloves",
      ["day", "night"],
      "important",
      seconds: 15,
      end: "03-08T18:00:00",
    )
      .replace("Gloves!", typo)
      .replace("}]", "},{thai}]")
    scene(display, admin().post("/notices", gloves).text_at("id"))
  })
}

// Each is such as "09:00:00 09:00:25 en", which ends with that field of the showing.
fn showings(reply: Reply, field: Str) -> List<Text> {
  List.filled_by(reply.int_at("showings.size"), index => {
    (start, end) = (reply.text_at("showings.{index}.start"), reply.text_at("showings.{index}.end"))
    "{start[11..19]} {end[11..19]} {reply.text_at("showings.{index}.{field}")}"
  })
}

fn preview(minutes: Int) -> List<Text> {
  showings(admin().get("/screens/gown/rotation?minutes={minutes}"), "language")
}

fn fetch(display: TestClient) -> List<Text> {
  showings(display.post("/display/rotation", ""), "text")
}

fn day_status(id: Str) -> Text { admin().get("/notices/{id}/reach").text_at("crews.0.status") }

test "a correction is read, forecast and shown, and the rest of the notice stays" with scenarios {
  with_gloves((display, id) => {
    before = admin().get("/notices/{id}").body
    body = `{"text":"Wear the blue gloves.","reading_seconds":25}`
    reply = person("supervisor").put("/notices/{id}/versions/en", body)
    expect reply.status() == 200 and reply.body == admin().get("/notices/{id}").body
    expect reply.body
      == before.replace(typo, fixed).replace(`"reading_seconds":15`, `"reading_seconds":25`)
    expect reply.text_at("id") == id and reply.json_at("versions.1") == thai
    expect preview(150) == [
      "09:00:00 09:00:25 en",
      "09:00:30 09:00:55 en",
      "10:00:00 10:00:20 th",
      "10:00:30 10:00:50 th",
    ]

    scenarios.start([])
    wait_until("08:59:50")
    expect fetch(display) == ["09:00:00 09:00:25 {fixed}", "09:00:30 09:00:55 {fixed}"]
  })
}

test "a reading time may go up, and then down again" with scenarios {
  with_gloves((_, id) => {
    expect correct(id, "en", fixed, 40).status() == 200
    expect unplaced()
      == ["day 09:00:00 Gloves 1/2 too_little_time", "day 11:00:00 Gloves 1/2 too_little_time"]
    expect correct(id, "en", fixed, 30).status() == 200
    expect unplaced().is_empty()
  })
}

test "a crew keeps its chance when the reading time goes up" with scenarios {
  with_gloves((display, id) => {
    wait_until("08:59:00")
    for _ in 0..=6 {
      _ = fetch(display)
      wait(20s)
    }

    wait_until("09:30:00")
    expect correct(id, "en", fixed, 40).status() == 200
    expect day_status(id) == "had_chance"
    expect admin().get("/missed").json_at("items.0.crews")
      == `[{"crew":"night","status":"stay_to_come"}]`
    expect unplaced() == ["day 11:00:00 Gloves 1/2 too_little_time"]
  })
}

test "a stay that's over keeps its reason" with scenarios {
  with_gloves((_, id) => {
    wait_until(each("09:01:00", "09:30:00"))
    expect unplaced() == ["day 09:00:00 Gloves 2/2 no_screen_time"]
    entry = admin().get("/unplaced").json_at("items.0")
    expect correct(id, "en", fixed, 61).status() == 200
    for _ in 0..2 {
      expect admin().get("/unplaced").json_at("items.0") == entry
      expect unplaced()
        == ["day 09:00:00 Gloves 2/2 no_screen_time", "day 11:00:00 Gloves 2/2 too_little_time"]
      scenarios.start([])
    }
  })
}

test "acknowledgements stand" with scenarios {
  with_gloves((display, id) => {
    wait_until("08:10:00")
    for worker in ["ann", "bob"] { expect swipe(display, id, worker).status() == 201 }
    before = admin().get("/notices/{id}/acknowledgements")
    expect before.int_at("items.size") == 2

    wait_until("08:20:00")
    expect correct(id, "en", fixed, 25).status() == 200
    expect admin().get("/notices/{id}/acknowledgements").body == before.body
    expect day_status(id) == "acknowledged"
    expect preview(240) == ["10:00:00 10:00:20 th", "10:00:30 10:00:50 th"]
  })
}

test "a correction that's refused changes nothing" with scenarios {
  with_gloves((display, id) => {
    (supervisor, before) = (person("supervisor"), admin().get("/notices/{id}").body)
    (path, body) = ("/notices/{id}/versions/en", `{"text":"Gloves","reading_seconds":25}`)
    for caller in [person("planner"), display] { expect caller.put(path, body).status() == 403 }
    for unknown in [path.replace(id, "nothing"), "/notices/{id}/versions/ms"] {
      expect supervisor.put(unknown, body).status() == 404
    }

    for (part, bad) in [
      ("Gloves", Text(" ")),
      ("Gloves", "x".repeat(8_001)),
      ("25", "0"),
      ("25", "601"),
      (`,"reading_seconds":25`, ""),
      (`"text":"Gloves",`, ""),
    ] {
      expect supervisor.put(path, body.replace(part, bad)).status() == 400
    }

    expect admin().get("/notices/{id}").body == before
  })
}

test "a notice that has ended or been withdrawn can't be corrected" with scenarios {
  with_gloves((_, id) => {
    if each(true, false) {
      expect admin().post("/notices/{id}/withdrawal", "").status() == 200
    } else {
      move_clock(time_until("03-08T18:00:00"))
    }

    before = admin().get("/notices/{id}").body
    reply = correct(id, "en", fixed, 25)
    expect reply.status() == 409 and reply.text_at("error") == "notice_closed"
    expect correct(id, "ms", fixed, 25).status() == 404
    expect admin().get("/notices/{id}").body == before
  })
}

test "a showing that a display has keeps its times and its text, and still counts" with scenarios {
  with_gloves((display, id) => {
    wait_until("08:59:10")
    expect fetch(display) == ["09:00:00 09:00:15 {typo}"]
    seconds = each(10, 15, 25)
    expect correct(id, "en", fixed, seconds).status() == 200
    scenarios.power_loss()
    scenarios.start([])

    wait_until("08:59:50")
    expect fetch(display) == ["09:00:00 09:00:15 {typo}", "09:00:30 09:00:{30 + seconds} {fixed}"]
    wait_until("09:00:15")
    expect day_status(id) == "had_chance" and unplaced().is_empty()
  })
}

test "a notice that's corrected isn't new to a crew again" with scenarios {
  with_gloves((display, id) => {
    wait_until("08:59:50")
    _ = fetch(display)
    wait_until("10:30:00")
    _ = scenes.post_notice("Menu", ["day"], seconds: 40)
    expect correct(id, "en", fixed, 25).status() == 200
    expect scenes.previewed("gown") == "11:00:00 Menu"
  })
}

test "a showing that was fetched by a fast clock takes a correction that it has time for"
    with scenarios {
  with_gloves((display, id) => {
    move_clock(time_until("08:59:10"))
    expect fetch(display) == ["09:00:00 09:00:15 {typo}"]
    move_clock(time_until("08:30:00"))
    (seconds, text) = each((10, fixed), (15, fixed), (16, typo))
    expect correct(id, "en", fixed, seconds).status() == 200
    wait_until("08:59:10")
    expect fetch(display) == ["09:00:00 09:00:15 {text}"]
  })
}

test "a correction stays in force after the clock is set back" with scenarios {
  with_gloves((display, id) => {
    move_clock(4h)
    expect correct(id, "en", fixed, 25).status() == 200
    move_clock(time_until("08:59:10"))
    expect fetch(display) == ["09:00:00 09:00:25 {fixed}"]
  })
}

// Each text is its own reading time. Disk errors are left out, as src/displays.tests explains.
test "through crashes, and corrections and fetches at once, each text has its own time"
    with scenarios {
  with_gloves((display, id) => {
    expect correct(id, "en", "15", 15).status() == 200
    move_clock(time_until("08:59:30"))
    has_faults = each(false, true)
    replies = simulate(
      except: if has_faults { [:error] } else { sim.FaultKind.all },
      () => tasks.map([0, 10, 25, 0], seconds => if seconds == 0 {
        display.post("/display/rotation", "")
      } else {
        correct(id, "en", "{seconds}", seconds)
      }),
    )

    expect has_faults or replies.all(reply => reply.end is :status(200))
    english = admin().get("/notices/{id}")
    latest = english.int_at("versions.0.reading_seconds")
    expect english.text_at("versions.0.text") == "{latest}"
    expect latest != 15 or replies[1..3].all(reply => reply.end is not :status(200))

    // A fault may take minutes, so this goes back in time to see everything that was handed out.
    move_clock(time_until("08:59:50"))
    for reply in [replies[0], replies[3], display.post("/display/rotation", "")] {
      if reply.end is not :status(200) { continue }
      for showing in json.decode<Sent>(reply.body).showings {
        expect showing.text == "{(showing.end - showing.start).seconds()}"
      }
    }
  })
}

data SentShowing is json.Json { text: Text, start: Moment, end: Moment }
data Sent is json.Json { showings: List<SentShowing> }
