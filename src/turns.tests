// Crews take turns on a screen that has room for only some of their notices.
import json
import server/scenarios { TestClient }
import ./scenes { add_crew, add_stay, admin, post_notice, wait_until, with_gown }

// The crew is at gown on each hour from 10:00 to 17:00.
fn add_hourly_crew(id: Str, language: Str, seconds: Int) {
  add_crew(id, language)
  for hour in 10..=17 {
    _ = add_stay(id, "gown", "{hour}:00:00", "{hour}:00:{seconds}")
  }
}

fn add_thai(notice: Str, seconds: Int) {
  thai = json.object().put("language", "th").put("text", "x").put("reading_seconds", seconds)
  expect admin().post("/notices/{notice}/versions", thai.finish()).status() == 201
}

// What a fetch just before the hour is sent, such as "Fire en, Gas en".
fn sent_for(hour: Int, display: TestClient) -> Text {
  wait_until("{(hour - 1).zero_pad(2)}:59:50")
  reply = display.post("/display/rotation", "")
  entries = List.filled_by(reply.int_at("showings.size"), at => {
    title = admin().get("/notices/{reply.text_at("showings.{at}.notice")}").text_at("title")
    "{title} {reply.text_at("showings.{at}.language")}"
  })

  entries.join(", ")
}

fn expect_turns(display: TestClient, first: Str, second: Str) {
  for hour in 10..=17 {
    expect sent_for(hour, display) == if hour % 2 == 0 { first } else { second }
    wait_until("{hour}:01:00")
    if hour >= 11 { expect admin().get("/missed").int_at("items.size") == 0 }
  }
}

test "one crew takes turns with two that share a showing" with scenarios {
  (importance, night_seconds) = each(("critical", 31), ("important", 35))
  with_gown(display => {
    for crew in ["day", "lab"] { add_hourly_crew(crew, "en", 30) }
    add_hourly_crew("night", "th", night_seconds)
    add_thai(post_notice("Fire", ["day", "lab", "night"], importance), 20)
    expect_turns(display, "Fire en", "Fire th")
  })
}

test "one long notice takes turns with two short ones" with scenarios {
  with_gown(display => {
    add_hourly_crew("day", "en", 30)
    add_hourly_crew("night", "th", 35)
    for title in ["Fire", "Gas"] { _ = post_notice(title, ["day"], "critical", seconds: 15) }
    add_thai(post_notice("Acid", ["night"], "critical"), 25)
    expect_turns(display, "Fire en, Gas en", "Acid th")
  })
}

// Spill could go first or last, and only last leaves room for night's notice.
test "a critical notice moves aside for the crew whose turn it is" with scenarios {
  with_gown(display => {
    for (crew, seconds) in [("day", 39), ("night", 40), ("lab", 59)] {
      add_hourly_crew(crew, "en", seconds)
    }

    _ = post_notice("Spill", ["lab"], "critical")
    _ = post_notice("Masks", ["day"], "important", seconds: 15)
    _ = post_notice("Gloves", ["night"], "important", seconds: 30)
    sent = List.filled_by(4, at => sent_for(10 + at, display))
    expect sent.all(it => it.contains("Spill"))
    for title in ["Masks", "Gloves"] { expect sent.count(it => it.contains(title)) == 2 }
  })
}

// The display keeps fetching, so each day's stay is planned for day before night's is in sight.
test "a crew isn't passed over for always coming into the forecast later" with scenarios {
  with_gown(display => {
    for (crew, start, end) in [("day", "10:00:00", "10:00:30"), ("night", "10:00:05", "10:00:35")] {
      add_crew(crew, "en")
      _ = post_notice(crew, [crew], "critical", end: "03-08T18:00:00")
      for date in ["03-01", "03-02", "03-03"] {
        _ = add_stay(crew, "gown", "{date}T{start}", "{date}T{end}")
      }
    }

    wait_until("09:59:50")
    for expected in ["10:00:00 day", "10:00:05 night", "10:00:00 day"] {
      expect scenes.fetched(display) == expected
      scenarios.wait(13s)
      _ = scenes.fetched(display)
      scenarios.wait(24h - 13s)
    }
  })
}

test "two crews' critical notices are both shown, and a routine one gives way" with scenarios {
  with_gown(display => {
    add_crew("day", "en", ["ann"])
    add_crew("lab", "en")
    _ = add_stay("day", "gown", "08:00:00", "08:01:00")
    _ = add_stay("lab", "gown", "08:00:20", "08:00:55")
    _ = (post_notice("Fire", ["day"], "critical", seconds: 30), post_notice("Menu", ["day"]))
    _ = post_notice("Acid", ["lab"], "critical")

    expected = "08:00:00 Fire, 08:00:30 Acid"
    expect scenes.previewed("gown") == expected
    wait_until("07:59:00")
    expect scenes.play_until(display, "08:02:00") == expected

    missed = admin().get("/missed")
    expect missed.int_at("items.size") == 1 and missed.text_at("items.0.title") == "Menu"
    expect missed.json_at("items.0.crews") == `[{"crew":"day","status":"not_shown"}]`
  })
}
