import server/scenarios
import ./scenes {
  add_crew, add_screen, add_stay, admin, post_notice, previewed, unplaced, with_server,
}

test "the preview has each crew's notices in its own stay, with important ones repeated"
    with scenarios {
  with_server(() => {
    _ = (add_screen("gown"), add_screen("cafe"))
    add_crew("day", "en")
    add_crew("lab", "en")
    _ = add_stay("day", "gown", "10:00:00", "10:04:00")
    _ = add_stay("lab", "gown", "10:30:00", "10:31:00")
    _ = post_notice("Menu", ["day", "lab"], seconds: 10)
    _ = post_notice("Spill", ["day"], "important")

    expect previewed("gown") == "10:00:00 Spill, 10:00:20 Menu, 10:02:00 Spill, 10:30:00 Menu"
    expect previewed("cafe") == ""
    expect admin().get("/screens/gown/rotation?minutes=75").int_at("showings.size") == 3
    expect admin().get("/screens/roof/rotation").status() == 404
  })
}

test "a translation gets its own reading time, and a withdrawal ends both" with scenarios {
  with_server(() => {
    _ = add_screen("gown")
    add_crew("day", "en")
    add_crew("night", "th")
    for crew in ["day", "night"] { _ = add_stay(crew, "gown", "10:00:00", "10:04:00") }
    id = post_notice("Gloves", ["day", "night"])
    expect previewed("gown") == "10:00:00 Gloves"

    _ = admin()
      .post("/notices/{id}/versions", `{"language":"th","text":"ถุงมือ","reading_seconds":35}`)
    thai = admin().get("/screens/gown/rotation?minutes=90")
    expect thai.text_at("showings.1.language") == "th"
    expect thai.text_at("showings.1.start") == "2027-03-01T10:00:20Z"
    expect thai.text_at("showings.1.end") == "2027-03-01T10:00:55Z"

    _ = admin().post("/notices/{id}/withdrawal", "")
    expect previewed("gown") == ""
  })
}

test "a brief crowd doesn't pack another crew's repeats" with scenarios {
  scenes.with_gown(display => {
    for (crew, start, end, title, seconds) in [
      ("bench", "08:00:00", "16:00:00", "Fire", 20),
      ("day", "13:00:00", "13:03:00", "Gas", 45),
      ("lab", "13:00:00", "13:01:00", "Acid", 15),
    ] {
      add_crew(crew, "en")
      _ = add_stay(crew, "gown", start, end)
      _ = post_notice(title, [crew], "critical", seconds)
    }

    preview = previewed("gown")
    expect preview.starts_with("08:00:00 Fire, 10:40:00 Fire, 13:00:00")
    expect preview.ends_with("13:20:00 Fire")
    expect ["Fire", "Gas", "Acid"].all(title => preview.count(title) == 3)
    expect unplaced().is_empty()

    scenes.wait_until("07:58:50")
    played = scenes.play_until(display, "13:21:00", 20s).split_text(", ").list()
    expect played.filter(it => it.ends_with("Fire")).join(", ")
      == "08:00:00 Fire, 10:40:00 Fire, 13:20:00 Fire"
    expect played.size == 9
  })
}
