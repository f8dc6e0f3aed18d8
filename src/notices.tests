import server/scenarios { wait }
import ./scenes { add_crew, admin, at, notice_json, person, post_notice, with_server }

const thai = `{"language":"th","text":"สวมถุงมือ","reading_seconds":30}`

test "a notice is posted, translated and withdrawn" with scenarios {
  with_server(() => {
    add_crew("day", "en")
    supervisor = person("supervisor")
    id = supervisor.post("/notices", notice_json("Gloves", ["day", "day"])).text_at("id")
    expect supervisor.post("/notices/{id}/versions", thai).status() == 201
    expect supervisor.post("/notices/{id}/versions", thai).text_at("error") == "language_taken"

    notice = supervisor.get("/notices/{id}")
    expect notice.json_at("audience") == `["day"]` and notice.json_at("versions.1") == thai

    expect supervisor.post("/notices/{id}/withdrawal", "").contains("withdrawn_at")
    expect supervisor.post("/notices/{id}/withdrawal", "").text_at("error") == "notice_closed"
    expect person("planner").post("/notices", notice_json("Gloves", ["day"])).status() == 403
  })
}

test "a notice starts no earlier than it's posted, and the newest is listed first" with scenarios {
  with_server(() => {
    add_crew("day", "en")
    _ = post_notice("Gloves", ["day"])
    wait(1h)
    backdated =
      notice_json("Masks", ["day"]).replace(`"end"`, `"start":"` + at("08:00:00") + `","end"`)
    expect admin().post("/notices", backdated).text_at("start").starts_with("2027-03-01T10:00:")
    expect admin().get("/notices").text_at("items.0.title") == "Masks"
  })
}

test "a notice needs crews that exist, a reading time and an end in the future" with scenarios {
  with_server(() => {
    add_crew("day", "en")
    for (part, bad) in [
      (`["day"]`, `["dusk"]`),
      (`["day"]`, `[]`),
      (`"reading_seconds":20`, `"reading_seconds":0`),
      ("T18:", "T08:"),
    ] {
      expect admin().post("/notices", notice_json("Gloves", ["day"]).replace(part, bad)).status()
        == 400
    }
  })
}

test "withdrawing a notice makes room under the quota" with scenarios {
  with_server(() => {
    add_crew("day", "en")
    ids = List.filled_by(max_open_notices, number => post_notice("Notice {number}", ["day"]))
    expect admin().post("/notices", notice_json("More", ["day"])).text_at("error") == "over_quota"
    expect admin().post("/notices/{ids[0]}/withdrawal", "").status() == 200
    expect admin().post("/notices", notice_json("More", ["day"])).status() == 201
  })
}

test "a notice with 20 versions gets no more, but can still be corrected" with scenarios {
  scenes.with_gown(_ => {
    add_crew("day", "en", ["ann"])
    others = List.filled_by(19, number => thai.replace(`"th"`, "\"l{number}\""))
    body = notice_json("Gloves", ["day"]).replace("}]", "}," + others.join(",") + "]")
    id = admin().post("/notices", body).text_at("id")

    refused = admin().post("/notices/{id}/versions", thai)
    expect refused.status() == 409 and refused.text_at("error") == "over_quota"
    expect admin().get("/notices/{id}").int_at("versions.size") == 20
    expect scenes.correct(id, "en", "Blue gloves!", 25).status() == 200
  })
}
