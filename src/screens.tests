import server/scenarios { anonymous, kill, start }
import ./pattern_scenes
import ./scenes { admin, with_server }

const gowning = `{"name":"Gowning room","place":"gowning_room"}`

test "a screen is added once, and survives a crash" with scenarios {
  with_server(() => {
    expect admin().put("/screens/gown", gowning).status() == 201
    kill()
    start([])
    expect admin().put("/screens/gown", gowning).status() == 200
  })
}

test "a stranger, a bad id and a bad place are refused" with scenarios {
  with_server(() => {
    expect anonymous().put("/screens/gown", gowning).status() == 401
    expect admin().put("/screens/Gown", gowning).status() == 404
    expect admin().put("/screens/gown", gowning.replace("gowning_room", "roof")).status() == 400
  })
}

test "a key, a pattern, a stay and a report are all refused for an unknown screen" with scenarios {
  scenes.with_gown(_ => {
    scenes.add_crew("day", "en", ["ann"])
    stays = ["gown", "roof"].map(screen => scenes.stay_json("day", screen, "08:00:00", "08:01:00"))
    key = admin().post("/keys", `{"name":"Roof","role":"display","screen":"roof"}`)
    pattern = pattern_scenes.put_pattern("week", pattern_scenes.week.replace("gown", "roof"))
    (batch, report) = (scenes.post_stays(stays), admin().get("/unplaced?screen=roof"))
    for reply in [key, pattern, batch, report] {
      expect reply.status() == 400 and reply.text_at("error") == "unknown_screen"
    }

    expect pattern.text_at("field") == "stays[0]" and batch.text_at("field") == "stays[1]"
    expect not key.body.contains(`"field"`) and not report.body.contains(`"field"`)
    expect admin().get("/screens/gown/stays").int_at("items.size") == 0
  })
}
