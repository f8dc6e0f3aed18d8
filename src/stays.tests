import tasks
import server/scenarios
import ./scenes { add_crew, add_screen, add_stay, admin, at, post_stays, stay_json, with_server }

fn with_floor(scene: fn()) {
  with_server(() => {
    _ = (add_screen("gown"), add_screen("cafe"))
    add_crew("day", "en")
    add_crew("night", "th")
    scene()
  })
}

test "stays are listed by their start, from a time on" with scenarios {
  with_floor(() => {
    _ = add_stay("night", "gown", "11:00:00", "11:05:00")
    first = add_stay("day", "gown", "10:00:00", "10:05:00")
    _ = add_stay("day", "cafe", "10:00:00", "10:05:00")
    expect admin().get("/screens/gown/stays?since={at("10:04:59")}").text_at("items.0.id") == first
    expect admin().get("/screens/gown/stays?since={at("10:05:00")}").int_at("items.size") == 1

    expect admin().delete("/stays/{first}").status() == 204
    expect admin().get("/screens/gown/stays").text_at("items.0.crew") == "night"
  })
}

test "a batch with an overlap saves nothing, and says which stay" with scenarios {
  with_floor(() => {
    first = stay_json("day", "gown", "10:00:00", "10:05:00")
    refused = post_stays([first, stay_json("day", "gown", "09:00:00", "10:00:01")])
    expect refused.status() == 409 and refused.text_at("field") == "stays[1]"
    expect admin().get("/screens/gown/stays").int_at("items.size") == 0

    expect post_stays([first, stay_json("day", "gown", "09:00:00", "10:00:00")]).status() == 201
  })
}

test "a stay needs a crew, a screen and 1 second to 24 hours" with scenarios {
  with_floor(() => {
    good = stay_json("day", "gown", "10:00:00", "10:05:00")
    for (part, bad) in [
      (`"day"`, `"dusk"`),
      (`"gown"`, `"roof"`),
      ("10:05:00", "10:00:00"),
      ("10:05:00", "10:05:00.5"),
      ("01T10:05:00", "02T10:00:01"),
      ("2027", "1969"),
    ] {
      expect post_stays([good.replace(part, bad)]).status() == 400
    }

    expect post_stays([good.replace("01T10:05:00", "02T10:00:00")]).status() == 201
  })
}

test "when two planners record the same stay, only one succeeds" with scenarios {
  with_floor(() => {
    stay = stay_json("day", "gown", "10:00:00", "10:05:00")
    statuses = simulate(only: [], () => tasks.map_index(2, _ => post_stays([stay]).status()))
    expect statuses.has(201) and statuses.has(409)
  })
}

test "a crew's language is fixed once it has a stay" with scenarios {
  with_floor(() => {
    _ = add_stay("day", "gown", "10:00:00", "10:05:00")
    expect admin().put("/crews/day", `{"name":"Days","language":"en"}`).status() == 200
    expect admin().put("/crews/day", `{"name":"Days","language":"ms"}`).status() == 409
    expect admin().put("/crews/night", `{"name":"Nights","language":"ms"}`).status() == 200
  })
}
