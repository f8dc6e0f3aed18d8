import tasks
import server/scenarios
import ./scenes { add_screen, admin, holder_of, person, with_server }

test "a key works until it's revoked, and its token is shown only once" with scenarios {
  with_server(() => {
    issued = admin().post("/keys", `{"name":"Pat","role":"planner"}`)
    pat = holder_of("pat", issued)
    expect pat.get("/screens").status() == 200

    listed = admin().get("/keys")
    expect listed.text_at("items.0.name") == "Pat" and not listed.contains(issued.text_at("token"))

    expect admin().delete("/keys/{issued.text_at("id")}").status() == 204
    expect pat.get("/screens").status() == 401
    expect admin().delete("/keys/{issued.text_at("id")}").status() == 404
  })
}

test "only a display's key has a screen, which has to exist" with scenarios {
  with_server(() => {
    _ = add_screen("gown")
    for body in [
      `{"name":"x","role":"display"}`,
      `{"name":"x","role":"display","screen":"roof"}`,
      `{"name":"x","role":"planner","screen":"gown"}`,
    ] {
      expect admin().post("/keys", body).status() == 400
    }
  })
}

test "only the admin issues keys, and only planners save screens" with scenarios {
  with_server(() => {
    (planner, supervisor, display) = (person("planner"), person("supervisor"), add_screen("gown"))
    for client in [planner, supervisor, display] {
      expect client.post("/keys", `{"name":"x","role":"planner"}`).status() == 403
    }

    screen = `{"name":"Cafe","place":"break_area"}`
    expect supervisor.put("/screens/cafe", screen).status() == 403
    expect planner.put("/screens/cafe", screen).status() == 201
    expect supervisor.get("/screens").int_at("items.size") == 2
    expect display.get("/screens").status() == 403
  })
}

test "a write under way fails once its key is revoked" with scenarios {
  with_server(() => {
    issued = admin().post("/keys", `{"name":"Pat","role":"planner"}`)
    slow = holder_of("pat", issued).with_slow_body(2s)
    statuses = tasks.map_index(2, task => {
      if task == 0 {
        return slow.put("/screens/gown", `{"name":"Gown","place":"bench"}`).status()
      }

      scenarios.wait(1s)
      admin().delete("/keys/{issued.text_at("id")}").status()
    })

    expect statuses == [401, 204]
  })
}
