import server/scenarios
import ./scenes { add_crew, admin, person, put_worker, with_server }

test "workers join, move and leave" with scenarios {
  with_server(() => {
    add_crew("day", "en", ["ann", "bo"])
    add_crew("night", "th")
    expect put_worker("bo", "night").status() == 200
    expect admin().get("/crews/night/workers").text_at("items.0.id") == "bo"
    expect admin().delete("/workers/ann").status() == 204

    crews = person("supervisor").get("/crews")
    expect crews.int_at("items.0.workers") == 0 and crews.int_at("items.1.workers") == 1
  })
}

test "a worker needs a crew that exists, and a badge of their own" with scenarios {
  with_server(() => {
    add_crew("day", "en", ["ann"])
    expect put_worker("bo", "night").text_at("error") == "unknown_crew"

    taken = admin().put("/workers/bo", `{"name":"Bo","badge":"badge-ann","crew":"day"}`)
    expect taken.status() == 409 and taken.text_at("error") == "badge_taken"
  })
}

test "a language has one spelling" with scenarios {
  with_server(() => {
    expect admin().put("/crews/day", `{"name":"Day","language":"zh-Hans"}`).status() == 400
    expect admin().put("/crews/day", `{"name":"Day","language":"zh-hans"}`).status() == 201
  })
}

test "a crew takes 500 workers, and no more" with scenarios {
  with_server(() => {
    add_crew("day", "en")
    for number in 0..500 { expect put_worker("w{number}", "day").status() == 201 }
    expect put_worker("late", "day").text_at("error") == "over_quota"
    expect put_worker("w0", "day").status() == 200
  })
}
