// These tests find every route by themselves, including any that's added later.
import json
import server/access_test { Customer }
import server/request_search
import server/scenarios { Reply, TestClient }
import server/two_worlds
import ./pattern_scenes
import ./scenes { add_crew, add_screen, add_stay, admin, person, post_notice, swipe, with_server }

// One area of the floor, with a caller in each role. All of a factory's data is shared.
fn set_up_area(name: Str) -> Customer {
  (planner, supervisor, display) = (person("planner"), person("supervisor"), add_screen(name))
  add_crew(name, "en", ["{name}-1", "{name}-2"])
  add_crew("{name}-thai", "th")
  _ = add_stay(name, name, "09:00:00", "09:02:00")
  _ = add_stay("{name}-thai", name, "09:00:00", "09:02:00")
  shifts = pattern_scenes.week.replace(`"day"`, "\"{name}\"").replace("gown", name)
  _ = planner.put("/patterns/{name}", shifts)
  notice = post_notice(name, [name, "{name}-thai"], "important")
  _ = supervisor.post(
    "/notices/{notice}/versions",
    `{"language":"ms","text":"x","reading_seconds":5}`,
  )
  _ = display.post("/display/rotation", "")
  _ = supervisor.put("/notices/{notice}/versions/en", `{"text":"y","reading_seconds":30}`)
  _ = swipe(display, notice, "{name}-1")

  period = "since={scenes.at("09:00:00")}&until={scenes.at("10:00:00")}"
  for path in ["/missed", "/unplaced", "/screens/{name}/stays"] {
    _ = supervisor.get("{path}?{period}")
  }

  Customer {
    people: [admin(), planner, supervisor, display],
    refused: [
      (display, "/* except /display/* /healthz"),
      (planner, "POST PUT /notices/*"),
      (planner, "/keys/*"),
      (planner, "/display/*"),
      (supervisor, "POST PUT DELETE /* except /notices/*"),
      (supervisor, "/keys/*"),
      (supervisor, "/crews/:id/workers"),
    ],
  }
}

test "each role is kept to its own routes" with scenarios {
  set_time_limit(5m)
  access_test.run(with_server, set_up_area, [:shared("/*")])
}

test "no sequence of requests breaks a rule or causes a panic" (seed: request_search.Seed)
    with scenarios {
  request_search.run(with_server, seed, set_up_area)
}

// A badge's number is enough to acknowledge as its holder. A swipe is left out, since it has to
// tell a display whether the badge is known.
test "only planners can learn a worker's badge" with scenarios {
  set_time_limit(5m)
  two_worlds.run(
    with_server,
    worlds => {
      // Every word in the scene is tried in every input, so it uses few.
      (supervisor, display) = (person("supervisor"), add_screen("a"))
      add_crew("a", "en")
      notice = post_notice("a", ["a"])
      _ = worlds.secretly_either(
        owner: admin(),
        outsiders: [supervisor, display],
        () => issue_and_swipe("04A1F2", display, notice),
        () => issue_and_swipe("9C77B0D3", display, notice),
      )

      // The search can't make up these routes' bodies by itself.
      stays = `{"stays":[` + scenes.stay_json("a", "a", "10:00:00", "10:05:00") + "]}"
      shifts = pattern_scenes.week.replace(`"day"`, `"a"`).replace("gown", "a")
      for outsider in [supervisor, display] {
        _ = (outsider.post("/stays", stays), outsider.put("/patterns/a", shifts))
      }
    },
    except: ["POST /display/acknowledgements"],
  )
}

fn issue_and_swipe(badge: Str, display: TestClient, notice: Str) -> Reply {
  worker = json.object().put("name", "a").put("badge", badge).put("crew", "a").finish()
  issued = admin().put("/workers/a", worker)
  swiped = json.object().put("notice", notice).put("badge", badge).finish()
  expect display.post("/display/acknowledgements", swiped).status() == 201
  issued
}

// The real routes, on a store that can't read any key on disk that contains UNREADABLE.
fn serve_with_bad_disk() {
  admin_tokens = config.token_from_env("ADMIN_TOKEN", "admin")
  var opened = saved_state_disk.open_in(database, "data")
  if Env.get("UNREADABLE") is some(text) { opened.fail_reads(text) }
  with saved_state.Store = edit opened {
    http.serve(
      "127.0.0.1",
      8090,
      http.Config {},
      request => access.sign_in(admin_tokens, request),
      http.coded_errors,
      add_routes,
      store: database.upkeep(),
    )
  }
}

fn main_with_bad_disk() -> u8 {
  serve_with_bad_disk() catch _ { return 1 }
  0
}

// The library answers 503 for a route that reads, and 504 for one that writes.
test "a row that can't be read is an error, and never a shorter rotation or report" with scenarios {
  scenarios.run(main_with_bad_disk, settings: ["ADMIN_TOKEN={scenes.admin_token}"], () => {
    display = add_screen("gown")
    add_crew("day", "en", ["ann"])
    stay = add_stay("day", "gown", "09:00:00", "09:02:00")
    notice = post_notice("Spill", ["day"])
    expect display.post("/display/rotation", "").int_at("showings.size") == 1

    unreadable = each("gown", stay, notice)
    scenarios.start(["UNREADABLE={unreadable}"])
    expect display.post("/display/rotation", "").status() == 504
    for path in ["/screens/gown/rotation", "/unplaced", "/missed", "/notices/{notice}/reach"] {
      expect admin().get(path).status() == 503
    }

    expect swipe(display, notice, "ann").status() == if unreadable == notice { 504 } else { 201 }
  })
}

// Reading a crew's history is what makes a report slow, so this makes the middle of it unreadable.
test "no status takes reading the stays between a notice's first days and the latest"
    with scenarios {
  scenarios.run(main_with_bad_disk, settings: ["ADMIN_TOKEN={scenes.admin_token}"], () => {
    (gown, _) = (add_screen("gown"), add_screen("annex"))
    crews: List<Text> = ["late", "never", "coming"]
    var halfway = List<Text>()
    for crew in crews {
      add_crew(crew, "en")
      for date in 1..=20 {
        (screen, hour) = (if date == 10 { "annex" } else { "gown" }, "03-{date.zero_pad(2)}T10")
        id = add_stay(crew, screen, "{hour}:00:00", "{hour}:01:00")
        if date == 10 { halfway.push(id) }
      }
    }

    notice = post_notice("Spill", crews, end: "03-31T18:00:00")
    scenarios.move_clock(scenes.time_until("03-21T10:00:00"))
    for (crew, hour) in [("late", 10), ("coming", 11)] {
      _ = add_stay(crew, "gown", "03-21T{hour}:00:00", "03-21T{hour}:01:00")
    }

    expect gown.post("/display/rotation", "").int_at("showings.size") == 1
    scenarios.wait(1m)

    scenarios.start(["UNREADABLE={each("annex", halfway[0], halfway[1], halfway[2])}"])
    reach = admin().get("/notices/{notice}/reach")
    expect [0, 1, 2].map(at => reach.text_at("crews.{at}.status"))
      == ["had_chance", "not_shown", "stay_to_come"]
    expect admin().get("/missed").int_at("items.0.crews.size") == 2
  })
}
