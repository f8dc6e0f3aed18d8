import tasks
import server/saved_state
import server/saved_state_disk
import server/scenarios { TestClient }
import ./main
import ./scenes {
  add_crew, add_screen, add_stay, admin, fetched, post_notice, previewed, wait_until, with_server,
}

// The day crew has room for one of two equal notices at 10:00, and also passes the bench at 09:30.
// The scene is given the bench's display and that stay's id.
fn with_two_notices(scene: fn(TestClient, Str)) {
  with_server(() => {
    (bench, _) = (add_screen("bench"), add_screen("gown"))
    add_crew("day", "en")
    _ = add_stay("day", "gown", "10:00:00", "10:00:30")
    _ = (post_notice("A", ["day"]), post_notice("B", ["day"]))
    stay = add_stay("day", "bench", "09:30:00", "09:30:30")
    wait_until("09:29:30")
    scene(bench, stay)
  })
}

test "whose turn it is follows the stays that are on record" with scenarios {
  with_two_notices((bench, stay) => {
    expect fetched(bench) == "09:30:00 A" and previewed("gown") == "10:00:00 B"
    wait_until("09:40:00")
    _ = admin().delete("/stays/{stay}")
    expect previewed("gown") == "10:00:00 A"

    (start, end, next) = each(
      ("09:30:00", "09:30:20", "B"),
      ("09:30:01", "09:31:00", "A"),
      ("09:29:00", "09:30:19", "A"),
    )
    _ = add_stay("day", "bench", start, end)
    expect previewed("gown") == "10:00:00 {next}"
  })
}

test "removing a stay leaves the crew's earlier sightings" with scenarios {
  with_two_notices((bench, _) => {
    later = add_stay("day", "bench", "09:31:00", "09:31:40")
    expect scenes.play_until(bench, "09:40:00") == "09:30:00 A, 09:31:00 B, 09:31:20 A"
    expect previewed("gown") == "10:00:00 A"
    _ = admin().delete("/stays/{later}")
    expect previewed("gown") == "10:00:00 B"
  })
}

test "a stay that's removed during a fetch leaves no sighting" with scenarios {
  with_two_notices((bench, stay) => {
    statuses = simulate(only: [], () => tasks.map([true, false], is_fetch => {
      if is_fetch {
        bench.post("/display/rotation", "").status()
      } else {
        admin().delete("/stays/{stay}").status()
      }
    }))

    expect statuses == [200, 204] and previewed("gown") == "10:00:00 A"
  })
}

// Leaves the data as a build without sightings would have.
fn drop_sightings() {
  with saved_state.Store = saved_state_disk.open(database) {
    database.change(rules.no_caller(), (state, _) => {
      for key in state.sightings.all().keys() { state.sightings.remove(key) }
      state.has_all_sightings = false
    })
  }
}

fn main_with_old_data() -> u8 {
  if Env.get("OLD_DATA") is not none {
    drop_sightings() catch _ { return 1 }
  }

  main.main()
}

test "sightings are worked out for data that was saved without them" with scenarios {
  scenarios.run(main_with_old_data, settings: ["ADMIN_TOKEN={scenes.admin_token}"], () => {
    display = add_screen("gown")
    add_crew("day", "en")
    _ = (post_notice("A", ["day"]), post_notice("B", ["day"]))

    // The stay that matters is recorded last in one batch, or first in the next.
    for minute in 0..each(stays_per_change - 1, stays_per_change) {
      clock = "08:{minute.zero_pad(2)}"
      _ = add_stay("day", "gown", "{clock}:00", "{clock}:30")
    }

    for hour in [10, 11] { _ = add_stay("day", "gown", "{hour}:00:00", "{hour}:00:30") }
    wait_until("09:59:30")
    expect fetched(display) == "10:00:00 A"
    wait_until("10:30:00")
    scenarios.start(["OLD_DATA=1"])
    expect previewed("gown") == "11:00:00 B"
  })
}
