import random
import tasks
import server/scenarios { move_clock, power_loss, start, TestClient }
import ./crowds { opening }
import ./needs { Need }
import ./scenes {
  add_crew, add_screen, add_stay, admin, fetched, listing, play_until, post_notice, previewed,
  unplaced, wait_until, with_server,
}
import ./spans { day }
import ./state { Correction, Crew, Notice, Stay, Version }

// The day crew is at the screen from 09:10 to 09:14, and has two notices to read.
fn with_display(scene: fn(TestClient)) {
  with_server(() => {
    display = add_screen("gown")
    add_crew("day", "en")
    _ = add_stay("day", "gown", "09:10:00", "09:14:00")
    _ = (post_notice("Menu", ["day"]), post_notice("Spill", ["day"], "important"))
    scene(display)
  })
}

test "a display that keeps fetching plays just what was previewed" with scenarios {
  with_display(display => {
    expect previewed("gown") == "09:10:00 Spill, 09:10:20 Menu, 09:12:00 Spill"
    expect play_until(display, "09:15:00") == "09:10:00 Spill, 09:10:20 Menu, 09:12:00 Spill"
  })
}

test "a fetch has the next minute's texts, and no showing that has begun" with scenarios {
  with_display(display => {
    expect fetched(display) == ""
    wait_until("09:09:30")
    rotation = display.post("/display/rotation", "")
    expect listing(rotation) == "09:10:00 Spill, 09:10:20 Menu"
    expect rotation.text_at("showings.0.text") == "Spill!"
    expect rotation.text_at("showings.0.end") == "2027-03-01T09:10:20Z"
    expect admin().get("/screens").text_at("items.0.last_fetch") == "2027-03-01T09:09:30Z"

    wait_until("09:10:00")
    expect fetched(display) == "09:10:20 Menu"
  })
}

test "what's handed out stays put after an urgent notice, a withdrawal and a power loss"
    with scenarios {
  with_display(display => {
    wait_until("09:09:30")
    spill = display.post("/display/rotation", "").text_at("showings.0.notice")
    _ = post_notice("Fire", ["day"], "critical")
    expect admin().post("/notices/{spill}/withdrawal", "").status() == 200
    power_loss()
    start([])
    expect previewed("gown")
      == "09:10:00 Spill, 09:10:20 Menu, 09:10:40 Fire, 09:11:20 Fire, 09:12:40 Fire"
  })
}

test "a display that comes on late catches up" with scenarios {
  with_display(display => {
    wait_until("09:12:50")
    expect fetched(display) == "09:12:53 Spill, 09:13:13 Menu, 09:13:33 Spill"
  })
}

test "setting the clock back doesn't hand out the same time twice" with scenarios {
  with_display(display => {
    _ = play_until(display, "09:11:30")
    move_clock(-120s)
    _ = post_notice("Masks", ["day"])
    expect fetched(display) == "09:10:00 Spill, 09:10:20 Menu"
    expect previewed("gown") == "09:10:00 Spill, 09:10:20 Menu, 09:10:40 Masks, 09:12:00 Spill"
  })
}

// This leaves out disk errors. When a row on disk can't be read, the store ends the request by
// giving up its task, which a simulation always reports as a panic. The last test covers failed
// writes.
test "through crashes and delays, fetches at the same time agree on one rotation" with scenarios {
  with_display(display => {
    wait_until("09:09:30")
    replies = simulate(
      except: [:error],
      () => tasks.map_index(3, _ => display.post("/display/rotation", "")),
    )

    // A fault may take minutes, so this goes back in time to see everything that was handed out.
    move_clock(scenes.time_until("09:09:00"))
    stored = admin().get("/screens/gown/rotation")
    fixed = List
      .filled_by(stored.int_at("showings.size"), at => stored.json_at("showings.{at}"))
      .filter(entry => entry.contains(`"is_handed_out":true`))
    expect fixed.size <= 3
    for reply in replies {
      if reply.end is not :status(200) { continue }
      for at in 0..reply.int_at("showings.size") {
        (notice, begins) =
          (reply.text_at("showings.{at}.notice"), reply.text_at("showings.{at}.start"))
        expect fixed.count(entry => entry.contains(notice) and entry.contains(`"start":"` + begins))
          == 1
      }
    }
  })
}

// Menu was posted for 20 seconds, and has been corrected to 30.
fn state_with_menu() -> State {
  corrections: List<Correction> = [Correction { reading_seconds: 30, at: 1_090 }]
  var state = State {}
  state.notices.put("menu", Notice {
    title: "Menu",
    importance: :routine,
    audience: [],
    runs: Span { start: 0, end: 2_000 },
    versions: [Version { language: "en", first_seconds: 20, added_at: 0, corrections }],
  })

  state.texts.put(("menu", "en"), "Soup")
  state.corrected_texts.put(("menu", "en", 1), "Soup and stew")
  state
}

test "a proposal that a correction overtakes is sent with the text that it has time for" {
  (end, text) = each((1_120, "Soup"), (1_130, "Soup and stew"))
  showing = Showing { notice: "menu", language: "en", span: Span { start: 1_100, end } }
  var state = state_with_menu()
  proposal = Proposal { made_at: 1_090, free: FreeTime(1_090), showings: [showing] }
  expect hand_out(edit state, "gown", proposal, 1_090)
  expect rotation(state, "gown", 1_090).showings.map(it => it.text) == [text]
}

test "a proposal is dropped if another fetch came first, or where it's too late" {
  showing = Showing { notice: "menu", language: "en", span: Span { start: 1_100, end: 1_120 } }
  later = Showing { ..showing, span: Span { start: 1_120, end: 1_140 } }
  var state = state_with_menu()
  (made_at, free) = (1_090, FreeTime(1_090))
  expect hand_out(edit state, "gown", Proposal { made_at, free, showings: [showing, later] }, 1_100)
  expect not hand_out(edit state, "gown", Proposal { made_at, free, showings: [showing] }, 1_090)
  expect state.slots.all().keys() == [("gown", 1_120)]
}

test "a fetch that can't be saved hands nothing out, and the next one does" with scenarios {
  with_display(display => {
    wait_until("09:09:30")
    scenarios.set_disk_fault(each(:full, :error))
    expect display.post("/display/rotation", "").status() >= 500
    scenarios.set_disk_fault(:ok)
    wait_until("09:09:50")  // The store takes a moment to find that the disk works again.
    expect play_until(display, "09:15:00") == "09:10:00 Spill, 09:10:20 Menu, 09:12:00 Spill"
  })
}

test "notices that don't all fit take turns from one stay to the next" with scenarios {
  with_server(() => {
    display = add_screen("gown")
    add_crew("day", "en")
    for minute in ["02", "05", "08"] {
      _ = add_stay("day", "gown", "09:{minute}:00", "09:{minute}:40")
    }

    for title in ["A", "B", "C"] { _ = post_notice(title, ["day"]) }

    expected = "09:02:00 A, 09:02:20 B, 09:05:00 C, 09:05:20 A, 09:08:00 B, 09:08:20 A"
    expect previewed("gown") == expected
    expect play_until(display, "09:09:00") == expected
  })
}

test "a withdrawn notice stays off the screen after the clock is set back" with scenarios {
  with_display(display => {
    wrong = post_notice("Wrong", ["day"])
    move_clock(1h)
    expect admin().post("/notices/{wrong}/withdrawal", "").status() == 200
    move_clock(-1h)
    expect play_until(display, "09:15:00") == "09:10:00 Spill, 09:10:20 Menu, 09:12:00 Spill"
  })
}

test "a translation is still shown after the clock is set back" with scenarios {
  with_server(() => {
    display = add_screen("gown")
    add_crew("night", "th")
    _ = add_stay("night", "gown", "09:02:00", "09:03:00")
    spill = post_notice("Spill", ["night"])
    move_clock(1h)
    thai = `{"language":"th","text":"หก","reading_seconds":5}`
    expect admin().post("/notices/{spill}/versions", thai).status() == 201
    move_clock(-1h)
    expect play_until(display, "09:04:00") == "09:02:00 Spill"
    expect unplaced().is_empty()
  })
}

test "an urgent notice uses the idle time before a showing that was handed out" with scenarios {
  with_display(display => {
    add_crew("lab", "en")
    _ = add_stay("lab", "gown", "09:05:00", "09:10:00")
    wait_until("09:09:01")
    expect fetched(display) == "09:10:00 Spill"

    _ = post_notice("Fire", ["lab"], "critical", seconds: 15)
    expected = "09:09:04 Fire, 09:09:20 Fire, 09:09:40 Fire, 09:10:00 Spill"
    expect previewed("gown").starts_with(expected) and fetched(display) == expected
    expect unplaced().is_empty()
  })
}

test "a fetch while the clock ran fast doesn't leave the screen dark" with scenarios {
  with_display(display => {
    _ = add_stay("day", "gown", "17:00:00", "17:05:00")
    move_clock(8h)
    expect fetched(display) != ""
    move_clock(-8h)
    expect play_until(display, "09:15:00") == "09:10:00 Spill, 09:10:20 Menu, 09:12:00 Spill"
  })
}

test "crews take turns on a full screen, though one always leaves a second sooner" with scenarios {
  with_server(() => {
    display = add_screen("gown")
    for crew in ["day", "lab"] { add_crew(crew, "en") }
    for minute in ["02", "05", "08"] {
      _ = add_stay("day", "gown", "09:{minute}:00", "09:{minute}:30")
      _ = add_stay("lab", "gown", "09:{minute}:00", "09:{minute}:31")
    }

    _ = (post_notice("Day", ["day"]), post_notice("Lab", ["lab"]))
    expected = "09:02:00 Day, 09:05:00 Lab, 09:08:00 Day"
    expect previewed("gown") == expected
    expect play_until(display, "09:09:00") == expected
  })
}

test "a crew loses its turn only to a showing that counts for it" with scenarios {
  with_server(() => {
    display = add_screen("gown")
    for (crew, language) in [("day", "en"), ("thai", "th"), ("late", "en")] {
      add_crew(crew, language)
    }

    for crew in ["day", "thai"] { _ = add_stay(crew, "gown", "10:00:00", "10:00:30") }
    _ = add_stay("late", "gown", "10:00:10", "10:00:30")
    everyone: List<Text> = ["day", "thai", "late"]
    gloves = post_notice("Gloves", everyone, "important", seconds: 30)
    wait_until("09:59:30")
    expect fetched(display) == "10:00:00 Gloves"

    wait_until("10:30:00")
    canteen = post_notice("Canteen", everyone, each("routine", "important"), seconds: 30)
    thai = `{"language":"th","text":"x","reading_seconds":30}`
    for id in [gloves, canteen] { _ = admin().post("/notices/{id}/versions", thai) }
    for (crew, hour) in [("thai", 11), ("late", 12), ("day", 13)] {
      _ = add_stay(crew, "gown", "{hour}:00:00", "{hour}:00:30")
    }

    expect previewed("gown") == "11:00:00 Gloves, 12:00:00 Gloves, 13:00:00 Canteen"
    preview = admin().get("/screens/gown/rotation?minutes=1440")
    expect [0, 1, 2].map(at => preview.text_at("showings.{at}.language")) == ["th", "en", "en"]
  })
}

// What was handed out, and what's planned.
fn whole_rotation(
  state: State,
  now: Second,
  purpose: forecast.Purpose = :preview,
) -> List<Showing> {
  slots.handed_out(state, "gown", Span { start: 0, end: spans.last_second })
    + forecast.for_screen(state, "gown", now, purpose).showings
}

// The critical needs that have a showing.
fn forecast_of(all: [Need], state: State, now: Second) -> Set<Need> {
  showings = whole_rotation(state, now)
  Set.of(
    all.filter(
      need => need.importance is :critical and not crowds.times_for(need, showings).is_empty()
    )
  )
}

// The same visit comes within the forecast's 24 hours meanwhile, and one long stay joins the two.
fn add_tomorrow(edit state: State) {
  for Stay { crew, span, .. } in state.stays.all().values() {
    crowds.add_stay(edit state, crew, span.start + day, span.end + day)
  }

  state.crews.put("guard", Crew { name: "Guard", language: "en" })
  crowds.add_stay(edit state, "guard", opening + 100, opening + 100 + day)
  menu = state_with_menu().notices.get("menu") else panic("it's in the sample")
  runs = Span { start: 0, end: 3 * day }
  state.notices.put("menu", Notice { ..menu, audience: ["guard"], runs })
}

// Crews come to the bench during the visit, and share a critical notice with one that passes much
// later. So each is sent an extra showing before the one that it was promised.
fn add_latecomers(edit state: State, edit rng: random.Rng) {
  audience: List<Text> = ["passing", "late-1", "late-2"]
  for crew in audience { state.crews.put(crew, Crew { name: crew, language: "en" }) }
  crowds.add_stay(edit state, "passing", opening + 3_000, opening + 3_060)
  for crew in audience[1..] {
    crowds.add_stay(edit state, crew, opening + rng.below(120), opening + 3_600)
  }

  versions: List<Version> = [Version { language: "en", first_seconds: 1, added_at: 0 }]
  runs = Span { start: 0, end: day }
  state.notices.put("fire", Notice {
    title: "Fire",
    importance: :critical,
    audience,
    runs,
    versions,
  })
}

// Only a change to the critical notices may upset them.
fn post_lesser_notice(edit state: State, edit rng: random.Rng, now: Second) {
  drawn = crowds.notice(edit rng, state.crews.all().keys())
  runs = spans.between(max(drawn.runs.start, now), drawn.runs.end) else return
  if drawn.importance is not :critical { state.notices.put("{now}", Notice { ..drawn, runs }) }
}

fn expect_forecasts_kept(seed: u64, has_latecomers: Bool = false) {
  var rng = random.new(seed)
  for _ in 0..10 {
    var state = crowds.draw(edit rng, visits: 1), now = opening - 700
    if has_latecomers { add_latecomers(edit state, edit rng) }
    all = crowds.needs_of(state)
    if rng.below(3) == 0 { add_tomorrow(edit state) }

    var promised = forecast_of(all, state, now)
    while now < opening + 200 {
      save_fetch(edit state, "gown", propose(state, "gown", now), now)
      pause = if now < opening - 120 { 57 } else { 1 + rng.below(57) }
      promised.add_all(forecast_of(all, state, now + rng.below(pause)))
      now += pause
      if rng.below(10) == 0 { post_lesser_notice(edit state, edit rng, now) }
      expect forecast_of(all, state, now).has_all(promised)
    }
  }
}

test "while nothing changes, no forecast loses a critical notice that an earlier one had" (
  seed: u64,
) {
  expect_forecasts_kept(seed)
}

test "an extra showing isn't a change, so it makes no forecast lose a critical notice" (seed: u64) {
  expect_forecasts_kept(seed, has_latecomers: true)
}

test "a promise that an extra showing fulfills leaves the others firm" {
  expect_forecasts_kept(64, has_latecomers: true)
}

// Checks drawn shifts before each fetch. The display may come on late, and may stop for a while.
fn play_shifts(seed: u64, check: fn(State, [Need], Second)) {
  var rng = random.new(seed)
  for _ in 0..3 {
    var state = crowds.draw_shifts(edit rng), now = opening - 60 + 600 * rng.below(2)
    all = crowds.needs_of(state)
    while all.any(need => now < need.window.end) {
      check(state, all, now)
      save_fetch(edit state, "gown", propose(state, "gown", now), now)
      now += if rng.below(20) == 0 { 900 } else { 20 + rng.below(38) }
    }
  }
}

test "no plan leaves the screen idle while a crew waits for a notice that's due" (seed: u64) {
  play_shifts(seed, (state, all, now) => {
    showings = whole_rotation(state, now)
    for need in all {
      expect not crowds.is_kept_waiting(need, showings, from: now + 3)
    }
  })
}

test "extra showings move no required one, and change nothing that's unplaced" (seed: u64) {
  play_shifts(seed, (state, all, now) => {
    with_extras = whole_rotation(state, now)
    without = whole_rotation(state, now, :report)
    expect without.all(showing => with_extras.has(showing))
    expect needs.shortfalls(all, with_extras) == needs.shortfalls(all, without)
  })
}
