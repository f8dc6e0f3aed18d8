import tasks
import server/scenarios { Reply, TestClient }
import ./scenes {
  add_crew, add_screen, add_stay, admin, post_notice, previewed, put_worker, swipe, unplaced,
  with_server,
}

// Ann and Bo's stay has room for only one notice. The scene is given the one that gets it.
fn with_full_screen(scene: fn(TestClient, Str)) {
  with_server(() => {
    display = add_screen("gown")
    add_crew("day", "en", ["ann", "bo"])
    add_crew("night", "en", ["cy"])
    _ = add_stay("day", "gown", "10:00:00", "10:00:30")
    _ = post_notice("Menu", ["day"])
    scene(display, post_notice("Spill", ["day"], "important"))
  })
}

test "screen time is freed only when the whole crew has acknowledged" with scenarios {
  with_full_screen((display, spill) => {
    expect swipe(display, spill, "ann").status() == 201
    expect swipe(display, spill, "ann").status() == 200
    expect previewed("gown") == "10:00:00 Spill"
    expect swipe(display, spill, "bo").status() == 201
    expect previewed("gown") == "10:00:00 Menu"

    listed = admin().get("/notices/{spill}/acknowledgements")
    expect listed.text_at("items.1.worker") == "bo" and listed.text_at("items.1.screen") == "gown"
  })
}

test "a newcomer brings a notice back, until they leave or move" with scenarios {
  with_full_screen((display, spill) => {
    for worker in ["ann", "bo"] { _ = swipe(display, spill, worker) }
    _ = put_worker("cy", "day")
    expect previewed("gown") == "10:00:00 Spill"

    _ = if each(true, false) { put_worker("cy", "night") } else { admin().delete("/workers/cy") }
    expect previewed("gown") == "10:00:00 Menu"

    for worker in ["ann", "bo"] { _ = admin().delete("/workers/{worker}") }
    expect previewed("gown") == "10:00:00 Spill"
  })
}

test "whoever is given a used badge hasn't acknowledged anything" with scenarios {
  with_full_screen((display, spill) => {
    for worker in ["ann", "bo"] { _ = swipe(display, spill, worker) }
    _ = admin().put("/workers/ann", `{"name":"Ann","badge":"new","crew":"day"}`)
    expect previewed("gown") == "10:00:00 Menu"

    _ = admin().put("/workers/di", `{"name":"Di","badge":"badge-ann","crew":"day"}`)
    expect previewed("gown") == "10:00:00 Spill"
  })
}

test "only a display takes a swipe, from a worker whom a live notice is for" with scenarios {
  with_full_screen((display, spill) => {
    expect swipe(admin(), spill, "ann").status() == 403
    expect swipe(display, spill, "nobody").text_at("error") == "unknown_badge"
    expect swipe(display, "nothing", "ann").text_at("error") == "unknown_notice"
    expect swipe(display, spill, "cy").text_at("error") == "not_in_audience"

    drill = post_notice("Drill", ["day"], start: "12:00:00")
    _ = admin().post("/notices/{spill}/withdrawal", "")
    for notice in [drill, spill] {
      expect swipe(display, notice, "ann").text_at("error") == "notice_closed"
    }
  })
}

test "the last two swipes and a newcomer can arrive together" with scenarios {
  with_full_screen((display, spill) => {
    statuses = simulate(only: [], () => tasks.map(["ann", "bo", "cy"], worker => {
      if worker == "cy" {
        put_worker(worker, "day").status()
      } else {
        swipe(display, spill, worker).status()
      }
    }))

    expect statuses == [201, 201, 200] and previewed("gown") == "10:00:00 Spill"
    _ = swipe(display, spill, "cy")
    expect previewed("gown") == "10:00:00 Menu"
  })
}

test "a newcomer still brings a notice back after the clock is set back" with scenarios {
  with_full_screen((display, spill) => {
    for worker in ["ann", "bo"] { _ = swipe(display, spill, worker) }
    scenes.wait_until("10:05:00")
    _ = put_worker("cy", "day")
    scenarios.move_clock(-10m)
    expect previewed("gown") == "10:00:00 Spill"
  })
}

test "a display can't go on guessing at badges" with scenarios {
  with_full_screen((display, spill) => {
    notice = each("nothing", spill)

    // A whole crew may turn up before its badges are on record.
    for number in 0..500 {
      expect swipe(display, notice, "guess-{number}").text_at("error") == "unknown_badge"
    }

    // Now a right guess gets the same answer as a wrong one.
    for guess in ["nobody", "ann"] { expect swipe(display, spill, guess).status() == 429 }
    expect swipe(add_screen("cafe"), spill, "bo").status() == 201

    // Real badges use up nothing, so one guess's worth of time is enough for any number of them.
    scenarios.wait(6s)
    expect swipe(display, spill, "ann").status() == 201
    for _ in 0..3 { expect swipe(display, spill, "bo").status() == 200 }
  })
}

test "guesses that arrive together share one limit" with scenarios {
  with_full_screen((display, spill) => {
    statuses = tasks.map_index(520, number => swipe(display, spill, "guess-{number}").status())
    expect statuses.count(it => it == 400) == 500 and statuses.count(it => it == 429) == 20
  })
}

test "a notice's list of acknowledgements has only its own" with scenarios {
  with_server(() => {
    display = add_screen("gown")
    add_crew("day", "en", ["ann", "bo"])
    (gloves, canteen) =
      (post_notice("Gloves", ["day"], "important"), post_notice("Canteen", ["day"]))
    _ = (swipe(display, gloves, "ann"), swipe(display, canteen, "bo"))

    query = each("", "limit=1")
    for (notice, worker) in [(gloves, "ann"), (canteen, "bo")] {
      reply = admin().get("/notices/{notice}/acknowledgements?{query}")
      page = json.decode<Page<Entry>>(reply.body)
      expect page.items.map(entry => entry.worker) == [worker] and page.next is none
    }
  })
}

// Ann has acknowledged Canteen, which is on until 12:00, and her crew has a stay at 10:00.
fn with_canteen(workers: [Str], scene: fn(TestClient, Str)) {
  with_server(() => {
    display = add_screen("gown")
    add_crew("day", "en", workers)
    add_crew("night", "en")
    _ = add_stay("day", "gown", "10:00:00", "10:05:00")
    canteen = post_notice("Canteen", ["day"], seconds: 30, end: "12:00:00")
    expect swipe(display, canteen, "ann").status() == 201
    scene(display, canteen)
  })
}

fn while_clock_is_ahead(change: fn() -> Reply) {
  scenarios.move_clock(4h)
  expect change().status() < 300
  scenarios.move_clock(-4h)
}

// The day crew's status, which `/missed` has to agree with.
fn status_of(notice: Str) -> Text {
  status = admin().get("/notices/{notice}/reach").text_at("crews.0.status")
  missed = admin().get("/missed")
  if status is "acknowledged" | "had_chance" {
    expect missed.int_at("items.size") == 0
  } else {
    expect missed.text_at("items.0.crews.0.status") == status
  }

  status
}

test "a worker who joins while the clock is past a notice's end is still shown it" with scenarios {
  with_canteen(["ann"], (display, canteen) => {
    if each(false, true) { _ = put_worker("bo", "night") }
    while_clock_is_ahead(() => put_worker("bo", "day"))
    expect previewed("gown") == "10:00:00 Canteen" and status_of(canteen) == "stay_to_come"

    _ = swipe(display, canteen, "bo")
    expect previewed("gown") == "" and status_of(canteen) == "acknowledged"
  })
}

test "a worker who leaves while the clock is past a notice's end isn't waited for" with scenarios {
  with_canteen(["ann", "bo"], (_, canteen) => {
    moves = each(false, true)
    while_clock_is_ahead(() => if moves {
      put_worker("bo", "night")
    } else {
      admin().delete("/workers/bo")
    })

    expect previewed("gown") == "" and status_of(canteen) == "acknowledged"
  })
}

type Worker = ann | bo | cy
type Crew = day | night

// What the clock says during a step.
table Reading  | clock: Str {
  after_end    | "13:00:00"
  after_stay   | "11:00:00"
  before_stay  | "09:30:00"
  before_start | "08:00:00"
}

type Step = join(Worker, Crew) | leave(Worker) | swipe(Worker) | wait | restart

test "while a notice is on or waiting, a crew has acknowledged it just when all its workers have" (
  steps: List<(Reading, Step)>,
) with scenarios {
  with_canteen(["ann"], (display, canteen) => {
    var crew = Set.of([Worker.ann]), swiped = Set.of([Worker.ann])
    for (reading, step) in steps.first_items(10) {
      scenarios.move_clock(scenes.time_until(reading.clock))
      match step {
        :join(worker, joined) => {
          expect put_worker(worker.name, joined.name).status() < 300
          if joined is :day { crew.add(worker) } else { _ = crew.swap_remove(worker) }
        }
        :leave(worker) => _ = (admin().delete("/workers/{worker.name}"), crew.swap_remove(worker))
        :swipe(worker) => if swipe(display, canteen, worker.name).status() == 201 {
          swiped.add(worker)
        }
        :wait => scenarios.wait(1m)
        :restart => scenarios.start([])
      }

      is_due = not crew.is_empty() and swiped.has_all(crew)
      for clock in ["08:30:00", "09:30:00", "11:59:59"] {
        scenarios.move_clock(scenes.time_until(clock))
        status = admin().get("/notices/{canteen}/reach").text_at("crews.0.status")
        expect (status == "acknowledged") == is_due
        if not is_due and clock < "10" { expect previewed("gown") == "10:00:00 Canteen" }
      }
    }
  })
}

test "a showing that a newcomer missed stays in the reports, though the clock ran fast"
    with scenarios {
  with_canteen(["ann"], (_, canteen) => {
    ahead = each(4h, 2h)  // past the notice's end, or only past the stay's
    scenarios.move_clock(ahead)
    _ = put_worker("bo", "day")
    scenarios.move_clock(-ahead)
    for clock in ["10:06:00", "12:01:00", "13:01:00"] {
      scenes.wait_until(clock)
      expect unplaced() == ["day 10:00:00 Canteen 1/1 no_screen_time"]
      expect status_of(canteen) == "not_shown"
    }
  })
}

test "a stay that needed no showing isn't reported later, though the clock ran fast"
    with scenarios {
  with_canteen(["ann", "bo"], (_, canteen) => {
    while_clock_is_ahead(() => admin().delete("/workers/bo"))
    for clock in ["10:06:00", "12:01:00", "13:01:00"] {
      scenes.wait_until(clock)
      expect unplaced().is_empty() and status_of(canteen) == "acknowledged"
    }
  })
}

test "a clock that's set back doesn't rewrite a notice that doesn't come back on" with scenarios {
  with_canteen(["ann"], (_, canteen) => {
    is_withdrawn = each(false, true)
    scenes.wait_until("11:00:00")
    if is_withdrawn { _ = admin().post("/notices/{canteen}/withdrawal", "") }
    scenes.wait_until("13:00:00")
    _ = put_worker("bo", "day")

    back = if is_withdrawn { 3h } else { 24h * 365 }
    scenarios.move_clock(-back)
    scenarios.wait(1m)
    scenarios.move_clock(back)
    expect unplaced().is_empty() and status_of(canteen) == "acknowledged"
  })
}

// Fire ended unseen at 09:00 for day, which had Ann and Bob, and it's now 10:00.
fn with_ended_fire(audience: [Text] = ["day"], scene: fn(TestClient, Str)) {
  scenes.with_gown(display => {
    add_crew("day", "en", ["ann", "bob"])
    add_crew("lab", "en")
    _ = add_stay("day", "gown", "08:50:00", "08:51:00")
    fire = post_notice("Fire", audience, "critical", end: "09:00:00")
    scenes.wait_until("10:00:00")
    scene(display, fire)
  })
}

test "a late swipe doesn't speak for a worker who has left since the notice ended" with scenarios {
  with_ended_fire((display, fire) => {
    _ = if each(true, false) { put_worker("bob", "lab") } else { admin().delete("/workers/bob") }
    expect swipe(display, fire, "ann").status() == 201 and status_of(fire) == "not_shown"
    scenarios.start([])
    expect status_of(fire) == "not_shown"

    _ = put_worker("bob", "day")
    expect swipe(display, fire, "bob").status() == 201 and status_of(fire) == "acknowledged"
  })
}

test "late swipes don't wait for a worker who has joined since the notice ended" with scenarios {
  with_ended_fire((display, fire) => {
    _ = put_worker("cat", "day")
    for worker in ["ann", "bob"] { expect swipe(display, fire, worker).status() == 201 }
    expect status_of(fire) == "acknowledged"
    expect admin().get("/notices/{fire}/reach").json_at("crews.0")
      == `{"crew":"day","status":"acknowledged","workers":3,"acknowledged":2}`
  })
}

test "a newcomer's late swipe doesn't speak for the crew" with scenarios {
  with_ended_fire((display, fire) => {
    for worker in ["ann", "bob"] { _ = put_worker(worker, "lab") }
    _ = put_worker("cat", "day")
    expect swipe(display, fire, "cat").status() == 201 and status_of(fire) == "not_shown"
  })
}

test "a late swipe counts for the crew that the worker was in as the notice ended" with scenarios {
  with_ended_fire(["day", "lab"], (display, fire) => {
    _ = put_worker("bob", "lab")
    for worker in ["ann", "bob"] { expect swipe(display, fire, worker).status() == 201 }
    reach = admin().get("/notices/{fire}/reach")
    expect reach.text_at("crews.0.status") == "acknowledged"
    expect reach.text_at("crews.1.status") == "no_stay"
  })
}

test "late swipes and moves can arrive together" with scenarios {
  with_ended_fire(["day", "lab"], (display, fire) => {
    statuses = simulate(only: [], () => tasks.map_index(4, at => match at {
      0 => swipe(display, fire, "ann").status()
      1 => swipe(display, fire, "bob").status()
      2 => put_worker("bob", "lab").status()
      else => put_worker("cat", "day").status()
    }))

    reach = admin().get("/notices/{fire}/reach")
    expect statuses == [201, 201, 200, 201]
    expect [0, 1].map(at => reach.text_at("crews.{at}.status")) == ["acknowledged", "no_stay"]
  })
}

type Team = day | lab | away  // The notice is for the first two.
type Deed = join(Worker, Team) | leave(Worker) | swipe(Worker) | restart

type Teams { of: Map<Worker, Team> = Map(), swiped: Set<Worker> = Set() }

fn Teams.act(edit self, deed: Deed, display: TestClient, notice: Str) {
  match deed {
    :join(worker, team) => {
      expect put_worker(worker.name, team.name).status() < 300
      @of[worker] = team
    }
    :leave(worker) => _ = (admin().delete("/workers/{worker.name}"), @of.swap_remove(worker))
    :swipe(worker) => if swipe(display, notice, worker.name).status() == 201 { @swiped.add(worker) }
    :restart => scenarios.start([])
  }
}

fn with_clock_off_by(offset: Duration, act: fn()) {
  scenarios.move_clock(offset)
  act()
  scenarios.move_clock(-offset)
}

// Canteen runs from 10:00 to 12:00. Each early deed says whether the clock was then past its end,
// and each late one whether the clock has just been a year behind for a while.
fn expect_workers_at_the_end(early: [(Deed, Bool)], starts_first: Bool, late: [(Deed, Bool)]) {
  with_server(() => {
    display = add_screen("gown")
    for team in Team.all { add_crew(team.name, "en") }
    canteen = post_notice("Canteen", ["day", "lab"], start: "10:00:00", end: "12:00:00")
    var teams = Teams {}
    for worker in [Worker.ann, :bo] { teams.act(:join(worker, :day), display, canteen) }

    if starts_first { scenarios.move_clock(scenes.time_until("10:30:00")) }
    for (deed, is_fast) in early {
      with_clock_off_by(if is_fast { 4h } else { 0s }, () => teams.act(deed, display, canteen))
    }

    scenarios.move_clock(scenes.time_until("11:59:50"))
    scenarios.wait(10s)
    at_the_end = copy teams.of
    for (deed, was_slow) in late + Worker.all.map(worker => (Deed.swipe(worker), false)) {
      if was_slow { with_clock_off_by(-24h * 365, () => scenarios.wait(5s)) }
      teams.act(deed, display, canteen)
      reach = admin().get("/notices/{canteen}/reach")
      for at, team in [Team.day, :lab] {
        members = Worker.all.filter(worker => at_the_end.get(worker) == team)
        expect (reach.text_at("crews.{at}.status") == "acknowledged")
          == (not members.is_empty() and members.all(worker => teams.swiped.has(worker)))
      }
    }
  })
}

test "once a notice has ended, a crew has acknowledged it just when the workers it had then have" (
  early: List<(Deed, Bool)>,
  starts_first: Bool,
  late: List<(Deed, Bool)>,
) with scenarios {
  expect_workers_at_the_end(early.first_items(5), starts_first, late.first_items(8))
}

test "a move that was made while the clock ran fast came before the notice's end" with scenarios {
  move = each(Deed.join(:cy, :day), :join(:bo, :away), :join(:bo, :lab))
  expect_workers_at_the_end([(move, true)], each(false, true), [])
}

test "a clock that's far behind for a while doesn't make a late move count" with scenarios {
  move = each(Deed.join(:cy, :day), :join(:bo, :away), :join(:bo, :lab))
  expect_workers_at_the_end([], true, [(move, false), (:swipe(:ann), true)])
}
