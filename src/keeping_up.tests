import server/scenarios { move_clock, wait }
import ./state as stored
import ./pattern_scenes {
  by_hand, cancel_third_of_march, fill_third_of_march, ids_at, mornings, put_pattern, skipped,
  stays_at, week, week_from, with_day_crew,
}
import ./scenes { add_crew, admin, wait_until }

test "the next date's stay is recorded within a minute of midnight in the zone" with scenarios {
  with_day_crew(() => {
    _ = put_pattern("week", week)
    before = ids_at("gown", "week")
    wait_until("03-01T16:59:00")
    wait(59s)
    expect ids_at("gown", "week") == before
    wait(61s)
    expect stays_at("gown") == mornings([1, 2, 3, 4, 5, 8, 9, 10, 11, 12, 15, 16])
    expect ids_at("gown", "week")[..11] == before
  })
}

test "skipped stays are made within a minute of their obstacles going" with scenarios {
  with_day_crew(() => {
    own = by_hand("03-02", "01:04:00", "01:30:00").text_at("stays.0.id")
    one_of_many = fill_third_of_march()
    _ = put_pattern("week", week)
    wait(1m)
    expect skipped() == ["week 03-02 overlap", "week 03-03 over_quota"]

    for id in [own, one_of_many] { _ = admin().delete("/stays/{id}") }
    expect skipped().size + ids_at("gown", "week").size == 11
    wait(1m)
    expect ids_at("gown", "week").size == 11 and skipped().is_empty()
  })
}

test "a skipped stay isn't made if it begins before its obstacle goes" with scenarios {
  with_day_crew(() => {
    own = by_hand("03-01", "01:04:00", "01:30:00").text_at("stays.0.id")
    _ = put_pattern("week", week)
    wait_until("03-01T01:00:00")
    _ = admin().delete("/stays/{own}")
    wait(1m)
    expect stays_at("gown").first() == "03-02T01:00 03-02T01:05" and skipped().is_empty()
  })
}

test "on a new date, the earlier start goes first, and then the lower id" with scenarios {
  with_day_crew(() => {
    later = week_from("2027-03-16")
    _ = put_pattern("a", later.replace("08:00", "08:01"))
    for id in ["c", "b"] { _ = put_pattern(id, later) }
    wait_until("03-01T17:01:00")
    expect skipped() == ["c 03-16 overlap", "a 03-16 overlap"]

    _ = admin().delete("/patterns/b")
    wait(1m)
    expect skipped() == ["a 03-16 overlap"] and ids_at("gown", "c").size == 1
  })
}

test "room in a full day goes to the earlier start, and then the lower id" with scenarios {
  with_day_crew(() => {
    one_of_many = fill_third_of_march()
    for (id, hour) in [("a", "09"), ("c", "08"), ("b", "08")] {
      add_crew(id, "en")
      _ = put_pattern(id, week.replace(`"day"`, "\"{id}\"").replace("08:0", "{hour}:0"))
    }

    _ = admin().delete("/stays/{one_of_many}")
    wait(1m)
    expect skipped() == ["c 03-03 over_quota", "a 03-03 over_quota"]
  })
}

test "a clock that jumps 60 days and is put right loses and repeats nothing" with scenarios {
  with_day_crew(() => {
    _ = put_pattern("week", week)
    cancel_third_of_march()
    for jump in [1_440h, -1_440h] {
      move_clock(jump)
      wait(2m)
    }

    march = mornings([1, 2, 4, 5, 8, 9, 10, 11, 12, 15])
    expect stays_at("gown").filter(it => it < "04") == march and stays_at("gown").size == 21
    expect skipped() == ["week 03-03 cancelled"]

    wait_until("03-10T00:00:00")
    expect stays_at("gown").filter(it => it < "04")
      == march + mornings([16, 17, 18, 19, 22, 23, 24])
    _ = admin().delete("/patterns/week")
    expect stays_at("gown") == mornings([1, 2, 4, 5, 8, 9])
  })
}

test "a stay that had only begun by a fast clock is made, unless it was cancelled" with scenarios {
  with_day_crew(() => {
    wait(1m)
    move_clock(2h)
    _ = put_pattern("week", week)
    wait(each(0s, 1m))
    move_clock(-2h)
    wait(1m)
    expect stays_at("gown").first() == "03-01T01:00 03-01T01:05"

    move_clock(2h)
    _ = admin().delete("/stays/{ids_at("gown", "week")[0]}")
    wait(1m)
    expect skipped().is_empty()
    move_clock(-2h)
    wait(1m)
    expect skipped() == ["week 03-01 cancelled"] and stays_at("gown").size == 10
  })
}

test "stays that were skipped while the clock ran fast aren't listed early" with scenarios {
  with_day_crew(() => {
    later = week_from("2027-03-16")
    for id in ["a", "b"] { _ = put_pattern(id, later) }
    move_clock(24h)
    wait(1m)
    expect skipped() == ["b 03-16 overlap"]
    move_clock(-24h)
    expect skipped().is_empty()
  })
}

test "whatever fails, each stay ends up on record once" with scenarios {
  set_time_limit(120s)
  with_day_crew(() => {
    _ = put_pattern("week", week)
    cancel_third_of_march()
    move_clock(24h)
    simulate(() => wait(6s))
    wait(2m)
    expect stays_at("gown") == mornings([1, 2, 4, 5, 8, 9, 10, 11, 12, 15, 16])
    expect skipped() == ["week 03-03 cancelled"]
  })
}

test "planners who save, cancel and delete while the service keeps up leave each stay once"
    with scenarios {
  set_time_limit(120s)
  with_day_crew(() => {
    _ = (put_pattern("week", week), put_pattern("bench", week.replace("gown", "bench")))
    third = ids_at("gown", "week")[2]
    move_clock(24h)
    wait(4_990ms)  // The next round is about to begin.
    statuses = simulate(only: [], () => tasks.map_index(4, number => match number {
      0 => admin().delete("/stays/{third}").status()
      1 => admin().delete("/patterns/bench").status()
      else => put_pattern("week", week).status()
    }))

    wait(1m)
    expect statuses == [204, 204, 200, 200] and skipped() == ["week 03-03 cancelled"]
    expect stays_at("gown") == mornings([1, 2, 4, 5, 8, 9, 10, 11, 12, 15, 16])
    expect stays_at("bench") == mornings([1])
  })
}

// It calls for one stay, on 20 January 1970, which comes due on the 6th.
fn one_stay(crew: Str, start: Str) -> shifts.Pattern {
  date = Date.from_day_number(19)
  entries: List<shifts.Entry> = [shifts.Entry { days: [1], screen: "gown", start, end: "12:00" }]
  shifts.Pattern { crew, zone: "UTC", first_day: date, last_day: date, cycle_days: 1, entries }
}

fn tx_at(second: Second) -> Tx { saved_state.fake_tx("", Moment.from_seconds(second), 0) }

// Plans a round for two patterns, and carries it out at `now`, with `interrupt` after its first
// step. Gown has `room` for so many stays. Returns the patterns that got their stay.
fn made_in_round(
  crew: Str,
  room: Int,
  now: Second,
  interrupt: fn(edit State, edit Tx),
) -> List<Text> {
  var state = State {}, tx = tx_at(0)
  for (id, start) in [("early", "08:00"), ("late", "09:00")] {
    roster.save(edit state, edit tx, id, one_stay(if id == "late" { crew } else { "day" }, start))
  }

  for number in room..300 {
    span = spans.Span { start: 19 * day + number, end: 19 * day + number + 1 }
    state.stays.put("{number}", stored.Stay { crew: "other", screen: "gown", span })
  }

  planned = Conditions { now: 5 * day, revision: state.revision, last_dates: Map() }
  steps = take_turns(["late", "early"].flat_map(id => steps_for(state, id, planned.now)))
  tx = tx_at(now)
  _ = carry_out(edit state, edit tx, steps[..1], planned)
  interrupt(edit state, edit tx)
  _ = carry_out(edit state, edit tx, steps[1..], planned)
  state.stays.all().values().filter_map(stay => stay.pattern)
}

test "a round leaves alone what has changed since it was planned" {
  expect made_in_round("night", 2, 5 * day, (_, _) => {}) == ["early", "late"]
  expect made_in_round("night", 2, 5 * day - 1, (_, _) => {}).is_empty()
  expect made_in_round("night", 2, 19 * day + 8 * 3_600, (_, _) => {}) == ["late"]
  expect made_in_round(
    "night",
    2,
    5 * day,
    (state, _) => roster.remove(edit state, "late", 5 * day),
  ) == ["early"]
  expect made_in_round("night", 2, 5 * day, (state, tx) => {
    roster.save(edit state, edit tx, "late", shifts.Pattern {
      ..one_stay("night", "09:00"),
      days_off: [Date.from_day_number(19)],
    })
  }) == ["early"]
}

test "room that's made during a round is left for the next, so that it goes in order" {
  expect made_in_round("night", 1, 5 * day, (state, _) => state.stays.remove("299")) == ["early"]
  expect made_in_round("day", 2, 5 * day, (state, _) => roster.remove(edit state, "early", 5 * day))
    .is_empty()
}
