import server/scenarios { move_clock, wait }
import ./scenes {
  add_crew, admin, by_hand, cancel_third_of_march, fill_third_of_march, ids_at, mornings,
  put_pattern, skipped, stays_at, wait_for_date, week, with_day_crew,
}

test "the next date's stay is recorded within a minute of midnight in the zone" with scenarios {
  with_day_crew(() => {
    _ = put_pattern("week", week)
    before = ids_at("gown", "week")
    wait_for_date("03-01T16:59")
    wait(59s)
    expect ids_at("gown", "week") == before
    wait(61s)
    expect stays_at("gown") == mornings([1, 2, 3, 4, 5, 8, 9, 10, 11, 12, 15, 16])
    expect ids_at("gown", "week")[..11] == before
  })
}

test "skipped stays are made within a minute of their obstacles going" with scenarios {
  with_day_crew(() => {
    own = by_hand("03-02", "01:04:00", "01:30:00").text_at("stays.0.id")
    one_of_many = fill_third_of_march()
    _ = put_pattern("week", week)
    wait(1m)
    expect skipped() == ["week 03-02 overlap", "week 03-03 over_quota"]

    for id in [own, one_of_many] { _ = admin().delete("/stays/{id}") }
    expect skipped().size + ids_at("gown", "week").size == 11
    wait(1m)
    expect ids_at("gown", "week").size == 11 and skipped().is_empty()
  })
}

test "a skipped stay isn't made if it begins before its obstacle goes" with scenarios {
  with_day_crew(() => {
    own = by_hand("03-01", "01:04:00", "01:30:00").text_at("stays.0.id")
    _ = put_pattern("week", week)
    wait_for_date("03-01T01:00")
    _ = admin().delete("/stays/{own}")
    wait(1m)
    expect stays_at("gown").first() == "03-02T01:00 03-02T01:05" and skipped().is_empty()
  })
}

test "on a new date, the earlier start goes first, and then the lower id" with scenarios {
  with_day_crew(() => {
    later = week.replace("03-01", "03-16")
    _ = put_pattern("a", later.replace("08:00", "08:01"))
    for id in ["c", "b"] { _ = put_pattern(id, later) }
    wait_for_date("03-01T17:01")
    expect skipped() == ["c 03-16 overlap", "a 03-16 overlap"]

    _ = admin().delete("/patterns/b")
    wait(1m)
    expect skipped() == ["a 03-16 overlap"] and ids_at("gown", "c").size == 1
  })
}

test "room in a full day goes to the earlier start, and then the lower id" with scenarios {
  with_day_crew(() => {
    one_of_many = fill_third_of_march()
    for (id, hour) in [("a", "09"), ("c", "08"), ("b", "08")] {
      add_crew(id, "en")
      _ = put_pattern(id, week.replace(`"day"`, "\"{id}\"").replace("08:0", "{hour}:0"))
    }

    _ = admin().delete("/stays/{one_of_many}")
    wait(1m)
    expect skipped() == ["c 03-03 over_quota", "a 03-03 over_quota"]
  })
}

test "a clock that jumps 60 days and is put right loses and repeats nothing" with scenarios {
  with_day_crew(() => {
    _ = put_pattern("week", week)
    cancel_third_of_march()
    for jump in [1_440h, -1_440h] {
      move_clock(jump)
      wait(2m)
    }

    march = mornings([1, 2, 4, 5, 8, 9, 10, 11, 12, 15])
    expect stays_at("gown").filter(it => it < "04") == march and stays_at("gown").size == 21
    expect skipped() == ["week 03-03 cancelled"]

    wait_for_date("03-10T00:00")
    expect stays_at("gown").filter(it => it < "04")
      == march + mornings([16, 17, 18, 19, 22, 23, 24])
    _ = admin().delete("/patterns/week")
    expect stays_at("gown") == mornings([1, 2, 4, 5, 8, 9])
  })
}

test "a stay that had only begun by a fast clock is made, unless it was cancelled" with scenarios {
  with_day_crew(() => {
    wait(1m)
    move_clock(2h)
    _ = put_pattern("week", week)
    wait(each(0s, 1m))
    move_clock(-2h)
    wait(1m)
    expect stays_at("gown").first() == "03-01T01:00 03-01T01:05"

    move_clock(2h)
    _ = admin().delete("/stays/{ids_at("gown", "week")[0]}")
    wait(1m)
    expect skipped().is_empty()
    move_clock(-2h)
    wait(1m)
    expect skipped() == ["week 03-01 cancelled"] and stays_at("gown").size == 10
  })
}

test "stays that were skipped while the clock ran fast aren't listed early" with scenarios {
  with_day_crew(() => {
    later = week.replace("03-01", "03-16")
    for id in ["a", "b"] { _ = put_pattern(id, later) }
    move_clock(24h)
    wait(1m)
    expect skipped() == ["b 03-16 overlap"]
    move_clock(-24h)
    expect skipped().is_empty()
  })
}

test "whatever fails, each stay ends up on record once" with scenarios {
  set_time_limit(120s)
  with_day_crew(() => {
    _ = put_pattern("week", week)
    cancel_third_of_march()
    move_clock(24h)
    simulate(() => wait(6s))
    wait(2m)
    expect stays_at("gown") == mornings([1, 2, 4, 5, 8, 9, 10, 11, 12, 15, 16])
    expect skipped() == ["week 03-03 cancelled"]
  })
}

test "planners who save, cancel and delete while the service keeps up leave each stay once"
    with scenarios {
  set_time_limit(120s)
  with_day_crew(() => {
    _ = (put_pattern("week", week), put_pattern("bench", week.replace("gown", "bench")))
    third = ids_at("gown", "week")[2]
    move_clock(24h)
    wait(4_990ms)  // The next round is about to begin.
    statuses = simulate(only: [], () => tasks.map_index(4, number => match number {
      0 => admin().delete("/stays/{third}").status()
      1 => admin().delete("/patterns/bench").status()
      else => put_pattern("week", week).status()
    }))

    wait(1m)
    expect statuses == [204, 204, 200, 200] and skipped() == ["week 03-03 cancelled"]
    expect stays_at("gown") == mornings([1, 2, 4, 5, 8, 9, 10, 11, 12, 15, 16])
    expect stays_at("bench") == mornings([1])
  })
}
