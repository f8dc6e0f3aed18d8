import server/scenarios
import ./pattern_scenes {
  by_hand, cancel_third_of_march, fill_third_of_march, ids_at, mornings, post_canteen, put_pattern,
  skipped, stays_at, week, week_from, with_day_crew,
}
import ./scenes { add_crew, admin }

test "saving a pattern records its stays, and saving it again changes none" with scenarios {
  with_day_crew(() => {
    expect put_pattern("week", week).status() == 201
    expect stays_at("gown") == mornings([1, 2, 3, 4, 5, 8, 9, 10, 11, 12, 15])
    expect ids_at("gown", "week").size == 11 and skipped().is_empty()

    post_canteen()
    preview = admin().get("/screens/gown/rotation?minutes=120")
    expect preview.text_at("showings.0.start") == "2027-03-01T01:00:00Z"

    before = admin().get("/screens/gown/stays").body
    expect put_pattern("week", week).status() == 200
    scenarios.start([])
    scenarios.wait(1m)
    expect admin().get("/screens/gown/stays").body == before

    _ = scenes.add_stay("day", "bench", "10:00:00", "10:05:00")
    expect not admin().get("/screens/bench/stays").body.contains("pattern")
  })
}

test "a night shift belongs to the date on which it starts" with scenarios {
  with_day_crew("02-28T22:00:00", () => {
    nights = `{"crew":"day","zone":"Asia/Bangkok","first_day":"2027-02-27","last_day":"2027-03-08",`
      + `"days_off":["2027-03-02"],"cycle_days":8,"stays":[`
      + `{"days":[1,2,3,4],"screen":"bench","start":"22:00","end":"26:00"},`
      + `{"days":[1,2,3,4],"screen":"gown","start":"29:55","end":"30:00"}]}`
    expect put_pattern("nights", nights).status() == 201
    expect stays_at("bench") == ["03-01", "03-07", "03-08"].map(it => "{it}T15:00 {it}T19:00")
    expect stays_at("gown")
      == ["02-28", "03-01", "03-07", "03-08"].map(it => "{it}T22:55 {it}T23:00")
  })
}

test "replacing or deleting a pattern leaves the stays that have begun" with scenarios {
  with_day_crew(() => {
    _ = put_pattern("week", week)
    post_canteen()
    begun = ids_at("gown", "week")[..2]
    scenes.wait_until("03-02T01:02:00")
    expect put_pattern("week", week.replace("08:0", "09:0")).status() == 200
    expect stays_at("gown")
      == mornings([1, 2]) + mornings([2, 3, 4, 5, 8, 9, 10, 11, 12, 15, 16], "02")

    scenes.wait_until("03-02T01:03:00")
    expect admin().delete("/patterns/week").status() == 204
    expect stays_at("gown") == mornings([1, 2]) and ids_at("gown", "week") == begun

    report = admin().get("/unplaced?since=2027-03-01T00:00:00Z")
    expect report.text_at("items.0.stay") == begun[0]
    expect report.text_at("items.0.unplaced.0.title") == "Canteen"
    expect report.int_at("items.0.unplaced.0.missing") == 1
  })
}

test "deleting a pattern leaves a stay that starts this second, and those of others"
    with scenarios {
  with_day_crew(() => {
    _ = put_pattern("week", week)
    _ = put_pattern("week-2", week.replace("08:0", "09:0"))
    _ = scenes.add_stay("day", "gown", "10:00:00", "10:05:00")
    is_late = each(false, true)
    scenes.wait_until("03-01T00:59:00")
    scenarios.wait(if is_late { 60s } else { 59s })
    expect admin().delete("/patterns/week").status() == 204
    expect ids_at("gown", "week").size == Int(is_late)
    expect stays_at("gown").size == 12 + Int(is_late)
  })
}

test "a notice is new again when the pattern's stay that was given it goes" with scenarios {
  with_day_crew(() => {
    display = scenes.add_screen("cafe")
    _ = put_pattern("week", week.replace("gown", "cafe"))
    _ = (scenes.post_notice("A", ["day"]), scenes.post_notice("B", ["day"], start: "02:00:00"))
    _ = scenes.add_stay("day", "gown", "10:00:00", "10:00:30")
    scenes.wait_until("00:59:30")
    expect scenes.fetched(display) == "01:00:00 A" and scenes.previewed("gown") == "10:00:00 B"
    _ = admin().delete("/patterns/week")
    expect scenes.previewed("gown") == "10:00:00 A"
  })
}

test "a stay is skipped for an overlap or a full day, whichever applies first" with scenarios {
  with_day_crew(() => {
    _ = by_hand("03-02", "01:04:00", "01:30:00")
    one_of_many = fill_third_of_march()
    expect put_pattern("week", week).status() == 201 and ids_at("gown", "week").size == 9
    expect skipped() == ["week 03-02 overlap", "week 03-03 over_quota"]

    // This one starts the day before, so it needs no room on 3 March.
    _ = scenes.add_stay("day", "gown", "03-02T23:00:00", "03-03T01:01:00")
    expect skipped() == ["week 03-02 overlap", "week 03-03 overlap"]

    scenes.wait_until("03-02T01:00:00")
    expect skipped() == ["week 03-03 overlap"]
    _ = (admin().delete("/stays/{one_of_many}"), admin().delete("/patterns/week"))
    expect skipped().is_empty()
  })
}

fn berlin(first: Str, last: Str) -> Text {
  `{"crew":"day","zone":"Europe/Berlin","cycle_days":1,`
    + "\"first_day\":\"2027-{first}\",\"last_day\":\"2027-{last}\","
    + `"stays":[{"days":[1],"screen":"bench","start":"00:00","end":"06:00"},`
    + `{"days":[1],"screen":"gown","start":"02:10","end":"02:30"}]}`
}

test "when the clocks go forward, a stay that's jumped over is listed" with scenarios {
  with_day_crew("03-20T00:00:00", () => {
    _ = put_pattern("berlin", berlin("03-27", "03-28"))
    expect stays_at("bench") == ["03-26T23:00 03-27T05:00", "03-27T23:00 03-28T04:00"]
    expect stays_at("gown") == ["03-27T01:10 03-27T01:30"]
    expect admin().get("/skipped").json_at("items")
      == `[{"pattern":"berlin","crew":"day","screen":"gown","date":"2027-03-28",`
        + `"start":"2027-03-28T01:00:00Z","end":"2027-03-28T01:00:00Z","reason":"clock_change"}]`

    both = berlin("03-28", "03-28").replace("bench", "gown").replace("00:00", "02:40")
    _ = put_pattern("berlin", both.replace("06:00", "02:50"))
    expect skipped() == ["berlin 03-28 clock_change", "berlin 03-28 clock_change"]
  })
}

test "when the clocks go back, a stay is made once, unless it's too long" with scenarios {
  with_day_crew("10-20T00:00:00", () => {
    _ = put_pattern("berlin", berlin("10-31", "10-31"))
    expect stays_at("bench") == ["10-30T22:00 10-31T05:00"]
    expect stays_at("gown") == ["10-31T00:10 10-31T00:30"] and skipped().is_empty()

    _ = put_pattern("berlin", berlin("10-31", "10-31").replace("06:00", "23:00:01"))
    expect stays_at("bench").is_empty() and skipped() == ["berlin 10-31 clock_change"]
    _ = put_pattern("berlin", berlin("10-31", "10-31").replace("06:00", "23:00"))
    expect stays_at("bench") == ["10-30T22:00 10-31T22:00"] and skipped().is_empty()
  })
}

test "skipped stays are paged by start and then by pattern, for one crew or all" with scenarios {
  with_day_crew(() => {
    add_crew("night", "en")
    two_days = week.replace(`"cycle`, `"last_day":"2027-03-02","cycle`)
    for id in ["a", "d", "b"] { _ = put_pattern(id, two_days) }
    for id in ["e", "c"] { _ = put_pattern(id, two_days.replace(`"day"`, `"night"`)) }
    expect skipped("limit=4")
      == ["b 03-01", "c 03-01", "d 03-01", "b 03-02", "c 03-02", "d 03-02"].map(
        it => "{it} overlap"
      )
    expect skipped("limit=1&crew=night") == ["c 03-01 overlap", "c 03-02 overlap"]
    expect admin().get("/skipped?crew=dusk").status() == 400
  })
}

test "a cancelled stay stays cancelled, and leaves its time free" with scenarios {
  with_day_crew(() => {
    _ = put_pattern("week", week)
    cancel_third_of_march()
    expect skipped() == ["week 03-03 cancelled"]
    scenarios.start([])
    scenarios.wait(1m)
    expect skipped() == ["week 03-03 cancelled"]

    with_bench =
      week.replace("}]", `},{"days":[3],"screen":"bench","start":"08:00","end":"08:05"}]`)
    expect put_pattern("week", with_bench).status() == 200
    expect skipped() == ["week 03-03 cancelled"] and stays_at("bench") == mornings([3, 10])
    expect stays_at("gown") == mornings([1, 2, 4, 5, 8, 9, 10, 11, 12, 15])

    expect by_hand("03-03", "01:00:00", "01:10:00").status() == 201
    expect skipped() == ["week 03-03 cancelled"]
    expect by_hand("03-04", "01:00:00", "01:10:00").status() == 409
  })
}

test "a cancellation belongs to one pattern" with scenarios {
  with_day_crew(() => {
    for id in ["week", "twin"] { _ = put_pattern(id, week) }
    cancel_third_of_march()
    scenarios.wait(1m)
    expect skipped().has("week 03-03 cancelled")
    [made] = ids_at("gown", "twin") else panic("the other pattern has made just that stay")

    expect admin().delete("/stays/{made}").status() == 204
    scenarios.wait(1m)
    expect stays_at("gown") == mornings([1, 2, 4, 5, 8, 9, 10, 11, 12, 15])
  })
}

test "a cancellation goes by the stay's times, however the pattern words them" with scenarios {
  with_day_crew(() => {
    _ = put_pattern("week", week)
    cancel_third_of_march()
    _ = put_pattern("week", week_from("2027-02-28").replace("08:0", "32:0"))
    expect skipped() == ["week 03-02 cancelled"]
    _ = put_pattern("week", week.replace("Asia/Bangkok", "UTC").replace("08:0", "01:0"))
    expect skipped() == ["week 03-03 cancelled"]

    // The last was made for 15 March at 32:00, and is still called for.
    expect stays_at("gown") == mornings([1, 2, 4, 5, 8, 9, 10, 11, 12, 15, 16])
  })
}

test "a cancellation ends once the pattern doesn't call for the stay" with scenarios {
  with_day_crew(() => {
    add_crew("night", "en")
    _ = put_pattern("week", week)
    cancel_third_of_march()
    _ = match each(0..4) {
      0 => admin().delete("/patterns/week")
      1 => put_pattern("week", week.replace("08:05", "08:06"))
      2 => put_pattern("week", week.replace(`"day"`, `"night"`))
      else => put_pattern("week", week.replace("gown", "bench"))
    }

    expect skipped().is_empty()
    _ = put_pattern("week", week)
    expect skipped().is_empty() and stays_at("gown").size == 11
  })
}
