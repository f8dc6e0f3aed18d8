fn date_of(text: Str) -> Date { Date.parse(text) else panic("a test's date is valid") }

fn second_of(text: Str) -> Second {
  spans.second_of(time.parse(text) else panic("a test's time is valid"))
}

fn daily(zone_name: Str, first: Str, last: Str, times: [(Str, Str)]) -> Pattern {
  Pattern {
    crew: "day",
    zone: zone_name,
    first_day: date_of(first),
    last_day: date_of(last),
    cycle_days: 1,
    entries: times.map(((start, end)) => Entry { days: [1], screen: "gown", start, end }),
  }
}

// Each is in UTC, such as "03-01T01:00 03-01T01:05".
fn coming(pattern: Pattern, now: Str) -> List<Text> {
  pattern.coming_calls("p", second_of(now)).map(call => {
    [call.start, call.end].map(it => copy time.format(Moment.from_seconds(it))[5..16]).join(" ")
  })
}

test "a time is HH:MM or HH:MM:SS, up to 48:00" {
  expect parse_time("00:00") == 0 and parse_time("26:01:02") == 93_662
  expect parse_time(each("48:00", "48:00:00")) == 2 * day
  for bad in ["", "8:00", "08:0", "0800", "08:60", "08:00:60", "48:01", "48:00:01", "+8:00"] {
    expect parse_time(bad) is none
  }

  for bad in ["08:00:", "08.00", "8:000", "00008", "08:00 AM", "08:00:00:00", "๘:0", "0_:00"] {
    expect parse_time(bad) is none
  }
}

test "a pattern calls for dates up to 14 days after today in its zone" {
  pattern = daily("Asia/Bangkok", "2020-01-01", "2030-01-01", [("08:00", "08:05")])
  expect coming(pattern, "2027-03-01T16:59:59Z").last() == "03-15T01:00 03-15T01:05"
  expect coming(pattern, "2027-03-01T17:00:00Z").last() == "03-16T01:00 03-16T01:05"
}

test "a stay that starts this second has begun" {
  pattern = daily("UTC", "2027-02-28", "2027-03-01", [("47:00", "48:00")])
  expect coming(pattern, "2027-03-01T22:59:59Z").first() == "03-01T23:00 03-02T00:00"
  expect coming(pattern, "2027-03-01T23:00:00Z") == ["03-02T23:00 03-03T00:00"]
}

test "a day off doesn't shift the cycle" {
  pattern = Pattern {
    ..daily("UTC", "2027-02-27", "2027-03-08", [("08:00", "09:00")]),
    cycle_days: 3,
    days_off: [date_of("2027-03-03"), date_of("2027-03-05")],
  }

  expect coming(pattern, "2027-03-01T00:00:00Z")
    == ["03-02T08:00 03-02T09:00", "03-08T08:00 03-08T09:00"]
}

test "a time that's jumped over means the moment of the jump" {
  times = [("01:30", "02:00"), ("02:10", "02:30"), ("02:59:59", "03:30")]
  expect coming(daily("Europe/Berlin", "2027-03-28", "2027-03-28", times), "2027-03-20T00:00:00Z")
    == ["03-28T00:30 03-28T01:00", "03-28T01:00 03-28T01:00", "03-28T01:00 03-28T01:30"]
}

test "a time that occurs twice means the first" {
  times = [("26:10", "26:30"), ("26:30", "27:00")]
  expect coming(daily("Europe/Berlin", "2027-10-30", "2027-10-30", times), "2027-10-20T00:00:00Z")
    == ["10-31T00:10 10-31T00:30", "10-31T00:30 10-31T02:00"]
}

// Among these, the clocks change at midnight, by half an hour, and by a whole day.
table Change | zone_name: Str        | date: Str {
  berlin     | "Europe/Berlin"       | "2027-03-28"
  berlin_end | "Europe/Berlin"       | "2027-10-31"
  nuuk       | "America/Nuuk"        | "2027-03-27"
  havana     | "America/Havana"      | "2027-11-07"
  santiago   | "America/Santiago"    | "2027-04-03"
  lord_howe  | "Australia/Lord_Howe" | "2027-10-03"
  samoa      | "Pacific/Apia"        | "2011-12-30"
}

test "a local time is the first at which the zone's clock has reached it" {
  change = each(Change.all)
  (local, eve) = (load_zone(change.zone_name), days_after(date_of(change.date), -1))
  midnight = eve.start_of_day().seconds()
  var second = midnight - day
  for seconds in 0..=2 * day by 900 {
    while second + local.offset_at(Moment.from_seconds(second)).seconds < midnight + seconds {
      second += 60
    }

    expect second_at(local, eve, seconds) == second
  }
}

type FewDays = Int where 1 <= it <= 3
type Quarter = Int where 0 <= it < 8  // of a day
type Length = Int where 1 <= it <= 4

test "entries overlap just when a screen would be booked twice on some day" (
  cycle_days: FewDays,
  drawn: [(Bool, FewDays, Quarter, Length)],
) {
  var entries = List<Entry>(), booked = List<(Bool, Int)>()
  for (is_gown, drawn_day, start, length) in drawn {
    (cycle_day, end) = (min(drawn_day, cycle_days), min(start + length, 8))
    entries.push(Entry {
      days: [cycle_day],
      screen: if is_gown { "gown" } else { "bench" },
      start: "{(start * 6).zero_pad(2)}:00",
      end: "{(end * 6).zero_pad(2)}:00",
    })

    for date in 0..12 {
      if date % cycle_days + 1 != cycle_day { continue }
      for quarter in start..end { booked.push((is_gown, date * 4 + quarter)) }
    }

    expect any_overlap(entries, cycle_days) == (Set.of(booked).size < booked.size)
  }
}
