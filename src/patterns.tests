import server/scenarios
import ./pattern_scenes { put_pattern, week, week_from, with_day_crew }
import ./scenes { admin, person }

// Week, with further entries.
fn week_and(entries: [Text]) -> Text { week.replace("}]", "}," + entries.join(",") + "]") }

fn entry(days: Str, screen: Str, start: Str, end: Str) -> Text {
  `{"days":` + days + `,"screen":"` + screen + `","start":"` + start + `","end":"` + end + `"}`
}

// Entries of a second each, on the days of the cycle in turn.
fn short_entries(count: Int, days: Int) -> List<Text> {
  List.filled_by(count, number => {
    minute = "{(number / 60).zero_pad(2)}:{(number % 60).zero_pad(2)}"
    entry("[{number % days + 1}]", "bench", minute, "{minute}:01")
  })
}

fn week_with(field: Str) -> Text { week.replace(`"cycle_days"`, field + `,"cycle_days"`) }

fn week_with_days_off(count: Int) -> Text {
  dates = List.filled_by(count, number => "\"{2100 + number}-01-01\"")
  week_with(`"days_off":[` + dates.join(",") + "]")
}

test "a pattern is saved, read back as it was written, replaced and deleted" with scenarios {
  with_day_crew(() => {
    expect put_pattern("week", week).status() == 201
    expect admin().get("/patterns/week").body
      == `{"id":"week",` + week[1..].replace(`"stays"`, `"days_off":[],"stays"`)

    changed = week_with(`"last_day":"2027-03-01","days_off":["2027-03-02"]`)
    expect put_pattern("week", changed.replace("08:05", "08:05:00")).status() == 200
    listed = admin().get("/patterns")
    expect listed.int_at("items.size") == 1 and listed.text_at("items.0.last_day") == "2027-03-01"
    expect listed.text_at("items.0.days_off.0") == "2027-03-02"
    expect listed.text_at("items.0.stays.0.end") == "08:05:00"

    for status in [204, 404] { expect admin().delete("/patterns/week").status() == status }
    expect admin().get("/patterns/week").status() == 404
  })
}

test "only planners change patterns, and only the office reads them" with scenarios {
  with_day_crew(() => {
    (planner, supervisor) = (person("planner"), person("supervisor"))
    display = scenes.add_screen("cafe")
    expect planner.put("/patterns/week", week).status() == 201
    for other in [supervisor, display] {
      expect other.put("/patterns/week", week).status() == 403
      expect other.delete("/patterns/week").status() == 403
    }

    for path in ["/patterns", "/patterns/week", "/skipped"] {
      expect supervisor.get(path).status() == 200 and display.get(path).status() == 403
    }
  })
}

fn all_on_record() -> List<Text> {
  ["/patterns", "/screens/gown/stays", "/screens/bench/stays"].map(path => admin().get(path).body)
}

test "a bad pattern is refused, and changes nothing" with scenarios {
  with_day_crew(() => {
    _ = put_pattern("week", week)
    before = all_on_record()
    for bad in [
      week.replace(`"day"`, `"dusk"`),
      week.replace("gown", "roof"),
      week.replace("Asia/Bangkok", "Mars/Olympus"),
      week_from("2027-02-29"),
      week_from("2027-3-1"),
      week.replace("08:00", "8:00"),
      week.replace("08:00", "47:00").replace("08:05", "48:00:01"),
      week_with(`"last_day":"2027-02-28"`),
      week_with(`"days_off":["soon"]`),
      week_with_days_off(101),
      week.replace(":7,", ":0,"),
      week.replace(":7,", ":57,"),
      week.replace("1,2,3,4,5", ""),
      week.replace("1,2,3,4,5", "1,2,1"),
      week.replace("1,2,3,4,5", "0"),
      week.replace("1,2,3,4,5", "8"),
      week.replace("08:05", "07:59"),
      week.replace("08:05", "08:00"),
      week.replace("08:05", "32:01"),
      week.replace("1,2,3,4,5", "1").replace("08:05", "32:00:01"),
      week.replace(entry("[1,2,3,4,5]", "gown", "08:00", "08:05"), ""),
      week_and([entry("[5]", "gown", "08:04:59", "09:00")]),
      week_and([entry("[4]", "gown", "32:00", "32:01")]),
      week_and([entry("[7]", "gown", "23:00", "32:01")]),
      week_and(short_entries(20, days: 1)),
      week_and(short_entries(200, days: 56)).replace(":7,", ":56,"),
    ] {
      expect put_pattern("week", bad).status() == 400
    }

    expect all_on_record() == before
  })
}

test "a pattern may go right up to each limit" with scenarios {
  with_day_crew(() => {
    _ = put_pattern("week", week)
    for good in [
      week_and([entry("[7]", "gown", "23:00", "32:00")]),
      week_and([entry("[1]", "bench", "08:00", "08:05")]),
      week.replace("08:00", "24:00").replace("08:05", "48:00"),
      week_from("0000-01-01"),
      week_from("9999-12-31"),
      week_with_days_off(100),
      week_and(short_entries(19, days: 1)),
      week_and(short_entries(199, days: 56)).replace(":7,", ":56,"),
    ] {
      expect put_pattern("week", good).status() == 200
    }
  })
}

test "there are at most 500 patterns" with scenarios {
  set_time_limit(120s)
  with_day_crew(() => {
    later = week_from("2028-03-01")
    for number in 0..500 { expect put_pattern("p{number}", later).status() == 201 }
    expect put_pattern("week", later).status() == 409
    expect put_pattern("p0", later).status() == 200
    _ = admin().delete("/patterns/p0")
    expect put_pattern("week", later).status() == 201
  })
}
