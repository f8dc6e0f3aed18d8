// These break each rule in `State.rules` on purpose. The routes never do, so nothing else would
// notice if one were weakened.

import time

const gloves = Slot { notice: "gloves", language: "en", seconds: 20 }
const swipe = Acknowledgement { screen: "gown", at: 50 }

// The displays' keys have the ids of their screens.
const users: List<Text> = ["admin", "supervisor", "planner", "gown", "cafe", ""]

const shifts_of_day = Pattern {
  crew: "day",
  zone: "UTC",
  first_day: time.date(Moment.epoch()),
  cycle_days: 1,
  entries: [shifts.Entry { days: [1], screen: "gown", start: "00:00", end: "01:00" }],
}

// The stay that the pattern "days" calls for. The first begins at the time of each edit.
fn shift(days_on: Second) -> Stay {
  span = Span { start: days_on * day, end: days_on * day + 3_600 }
  Stay { crew: "day", screen: "gown", span, pattern: "days" }
}

// "gown" has been given one showing, from 100 to 120. Only the crew "day-2" has a stay.
fn sample() -> State {
  var state = State {}
  for (id, role) in [
    ("supervisor", Role.supervisor),
    ("planner", :planner),
    ("gown", :display("gown")),
    ("cafe", :display("cafe")),
  ] {
    state.keys.put(id, Key { name: id, role, hash: id })
  }

  corrections: List<Correction> = [Correction { reading_seconds: 25, at: 0 }]
  versions: List<Version> = [
    Version { language: "en", first_seconds: 20, added_at: 0, corrections },
  ]
  runs = Span { start: 0, end: 900 }
  state.notices.put("gloves", Notice {
    title: "Gloves",
    importance: :routine,
    audience: [],
    runs,
    versions,
  })

  state.notices.put("masks", Notice {
    title: "Masks",
    importance: :routine,
    audience: [],
    runs,
    withdrawn_at: 9,
  })

  state.texts.put(("gloves", "en"), "Glvoes")
  state.corrected_texts.put(("gloves", "en", 1), "Gloves")
  state.slots.put(("gown", 100), gloves)
  state.screens.put("gown", Screen { name: "Gown", place: :bench })
  for crew in ["day", "day-2"] { state.crews.put(crew, Crew { name: crew, language: "en" }) }
  state.stays.put("first", Stay { crew: "day-2", screen: "gown", span: runs })
  state.acknowledgements.put(("gloves", "bo"), swipe)
  state.patterns.put("days", shifts_of_day)
  state
}

// Whether the rules allow this user's edit of the sample.
fn is_allowed(user: Str, make_edit: fn(edit State)) -> Bool {
  before = sample()
  var after = copy before, tx = saved_state.fake_tx(user, Moment.epoch(), Int(user == "admin"))
  make_edit(edit after)
  saved_state.run_rules(before, after, edit tx)
  tx.broken_rule is none
}

fn who_may(make_edit: fn(edit State)) -> List<Text> {
  users.filter(user => is_allowed(user, make_edit))
}

test "showings on one screen may touch, but not overlap" {
  for start in [80, 120] {
    expect is_allowed("gown", state => state.slots.put(("gown", start), gloves))
  }

  for start in [81, 119] {
    expect not is_allowed("gown", state => state.slots.put(("gown", start), gloves))
  }

  expect is_allowed("cafe", state => state.slots.put(("cafe", 100), gloves))
}

test "a showing lasts the reading time of a wording that exists" {
  corrected = Slot { ..gloves, seconds: 25, wording: 1 }
  expect is_allowed("gown", state => state.slots.put(("gown", 300), corrected))

  bad = each(
    Slot { ..corrected, seconds: 24 },
    Slot { ..corrected, wording: 2 },
    Slot { ..gloves, seconds: 19 },
    Slot { ..gloves, language: "th" },
    Slot { ..gloves, notice: "x" },
  )
  expect not is_allowed("gown", state => state.slots.put(("gown", 300), bad))
}

test "a showing that was handed out never changes" {
  expect who_may(state => state.slots.remove(("gown", 100))).is_empty()
  expect who_may(state => state.slots.put(("gown", 100), Slot { ..gloves, seconds: 30 })).is_empty()
}

test "a notice keeps its versions" {
  expect who_may(state => state.notices.remove("gloves")).is_empty()
  expect who_may(state => {
    _ = state.notices.update("gloves", notice => { notice.versions[0].first_seconds = 30 })
  }).is_empty()
}

fn who_may_edit_english(make_edit: fn(edit Version)) -> List<Text> {
  who_may(state => {
    _ = state.notices.update("gloves", it => make_edit(edit it.versions[0]))
  })
}

test "a version only gains corrections, which are dated when they're made" {
  made = Correction { reading_seconds: 30, at: 0 }
  expect who_may_edit_english(it => it.corrections.push(made)) == ["admin", "supervisor"]
  expect who_may_edit_english(it => it.corrections.push(Correction { ..made, at: 1 })).is_empty()
  expect who_may_edit_english(it => { it.corrections[0] = made }).is_empty()
  expect who_may_edit_english(it => it.corrections.clear()).is_empty()
  expect who_may_edit_english(it => { it.added_at = 1 }).is_empty()
  expect who_may_edit_english(it => { it.language = "th" }).is_empty()
}

test "a wording's text never changes" {
  expect who_may(state => state.texts.put(("gloves", "en"), "Gloves")).is_empty()
  expect who_may(state => state.corrected_texts.remove(("gloves", "en", 1))).is_empty()
}

test "a notice keeps its terms, and its withdrawal" {
  was = sample().notices.get("masks") else panic("it's in the sample")
  edited = each(
    Notice { ..was, audience: ["day"] },
    Notice { ..was, runs: Span { start: 0, end: 901 } },
    Notice { ..was, importance: :critical },
    Notice { ..was, withdrawn_at: none },
    Notice { ..was, withdrawn_at: 10 },
  )
  expect who_may(state => state.notices.put("masks", edited)).is_empty()
}

test "acknowledgements, crews and screens are kept" {
  key = ("gloves", "bo")
  expect who_may(state => state.acknowledgements.remove(key)).is_empty()
  expect who_may(state => state.acknowledgements.put(key, Acknowledgement { ..swipe, at: 60 }))
    .is_empty()
  expect who_may(state => state.crews.remove("day")).is_empty()
  expect who_may(state => state.screens.remove("gown")).is_empty()
}

test "only a crew without stays changes its language" {
  thai = Crew { name: "x", language: "th" }
  expect is_allowed("planner", state => state.crews.put("day", thai))
  expect not is_allowed("planner", state => state.crews.put("day-2", thai))
}

test "each table is changed only by its own role" {
  expect who_may(state => state.keys.remove("planner")) == ["admin"]

  supervisors: List<Text> = ["admin", "supervisor"]
  expect who_may(state => state.texts.put(("gloves", "th"), "Gloves!")) == supervisors
  expect who_may(state => state.corrected_texts.put(("gloves", "en", 2), "Gloves!")) == supervisors
  expect who_may(state => {
    _ = state.notices.update("gloves", notice => { notice.withdrawn_at = 5 })
  }) == supervisors

  planners: List<Text> = ["admin", "planner"]
  stay = Stay { crew: "day", screen: "gown", span: Span { start: 0, end: 9 } }
  expect who_may(state => state.stays.put("new", stay)) == planners
  expect who_may(state => state.patterns.put("new", shifts_of_day)) == planners
  cancelled: CancellationKey = ("new", "day", "gown", 0, 9)
  expect who_may(state => state.cancellations.put(cancelled, Cancellation {})) == planners
  expect who_may(state => state.screens.put("new", Screen { name: "x", place: :bench })) == planners
  expect who_may(state => state.crews.put("new", Crew { name: "x", language: "en" })) == planners
  expect who_may(state => state.workers.put("new", Worker { name: "x", badge: "x", crew: "day" }))
    == planners

  expect who_may(state => state.moves.put(1, Move { worker: "x", from: "day", at: 0 })) == planners

  expect who_may(state => state.slots.put(("gown", 300), gloves)) == ["gown"]
  expect who_may(state => state.last_fetches.put("gown", 50)) == ["gown"]
  expect who_may(state => state.promises.put("gown", [])) == ["gown"]
  expect who_may(state => state.acknowledgements.put(("gloves", "ann"), swipe)) == ["gown"]
}

test "with no caller, only a coming stay that a pattern calls for can be added" {
  planners: List<Text> = ["admin", "planner"]
  expect who_may(state => state.stays.put("new", shift(1))) == planners + [""]
  for bad in [
    shift(0),
    Stay { ..shift(1), pattern: none },
    Stay { ..shift(1), pattern: "nights" },
    Stay { ..shift(1), crew: "day-2" },
    Stay { ..shift(1), screen: "cafe" },
    Stay { ..shift(1), span: Span { start: day, end: day + 1 } },
  ] {
    expect not is_allowed("", state => state.stays.put("new", bad))
  }

  expect not is_allowed("", state => state.stays.put("first", shift(1)))
  expect who_may(state => state.stays.remove("first")) == planners
}

// Whether a planner's edit is allowed, once the sample has these stays of its pattern: one that
// has begun, one to come, and one that's cancelled.
fn is_allowed_with_shifts(make_edit: fn(edit State)) -> Bool {
  var before = sample(), tx = saved_state.fake_tx("planner", Moment.epoch(), 0)
  before.stays.put("begun", shift(0))
  before.stays.put("coming", shift(1))
  before.stays.put("by-hand", Stay { ..shift(3), pattern: none })
  before.cancellations.put(key_of(shift(2)), Cancellation {})
  var after = copy before
  make_edit(edit after)
  saved_state.run_rules(before, after, edit tx)
  tx.broken_rule is none
}

fn key_of(stay: Stay) -> CancellationKey { stay.cancellation_key() else panic("it has a pattern") }

test "deleting a pattern may remove only its own coming stays" {
  id = each("begun", "coming", "by-hand")
  expect is_allowed_with_shifts(state => {
    state.patterns.remove("days")
    state.stays.remove(id)
  }) == (id == "coming")
}

test "a stay that's removed stays cancelled while its pattern calls for it" {
  expect not is_allowed_with_shifts(state => state.stays.put("back", shift(2)))
  expect is_allowed_with_shifts(state => state.stays.put("new", Stay { ..shift(2), pattern: none }))

  expect not is_allowed_with_shifts(state => state.stays.remove("coming"))
  expect is_allowed_with_shifts(state => {
    state.stays.remove("coming")
    state.cancellations.put(key_of(shift(1)), Cancellation {})
  })

  expect not is_allowed_with_shifts(state => state.cancellations.remove(key_of(shift(2))))
  expect is_allowed_with_shifts(state => {
    state.patterns.remove("days")
    state.cancellations.remove(key_of(shift(2)))
  })
}
