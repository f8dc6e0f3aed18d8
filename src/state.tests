// These break each rule in `State.rules` on purpose. The routes never do, so nothing else would
// notice if one were weakened.

const gloves = Slot { notice: "gloves", language: "en", seconds: 20 }

// Whether the rules allow this edit, when "gown" has been given one showing, from 100 to 120.
fn is_allowed(make_edit: fn(edit State)) -> Bool {
  versions: List<Version> = [Version { language: "en", reading_seconds: 20, added_at: 0 }]
  runs = Span { start: 0, end: 900 }
  var before = State {}
  before.notices.put("gloves", Notice {
    title: "Gloves",
    importance: :routine,
    audience: [],
    runs,
    versions,
  })

  before.slots.put(("gown", 100), gloves)

  var after = copy before, tx = saved_state.fake_tx("admin", Moment.epoch())
  make_edit(edit after)
  saved_state.run_rules(before, after, edit tx)
  tx.broken_rule is none
}

test "showings on one screen may touch, but not overlap" {
  for start in [80, 120] {
    expect is_allowed(state => state.slots.put(("gown", start), gloves))
  }

  for start in [81, 119] {
    expect not is_allowed(state => state.slots.put(("gown", start), gloves))
  }

  expect is_allowed(state => state.slots.put(("cafe", 100), gloves))
}

test "a showing lasts the reading time of a version that exists" {
  bad = each(
    Slot { ..gloves, seconds: 19 },
    Slot { ..gloves, language: "th" },
    Slot { ..gloves, notice: "x" },
  )
  expect not is_allowed(state => state.slots.put(("gown", 300), bad))
}

test "a showing that was handed out never changes" {
  expect not is_allowed(state => state.slots.remove(("gown", 100)))
  expect not is_allowed(state => state.slots.put(("gown", 100), Slot { ..gloves, seconds: 30 }))
}

test "a notice keeps its versions" {
  expect not is_allowed(state => state.notices.remove("gloves"))
  expect not is_allowed(state => {
    _ = state.notices.update("gloves", notice => { notice.versions[0].reading_seconds = 30 })
  })
}
