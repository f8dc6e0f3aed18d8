import ./samples { empty_screen, owed, timeline }

fn arranged(wanted: [Shortfall], order: Order = :deadline, spreads_repeats: Bool = true) -> Text {
  series = turns.series_in(wanted, Map(), _ => true)
  timeline(
    arrange(wanted, empty_screen, Strategy { order, spreads_repeats }, series).tally.showings
  )
}

test "repeats are spread through the stay, or else follow the first round" {
  wanted = [owed("menu", (0, 300), 10), owed("spill", (0, 300), 20, :critical)]
  expect arranged(wanted) == "spill@0 menu@20 spill@100 spill@200"
  expect arranged(wanted, spreads_repeats: false) == "spill@0 menu@20 spill@30 spill@50"
}

test "a repeat keeps its place after the first showing has been handed out" {
  expect arranged([Shortfall { ..owed("spill", (0, 300), 20, :critical), missing: 2 }])
    == "spill@100 spill@200"
}

test "crews share a showing only if they share a language" {
  (bench, passing) = (owed("gloves", (0, 900), 20), owed("gloves", (60, 120), 20))
  expect arranged([bench, passing]) == "gloves@60"
  expect arranged([bench, owed("gloves", (60, 120), 20, language: "th")]) == "gloves@0 gloves@60"
}

test "the order decides between a crew that leaves first and a notice that matters more" {
  wanted = [owed("spill", (0, 90), 60, :important), owed("menu", (0, 60), 60)]
  expect arranged(wanted, :deadline) == "menu@0"
  expect arranged(wanted, :importance) == "spill@0"
}
