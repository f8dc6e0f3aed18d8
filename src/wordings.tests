import ./state { Correction }

// It was posted for 15 seconds, and has been corrected three times.
const gloves = Version {
  language: "en",
  first_seconds: 15,
  added_at: 0,
  corrections: [
    Correction { reading_seconds: 10, at: 1_000 },
    Correction { reading_seconds: 40, at: 2_000 },
    Correction { reading_seconds: 10, at: 3_000 },
  ],
}

test "a showing is handed out with the last wording of its length" {
  expect to_hand_out(gloves, 10) == 3
  expect to_hand_out(gloves, 40) == 2
  expect to_hand_out(gloves, 15) == 0
}

fn sent(wording: Size, seconds: ReadingSeconds, start: Int) -> Size {
  to_send(gloves, Slot { notice: "gloves", language: "en", seconds, wording }, start)
}

test "a showing keeps its wording, unless a later one is due and fits" {
  expect sent(0, 15, start: 1_119) == 0
  expect sent(0, 15, start: 1_120) == 1
  expect sent(0, 15, start: 2_120) == 1
  expect sent(1, 10, start: 3_120) == 3
  expect sent(2, 40, start: 2_010) == 2
}
