// A wording is one of a version's texts, with its reading time. Wording 0 is the one that was
// posted, and each correction makes the next. A showing that has been handed out can't be made
// longer, so it's not always the latest that a display is sent.
import ./needs { ReadingSeconds }
import ./state { Slot, State, Version }

// A showing that starts this many seconds after a correction is due to have it.
const correction_seconds = 120

pub fn text_of(state: State, notice: Str, language: Str, wording: Size) -> Text {
  saved = if wording == 0 {
    state.texts.get((notice, language))
  } else {
    state.corrected_texts.get((notice, language, wording))
  }

  saved else panic("each wording is saved with its text")
}

// The wording for a showing that was planned to last this long. That's the latest, unless the
// reading time was corrected while the plan was being made.
pub fn to_hand_out(version: Version, seconds: ReadingSeconds) -> Size {
  claim if version.reading_seconds() == seconds { result == version.corrections.size }
  claim every wording: Size {
    if version.seconds_of(wording) == seconds { version.seconds_of(result) == seconds }
  }

  index = version.corrections.find_last_where(it => it.reading_seconds == seconds) else return 0
  index + 1
}

// A showing keeps the wording that it was handed out with. But after the clock is set back, it can
// be hours away, and then it takes the last correction that's due and that it's long enough for.
pub fn to_send(version: Version, slot: Slot, start: Int) -> Size {
  // Rule 2: a correction never puts a text in a showing that's too short for it.
  claim result == slot.wording
    or (result > slot.wording
      and version.seconds_of(result) is some(seconds)
      and seconds <= slot.seconds)

  claim if version.corrections.last() is some(latest)
      and latest.at + 120 <= start
      and latest.reading_seconds <= slot.seconds {
    result >= version.corrections.size
  }

  index = version.corrections.find_last_where(
    it => it.at + correction_seconds <= start and it.reading_seconds <= slot.seconds
  ) else return slot.wording
  max(index + 1, slot.wording)
}
