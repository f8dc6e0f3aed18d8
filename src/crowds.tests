// Draws crowded screens. Generated values lean toward small and empty, and these have to be full.
import random
import ./needs { Need, Shortfall, Showing }
import ./notices
import ./requirements
import ./spans { last_second, Span }
import ./state { Crew, Importance, Notice, State, Stay, Version }

pub const opening = 36_000  // when the first visit begins

// Crews pass gown in visits of up to three minutes, which are an hour apart and all alike. A notice
// may start or end during the first. Sometimes a crew at the bench is there through all of them.
pub fn draw(edit rng: random.Rng, visits: Int) -> State {
  var state = State {}, crews = List<Text>()
  for number in 0..2 + rng.below(3) {
    (crew, language) = ("crew-{number}", if rng.below(4) == 0 { "th" } else { "en" })
    state.crews.put(crew, Crew { name: crew, language })
    crews.push(crew)

    var start = opening + 10 * rng.below(7)
    for _ in 0..1 + rng.below(2) {
      end = min(start + 30 + 10 * rng.below(8) + rng.below(2), opening + 180)
      for hour in 0..visits {
        add_stay(edit state, crew, start + 3_600 * hour, end + 3_600 * hour)
      }

      start = min(end + 10 * rng.below(2), opening + 179)
      if start < end { break }
    }
  }

  if rng.below(3) == 0 {
    state.crews.put("bench", Crew { name: "bench", language: "en" })
    add_stay(edit state, "bench", opening - 600, opening + 3_600 * visits)
    crews.push("bench")
  }

  for number in 0..3 + rng.below(7) { state.notices.put("n{number}", notice(edit rng, crews)) }
  state
}

// Crews stay at gown for up to an hour, or pass it in a few minutes, and most notices are shared.
pub fn draw_shifts(edit rng: random.Rng) -> State {
  var state = State {}, crews = List<Text>()
  for number in 0..2 + rng.below(4) {
    (crew, language) = ("crew-{number}", if rng.below(6) == 0 { "th" } else { "en" })
    state.crews.put(crew, Crew { name: crew, language })
    crews.push(crew)

    var start = opening + 60 * rng.below(20) + rng.below(2)
    for _ in 0..1 + rng.below(2) {
      length = if rng.below(2) == 0 { 600 + 60 * rng.below(51) } else { 20 + 20 * rng.below(12) }
      add_stay(edit state, crew, start, start + length)
      start += length + 60 * rng.below(10)
    }
  }

  for number in 0..1 + rng.below(7) {
    drawn = notice(edit rng, crews)
    audience = crews.filter(crew => drawn.audience.has(crew) or rng.below(2) == 0)
    during = opening + 60 * rng.below(40)
    runs = match rng.below(6) {
      0 => Span { start: 0, end: during }
      1 => Span { start: during, end: last_second }
      else => Span { start: 0, end: last_second }
    }

    state.notices.put("n{number}", Notice { ..drawn, audience, runs })
  }

  state
}

pub fn add_stay(edit state: State, crew: Str, start: Int, end: Int) {
  state.stays.put("{crew} {start}", Stay { crew, screen: "gown", span: Span { start, end } })
}

pub fn notice(edit rng: random.Rng, crews: [Text]) -> Notice {
  first = rng.below(crews.size)
  audience = crews.filter(crew => crew == crews[first] or rng.below(4) == 0)
  importance = [Importance.routine, :important, :critical, :critical][rng.below(4)]
  during = opening + 10 * rng.below(18)
  runs = match rng.below(8) {
    0 => Span { start: 0, end: during }
    1 => Span { start: during, end: last_second }
    else => Span { start: 0, end: last_second }
  }

  versions = ["en", "th"].map(language => {
    Version { language, first_seconds: 10 + 5 * rng.below(7), added_at: 0 }
  })

  Notice { title: "Notice", importance, audience, runs, versions }
}

// What the stays require, in the order that they start.
pub fn needs_of(state: State) -> List<Need> {
  on = notices.on_after(state, 0)
  stays = state.stays.all().values().sorted_by(stay => stay.span.start)
  stays.flat_map(stay => requirements.needs_in(state, stay, on, 0))
}

pub fn all_owed(wanted: [Need]) -> List<Shortfall> {
  wanted.map(need => Shortfall { need, missing: need.required() })
}

// The times of the showings that count for the need, in order.
pub fn times_for(need: Need, showings: [Showing]) -> List<Span> {
  showings
    .filter(it => (it.notice, it.language) == (need.notice, need.language))
    .map(it => it.span)
    .filter(span => need.stay.contains(span))
    .sorted_by(span => span.start)
}

// The first place for the need from `from` on that's clear of `taken`, found by trying each second.
pub fn place_for(need: Need, taken: [Span], from: Int = 0) -> Span? {
  seconds = try need.reading_seconds
  for start in max(from, need.window.start)..=need.window.end - seconds {
    span = Span { start, end: start + seconds }
    if not taken.any(other => other.overlaps(span)) { return span }
  }

  none
}

pub fn due_times(need: Need) -> List<Int> {
  List.filled_by(
    need.required(),
    at => need.window.start + need.window.length() * at / need.required(),
  )
}

// Whether the crew has no showing within five minutes of a due time, and the screen is then idle
// for long enough before it gets one. Time before `from` is lost.
pub fn is_kept_waiting(need: Need, showings: [Showing], from: Int = 0) -> Bool {
  starts = times_for(need, showings).map(span => span.start)
  due_times(need).any(due => {
    if starts.any(start => (start - due).abs() <= 300) { return false }
    idle = place_for(need, showings.map(it => it.span), max(due, from)) else return false
    not starts.any(start => due <= start < idle.start)
  })
}
