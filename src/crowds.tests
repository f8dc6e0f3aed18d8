// Draws crowded screens. Generated values lean toward small and empty, and these have to be full.
import random
import ./needs { Need, Shortfall, Showing }
import ./notices
import ./requirements
import ./spans { last_second, Span }
import ./state { Crew, Importance, Notice, State, Stay, Version }

pub const opening = 36_000  // when the first visit begins

// Crews pass gown in visits of up to three minutes, which are an hour apart and all alike. A notice
// may start or end during the first. Sometimes a crew at the bench is there through all of them.
pub fn draw(edit rng: random.Rng, visits: Int) -> State {
  var state = State {}, crews = List<Text>()
  for number in 0..2 + rng.below(3) {
    (crew, language) = ("crew-{number}", if rng.below(4) == 0 { "th" } else { "en" })
    state.crews.put(crew, Crew { name: crew, language })
    crews.push(crew)

    var start = opening + 10 * rng.below(7)
    for _ in 0..1 + rng.below(2) {
      end = min(start + 30 + 10 * rng.below(8) + rng.below(2), opening + 180)
      for hour in 0..visits {
        add_stay(edit state, crew, start + 3_600 * hour, end + 3_600 * hour)
      }

      start = min(end + 10 * rng.below(2), opening + 179)
      if start < end { break }
    }
  }

  if rng.below(3) == 0 {
    state.crews.put("bench", Crew { name: "bench", language: "en" })
    add_stay(edit state, "bench", opening - 600, opening + 3_600 * visits)
    crews.push("bench")
  }

  for number in 0..3 + rng.below(7) { state.notices.put("n{number}", notice(edit rng, crews)) }
  state
}

pub fn add_stay(edit state: State, crew: Str, start: Int, end: Int) {
  state.stays.put("{crew} {start}", Stay { crew, screen: "gown", span: Span { start, end } })
}

pub fn notice(edit rng: random.Rng, crews: [Text]) -> Notice {
  first = rng.below(crews.size)
  audience = crews.filter(crew => crew == crews[first] or rng.below(4) == 0)
  importance = [Importance.routine, :important, :critical, :critical][rng.below(4)]
  during = opening + 10 * rng.below(18)
  runs = match rng.below(8) {
    0 => Span { start: 0, end: during }
    1 => Span { start: during, end: last_second }
    else => Span { start: 0, end: last_second }
  }

  versions = ["en", "th"].map(language => {
    Version { language, first_seconds: 10 + 5 * rng.below(7), added_at: 0 }
  })

  Notice { title: "Notice", importance, audience, runs, versions }
}

// What the stays require, in the order that they start.
pub fn needs_of(state: State) -> List<Need> {
  on = notices.on_after(state, 0)
  stays = state.stays.all().values().sorted_by(stay => stay.span.start)
  stays.flat_map(stay => requirements.needs_in(state, stay, on, 0))
}

pub fn all_owed(wanted: [Need]) -> List<Shortfall> {
  wanted.map(need => Shortfall { need, missing: need.required })
}

// The times of the showings that count for the need, in order.
pub fn times_for(need: Need, showings: [Showing]) -> List<Span> {
  showings
    .filter(it => (it.notice, it.language) == (need.notice, need.language))
    .map(it => it.span)
    .filter(span => need.stay.contains(span))
    .sorted_by(span => span.start)
}
