// A sighting says that a display has been given a showing of a notice that counts for a crew in one
// of its stays. Sightings follow from the stays and the showings, and are stored so that planning
// and the reports needn't search a crew's whole history.
import server/rules
import ./needs { Showing }
import ./reach { had_chance_in }
import ./slots
import ./spans { last_second, Second, Span }
import ./state { database, Sighting, SightingKey, State, Stay }
import ./stays

// The start of the crew's last stay with a sighting of the notice, or none if the notice is new to
// the crew.
pub fn last_shown(state: State, notice: Str, crew: Str) -> Second? {
  latest = state.sightings.all().under((notice, crew)).reversed().limit(1).keys()
  (_, _, start, _) = try latest.first()
  Second(start)
}

// Call this after handing out showings, which are in order of time.
pub fn note_showings(edit state: State, screen: Str, showings: [Showing]) {
  claim identical(state, State { ..old state, sightings: state.sightings })

  (some(first), some(last)) = (showings.first(), showings.last()) else return
  notices = Set.of(showings.map(showing => showing.notice)).keys()
  for stay in stays.at_screen(state, screen, Span { start: first.span.start, end: last.span.end }) {
    for notice in notices { note(edit state, stay, notice) }
  }
}

// Call this after recording a stay, which may cover showings that were handed out already.
pub fn note_stay(edit state: State, stay: Stay) {
  claim identical(state, State { ..old state, sightings: state.sightings })

  if not slots.any_start_in(state, stay.screen, stay.span) { return }
  for id in state.notices.all_by(it => it.last_on).after(stay.span.start).keys() {
    note(edit state, stay, id)
  }
}

// Call this after removing a stay.
pub fn forget_stay(edit state: State, stay: Stay) {
  claim identical(state, State { ..old state, sightings: state.sightings })

  in_stay = (stay.crew, stay.span.start, stay.screen)
  for key in state.sightings.all_with_key(it => it.by_stay, in_stay).keys() {
    state.sightings.remove(key)
  }
}

// With 200 notices in each stay, that's 10,000 rows.
const stays_per_change = 50

// Works out the sightings for data that was saved before they were kept. Call this before serving.
// If it's cut short, the next start does it again.
pub fn fill_in() {
  var done = ""
  while not database.state().has_all_sightings {
    done = database.change(rules.no_caller(), (state, _) => {
      batch = state.stays.all().after(done).limit(stays_per_change).to_list()
      for (_, stay) in batch { note_stay(edit state, stay) }
      state.has_all_sightings = batch.is_empty()
      batch.last()?.0 else done
    })
  }
}

fn note(edit state: State, stay: Stay, notice: Str) {
  claim identical(state, State { ..old state, sightings: state.sightings })

  // A crew loses its turn only to a showing that counts for it.
  claim every key: SightingKey {
    if state.sightings.row(key) is not none and (old state).sightings.row(key) is none {
      key == (notice, stay.crew, stay.span.start, stay.screen)
        and state.crews.row(stay.crew) is some(crew)
        and had_chance_in(old state, notice, crew.language, stay, last_second)
    }
  }

  is_for_stay = state.notices.read(
    notice,
    it => it.runs.overlaps(stay.span) and it.audience.has(stay.crew),
  ) else panic("a notice is never removed")
  if is_for_stay
      and reach.was_shown(state, notice, state.language_of(stay.crew), stay, last_second) {
    state.sightings.put((notice, stay.crew, stay.span.start, stay.screen), Sighting {})
  }
}
