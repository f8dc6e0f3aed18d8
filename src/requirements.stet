// Works out what each stay requires, from the stored notices.
import ./needs { Need }
import ./notices { are_stored, is_listed }
import ./settling
import ./spans { Second }
import ./state { Notice, State, Stay, Version }

// What "required" means in every claim: `need` is what a stored notice asks of this stay, and the
// crew hasn't been excused by acknowledging it.
pub spec fn is_required(state: State, stay: Stay, need: Need, now: Int) -> Bool {
  state.notices.row(need.notice) is some(notice)
    and state.crews.row(stay.crew) is some(crew)
    and asks_for(notice, stay, crew.language, need, now)
    and not settling.is_excused(state, need.notice, need.crew, need.window.end, now)
}

// Whether something that was saved at `at` came in time for `deadline`. Whatever is saved has
// happened by now, even if a clock that ran fast gave it a later time.
spec fn came_before(at: Int, deadline: Int, now: Int) -> Bool { at < deadline or now < deadline }

spec fn asks_for(notice: Notice, stay: Stay, language: Str, need: Need, now: Int) -> Bool {
  notice.audience.has(stay.crew)
    and not (notice.withdrawn_at is some(at) and came_before(at, need.window.end, now))
    and need.crew == stay.crew
    and need.language == language
    and need.stay == stay.span
    and need.window.start == max(stay.span.start, notice.runs.start)
    and need.window.end == min(stay.span.end, notice.runs.end)
    and need.importance == notice.importance
    and match notice.versions.first_where(version => version.language == language) {
      some(version) if came_before(version.added_at, need.window.end, now) =>
        need.reading_seconds == seconds_in_force(version, need.window.end, now)
      else => need.reading_seconds is none
    }
}

// The reading time of the last correction that came in time, or else the one that was posted.
spec fn seconds_in_force(version: Version, deadline: Int, now: Int) -> Int {
  match version.corrections.last_where(it => came_before(it.at, deadline, now)) {
    some(correction) => correction.reading_seconds
    none => version.first_seconds
  }
}

// Rule 6: while there's time left to see a notice, it's required for as long as any worker in the
// crew hasn't acknowledged it, and no longer.
pub proof fn stays_on_until_acknowledged(state: State, stay: Stay, need: Need, now: Int) {
  require settling.agrees_with_workers(state), now < need.window.end
  require state.notices.row(need.notice) is some(notice)
    and state.crews.row(stay.crew) is some(crew)
    and asks_for(notice, stay, crew.language, need, now)

  claim settling.all_acknowledged(state, need.notice, stay.crew)
    or is_required(state, stay, need, now)
  claim if settling.all_acknowledged(state, need.notice, stay.crew)
      and settling.began_by(state, now) {
    not is_required(state, stay, need, now)
  }
}

// While there's time left to see a notice, what supervisors have done to it is in force, whatever
// the clock said when they did it.
pub proof fn follows_the_notice(state: State, stay: Stay, need: Need, notice: Notice, now: Int) {
  require is_required(state, stay, need, now), now < need.window.end
  require identical(state.notices.row(need.notice), some(notice))

  claim notice.withdrawn_at is none
  claim (need.reading_seconds is none)
    == notice.versions.all(version => version.language != need.language)
  claim if notice.version_in(need.language) is some(version) {
    need.reading_seconds == version.reading_seconds()
  }
}

// What the stay requires of each of the notices in `on`, which come with their ids.
pub fn needs_in(state: State, stay: Stay, on: [(Text, Notice)], now: Second) -> List<Need> {
  claim if are_stored(state, on) {
    every need: Need {
      result.has(need) == (is_required(state, stay, need, now) and is_listed(on, need.notice))
    }
  }

  language = state.language_of(stay.crew)
  var found = List<Need>()
  for index, (id, notice) in on {
    invariant if are_stored(state, on) {
      every need: Need {
        found.has(need)
          == (is_required(state, stay, need, now) and is_listed(on[..index], need.notice))
      }
    }

    need = need_for(id, notice, stay, language, now) else continue
    if not settling.can_go_without(state, id, stay.crew, need.window.end, now) { found.push(need) }
  }

  found
}

fn need_for(id: Str, notice: Notice, stay: Stay, language: Str, now: Second) -> Need? {
  // A crew needs a notice that's for it in every stay in which the notice is on, unless it was
  // withdrawn before the crew's time to see it was over.
  claim (result is not none)
    == (notice.audience.has(stay.crew)
      and stay.span.overlaps(notice.runs)
      and not (notice.withdrawn_at is some(at)
        and came_before(at, min(stay.span.end, notice.runs.end), now)))

  claim if result is some(need) {
    need.notice == id
      and need.crew == stay.crew
      and need.language == language
      and need.stay == stay.span
      and need.importance == notice.importance
      and need.required() == notice.importance.showings_per_stay
      and need.window.start == max(stay.span.start, notice.runs.start)
      and need.window.end == min(stay.span.end, notice.runs.end)
  }

  // The reading time is the one that the supervisor gave for the crew's language.
  claim if result is some(need) and need.reading_seconds is some(seconds) {
    notice.versions.any(
      version => version.language == language
        and seconds_in_force(version, need.window.end, now) == seconds
    )
  }

  // A need only goes without one if there's no such version, or it came too late.
  claim if result is some(need) and need.reading_seconds is none {
    notice.versions.all(version => version.language != language)
      or notice.versions.any(
        version => version.language == language
          and not came_before(version.added_at, need.window.end, now)
      )
  }

  // It's the one need that the notice asks for, if there is one.
  claim every need: Need {
    (result == need) == (need.notice == id and asks_for(notice, stay, language, need, now))
  }

  window = try stay.span.shared_with(notice.runs)
  if not notice.audience.has(stay.crew) { return none }
  if notice.withdrawn_at is some(at) and min(at, now) < window.end { return none }

  // A translation or a correction that came later doesn't change why an earlier stay went without.
  reading_seconds = match notice.version_in(language) {
    some(version) if min(version.added_at, now) < window.end => {
      in_force = version.corrections.last_where(it => min(it.at, now) < window.end)
      some(in_force?.reading_seconds else version.first_seconds)
    }
    else => none
  }

  importance = notice.importance
  Need {
    crew: stay.crew,
    notice: id,
    language,
    stay: stay.span,
    window,
    importance,
    reading_seconds,
  }
}
