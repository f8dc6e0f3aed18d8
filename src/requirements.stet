// Works out what each stay requires, from the stored notices.
import ./needs { Need }
import ./settling
import ./spans { Second }
import ./state { Notice, State, Stay }

// What the stay requires of each of the notices, which come with their ids.
pub fn needs_in(state: State, stay: Stay, notices: [(Text, Notice)], now: Second) -> List<Need> {
  language = state.language_of(stay.crew)
  all = notices.filter_map(((id, notice)) => need_for(id, notice, stay, language))
  all.filter(
    need => not settling.is_settled_by(state, need.notice, need.crew, need.window.end, now)
  )
}

fn need_for(id: Str, notice: Notice, stay: Stay, language: Str) -> Need? {
  // A crew needs a notice that's for it in every stay in which the notice is on, unless it was
  // withdrawn before the crew's time to see it was over.
  claim (result is not none)
    == (notice.audience.has(stay.crew)
      and stay.span.overlaps(notice.runs)
      and not (notice.withdrawn_at is some(at) and at < stay.span.end and at < notice.runs.end))

  claim if result is some(need) {
    need.notice == id
      and need.crew == stay.crew
      and need.language == language
      and need.stay == stay.span
      and need.required == notice.importance.showings_per_stay
      and need.window.start == max(stay.span.start, notice.runs.start)
      and need.window.end == min(stay.span.end, notice.runs.end)
  }

  // The reading time is the one that the supervisor gave for the crew's language.
  claim if result is some(need) and need.reading_seconds is some(seconds) {
    notice.versions.any(
      version => version.language == language and version.reading_seconds == seconds
    )
  }

  // A need only goes without one if there's no such version, or it came too late.
  claim if result is some(need) and need.reading_seconds is none {
    notice.versions.all(version => version.language != language)
      or notice.versions.any(
        version => version.language == language and version.added_at >= need.window.end
      )
  }

  window = try stay.span.shared_with(notice.runs)
  if not notice.audience.has(stay.crew) { return none }
  if notice.withdrawn_at is some(at) and at < window.end { return none }

  // A translation that came later doesn't change why an earlier stay went without.
  reading_seconds = match notice.version_in(language) {
    some(version) if version.added_at < window.end => some(version.reading_seconds)
    else => none
  }

  required = notice.importance.showings_per_stay
  Need { crew: stay.crew, notice: id, language, stay: stay.span, window, required, reading_seconds }
}
