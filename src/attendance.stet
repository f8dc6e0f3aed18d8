// Tells one report whether a crew has any stay in a period, at a cost that doesn't grow with the
// period's length.
import ./spans { day, Second, Span }
import ./state { longest_stay, State }

// By crew and days since 1970, the stays that could reach into that day. Many notices ask about the
// same one.
pub type Attendance { near: Map<(Text, Int), List<Span>> }

pub fn Attendance.new() -> Attendance { Attendance { near: Map() } }

pub fn Attendance.has_stay(
  edit self,
  state: State,
  crew: Str,
  from: Second,
  until: Second,
) -> Bool {
  period = spans.between(from, until) else return false
  starting = state.stays.all_by(it => it.by_crew).from((crew, from)).before((crew, until))
  if not starting.limit(1).keys().is_empty() { return true }

  midnight = from / day * day
  near = @near.get_or_insert_by((crew, from / day), () => {
    of_crew = state.stays.all_by(it => it.by_crew).from((crew, midnight - longest_stay))
    of_crew.before((crew, midnight + day)).map(row => row.value().span)
  })

  near.any(span => span.overlaps(period))
}
