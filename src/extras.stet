// The showings that a stay shares with another crew may all be far from its own due times. This
// gives it extra ones, in the time that the required showings leave idle.
import ./arranging { target }
import ./draft { Draft }
import ./needs { Need, Showing, Tally }
import ./spans { Second }

// A showing meets a due time if it starts within this many seconds, before or after.
const leeway = 300

// A time at which `all[index]` is due.
data Due { index: Size, at: Second }

// `draft` has the required showings.
pub fn add_to(edit draft: Draft, all: [Need], handed_out: Tally) {
  for Due { index, at } in in_order(unmet(all, draft, handed_out), all) {
    if wanted(all[index], at, draft, handed_out) is some(showing) { draft.add(showing) }
  }
}

fn unmet(all: [Need], draft: Draft, handed_out: Tally) -> List<Due> {
  var found = List<Due>()
  for index, need in all {
    for round in 0..need.required {
      at = target(need, round)
      if wanted(need, at, draft, handed_out) is not none { found.push(Due { index, at }) }
    }
  }

  found
}

// A showing in the first idle time from `due` on, unless another meets that time or comes first.
fn wanted(need: Need, due: Second, draft: Draft, handed_out: Tally) -> Showing? {
  span = try draft.first_room(need, due)
  (first, last) = (due - leeway, max(due + leeway, span.start))
  if handed_out.starts_any(need, first, last) or draft.tally.starts_any(need, first, last) {
    return none
  }

  Showing { notice: need.notice, language: need.language, span }
}

fn in_order(dues: [Due], all: [Need]) -> List<Due> {
  dues.sorted_by(due => (due.at, -all[due.index].required))
}
