// A strategy that packs repeats does so for a whole spell, though the crowd may be brief. This
// proposes later times for the repeats that came early, wherever that costs no showing.
import ./arranging { Placement, round_of, target }
import ./draft { Draft }
import ./free_time { FreeTime }
import ./needs { Shortfall, Showing, Tally }
import ./spans { Second, Span }

// Returns every showing that's needed, or none if none can be moved.
pub fn spread(draft: Draft, owed: [Shortfall]) -> List<Placement>? {
  var free = copy draft.free, uses = uses_of(draft.tally, owed), has_moved = false

  // The last that are due go first, since they leave room for the others.
  uses.sort_by(use => (-use.due, use.span.start))
  for edit use in uses {
    if use.due <= use.span.start { continue }
    span = move_later(use, owed[use.index].need.required(), edit free)
    if span != use.span { (use.span, has_moved) = (span, true) }
  }

  if not has_moved { return none }
  uses.map(use => Placement { index: use.index, start: use.span.start })
}

// A showing that `owed[index]` has in this round. If crews share it, that's the need for which it's
// due soonest, and `window` is the time that would suit them all.
data Use { span: Span, index: Size, round: Int, due: Second, window: Span }

fn uses_of(tally: Tally, owed: [Shortfall]) -> List<Use> {
  var found = Map<Second, Use>()
  for index, short in owed {
    for at, span in tally.spans_for(short.need).first_items(short.missing) {
      round = round_of(short, at + 1)
      use = Use { span, index, round, due: target(short.need, round), window: short.need.window }
      edit shared = found.get_or_insert(span.start, use)
      window = shared.window.shared_with(use.window) else panic("the showing is in both")
      if use.due < shared.due { shared = use }
      shared.window = window
    }
  }

  found.values()
}

// With no room from when it's due, a repeat is spread over the part of the window that has some.
fn move_later(use: Use, required: Int, edit free: FreeTime) -> Span {
  Use { span, round, due, window, .. } = use
  free.release(span)
  last = free.last_start(window, span.length()) else panic("its own time is free")
  from = if due <= last {
    due
  } else {
    window.start + (last - window.start) * round / (required - 1)
  }

  free.reserve_from(max(from, span.start), window, span.length()) else panic("its own time is free")
}
