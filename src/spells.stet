// A spell is a stretch of time in which crews are at a screen without a break, and so it can be
// planned by itself. An attempt is one way to fill it.
import ./arranging { arrange, is_sound, Placement, Strategy, wastes_no_room }
import ./draft { Draft }
import ./free_time { FreeTime }
import ./losses { Loss, Unseen }
import ./needs { Shortfall }
import ./precedence { Standing }
import ./turns { Series }

pub data Spell { owed: [Shortfall], open: read FreeTime, series: List<Series> }

// A draft, what it loses, and the first showing of each need in a series that it serves.
pub data Attempt { draft: Draft, loss: Loss, firsts: List<Placement> }

pub spec fn Spell.allows(self, draft: Draft) -> Bool {
  is_sound(draft.tally.showings, @owed, @open)
    and wastes_no_room(draft.tally.showings, @owed, @open)
}

pub fn Spell.attempt(self, strategy: Strategy) -> Attempt {
  claim @allows(result.draft)

  @judge(arrange(@owed, @open, strategy, @series))
}

// Places these first showings, and packs the rest around them in order of importance.
pub fn Spell.attempt_around(self, firsts: [Placement]) -> Attempt {
  claim @allows(result.draft)

  one_for_each_start = Map.of(firsts, first => (first.start, first)).values()
  strategy = Strategy { order: :importance, spreads_repeats: false }
  @judge(arrange(@owed, @open, strategy, @series, one_for_each_start))
}

fn Spell.judge(self, take draft: Draft) -> Attempt {
  claim identical(result.draft, old draft)

  var showings = 0
  for Shortfall { need, missing } in @owed {
    if need.reading_seconds is none { continue }  // No strategy could show it.
    showings += max(missing - draft.tally.count_for(need), 0)
  }

  var firsts = List<Placement>(), critical = List<Standing>(), others = List<Standing>()
  for series in @series {
    _ = series.walk(@owed, turn => {
      need = @owed[turn.index].need
      start = draft.tally.first_start_for(need)
      if start is some(at) {
        firsts.push(Placement { index: turn.index, start: at })
      } else {
        edit unseen = if need.is_critical() { critical } else { others }
        unseen.push(precedence.standing(need, turn.shown_at))
      }

      start is not none
    })
  }

  loss = Loss { critical: Unseen(critical), others: Unseen(others), showings }
  Attempt { draft, loss, firsts }
}
