// Works out what stays are short of, for one report. It reads the notices once. A plan is large,
// so it keeps only the latest, and should be asked about one screen's stays at a time.
import ./forecast
import ./guarantees { are_playable, is_needed }
import ./needs { Need, Shortfall, Showing, times_shown }
import ./notices { are_stored, is_listed, is_on_after }
import ./requirements { is_required }
import ./slots { times_handed_out }
import ./spans { Second }
import ./state { Notice, State, Stay }

data Plan { screen: Text, showings: List<Showing> }

pub type Survey {
  pub readonly state: read State,
  pub readonly since: Second,  // It covers the stays that start from this time on.
  pub readonly now: Second,
  on: List<(Text, Notice)>,
  plan: Plan?,
}
  claim are_stored(@state, @on)
  claim every id: Text { is_listed(@on, id) == is_on_after(@state, id, @since) }
  claim if @plan is some(plan) {
    are_playable(plan.showings, @state, plan.screen, @now)
      and every showing in plan.showings { is_needed(showing, @state, plan.screen, @now) }
  }

pub fn Survey.new(state: State, since: Second, now: Second) -> Survey {
  claim identical(result.state, state) and result.since == since and result.now == now

  Survey { state, since, now, on: notices.on_after(state, since), plan: none }
}

// How many showings in the rotation count for the need: those that were handed out, and those that
// are planned for a stay that isn't over.
pub spec fn Survey.times_placed(self, stay: Stay, need: Need) -> Int {
  handed_out = times_handed_out(@state, stay.screen, need)
  if @now < stay.span.end and @plan is some(plan) and plan.screen == stay.screen {
    return handed_out + times_shown(plan.showings, need)
  }

  handed_out
}

pub fn Survey.shortfalls_in(edit self, stay: Stay) -> List<Shortfall> {
  require @since <= stay.span.start
  claim identical(@state, old @state) and @since == old @since and @now == old @now

  // Rule 4: every required showing is either in the rotation or reported.
  claim every need: Need {
    if is_required(@state, stay, need, @now) {
      @times_placed(stay, need) >= need.required() or any short in result { short.need == need }
    }
  }

  // Each report is of a real need, and has the exact number that's missing.
  claim every short in result {
    is_required(@state, stay, short.need, @now)
      and short.missing == short.need.required() - @times_placed(stay, short.need)
  }

  var showings = slots.handed_out(@state, stay.screen, stay.span)
  if @now < stay.span.end {
    if @plan?.screen != stay.screen {
      planned = forecast.for_screen(@state, stay.screen, @now, :report)
      @plan = Plan { screen: stay.screen, showings: take planned.showings }
    }

    plan = @plan else panic("the screen has been planned")
    showings.append(plan.showings.filter(showing => showing.span.overlaps(stay.span)))
  }

  needs.shortfalls(requirements.needs_in(@state, stay, @on, @now), showings)
}
