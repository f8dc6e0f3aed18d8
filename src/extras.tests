import random
import ./crowds { due_times, opening, times_for }
import ./planner
import ./samples { owed, timeline }
import ./spans { Span }

// The extra showings for these needs, on a screen that has no others and is idle from `from` on.
fn extras_for(wanted: [needs.Shortfall], from: Second = 0) -> Text {
  timeline(added_to([], wanted.map(short => short.need), [], FreeTime(from)))
}

test "after a late start, the more important goes first, and just once" {
  wanted = [owed("menu", (0, 9_000), 20), owed("fire", (600, 9_000), 20, :critical)]
  expect extras_for(wanted, from: 8_000) == "fire@8000 menu@8020"
}

test "a more important notice goes ahead of those that are waiting, from when it's due" {
  wanted = [
    owed("menu", (0, 900), 60),
    owed("bus", (0, 900), 60),
    owed("masks", (30, 500), 20, :important),
  ]
  expect extras_for(wanted) == "menu@0 masks@60 bus@80"
}

test "idle time that's too short for a more important notice goes to another" {
  open = FreeTime(0, [Span { start: 30, end: 100 }])
  all = [owed("masks", (0, 400), 40, :important), owed("menu", (0, 400), 30)].map(it => it.need)
  expect timeline(added_to([], all, [], open)) == "menu@0 masks@100"
}

data Planned { all: List<Need>, required: List<Showing>, extra: List<Showing> }

fn drawn_plan(edit rng: random.Rng) -> Planned {
  all = crowds.needs_of(crowds.draw_shifts(edit rng))
  open = FreeTime(opening + 900 * rng.below(2))
  required = planner.plan(crowds.all_owed(all), open)
  extra = added_to(required, all, [], open).filter(showing => not required.has(showing))
  Planned { all, required, extra }
}

// Whether, but for this showing, the need would have a due time that has come and is still unmet.
fn Planned.is_due_at(self, showing: Showing, need: Need) -> Bool {
  now = showing.span.start
  others = times_for(need, (@required + @extra).filter(it => it != showing))
  due_times(need).any(due => {
    due <= now and not others.any(it => (it.start - due).abs() <= 300 or due <= it.start < now)
  })
}

fn Planned.importance_of(self, showing: Showing) -> Int {
  @all.first_where(need => need.notice == showing.notice)?.required() else panic("nobody needs it")
}

test "no extra showing goes before a more important one that's due and would fit there" (
  seed: u64,
) {
  var rng = random.new(seed)
  for _ in 0..10 {
    plan = drawn_plan(edit rng)
    for showing in plan.extra {
      for need in plan.all.filter(it => it.required() > plan.importance_of(showing)) {
        if not plan.is_due_at(showing, need) { continue }
        room = crowds.place_for(need, plan.required.map(it => it.span), showing.span.start)
        expect room?.start != showing.span.start
      }
    }
  }
}

test "a crew shares the extra showing of one that comes within five minutes" {
  (arrives, expected) = each((300, "menu@300"), (301, "menu@0 menu@301"))
  expect extras_for([owed("menu", (0, 900), 20), owed("menu", (arrives, 900), 20)]) == expected
}

test "the time that's saved by sharing goes to the next that's due" {
  wanted = [owed("menu", (0, 900), 20), owed("bus", (0, 900), 20), owed("menu", (90, 900), 20)]
  expect extras_for(wanted) == "bus@0 menu@90"
}

test "a crew doesn't wait to share a showing that comes too late" {
  wanted = [owed("menu", (0, 900), 20), owed("bus", (290, 900), 20), owed("menu", (300, 900), 20)]
  expect extras_for(wanted) == "menu@0 bus@290 menu@310"
}

type Minute = Int where 0 <= it <= 5

test "crews that all come within five minutes share one extra showing" (minutes: List<Minute>) {
  last = minutes.max() else return
  expect extras_for(minutes.map(minute => owed("menu", (60 * minute, 900), 20)))
    == "menu@{60 * last}"
}
