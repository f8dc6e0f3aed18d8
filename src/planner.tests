import random
import ./crowds { place_for, times_for }
import ./needs { Need }
import ./samples { empty_screen, owed, timeline }
import ./spans { Span }
import ./state { Importance }

fn planned(wanted: [Shortfall]) -> Text { timeline(plan(wanted, empty_screen)) }

test "with nothing owed, nothing is shown" { expect planned([]) == "" }

test "a long stay makes way for a short one" {
  wanted = [owed("spill", (0, 900), 60, :important), owed("menu", (0, 60), 60)]
  expect planned(wanted) == "menu@0 spill@60 spill@450"
}

test "repeats are packed only in the spell where spreading would lose one" {
  wanted = [
    owed("spill", (200, 500), 20, :important),
    owed("spill", (0, 100), 20, :important),
    owed("menu", (0, 110), 60, language: "th"),
  ]
  expect planned(wanted) == "spill@0 spill@20 menu@40 spill@200 spill@350"
}

test "when only one notice fits, it's the one that matters more" {
  expect planned([owed("menu", (0, 60), 60), owed("spill", (0, 90), 60, :important)]) == "spill@0"
}

test "every notice is shown once before any is repeated" {
  expect planned([owed("spill", (0, 60), 20, :critical), owed("menu", (0, 60), 20)])
    == "spill@0 menu@20 spill@40"
}

type Seconds = Int where 1 <= it <= 60
data Wanted { seconds: Seconds, importance: Importance }

test "a crew that's alone gets everything if the reading times add up to its stay" (
  all: List<Wanted>,
  spare: u8,
) {
  total = all.sum(wanted => wanted.seconds * wanted.importance.showings_per_stay)
  wanted = List.filled_by(
    all.size,
    at => owed("{at}", (0, total + spare), all[at].seconds, all[at].importance),
  )
  expect plan(wanted, empty_screen).size
    == all.sum(each_one => each_one.importance.showings_per_stay)
}

test "a critical notice wins the only room over an important one that's due sooner" {
  rivals = [owed("masks", (0, 25), 20, :important), owed("fire", (0, 30), 20, :critical)]
  expect planned(rivals) == "fire@0"
}

test "a repeat doesn't take the only room of a crew that would see nothing" {
  wanted = [
    owed("menu", (0, 20), 20),
    owed("fire", (0, 60), 20, :critical),
    owed("masks", (0, 70), 20),
  ]
  expect planned(wanted) == "menu@0 fire@20 masks@40"
}

type Period = Int where 0 <= it <= 4

// A stay in whole periods of 20 seconds, which is how long its notice takes to read.
data Visit { first: Period, more: Period, importance: Importance }

// Whether each of the visits can have a period to itself, found by trying every way.
fn all_fit(visits: [Visit], taken: [Int] = []) -> Bool {
  [visit, ..] = visits else return true
  for period in visit.first..=visit.first + visit.more {
    if not taken.has(period) and all_fit(visits[1..], taken + [period]) { return true }
  }

  false
}

test "every crew sees its notice whenever there's room to show each once" (drawn: List<Visit>) {
  var visits = List<Visit>(), wanted = List<Shortfall>()
  for visit in drawn.first_items(8) {
    if not all_fit(visits + [visit]) { continue }
    stay = (20 * visit.first, 20 * (visit.first + visit.more + 1))
    wanted.push(owed("{visits.size}", stay, 20, visit.importance))
    visits.push(visit)
  }

  expect Set.of(plan(wanted, empty_screen).map(showing => showing.notice)).size == wanted.size
}

type Slack = Int where 0 <= it <= 4

// Rivals have stays of about 30 seconds, and any two of their notices take more than 34 to read.
data Rival { arrives: Slack, lingers: Slack, reads_slowly: Slack }

test "crews whose notices matter equally all get a turn" (
  drawn: List<Rival>,
  importance: Importance,
) {
  rivals = drawn.first_items(5)
  var wanted = List<Shortfall>()
  for spell in 1..=rivals.size {
    for crew, rival in rivals {
      stay = (100 * spell + rival.arrives, 100 * spell + 30 + rival.lingers)
      short = owed("{crew}", stay, 20 + rival.reads_slowly, importance)
      wanted.push(Shortfall { ..short, need: needs.Need { ..short.need, crew: "{crew}" } })
    }
  }

  expect Set.of(plan(wanted, empty_screen).map(showing => showing.notice)).size == rivals.size
}

type Tens = Int where 1 <= it <= 9
type Crew = day | lab

// Its times are in tens of seconds. Without a start or an end, it's on all along.
data Posted {
  reading: Seconds,
  importance: Importance,
  start: Tens?,
  lasts: Tens?,
  audience: (Crew, Crew),
  had_by: (Crew?, Crew?),
}

// A stay that begins `gap` tens of seconds after the crew's last.
data Call { crew: Crew, gap: Slack, tens: Tens }

data Floor { owed: List<Shortfall> = [], had: LastShown = Map() }

fn floor_of(notices: [Posted], calls: [Call]) -> Floor {
  var floor = Floor {}, left_at = [100, 100]
  for Call { crew, gap, tens } in calls {
    arrives = left_at[Int(crew)] + 10 * gap
    left_at[Int(crew)] = arrives + 10 * tens
    for id, posted in notices {
      start = 100 + 10 * (posted.start else 0)
      runs = Span { start, end: start + 10 * (posted.lasts else 1_000) }
      short = owed("{id}", (arrives, left_at[Int(crew)]), posted.reading, posted.importance)
      window = short.need.stay.shared_with(runs) else continue
      if crew != posted.audience.0 and crew != posted.audience.1 { continue }
      floor.owed.push(Shortfall { ..short, need: Need { ..short.need, crew: crew.name, window } })
      if posted.had_by.0 == crew or posted.had_by.1 == crew { floor.had[("{id}", crew.name)] = 1 }
    }
  }

  floor
}

fn first_for(need: Need, showings: [Showing]) -> Span? {
  counting = showings.filter(it => it.notice == need.notice and need.stay.contains(it.span))
  counting.map(it => it.span).min_by(span => span.start)
}

// The needs whose notice is critical, or is still new to the crew when that stay begins.
fn Floor.pressing(self, showings: [Showing]) -> List<Need> {
  all = @owed.map(short => short.need)
  all.filter(need => {
    has_had = @had.has((need.notice, need.crew)) or all.any(other => {
      (other.notice, other.crew) == (need.notice, need.crew)
        and other.stay.start < need.stay.start
        and first_for(other, showings) is not none
    })

    need.importance is :critical or not has_had
  })
}

// That's promised to a crew that's alone, and also holds where no crew has a second stay.
test "time that could show a new or critical notice never goes to a repeat, or to one that was had" (
  notices: List<Posted>,
  calls: List<Call>,
) {
  floor = floor_of(notices.first_items(8), calls.first_items(5))
  showings = plan(floor.owed, empty_screen, floor.had)
  pressing = floor.pressing(showings)
  taken = pressing.filter_map(need => first_for(need, showings))
  has_one_stay_each = Crew.all.all(crew => calls.first_items(5).count(it => it.crew == crew) <= 1)
  for need in pressing {
    is_alone =
      floor.owed.all(it => it.need.crew == need.crew or not it.need.stay.overlaps(need.stay))
    if not is_alone and not has_one_stay_each { continue }
    expect first_for(need, showings) is not none or place_for(need, taken) is none
  }
}

// The need, of a notice that's on for just this part of the stay.
fn during(short: Shortfall, start: Int, end: Int) -> Shortfall {
  Shortfall { ..short, need: Need { ..short.need, window: Span { start, end } } }
}

fn has_had(short: Shortfall) -> LastShown {
  Map.of_pairs([((short.need.notice, short.need.crew), 1)])
}

test "a notice that was had gives up its time, even in the plan that shows most new ones" {
  had = during(owed("had", (0, 60), 20, :important), 0, 30)
  var wanted: List<Shortfall> = [had, owed("long", (0, 60), 50)]
  for notice in ["a", "b", "c"] { wanted.push(owed(notice, (0, 60), 20)) }
  expect timeline(plan(wanted, empty_screen, has_had(had))) == "c@0 a@20 b@40"
}

test "a critical notice moves aside for a new one, sooner than leave the time to one that was had" {
  had = owed("had", (0, 70), 20)
  wanted = [had, during(owed("fire", (0, 70), 30, :critical), 20, 70), owed("new", (0, 70), 40)]
  expect timeline(plan(wanted, empty_screen, has_had(had))) == "new@0 fire@40"
}

// Whether the needs can each have a showing from `from` on, found by trying every order.
fn fit_in_some_order(wanted: [Need], from: Int = 0) -> Bool {
  if wanted.is_empty() { return true }
  for at, need in wanted {
    span = place_for(need, [], from) else return false
    if fit_in_some_order(wanted[..at] + wanted[at + 1..], span.end) { return true }
  }

  false
}

// A notice may start or end during the stay, but not both: that makes the question NP-hard.
test "a crew that's alone only misses a new notice that no order of its showings would fit" (
  drawn: List<(Posted, Bool)>,
  tens: Tens,
) {
  notices = drawn.first_items(6).map(((posted, starts_late)) => {
    for_day = Posted { ..posted, audience: (:day, :day) }
    if starts_late { Posted { ..for_day, lasts: none } } else { Posted { ..for_day, start: none } }
  })

  floor = floor_of(notices, [Call { crew: :day, gap: 0, tens }])
  showings = plan(floor.owed, empty_screen, floor.had)
  pressing = floor.pressing(showings)
  shown = pressing.filter(need => first_for(need, showings) is not none)
  for need in pressing {
    expect shown.has(need) or not fit_in_some_order(shown + [need])
  }
}

// A need's rank, and then the start of the last stay in which its crew had the notice.
fn standing(need: Need, all: [Need], showings: [Showing]) -> (Int, Int) {
  had = all.last_where(other => {
    (other.notice, other.crew) == (need.notice, need.crew)
      and other.stay.start < need.stay.start
      and not times_for(other, showings).is_empty()
  })

  rank = if need.importance is :critical {
    0
  } else {
    (if had is none { 3 } else { 5 }) - need.required()
  }

  (rank, had?.stay.start else 0)
}

test "a stay only goes without a notice for those that rank higher or have waited as long" (
  seed: u64,
) {
  expect_fair_turns(seed)
}

test "a notice that's given its turn may leave a gap for another" {
  expect_fair_turns(253_402_300_799)
}

fn expect_fair_turns(seed: u64) {
  var rng = random.new(seed)
  for _ in 0..10 {
    all = crowds.needs_of(crowds.draw(edit rng, visits: 4))
    showings = plan(crowds.all_owed(all), empty_screen)
    standings = all.map(need => standing(need, all, showings))
    for at, need in all {
      if not times_for(need, showings).is_empty() { continue }
      var ahead = List<Span>()
      for other_at, other in all {
        if standings[other_at] <= standings[at] {
          ahead.extend(times_for(other, showings).first_items(1))
        }
      }

      expect place_for(need, ahead) is none
    }
  }
}

test "repeats are spread through what a crowd leaves of the stay" {
  wanted = [owed("fire", (0, 900), 20, :critical), owed("crowd", (300, 900), 600)]
  expect planned(wanted) == "fire@0 fire@130 fire@280 crowd@300"
}

// Whether the showing could be made later, so that it's no longer early for every need that has it.
fn is_needlessly_early(showing: Showing, all: [Need], showings: [Showing]) -> Bool {
  var due = List<Int>(), ends = List<Int>()
  for need in all.filter(it => (it.notice, it.language) == (showing.notice, showing.language)) {
    round = times_for(need, showings).first_items(need.required()).find(showing.span) else continue
    due.push(need.window.start + need.window.length() * round / need.required())
    ends.push(need.window.end)
  }

  (some(from), some(until)) = (due.min(), ends.min()) else return false
  if showing.span.start >= from or until <= from { return false }
  taken = showings.filter(it => it != showing).map(it => it.span)
  place_for(owed("", (from, until), showing.span.length()).need, taken) is not none
}

test "a repeat only comes before its share of the stay if there's no room from then on" (
  seed: u64,
) {
  expect_spread(seed)
}

test "a showing that fits once repeats are spread may let another be moved" { expect_spread(2_608) }

fn expect_spread(seed: u64) {
  var rng = random.new(seed)
  for _ in 0..10 {
    all = crowds.needs_of(crowds.draw(edit rng, visits: 2))
    showings = plan(crowds.all_owed(all), empty_screen)
    for showing in showings { expect not is_needlessly_early(showing, all, showings) }
  }
}
