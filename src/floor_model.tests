// Runs generated mornings on the real server. It keeps what the displays were sent, works out from
// the spec's words what the reports should say after each step, and calls none of the server's own
// code.
import json
import time
import server/scenarios { TestClient }
import ./scenes {
  add_crew, add_screen, admin, post_notice, post_stays, put_worker, swipe, with_server,
}

table Crew | language: Str {
  day      | "en"
  lab      | "en"
  night    | "th"
}

type Screen = gown | cafe
type Worker = ann | bo | cy
type Importance = routine | important | critical
type Seconds = Int where 1 <= it <= 40
type Offset = Int where -20 <= it <= 60
type Minutes = Int where 6 <= it <= 40
type Pick = Int where 0 <= it < 3

// A notice's start is counted from now, and its end from its start. Without an end, it outlasts the
// morning.
data Posting {
  audience: (Crew, Crew),
  importance: Importance = :routine,
  english: Seconds,
  thai: Seconds? = none,
  starts_in: Offset = 0,
  lasts: Seconds? = none,
}

type Action =
  | stay(Crew, Screen, Offset, Seconds)
  | long_stay(Crew, Screen, Offset, Minutes)
  | remove_stay(Pick)
  | notice(Posting)
  | translate(Pick, thai: Seconds)
  | correct(Pick, language_of: Crew, Seconds)
  | withdraw(Pick)
  | join(Worker, Crew)
  | leave(Worker)
  | swipe(Worker, Pick)
  | power_loss

type Actions = List<Action> where it.size <= 14

data Stay { id: Text, crew: Crew, screen: Screen, start: Int, end: Int }
data Showing { screen: Screen, notice: Text, language: Text, start: Int, end: Int }

data Wording { text: Text, seconds: Int, since: Int }

data Notice {
  id: Text,
  audience: List<Crew>,
  required: Int,
  versions: Map<Text, List<Wording>>,  // by language, with the latest last
  start: Int,
  end: Int,
  withdrawn: Int? = none,
}

fn Notice.is_open(self, now: Int) -> Bool { @withdrawn is none and now < @end }

// The last wording from before that second.
fn Notice.wording_before(self, second: Int, language: Str) -> Wording? {
  @versions.get(language)?.last_where(it => it.since < second)
}

// Who is in which crew, and who has acknowledged what, from a time on.
data Roster { since: Int, crews: Map<Worker, Crew> = Map(), swipes: Set<(Worker, Text)> = Set() }

type Floor {
  now: Int = 1_803_891_660,  // 09:01 on the scene's day
  stays: List<Stay> = [],
  notices: List<Notice> = [],
  played: List<Showing> = [],
  first_sent: Map<Showing, Wording> = Map(),  // the wording in force when each was first fetched
  rosters: List<Roster> = [Roster { since: 0 }],
}

fn clock(second: Int) -> Text { time.format(Moment.from_seconds(second))[11..19] }

fn Floor.roster_before(self, second: Int) -> Roster {
  @rosters.last_where(roster => roster.since < second) else panic("the first is from time 0")
}

fn Roster.members(self, crew: Crew) -> List<Worker> {
  Worker.all.filter(worker => @crews.get(worker) == crew)
}

fn Roster.has_acknowledged(self, crew: Crew, notice: Str) -> Bool {
  members = @members(crew)
  not members.is_empty() and members.all(worker => @swipes.has((worker, notice)))
}

fn Roster.swipe_status(self, worker: Worker, notice: Notice, now: Int) -> Int {
  crew = @crews.get(worker) else return 400
  if @swipes.has((worker, notice.id)) { return 200 }
  is_taken = notice.audience.has(crew) and notice.start <= now and notice.withdrawn is none
  if is_taken { 201 } else { 409 }
}

fn Floor.act(edit self, action: Action, display: TestClient) {
  var roster = Roster { ..@roster_before(@now), since: @now }
  match action {
    :stay(crew, screen, offset, length) => @record(crew, screen, @now + offset, 3 * length)
    :long_stay(crew, screen, offset, minutes) => @record(crew, screen, @now + offset, 60 * minutes)
    :remove_stay(pick) => if pick < @stays.size {
      expect admin().delete("/stays/{@stays.remove(pick).id}").status() == 204
    }
    :notice(posting) => @post(posting)
    :translate(pick, thai) => if pick < @notices.size { @translate(pick, thai) }
    :correct(pick, crew, seconds) => if pick < @notices.size {
      @correct(pick, crew.language, seconds)
    }
    :withdraw(pick) => if edit @notices.get(pick) is some(notice) {
      status = admin().post("/notices/{notice.id}/withdrawal", "").status()
      expect status == if notice.is_open(@now) { 200 } else { 409 }
      if status == 200 { notice.withdrawn = @now }
    }
    :join(worker, crew) => {
      status = put_worker(worker.name, crew.name).status()
      expect status == if roster.crews.has(worker) { 200 } else { 201 }
      roster.crews[worker] = crew
    }
    :leave(worker) => {
      status = admin().delete("/workers/{worker.name}").status()
      expect status == if roster.crews.swap_remove(worker) is none { 404 } else { 204 }
    }
    :swipe(worker, pick) => if @notices.get(pick) is some(notice) {
      status = swipe(display, notice.id, worker.name).status()
      expect status == roster.swipe_status(worker, notice, @now)
      if status == 201 { roster.swipes.add((worker, notice.id)) }
    }
    :power_loss => {
      scenarios.power_loss()
      scenarios.start([])
    }
  }

  @rosters.push(roster)
}

fn Floor.record(edit self, crew: Crew, screen: Screen, start: Int, seconds: Int) {
  end = start + seconds
  reply = post_stays([scenes.stay_json(crew.name, screen.name, clock(start), clock(end))])
  if @stays.any(
    it => it.crew == crew and it.screen == screen and it.start < end and start < it.end
  ) {
    expect reply.status() == 409
  } else {
    @stays.push(Stay { id: reply.text_at("stays.0.id"), crew, screen, start, end })
  }
}

fn Floor.post(edit self, posting: Posting) {
  start = max(@now + posting.starts_in, @now)
  end = start + 3 * (posting.lasts else 1_000)
  audience: List<Crew> = [posting.audience.0, posting.audience.1]
  id = post_notice(
    "Notice",
    audience.map(crew => crew.name),
    posting.importance.name,
    posting.english,
    start: clock(@now + posting.starts_in),
    end: clock(end),
  )

  var versions = Map<Text, List<Wording>>()
  versions["en"] = [Wording { text: "Notice!", seconds: posting.english, since: @now }]
  required = Int(posting.importance) + 1
  @notices.push(Notice { id, audience, required, versions, start, end })
  if posting.thai is some(seconds) { @translate(@notices.size - 1, seconds) }
}

fn Floor.translate(edit self, index: Int, seconds: Int) {
  edit notice = @notices[index]
  version = json.object().put("language", "th").put("text", "x").put("reading_seconds", seconds)
  status = admin().post("/notices/{notice.id}/versions", version.finish()).status()
  expect status == if notice.is_open(@now) and not notice.versions.has("th") { 201 } else { 409 }
  if status == 201 {
    notice.versions["th"] = [Wording { text: "x", seconds, since: @now }]
  }
}

fn Floor.correct(edit self, index: Int, language: Str, seconds: Int) {
  edit notice = @notices[index]
  (text, is_open) = ("Corrected at {clock(@now)}", notice.is_open(@now))
  before = lasting_reports(notice.id)
  status = scenes.correct(notice.id, language, text, seconds).status()
  expect lasting_reports(notice.id) == before
  expect status == if not notice.versions.has(language) { 404 } else if is_open { 200 } else { 409 }
  if status == 200 {
    notice.versions[language].push(Wording { text, seconds, since: @now })
  }
}

// What no correction may change (rules 13 and 14).
fn lasting_reports(notice: Str) -> List<Text> {
  report = admin().get("/unplaced")
  over = List
    .filled_by(report.int_at("items.size"), at => report.json_at("items.{at}"))
    .filter(stay => stay.contains(`"is_over":true`))
  over + ["reach", "acknowledgements"].map(part => admin().get("/notices/{notice}/{part}").body)
}

fn Floor.pass(edit self, seconds: Int) {
  @now += seconds
  scenes.wait_until(clock(@now))
}

fn second_at(node: json.Node, field: Str) -> Int {
  time.Timestamp.parse(node.at(field).text()).to_parts().0
}

fn read_showing(screen: Screen, node: json.Node) -> Showing {
  (notice, language) = (node.at("notice").text(), node.at("language").text())
  Showing { screen, notice, language, start: second_at(node, "start"), end: second_at(node, "end") }
}

fn Floor.fetch(edit self, displays: [TestClient]) {
  for screen in Screen.all {
    reply = json.parse(displays[Int(screen)].post("/display/rotation", "").body)
    for node in reply.at("showings").items() {
      showing = read_showing(screen, node)
      if not @played.has(showing) {
        @first_sent[showing] = @latest_wording(showing)
        @played.push(showing)
      }

      expect node.at("text").text() == @first_sent[showing].text
    }
  }
}

// The showings that the previews promise, beyond those that the displays were sent.
fn Floor.forecast(self) -> List<Showing> {
  var planned = List<Showing>(), fixed = List<Showing>()
  for screen in Screen.all {
    reply = json.parse(admin().get("/screens/{screen.name}/rotation").body)
    for node in reply.at("showings").items() {
      edit list = if node.at("is_handed_out").bool() { fixed } else { planned }
      list.push(read_showing(screen, node))
    }
  }

  to_come = @played.filter(it => it.start >= @now)
  expect fixed == to_come.sorted_by(it => (Int(it.screen), it.start))
  planned
}

fn Showing.counts_for(self, stay: Stay, notice: Notice) -> Bool {
  @screen == stay.screen
    and @notice == notice.id
    and @language == stay.crew.language
    and stay.start <= @start
    and @end <= stay.end
}

// The part of the stay in which the notice is on, as its start and its end.
fn Notice.window(self, stay: Stay) -> (Int, Int)? {
  (start, end) = (max(stay.start, @start), min(stay.end, @end))
  if start < end { (start, end) } else { none }
}

fn Floor.is_required(self, stay: Stay, notice: Notice) -> Bool {
  (_, end) = notice.window(stay) else return false
  notice.audience.has(stay.crew)
    and not (notice.withdrawn is some(at) and at < end)
    and not @roster_before(end).has_acknowledged(stay.crew, notice.id)
}

fn Floor.notice_in(self, showing: Showing) -> Notice {
  @notices.first_where(it => it.id == showing.notice) else panic("nobody posted that")
}

fn Floor.latest_wording(self, showing: Showing) -> Wording {
  @notice_in(showing).wording_before(@now + 1, showing.language) else panic("nobody wrote that")
}

fn Floor.check_showings(self, planned: [Showing]) {
  rotation = @played + planned
  for index, one in rotation {
    notice = @notice_in(one)
    wording = if index < @played.size { @first_sent[one] } else { @latest_wording(one) }
    expect wording.seconds == one.end - one.start
    expect notice.start <= one.start and one.end <= notice.end
    for other in rotation[..index] {
      expect other.screen != one.screen or other.end <= one.start or one.end <= other.start
    }
  }

  // No screen time is planned for a notice that nobody there needs.
  for one in planned {
    notice = @notice_in(one)
    expect @stays.any(stay => one.counts_for(stay, notice) and @is_required(stay, notice))
  }
}

// Whether the screen has a gap of this many seconds, in what's still open of the window.
fn Floor.has_room(
  self,
  screen: Screen,
  window: (Int, Int),
  seconds: Int,
  planned: [Showing],
) -> Bool {
  var free_from = max(window.0, @now + 3)
  for one in (@played + planned).filter(it => it.screen == screen).sorted_by(it => it.start) {
    if free_from + seconds <= min(one.start, window.1) { return true }
    free_from = max(free_from, one.end)
  }

  free_from + seconds <= window.1
}

// Whether the notice is new to the stay's crew, counting what's planned for earlier stays there.
fn Floor.is_new(self, stay: Stay, notice: Notice, planned: [Showing]) -> Bool {
  not @stays.filter(it => it.crew == stay.crew).any(other => {
    is_earlier = other.screen == stay.screen and other.start < stay.start
    @played.any(it => it.counts_for(other, notice))
      or (is_earlier and planned.any(it => it.counts_for(other, notice)))
  })
}

// A stay goes without a new or critical notice only if others like it take the time. That's
// promised to a crew that's alone, and also holds where no crew has a second stay.
fn Floor.check_first_chances(self, planned: [Showing]) {
  var firsts = List<Showing>(), unseen = List<(Stay, Notice)>()
  for stay in @stays {
    for notice in @notices.filter(it => @is_required(stay, it)) {
      if @played.any(it => it.counts_for(stay, notice)) { continue }
      if notice.required < 3 and not @is_new(stay, notice, planned) { continue }
      match planned.first_where(it => it.counts_for(stay, notice)) {
        some(first) => firsts.push(first)
        none => unseen.push((stay, notice))
      }
    }
  }

  for (stay, notice) in unseen {
    there = @stays.filter(it => it.screen == stay.screen)
    is_alone = there.all(it => it == stay or it.end <= stay.start or stay.end <= it.start)
    if not is_alone and Set.of(there.map(it => it.crew)).size < there.size { continue }
    wording = notice.wording_before(@now + 1, stay.crew.language) else continue
    window = notice.window(stay) else panic("the notice is required")
    expect not @has_room(stay.screen, window, wording.seconds, firsts)
  }
}

// A due time with no showing within five minutes gets one in the first idle time that fits it.
fn Floor.check_due_times(self, planned: [Showing]) {
  for stay in @stays {
    for notice in @notices.filter(it => @is_required(stay, it)) {
      (start, end) = notice.window(stay) else panic("the notice is required")
      wording = notice.wording_before(end, stay.crew.language) else continue
      starts = (@played + planned).filter(it => it.counts_for(stay, notice)).map(it => it.start)
      for share in 0..notice.required {
        due = start + (end - start) * share / notice.required
        if starts.any(it => due - 300 <= it <= due + 300) { continue }
        next = starts.filter(it => it > due).min() else end
        expect not @has_room(stay.screen, (due, min(next, end)), wording.seconds, planned)
      }
    }
  }
}

fn Floor.reason(self, stay: Stay, notice: Notice, planned: [Showing]) -> Str {
  (start, end) = notice.window(stay) else panic("the notice is required")
  wording = notice.wording_before(end, stay.crew.language) else return "no_translation"

  expect not @has_room(stay.screen, (start, end), wording.seconds, planned)
  if end - start < notice.required * wording.seconds { "too_little_time" } else { "no_screen_time" }
}

data Unplaced { stay: Text, notice: Text, is_over: Bool, required: Int, missing: Int, reason: Text }
Unplaced is Ordered

fn Floor.check_unplaced(self, planned: [Showing]) {
  var expected = List<Unplaced>(), reported = List<Unplaced>()
  for stay in @stays {
    for notice in @notices.filter(it => @is_required(stay, it)) {
      shown = (@played + planned).count(it => it.counts_for(stay, notice))
      if shown >= notice.required { continue }
      expected.push(Unplaced {
        stay: stay.id,
        notice: notice.id,
        is_over: stay.end <= @now,
        required: notice.required,
        missing: notice.required - shown,
        reason: @reason(stay, notice, planned),
      })
    }
  }

  report = json.parse(admin().get("/unplaced").body)
  for stay in report.at("items").items() {
    for entry in stay.at("unplaced").items() {
      reported.push(Unplaced {
        stay: stay.at("stay").text(),
        notice: entry.at("notice").text(),
        is_over: stay.at("is_over").bool(),
        required: entry.at("required").int(),
        missing: entry.at("missing").int(),
        reason: entry.at("reason").text(),
      })
    }
  }

  expect reported.sorted() == expected.sorted()
}

// Once a notice has ended or been withdrawn, it goes by the workers that the crew had then.
fn Floor.is_acknowledged(self, notice: Notice, crew: Crew) -> Bool {
  crews = @roster_before(notice.withdrawn else notice.end).crews
  Roster { ..@roster_before(@now + 1), crews }.has_acknowledged(crew, notice.id)
}

fn Floor.status(self, notice: Notice, crew: Crew) -> Str {
  if @is_acknowledged(notice, crew) { return "acknowledged" }
  stays = @stays.filter(stay => stay.crew == crew)
  if @played.any(it => it.end <= @now and stays.any(stay => it.counts_for(stay, notice))) {
    return "had_chance"
  }

  if not notice.versions.has(crew.language) { return "no_translation" }
  windows = stays.filter_map(stay => notice.window(stay))
  if notice.withdrawn is none and windows.any(((_, end)) => end > @now) { return "stay_to_come" }
  closed = notice.withdrawn else notice.end
  if windows.any(((start, _)) => start < closed) { "not_shown" } else { "no_stay" }
}

fn Floor.check_reach(self, notice: Notice) {
  roster = @roster_before(@now + 1)
  expected = Set.of(notice.audience).keys().map(crew => {
    members = roster.members(crew)
    acknowledged = members.count(worker => roster.swipes.has((worker, notice.id)))
    json.object()
      .put("crew", crew.name)
      .put("status", @status(notice, crew))
      .put("workers", members.size)
      .put("acknowledged", acknowledged)
      .finish()
  })

  expect admin().get("/notices/{notice.id}/reach").json_at("crews") == "[{expected.join(",")}]"
}

fn Floor.check_missed(self) {
  var expected = Set<(Text, Text, Text)>(), reported = Set<(Text, Text, Text)>()
  for notice in @notices.filter(it => it.withdrawn is none and it.start <= @now) {
    for crew in notice.audience {
      status = @status(notice, crew)
      if status is not "acknowledged" | "had_chance" {
        expected.add((notice.id, crew.name, status))
      }
    }
  }

  report = json.parse(admin().get("/missed").body)
  for notice in report.at("items").items() {
    for entry in notice.at("crews").items() {
      reported.add((notice.at("notice").text(), entry.at("crew").text(), entry.at("status").text()))
    }
  }

  expect reported == expected
}

fn Floor.check(self) {
  planned = @forecast()
  @check_showings(planned)
  @check_first_chances(planned)
  @check_due_times(planned)
  @check_unplaced(planned)
  @check_missed()
  for notice in @notices { @check_reach(notice) }
}

// Every morning begins with these, so that a few generated actions are enough to crowd a screen.
const opening: List<Action> = [
  :join(:ann, :day),
  :notice(Posting { audience: (:day, :night), importance: :important, english: 10, thai: 15 }),
  :stay(:day, :gown, 60, 40),
]

// The actions are ten seconds apart.
fn run_morning(actions: [Action]) {
  with_server(() => {
    displays = Screen.all.map(screen => add_screen(screen.name))
    for crew in Crew.all { add_crew(crew.name, crew.language) }

    var floor = Floor {}
    for action in opening + actions {
      floor.pass(10)
      floor.fetch(displays)
      floor.act(action, displays[0])
      floor.check()
    }

    for _ in 0..5 {  // until every short stay is over
      floor.pass(40)
      floor.fetch(displays)
      floor.check()
    }
  })
}

test "the reports agree with what the displays were sent" (actions: Actions) with scenarios {
  set_time_limit(120s)
  run_morning(actions)
}

// The opening's stay runs from 50 to 170 seconds after the first action that follows it.
test "a notice may start or end on either side of a stay's ends" with scenarios {
  (starts_in, lasts) = each((20, 10), (21, 10), (49, 40), (50, 40), (51, 40), (60, 3), (60, 4))
  run_morning([:notice(Posting { audience: (:day, :day), english: 10, starts_in, lasts })])
}

test "a translation may come just before or just after a stay's end" with scenarios {
  run_morning([
    :notice(Posting { audience: (:day, :night), english: 10 }),
    :stay(:night, :cafe, each(-20, -19, -13, -12), 10),
    :translate(1, thai: 5),
  ])
}

test "a correction may come just before or just after a stay's end" with scenarios {
  run_morning([
    :stay(:night, :cafe, each(-20, -19), 10),
    :correct(0, :night, 16),
    :correct(0, :night, 1),
  ])
}

test "a notice may be corrected twice while a display is being given its showings" with scenarios {
  (first, second) = each((40, 5), (5, 40), (10, 10))
  run_morning([
    :stay(:lab, :cafe, 0, 40),
    :notice(Posting { audience: (:lab, :lab), importance: :critical, english: 10 }),
    :correct(1, :lab, first),
    :power_loss,
    :correct(1, :lab, second),
  ])
}

test "crews that share a screen are each sent the text in their own language" with scenarios {
  run_morning([:stay(:night, :gown, 30, 40)])
}

test "the last worker who hasn't acknowledged may leave, and a stay may be removed" with scenarios {
  run_morning([
    :join(:bo, :day),
    :swipe(:ann, 0),
    :stay(:day, :cafe, -20, 5),
    :leave(:bo),
    each(Action.leave(:ann), :join(:bo, :day), :remove_stay(0), :remove_stay(1)),
  ])
}

test "newcomers, and their late swipes, don't bring back a notice that has ended" with scenarios {
  run_morning([
    :notice(Posting { audience: (:day, :day), english: 10, lasts: 5 }),
    :swipe(:ann, 1),
    :join(:bo, :day),
    :join(:cy, :day),
    :swipe(:bo, 1),
  ])
}

test "a late swipe can complete a crew's acknowledgement of a notice that has ended"
    with scenarios {
  run_morning([:notice(Posting { audience: (:day, :day), english: 10, lasts: 1 }), :swipe(:ann, 1)])
}

test "a crew has a stay to come while its first lasts, though a later one is over" with scenarios {
  run_morning([
    :notice(Posting { audience: (:lab, :lab), english: 40 }),
    :stay(:lab, :gown, -20, 40),
    :stay(:lab, :cafe, -10, 2),
  ])
}

test "a notice can't be translated, corrected or withdrawn in the second that it ends"
    with scenarios {
  run_morning([
    :notice(Posting { audience: (:day, :night), english: 10, lasts: 10 }),
    :join(:bo, :night),
    :stay(:night, :cafe, -20, 20),
    each(Action.translate(1, thai: 5), :correct(1, :day, 5), :withdraw(1)),
  ])
}

test "two short stays are enough for a crew to see both of its notices" with scenarios {
  run_morning([
    :notice(Posting { audience: (:lab, :lab), importance: :important, english: 10 }),
    :notice(Posting { audience: (:lab, :lab), english: 10 }),
    :stay(:lab, :cafe, 20, 5),
    :stay(:lab, :cafe, 40, 4),
  ])
}

test "a long stay keeps its due times through a correction, a swipe and a newcomer" with scenarios {
  run_morning([
    :long_stay(:lab, :gown, 0, 40),
    :notice(Posting { audience: (:day, :lab), importance: :critical, english: 10 }),
    :correct(1, :lab, 15),
    :join(:bo, :lab),
    :swipe(:bo, 1),
    :power_loss,
    :join(:cy, :lab),
  ])
}
