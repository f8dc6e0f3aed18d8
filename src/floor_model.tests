// Runs generated mornings on the real server. It keeps what the displays were sent, works out from
// the spec's words what the reports should then say, and calls none of the server's own code.
import json
import time
import server/scenarios { TestClient }
import ./scenes {
  add_crew, add_screen, admin, post_notice, post_stays, put_worker, swipe, with_server,
}

table Crew | language: Str {
  day      | "en"
  lab      | "en"
  night    | "th"
}

type Screen = gown | cafe
type Worker = ann | bo | cy
type Importance = routine | important | critical
type Seconds = Int where 1 <= it <= 40
type Offset = Int where -20 <= it <= 60
type Pick = Int where 0 <= it < 3

// A notice's start is counted from now, and its end from its start. Without an end, it outlasts the
// morning.
data Posting {
  audience: (Crew, Crew),
  importance: Importance = :routine,
  english: Seconds,
  thai: Seconds? = none,
  starts_in: Offset = 0,
  lasts: Seconds? = none,
}

type Action =
  | stay(Crew, Screen, Offset, Seconds)
  | remove_stay(Pick)
  | notice(Posting)
  | translate(Pick, thai: Seconds)
  | withdraw(Pick)
  | join(Worker, Crew)
  | leave(Worker)
  | swipe(Worker, Pick)
  | power_loss

type Actions = List<Action> where it.size <= 14

data Stay { id: Text, crew: Crew, screen: Screen, start: Int, end: Int }
data Played { screen: Screen, notice: Text, language: Text, start: Int, end: Int }

data Version { seconds: Int, since: Int }

data Notice {
  id: Text,
  audience: List<Crew>,
  required: Int,
  versions: Map<Text, Version>,  // by language
  start: Int,
  end: Int,
  withdrawn: Int? = none,
}

fn Notice.is_open(self, now: Int) -> Bool { @withdrawn is none and now < @end }

// Who is in which crew, and who has acknowledged what, from a time on.
data Roster { since: Int, crews: Map<Worker, Crew> = Map(), swipes: Set<(Worker, Text)> = Set() }

type Floor {
  now: Int = 1_803_891_660,  // 09:01 on the scene's day
  stays: List<Stay> = [],
  notices: List<Notice> = [],
  played: List<Played> = [],
  rosters: List<Roster> = [Roster { since: 0 }],
}

fn clock(second: Int) -> Text { time.format(Moment.from_seconds(second))[11..19] }

fn Floor.roster_before(self, second: Int) -> Roster {
  @rosters.last_where(roster => roster.since < second) else panic("the first is from time 0")
}

fn Roster.has_acknowledged(self, crew: Crew, notice: Str) -> Bool {
  members = Worker.all.filter(worker => @crews.get(worker) == crew)
  not members.is_empty() and members.all(worker => @swipes.has((worker, notice)))
}

fn Roster.swipe_status(self, worker: Worker, notice: Notice, now: Int) -> Int {
  crew = @crews.get(worker) else return 400
  if @swipes.has((worker, notice.id)) { return 200 }
  is_taken = notice.audience.has(crew) and notice.start <= now and notice.withdrawn is none
  if is_taken { 201 } else { 409 }
}

fn Floor.act(edit self, action: Action, display: TestClient) {
  var roster = Roster { ..@roster_before(@now), since: @now }
  match action {
    :stay(crew, screen, offset, length) => {
      (start, end) = (@now + offset, @now + offset + 3 * length)
      reply = post_stays([scenes.stay_json(crew.name, screen.name, clock(start), clock(end))])
      if @stays.any(
        it => it.crew == crew and it.screen == screen and it.start < end and start < it.end
      ) {
        expect reply.status() == 409
      } else {
        @stays.push(Stay { id: reply.text_at("stays.0.id"), crew, screen, start, end })
      }
    }
    :remove_stay(pick) => if pick < @stays.size {
      expect admin().delete("/stays/{@stays.remove(pick).id}").status() == 204
    }
    :notice(posting) => @post(posting)
    :translate(pick, thai) => if pick < @notices.size { @translate(pick, thai) }
    :withdraw(pick) => if edit @notices.get(pick) is some(notice) {
      status = admin().post("/notices/{notice.id}/withdrawal", "").status()
      expect status == if notice.is_open(@now) { 200 } else { 409 }
      if status == 200 { notice.withdrawn = @now }
    }
    :join(worker, crew) => {
      status = put_worker(worker.name, crew.name).status()
      expect status == if roster.crews.has(worker) { 200 } else { 201 }
      roster.crews[worker] = crew
    }
    :leave(worker) => {
      status = admin().delete("/workers/{worker.name}").status()
      expect status == if roster.crews.swap_remove(worker) is none { 404 } else { 204 }
    }
    :swipe(worker, pick) => if @notices.get(pick) is some(notice) {
      status = swipe(display, notice.id, worker.name).status()
      expect status == roster.swipe_status(worker, notice, @now)
      if status == 201 { roster.swipes.add((worker, notice.id)) }
    }
    :power_loss => {
      scenarios.power_loss()
      scenarios.start([])
    }
  }

  @rosters.push(roster)
}

fn Floor.post(edit self, posting: Posting) {
  start = max(@now + posting.starts_in, @now)
  end = start + 3 * (posting.lasts else 1_000)
  audience: List<Crew> = [posting.audience.0, posting.audience.1]
  id = post_notice(
    "Notice",
    audience.map(crew => crew.name),
    posting.importance.name,
    posting.english,
    start: clock(@now + posting.starts_in),
    end: clock(end),
  )

  var versions = Map<Text, Version>()
  versions["en"] = Version { seconds: posting.english, since: @now }
  required = Int(posting.importance) + 1
  @notices.push(Notice { id, audience, required, versions, start, end })
  if posting.thai is some(seconds) { @translate(@notices.size - 1, seconds) }
}

fn Floor.translate(edit self, index: Int, seconds: Int) {
  edit notice = @notices[index]
  version = json.object().put("language", "th").put("text", "x").put("reading_seconds", seconds)
  status = admin().post("/notices/{notice.id}/versions", version.finish()).status()
  expect status == if notice.is_open(@now) and not notice.versions.has("th") { 201 } else { 409 }
  if status == 201 { notice.versions["th"] = Version { seconds, since: @now } }
}

fn Floor.pass(edit self, seconds: Int) {
  @now += seconds
  scenes.wait_until(clock(@now))
}

fn Floor.fetch(edit self, displays: [TestClient]) {
  for screen in Screen.all {
    reply = json.parse(displays[Int(screen)].post("/display/rotation", "").body)
    for showing in reply.at("showings").items() {
      [start, end] = ["start", "end"].map(
        field => time.Timestamp.parse(showing.at(field).text()).to_parts().0
      ) else panic("there are two")
      (notice, language) = (showing.at("notice").text(), showing.at("language").text())
      @played.push_unique(Played { screen, notice, language, start, end })
    }
  }
}

fn Floor.times_seen(self, stay: Stay, notice: Notice) -> Int {
  @played.count(it => {
    it.screen == stay.screen
      and it.notice == notice.id
      and it.language == stay.crew.language
      and stay.start <= it.start
      and it.end <= stay.end
  })
}

fn Floor.check_showings(self) {
  for index, one in @played {
    notice = @notices.first_where(it => it.id == one.notice) else panic("nobody posted that")
    expect notice.versions.get(one.language)?.seconds == one.end - one.start
    expect notice.start <= one.start and one.end <= notice.end
    for other in @played[..index] {
      expect other.screen != one.screen or other.end <= one.start or one.end <= other.start
    }
  }
}

fn Floor.check_unplaced(self) {
  var expected = List<(Text, Text, Int)>(), reported = List<(Text, Text, Int)>()
  for stay in @stays {
    for notice in @notices {
      (start, end) = (max(stay.start, notice.start), min(stay.end, notice.end))
      is_required = notice.audience.has(stay.crew)
        and start < end
        and not (notice.withdrawn is some(at) and at < end)
        and not @roster_before(end).has_acknowledged(stay.crew, notice.id)
      missing = notice.required - @times_seen(stay, notice)
      if is_required and missing > 0 { expected.push((stay.id, notice.id, missing)) }
    }
  }

  report = json.parse(admin().get("/unplaced").body)
  for stay in report.at("items").items() {
    for entry in stay.at("unplaced").items() {
      reported.push((stay.at("stay").text(), entry.at("notice").text(), entry.at("missing").int()))
    }
  }

  expect reported.sorted() == expected.sorted()
}

// Once a notice has ended or been withdrawn, only a late swipe can change this.
fn Floor.is_acknowledged(self, notice: Notice, crew: Crew) -> Bool {
  closed = notice.withdrawn else notice.end
  @roster_before(closed).has_acknowledged(crew, notice.id) or @rosters.any(roster => {
    roster.since >= closed
      and roster.has_acknowledged(crew, notice.id)
      and not @roster_before(roster.since).has_acknowledged(crew, notice.id)
      and roster.swipes != @roster_before(roster.since).swipes
  })
}

fn Floor.check_missed(self) {
  var expected = Set<(Text, Text)>(), reported = Set<(Text, Text)>()
  for notice in @notices.filter(it => it.withdrawn is none) {
    for crew in notice.audience {
      had_chance = @stays.any(stay => stay.crew == crew and @times_seen(stay, notice) > 0)
      if not had_chance and not @is_acknowledged(notice, crew) {
        expected.add((notice.id, crew.name))
      }
    }
  }

  report = json.parse(admin().get("/missed").body)
  for notice in report.at("items").items() {
    for entry in notice.at("crews").items() {
      reported.add((notice.at("notice").text(), entry.at("crew").text()))
    }
  }

  expect reported == expected
}

// Every morning begins with these, so that a few generated actions are enough to crowd a screen.
const opening: List<Action> = [
  :join(:ann, :day),
  :notice(Posting { audience: (:day, :night), importance: :important, english: 10, thai: 15 }),
  :stay(:day, :gown, 60, 40),
]

// The actions are ten seconds apart.
fn run_morning(actions: [Action]) {
  with_server(() => {
    displays = Screen.all.map(screen => add_screen(screen.name))
    for crew in Crew.all { add_crew(crew.name, crew.language) }

    var floor = Floor {}
    for action in opening + actions {
      floor.pass(10)
      floor.fetch(displays)
      floor.act(action, displays[0])
    }

    for _ in 0..5 {  // until every stay is over
      floor.pass(40)
      floor.fetch(displays)
    }

    floor.check_showings()
    floor.check_unplaced()
    floor.check_missed()
  })
}

test "the reports agree with what the displays were sent" (actions: Actions) with scenarios {
  set_time_limit(120s)
  run_morning(actions)
}

// The opening's stay runs from 50 to 170 seconds after the first action that follows it.
test "a notice may start or end on either side of a stay's ends" with scenarios {
  (starts_in, lasts) = each((20, 10), (21, 10), (49, 40), (50, 40), (51, 40), (60, 3), (60, 4))
  run_morning([:notice(Posting { audience: (:day, :day), english: 10, starts_in, lasts })])
}

test "a translation may come just before or just after a stay's end" with scenarios {
  run_morning([
    :notice(Posting { audience: (:day, :night), english: 10 }),
    :stay(:night, :cafe, each(-20, -19, -13, -12), 10),
    :translate(1, thai: 5),
  ])
}

test "the last worker who hasn't acknowledged may leave, and a stay may be removed" with scenarios {
  run_morning([
    :join(:bo, :day),
    :swipe(:ann, 0),
    :stay(:day, :cafe, -20, 5),
    :leave(:bo),
    each(Action.leave(:ann), :join(:bo, :day), :remove_stay(0), :remove_stay(1)),
  ])
}
