// Runs generated mornings on the real server. It keeps what the displays were sent, works out from
// the spec's words what the reports should then say, and calls none of the server's own code.
import json
import time
import server/scenarios { TestClient }
import ./scenes {
  add_crew, add_screen, admin, post_notice, post_stays, put_worker, swipe, with_server,
}

table Crew | language: Str {
  day      | "en"
  lab      | "en"
  night    | "th"
}

type Screen = gown | cafe
type Worker = ann | bo | cy
type Importance = routine | important | critical
type Seconds = Int where 1 <= it <= 40
type Offset = Int where -20 <= it <= 60
type Pick = Int where 0 <= it < 3

type Action =
  | stay(Crew, Screen, Offset, Seconds)
  | notice(Crew, Crew, Importance, english: Seconds, thai: Seconds?)
  | join(Worker, Crew)
  | swipe(Worker, Pick)
  | withdraw(Pick)
  | power_loss

type Actions = List<Action> where it.size <= 14

data Stay { id: Text, crew: Crew, screen: Screen, start: Int, end: Int }
data Played { screen: Screen, notice: Text, language: Text, start: Int, end: Int }

data Notice {
  id: Text,
  audience: List<Crew>,
  required: Int,
  seconds: Map<Text, Int>,  // by language
  posted: Int,
  withdrawn: Int? = none,
}

// Who is in which crew, and who has acknowledged what, from a time on.
data Roster { since: Int, crews: Map<Worker, Crew> = Map(), swipes: Set<(Worker, Text)> = Set() }

type Floor {
  now: Int = 1_803_891_660,  // 09:01 on the scene's day
  stays: List<Stay> = [],
  notices: List<Notice> = [],
  played: List<Played> = [],
  rosters: List<Roster> = [Roster { since: 0 }],
}

fn clock(second: Int) -> Text { time.format(Moment.from_seconds(second))[11..19] }

fn Floor.roster_before(self, second: Int) -> Roster {
  @rosters.last_where(roster => roster.since < second) else panic("the first is from time 0")
}

fn Roster.has_acknowledged(self, crew: Crew, notice: Str) -> Bool {
  members = Worker.all.filter(worker => @crews.get(worker) == crew)
  not members.is_empty() and members.all(worker => @swipes.has((worker, notice)))
}

fn Floor.act(edit self, action: Action, display: TestClient) {
  var roster = Roster { ..@roster_before(@now), since: @now }
  match action {
    :stay(crew, screen, offset, length) => {
      (start, end) = (@now + offset, @now + offset + 3 * length)
      reply = post_stays([scenes.stay_json(crew.name, screen.name, clock(start), clock(end))])
      if @stays.any(
        it => it.crew == crew and it.screen == screen and it.start < end and start < it.end
      ) {
        expect reply.status() == 409
      } else {
        @stays.push(Stay { id: reply.text_at("stays.0.id"), crew, screen, start, end })
      }
    }
    :notice(one, other, importance, english, thai) => {
      id = post_notice("Notice", [one.name, other.name], importance.name, english)
      var seconds = Map<Text, Int>()
      seconds["en"] = english
      if thai is some(length) {
        version =
          json.object().put("language", "th").put("text", "x").put("reading_seconds", length)
        expect admin().post("/notices/{id}/versions", version.finish()).status() == 201
        seconds["th"] = length
      }

      @notices.push(Notice {
        id,
        audience: [one, other],
        required: Int(importance) + 1,
        seconds,
        posted: @now,
      })
    }
    :join(worker, crew) => {
      expect put_worker(worker.name, crew.name).status() < 300
      roster.crews[worker] = crew
    }
    :swipe(worker, pick) => if @notices.get(pick) is some(notice) {
      if swipe(display, notice.id, worker.name).status() == 201 {
        roster.swipes.add((worker, notice.id))
      }
    }
    :withdraw(pick) => if edit @notices.get(pick) is some(notice) {
      if admin().post("/notices/{notice.id}/withdrawal", "").status() == 200 {
        notice.withdrawn = @now
      }
    }
    :power_loss => {
      scenarios.power_loss()
      scenarios.start([])
    }
  }

  @rosters.push(roster)
}

fn Floor.pass(edit self, seconds: Int) {
  @now += seconds
  scenes.wait_until(clock(@now))
}

fn Floor.fetch(edit self, displays: [TestClient]) {
  for screen in Screen.all {
    reply = json.parse(displays[Int(screen)].post("/display/rotation", "").body)
    for showing in reply.at("showings").items() {
      [start, end] = ["start", "end"].map(
        field => time.Timestamp.parse(showing.at(field).text()).to_parts().0
      ) else panic("there are two")
      (notice, language) = (showing.at("notice").text(), showing.at("language").text())
      @played.push_unique(Played { screen, notice, language, start, end })
    }
  }
}

fn Floor.times_seen(self, stay: Stay, notice: Notice) -> Int {
  @played.count(it => {
    it.screen == stay.screen
      and it.notice == notice.id
      and it.language == stay.crew.language
      and stay.start <= it.start
      and it.end <= stay.end
  })
}

fn Floor.check_showings(self) {
  for index, one in @played {
    notice = @notices.first_where(it => it.id == one.notice) else panic("nobody posted that")
    expect notice.seconds.get(one.language) == one.end - one.start
    for other in @played[..index] {
      expect other.screen != one.screen or other.end <= one.start or one.end <= other.start
    }
  }
}

fn Floor.check_unplaced(self) {
  var expected = List<(Text, Text, Int)>(), reported = List<(Text, Text, Int)>()
  for stay in @stays {
    for notice in @notices {
      is_required = notice.audience.has(stay.crew)
        and notice.posted < stay.end
        and not (notice.withdrawn is some(at) and at < stay.end)
        and not @roster_before(stay.end).has_acknowledged(stay.crew, notice.id)
      missing = notice.required - @times_seen(stay, notice)
      if is_required and missing > 0 { expected.push((stay.id, notice.id, missing)) }
    }
  }

  report = json.parse(admin().get("/unplaced").body)
  for stay in report.at("items").items() {
    for entry in stay.at("unplaced").items() {
      reported.push((stay.at("stay").text(), entry.at("notice").text(), entry.at("missing").int()))
    }
  }

  expect reported.sorted() == expected.sorted()
}

fn Floor.check_missed(self) {
  var expected = Set<(Text, Text)>(), reported = Set<(Text, Text)>()
  for notice in @notices.filter(it => it.withdrawn is none) {
    for crew in notice.audience {
      had_chance = @stays.any(stay => stay.crew == crew and @times_seen(stay, notice) > 0)
      if not had_chance and not @roster_before(@now).has_acknowledged(crew, notice.id) {
        expected.add((notice.id, crew.name))
      }
    }
  }

  report = json.parse(admin().get("/missed").body)
  for notice in report.at("items").items() {
    for entry in notice.at("crews").items() {
      reported.add((notice.at("notice").text(), entry.at("crew").text()))
    }
  }

  expect reported == expected
}

// Every morning begins with these, so that a few generated actions are enough to crowd a screen.
const opening: List<Action> = [
  :join(:ann, :day),
  :notice(:day, :night, :important, 10, 15),
  :stay(:day, :gown, 60, 40),
]

test "the reports agree with what the displays were sent" (actions: Actions) with scenarios {
  set_time_limit(120s)
  with_server(() => {
    displays = Screen.all.map(screen => add_screen(screen.name))
    for crew in Crew.all { add_crew(crew.name, crew.language) }

    var floor = Floor {}
    for action in opening + actions {
      floor.pass(10)
      floor.fetch(displays)
      floor.act(action, displays[0])
    }

    for _ in 0..5 {  // until every stay is over
      floor.pass(40)
      floor.fetch(displays)
    }

    floor.check_showings()
    floor.check_unplaced()
    floor.check_missed()
  })
}
