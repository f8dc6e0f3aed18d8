// Runs generated changes to patterns on the real server, and compares its stays and skipped stays
// with a model of the rules in README.md and NOTES.md, which calls none of the server's own code.
// Times are whole hours from the start of 1 March in UTC. Quotas and changes of the local clock are
// left out.
import json { Json }
import time
import server/scenarios
import ./pattern_scenes { all_items, put_pattern, with_day_crew }
import ./scenes { add_crew, admin }

type Id = a | b
type Crew = day | night
type Screen = gown | bench
type Slot = Int where 0 <= it <= 5  // of eight hours
type Length = Int where 1 <= it <= 3
type Few = Int where 0 <= it <= 3

table Place | zone: Str          | offset: Int {
  utc       | "UTC"              | 0
  manila    | "Asia/Manila"      | 8
  pitcairn  | "Pacific/Pitcairn" | -8
}

table Jump   | hours: Int {
  shift      | 8
  day        | 24
  month      | 720
  shift_back | -8
  month_back | -720
}

// It has a stay on the first day of each cycle. Dates are days from 1 March.
data Pattern {
  crew: Crew = :day,
  screen: Screen = :gown,
  place: Place = :utc,
  first_day: Few = 0,
  rest_days: Few = 1,
  day_off: Few? = none,
  has_end: Bool = false,
  start: Slot = 1,
  length: Length = 1,
}

type Action =
  | save(Id, Pattern)
  | delete(Id)
  | by_hand(Slot, Length)
  | remove(Few)
  | move_clock(Jump)
  | power_loss

type Actions = List<Action> where it.size <= 10

data Stay { start: Int, pattern: Text, screen: Text, crew: Text, end: Int }
Stay is Ordered

fn Pattern.hours(self) -> (Int, Int) { (8 * @start, min(8 * (@start + @length), 48)) }

fn Pattern.stays_through(self, id: Id, last_date: Int) -> List<Stay> {
  var stays = List<Stay>(), date: Int = @first_day
  while date <= last_date and (date <= 9 or not @has_end) {
    (start, end) = @hours()
    midnight = 24 * date - @place.offset
    if @day_off != some(date) {
      stays.push(Stay {
        start: midnight + start,
        pattern: id.name,
        screen: @screen.name,
        crew: @crew.name,
        end: midnight + end,
      })
    }

    date += 1 + @rest_days
  }

  stays
}

const first_of_march = 1_803_859_200

fn hour_of(at: Moment) -> Int { (at.seconds() - first_of_march) / 3_600 }

fn moment(hour: Int) -> Text {
  time.format(Moment.from_seconds(first_of_march + 3_600 * hour))
}

data Entry is Json { days: List<Int>, screen: Text, start: Text, end: Text }

fn Pattern.body(self) -> Text {
  (start, end) = @hours()
  entry = Entry {
    days: [1],
    screen: @screen.name,
    start: "{start.zero_pad(2)}:00",
    end: "{end.zero_pad(2)}:00",
  }

  var body = json.object()
    .put("crew", @crew.name)
    .put("zone", @place.zone)
    .put("first_day", moment(24 * @first_day)[..10])
    .put("cycle_days", 1 + @rest_days)
    .put("stays", [entry])
  if @has_end { body = body.put("last_day", "2027-03-10") }
  if @day_off is some(date) { body = body.put("days_off", ["2027-03-0{date + 1}"]) }
  body.finish()
}

type Model {
  now: Int = 0,
  patterns: Map<Id, Pattern> = Map(),
  stays: List<Stay> = [],
  cancelled: List<Stay> = [],
  ids: Map<Stay, Text> = Map(),  // as the server last listed them
}

fn Model.due(self) -> List<Stay> {
  all = @patterns.map((id, pattern) => {
    pattern.stays_through(id, (@now + pattern.place.offset).floor_div(24) + 14)
  })

  all.flat_map(stays => stays.filter(stay => stay.start > @now)).sorted()
}

fn Model.overlaps(self, stay: Stay) -> Bool {
  @stays.any(
    it => it.crew == stay.crew
      and it.screen == stay.screen
      and it.start < stay.end
      and stay.start < it.end
  )
}

fn Model.make(edit self, due: [Stay]) {
  for stay in due {
    if not @cancelled.has(stay) and not @overlaps(stay) { @stays.push(stay) }
  }
}

fn Model.called_for(self, id: Id) -> List<Stay> {
  @patterns.get(id).map(pattern => pattern.stays_through(id, 400)) else []
}

fn Model.withdraw(edit self, id: Id) {
  (called, now) = (@called_for(id), @now)
  @stays.retain(stay => stay.pattern != id.name or stay.start <= now or called.has(stay))
  @cancelled.retain(stay => stay.pattern != id.name or called.has(stay))
}

fn Model.act(edit self, action: Action) {
  match action {
    :save(id, pattern) => {
      expect put_pattern(id.name, pattern.body()).status()
        == if @patterns.has(id) { 200 } else { 201 }
      @patterns[id] = pattern
      @withdraw(id)
      @make(@due().filter(stay => stay.pattern == id.name))
    }
    :delete(id) => {
      if @patterns.swap_remove(id) is none { return }
      expect admin().delete("/patterns/{id.name}").status() == 204
      @withdraw(id)
    }
    :by_hand(slot, length) => {
      stay = Stay {
        start: @now + 8 * slot,
        pattern: "",
        screen: "gown",
        crew: "day",
        end: @now + 8 * (slot + length),
      }

      sent = json.object()
        .put("crew", "day")
        .put("screen", "gown")
        .put("start", moment(stay.start))
        .put("end", moment(stay.end))
      expect scenes.post_stays([sent.finish()]).status() == if @overlaps(stay) { 409 } else { 201 }
      @make([stay])
    }
    :remove(pick) => {
      stay = @stays.sorted().get(pick) else return
      expect admin().delete("/stays/{@ids.get(stay) else "lost"}").status() == 204
      @stays.retain(it => it != stay)
      if Id.all.any(id => @called_for(id).has(stay)) { @cancelled.push(stay) }
    }
    :move_clock(jump) => {
      scenarios.move_clock(1h * jump.hours)
      @now += jump.hours
    }
    :power_loss => {
      scenarios.power_loss()
      scenarios.start([])
    }
  }
}

data Listed is Json {
  id: Text = "",
  pattern: Text = "",
  crew: Text,
  screen: Text,
  start: Moment,
  end: Moment,
  reason: Text = "",
}

fn Listed.stay(self) -> Stay {
  Stay {
    start: hour_of(@start),
    pattern: @pattern,
    screen: @screen,
    crew: @crew,
    end: hour_of(@end),
  }
}

fn Model.compare(edit self) {
  listed = Screen.all.flat_map(screen => all_items<Listed>("/screens/{screen.name}/stays?"))
  expect listed.map(it => it.stay()).sorted() == @stays.sorted()
  for it in listed { expect (@ids.get(it.stay()) else it.id) == it.id }
  @ids = Map.of(listed, it => (it.stay(), it.id))

  skipped = @due().filter(stay => not @stays.has(stay))
  expect all_items<Listed>("/skipped?").map(it => (it.stay(), it.reason))
    == skipped.map(stay => (stay, Text(if @cancelled.has(stay) { "cancelled" } else { "overlap" })))
}

test "stays and skipped stays match the model after every step" (actions: Actions) with scenarios {
  set_time_limit(120s)
  with_day_crew(() => {
    add_crew("night", "en")
    var model = Model {}

    // Two patterns that overlap on every other day give the drawn steps something to act on.
    opening: List<Action> = [:save(:b, Pattern {}), :save(:a, Pattern { rest_days: 0, length: 2 })]
    for action in opening + actions {
      model.act(action)
      scenarios.wait(1m)
      model.make(model.due())
      model.compare()
    }
  })
}
