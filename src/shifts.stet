// A pattern describes a crew's shifts in local time. This works out which stays it calls for.
import json { Json }
import time { Date }
import tzdata
import zone { LocalTime, Zone }
import ./names { Code }
import ./spans { day, Second }

const days_ahead = 14

// A time on the local clock, counted from the start of a shift's date. It's kept as it was written.
pub type ShiftTime = Text
  where parse_time(it) is not none, "must be HH:MM or HH:MM:SS, from 00:00 to 48:00"

fn parse_time(text: Str) -> Int? {
  if text.size != 5 and text.size != 8 { return none }
  var total = 0, unit = 3_600
  for part in text.split(':') {
    number = try part.parse_digits(10)
    if part.size != 2 or number >= 60 { return none }
    total += Int(number) * unit
    unit /= 60
  }

  if total <= 2 * day { total } else { none }
}

fn seconds_in(text: ShiftTime) -> Int { parse_time(text) else panic("a ShiftTime can be parsed") }

pub type CycleDay = Int where 1 <= it <= 56

pub data Entry is Json { days: List<CycleDay>, screen: Code, start: ShiftTime, end: ShiftTime }

pub fn Entry.length(self) -> Int { seconds_in(@end) - seconds_in(@start) }

// Whether any two of the entries' stays overlap at one screen, in a cycle that repeats for good.
pub fn any_overlap(entries: [Entry], cycle_days: CycleDay) -> Bool {
  cycle = cycle_days * day
  var stays = List<(Str, Int, Int)>()
  for entry in entries {
    for cycle_day in entry.days {
      start = ((cycle_day - 1) * day + seconds_in(entry.start)) % cycle

      // It's in two cycles, so that the end of one meets the start of the next.
      for at in [start, start + cycle] { stays.push((entry.screen, at, at + entry.length())) }
    }
  }

  stays.sort()
  for index in 1..stays.size {
    ((screen, _, end), (next_screen, next_start, _)) = (stays[index - 1], stays[index])
    if next_screen == screen and next_start < end { return true }
  }

  false
}

pub data Pattern {
  crew: Text,
  zone: Text,
  first_day: Date,
  last_day: Date? = none,
  cycle_days: CycleDay,
  days_off: List<Date> = [],
  entries: List<Entry>,
  revision: Int = 0,  // the State's, when this was saved
}

// A stay that a pattern calls for. A change of the local clock may leave it empty or too long.
pub data Call {
  pattern: Text,
  crew: Text,
  screen: Text,
  date: Date,
  local_start: Int,  // in seconds from the start of `date`
  start: Int,
  end: Int,
}

fn load_zone(name: Str) -> Zone { tzdata.load(name) else panic("a zone is never dropped") }

fn date_at(local: Zone, second: Second) -> Date { local.to_local(Moment.from_seconds(second)).date }

fn days_after(date: Date, days: Int) -> Date {
  date.plus_days(days) else panic("the clock is well before the year 10000")
}

// The last date whose stays are recorded by now.
pub fn Pattern.last_date_due(self, now: Second) -> Date {
  days_after(date_at(load_zone(@zone), now), days_ahead)
}

// The stays that are due to be on record and haven't begun, by start and then by screen.
pub fn Pattern.coming_calls(self, id: Str, now: Second) -> List<Call> {
  calls = @calls_around(id, now, days_ahead).filter(call => call.start > now)
  calls.sorted_by(call => (call.start, call.screen[..]))
}

// The stays for the date that it is at `second`, for a number of days after it, and for the day
// before, whose shifts may reach into it.
pub fn Pattern.calls_around(self, id: Str, second: Second, days: Int) -> List<Call> {
  local = load_zone(@zone)
  today = date_at(local, second)
  days_after(today, -1)
    .through(days_after(today, days))
    .flat_map(date => @calls_on(id, local, date))
}

fn Pattern.calls_on(self, id: Str, local: Zone, date: Date) -> List<Call> {
  if date < @first_day or date > (@last_day else date) or @days_off.has(date) { return [] }
  cycle_day = CycleDay(time.days_between(@first_day, date) % @cycle_days + 1)
  @entries.filter_map(entry => {
    if not entry.days.has(cycle_day) { return none }
    local_start = seconds_in(entry.start)
    (start, end) =
      (second_at(local, date, local_start), second_at(local, date, seconds_in(entry.end)))
    Call { pattern: id, crew: @crew, screen: entry.screen, date, local_start, start, end }
  })
}

// The first second at which the local clock has reached `seconds` after the start of `date`.
fn second_at(local: Zone, date: Date, seconds: Int) -> Int {
  shown = LocalTime {
    date: days_after(date, seconds / day),
    time: time.TimeOfDay.from_ms_since_midnight(seconds % day * 1_000),
  }

  moment = match local.to_moment(shown) {
    :unique(only) => only
    :ambiguous(first, _) => first
    :skipped(before_jump, _) => local.next_change(before_jump) else panic("the clock jumped")
  }

  moment.seconds()
}
