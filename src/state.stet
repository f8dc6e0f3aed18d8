// The stored data, and the rules that every change to it has to pass.
import error
import time { Date }
import server/saved_state { Tx }
import server/store
import ./access
import ./names { Badge, Language, Name }
import ./needs { ReadingSeconds, ShowingCount }
import ./roster
import ./settling
import ./shifts { Call, Pattern }
import ./slots
import ./spans { day, Second, Span }

pub type Role = supervisor | planner | display(screen: Text)
pub data Key { name: Name, role: Role, hash: Text }
pub data KeyIndexes { hash: store.Index<Text> }

pub KeyIndexes is store.Indexes<Text, Key> {
  fn add_keys(edit self, _id: Text, key: Key) { @hash.add_unique(key.hash) }
}

pub type Place = gowning_room | bench | break_area
pub data Screen { name: Name, place: Place }

pub data Crew { name: Name, language: Language }

// A worker is stored under their own id, since a badge can be replaced or given to someone else.
pub data Worker { name: Name, badge: Badge, crew: Text }
pub data WorkerIndexes { badge: store.Index<Text>, crew: store.Index<Text> }

pub WorkerIndexes is store.Indexes<Text, Worker> {
  fn add_keys(edit self, _id: Text, worker: Worker) {
    @badge.add_unique(worker.badge)
    @crew.add(worker.crew)
  }
}

// A worker joined, left or changed crews (src/moves.stet). Moves are numbered from 1, in the order
// that they were made, whatever the clock said.
pub data Move { worker: Text, from: Text?, at: Second }
pub data MoveIndexes { worker: store.Index<Text>, from: store.Index<Text>, at: store.Index<Int> }

pub MoveIndexes is store.Indexes<Int, Move> {
  fn add_keys(edit self, _number: Int, move: Move) {
    @worker.add(move.worker)
    if move.from is some(crew) { @from.add(crew) }
    @at.add(move.at)
  }
}

// This limit lets a search for the stays at some time begin at most a day before it.
pub const longest_stay = day

// A stay that was entered by hand has no pattern.
pub data Stay { crew: Text, screen: Text, span: Span, pattern: Text? = none }
  where span.length() <= longest_stay

pub data StayIndexes {
  by_screen: store.Index<(Text, Int)>,                 // screen and start
  by_crew: store.Index<(Text, Int)>,                   // crew and start
  by_crew_and_screen: store.Index<(Text, Text, Int)>,  // crew, screen and start
  by_day: store.Index<(Text, Int)>,                    // screen and days since 1970
  by_pattern: store.Index<(Text, Int)>,                // pattern and start
}

pub StayIndexes is store.Indexes<Text, Stay> {
  fn add_keys(edit self, _id: Text, stay: Stay) {
    @by_screen.add((stay.screen, stay.span.start))
    @by_crew.add((stay.crew, stay.span.start))
    @by_crew_and_screen.add((stay.crew, stay.screen, stay.span.start))
    @by_day.add((stay.screen, stay.span.start / day))
    if stay.pattern is some(pattern) { @by_pattern.add((pattern, stay.span.start)) }
  }
}

pub type SkipReason = cancelled | clock_change | overlap | over_quota

// A stay that a pattern calls for, and that isn't on record. Its key is its start, pattern and
// screen, and then its date and local start, since a jump of the clock can give several one start.
pub data Skip { call: Call, reason: SkipReason }
pub type SkipKey = (Int, Text, Text, Date, Int)
pub data SkipIndexes { pattern: store.Index<Text>, crew: store.Index<Text> }

pub SkipIndexes is store.Indexes<SkipKey, Skip> {
  fn add_keys(edit self, _key: SkipKey, skip: Skip) {
    @pattern.add(skip.call.pattern)
    @crew.add(skip.call.crew)
  }
}

// A planner removed a pattern's stay. The key says it all: the pattern, and the stay's crew,
// screen, start and end.
pub data Cancellation {}
pub type CancellationKey = (Text, Text, Text, Second, Second)

pub fn Stay.cancellation_key(self) -> CancellationKey? {
  (try @pattern, @crew, @screen, @span.start, @span.end)
}

pub fn cancelled_stay(key: CancellationKey) -> Stay {
  (pattern, crew, screen, start, end) = key
  Stay { crew, screen, span: Span { start, end }, pattern }
}

pub table Importance | showings_per_stay: ShowingCount {
  routine            | 1
  important          | 2
  critical           | 3
}

pub type NoticeText = Text
  where not it.is_blank() and it.size <= 8_000, "must be 1 to 8,000 bytes of text"

pub data Correction { reading_seconds: ReadingSeconds, at: Second }

// A notice in one language. Its text has a table of its own, since planning doesn't read it.
// Corrections are added and nothing is overwritten, since the past goes by what was then in force.
pub data Version {
  language: Language,
  first_seconds: ReadingSeconds,  // the reading time before any correction
  added_at: Second,
  corrections: List<Correction> = [],  // in the order that they were made, whatever the clock said
}

pub Version is store.Row { first_seconds as "reading_seconds" }

pub fn Version.reading_seconds(self) -> ReadingSeconds {
  @corrections.last()?.reading_seconds else @first_seconds
}

// Returns none if the version has no such wording (src/wordings.stet).
pub fn Version.seconds_of(self, wording: Size) -> ReadingSeconds? {
  if wording == 0 { @first_seconds } else { @corrections.get(wording - 1)?.reading_seconds }
}

pub data Notice {
  title: Name,
  importance: Importance,
  audience: List<Text>,
  runs: Span,
  versions: List<Version> = [],
  withdrawn_at: Second? = none,
}

pub fn Notice.version_in(self, language: Str) -> read Version? {
  @versions.first_where(version => version.language == language)
}

pub data NoticeIndexes { last_on: store.Index<Int> }

pub NoticeIndexes is store.Indexes<Text, Notice> {
  fn add_keys(edit self, _id: Text, notice: Notice) {
    @last_on.add(notice.withdrawn_at else notice.runs.end)
  }
}

// A showing that a display has been given. Its key is its screen and its start.
pub data Slot { notice: Text, language: Text, seconds: ReadingSeconds, wording: Size = 0 }

// By notice, language, screen and start.
pub data SlotIndexes { by_notice: store.Index<(Text, Text, Text, Int)> }

pub SlotIndexes is store.Indexes<(Text, Int), Slot> {
  fn add_keys(edit self, key: (Text, Int), slot: Slot) {
    (screen, start) = key
    @by_notice.add((slot.notice, slot.language, screen, start))
  }
}

// What a fetch's plan did for one stay's need of a critical notice (src/promises.stet).
pub data Promise {
  need: u64,  // a digest, since a screen can have over 100,000 needs
  window: Span,
  seconds: ReadingSeconds,
  shown_at: Second?,  // when the crew will last have had the notice
  start: Second?,     // of its first showing, unless it was left out
}

// A notice that a crew was shown in a stay (src/sightings.stet). The key says it all: the notice,
// and the stay's crew, start and screen.
pub data Sighting {}
pub type SightingKey = (Text, Text, Int, Text)
pub data SightingIndexes { by_stay: store.Index<(Text, Int, Text)> }

pub SightingIndexes is store.Indexes<SightingKey, Sighting> {
  fn add_keys(edit self, key: SightingKey, _sighting: Sighting) {
    (_, crew, start, screen) = key
    @by_stay.add((crew, start, screen))
  }
}

pub data Acknowledgement { screen: Text, at: Second }

pub type State {
  pub keys: store.Table<Text, Key, store.InMemory, KeyIndexes> = store.Table(),
  pub screens: store.Table<Text, Screen> = store.Table(),
  pub crews: store.Table<Text, Crew> = store.Table(),
  pub workers: store.Table<Text, Worker, store.InMemory, WorkerIndexes> = store.Table(),
  pub stays: store.Table<Text, Stay, store.OnDisk, StayIndexes> = store.Table(),
  pub notices: store.Table<Text, Notice, store.InMemory, NoticeIndexes> = store.Table(),
  // as they were posted, by notice and language
  pub texts: store.Table<(Text, Text), Text, store.OnDisk> = store.Table(),
  // by notice, language and wording
  pub corrected_texts: store.Table<(Text, Text, Int), Text, store.OnDisk> = store.Table(),
  pub slots: store.Table<(Text, Int), Slot, store.OnDisk, SlotIndexes> = store.Table(),
  pub last_fetches: store.Table<Text, Second> = store.Table(),                   // by screen
  pub promises: store.Table<Text, List<Promise>, store.OnDisk> = store.Table(),  // by screen

  // By notice and worker.
  pub acknowledgements: store.Table<(Text, Text), Acknowledgement, store.OnDisk> = store.Table(),

  // By notice and crew, the periods in which all of the crew's workers had acknowledged.
  pub settled: store.Table<(Text, Text), List<Span>, store.OnDisk> = store.Table(),

  // By crew, what the clock said when those periods were last brought up to date.
  pub reviews: store.Table<Text, Second> = store.Table(),

  pub moves: store.Table<Int, Move, store.InMemory, MoveIndexes> = store.Table(),

  // By notice, how many moves are known to have come before its end, whatever their dates.
  pub moves_in_time: store.Table<Text, Int> = store.Table(),

  pub sightings: store.Table<SightingKey, Sighting, store.OnDisk, SightingIndexes> = store.Table(),
  pub has_all_sightings: Bool = false,  // This is false in data that's older than that table.

  pub patterns: store.Table<Text, Pattern> = store.Table(),
  pub skips: store.Table<SkipKey, Skip, store.OnDisk, SkipIndexes> = store.Table(),
  pub cancellations: store.Table<CancellationKey, Cancellation, store.OnDisk> = store.Table(),

  // This goes up when a pattern is saved or a stay is removed, which src/keeping_up.stet watches
  // for.
  pub revision: Int = 0,
}

pub State is store.Tables { removed = ["last_shown"] }

pub fn State.language_of(self, crew: Str) -> Text {
  @crews.get(crew)?.language else panic("a crew is never removed")
}

pub fn State.has_stays(self, crew: Str) -> Bool {
  not @stays.all_by(it => it.by_crew).under(crew).limit(1).keys().is_empty()
}

pub fn State.is_cancelled(self, stay: Stay) -> Bool {
  stay.cancellation_key() is some(key) and @cancellations.has(key)
}

pub const database = saved_state.Database<State>.new()

pub State is saved_state.Stored {
  // A key can be revoked while a request that used it is still running.
  fn check_caller(self, user: saved_state.AppUser, _now: Moment) {
    if user.key_hash is not none and not @keys.has(user.id) {
      fail error.new(401, code: "key_revoked")
    }
  }

  // These hold whichever route made the change. A `guard_rule` is only tested as the change is
  // saved, and each `proved require` is proved for every route.
  fn rules(before: State, after: State, edit tx: Tx) {
    apart = after.slots.all_changes(before.slots, ((screen, start), _, new) => {
      new is not some(slot) or after.is_alone(screen, start, slot)
    })

    tx.guard_rule("showings on one screen never overlap", apart)

    long_enough = after.slots.all_changes(before.slots, (_, _, new) => {
      new is not some(slot) or after.has_reading_time(slot)
    })

    tx.guard_rule("a showing lasts its reading time", long_enough)

    fixed = after.slots.all_old_rows(before.slots, _ => false)
    kept_fixed = tx.keeps_rule("a showing that was handed out never changes", fixed)
    proved require kept_fixed

    second = spans.second_of(tx.now)
    versions_kept = after.notices.all_changes(before.notices, (_, old_notice, new_notice) => {
      was = old_notice else return true
      new_notice is some(now)
        and was.versions.all(version => now.versions.any(it => it.follows(version, second)))
    })

    kept_versions =
      tx.keeps_rule("a notice keeps its versions, which only gain corrections", versions_kept)
    proved require kept_versions

    texts_kept = after.texts.all_old_rows(before.texts, _ => false)
      and after.corrected_texts.all_old_rows(before.corrected_texts, _ => false)
    kept_texts = tx.keeps_rule("a wording's text never changes", texts_kept)
    proved require kept_texts

    keep_history(before, after, edit tx)
    keep_roster(before, after, edit tx)
    access.guard_tables(before, after, edit tx)

    // These read whole tables, so they're proved for every route, and never run.
    if not tx.skips_proof {
      proved require if slots.are_apart(before) { slots.are_apart(after) }
      proved require if settling.agrees_with_workers(before) { settling.agrees_with_workers(after) }

      proved require if settling.began_by(before, second) { settling.began_by(after, second) }
      proved require settling.keeps_the_past(before, after, second)
    }
  }
}

// The reports work out the past afresh each time, so a change to any of these would rewrite it.
inline fn keep_history(before: State, after: State, edit tx: Tx) {
  same_terms = after.notices.all_changes(before.notices, (_, old_notice, new_notice) => {
    was = old_notice else return true
    new_notice is some(now)
      and now.audience == was.audience
      and now.runs == was.runs
      and now.importance == was.importance
      and (was.withdrawn_at is none or now.withdrawn_at == was.withdrawn_at)
  })

  kept_terms = tx.keeps_rule("a notice can only be translated, corrected or withdrawn", same_terms)
  proved require kept_terms

  final = after.acknowledgements.all_old_rows(before.acknowledgements, _ => false)
  kept_final = tx.keeps_rule("an acknowledgement never changes", final)
  proved require kept_final

  none_removed = after.crews.all_changes(before.crews, (_, _, new) => new is not none)
    and after.screens.all_changes(before.screens, (_, _, new) => new is not none)
  kept_all = tx.keeps_rule("crews and screens are never removed", none_removed)
  proved require kept_all

  same_language = after.crews.all_changes(before.crews, (id, was, now) => {
    was is none or was?.language == now?.language or not before.has_stays(id)
  })

  tx.guard_rule("a crew with stays keeps its language", same_language)
}

inline fn keep_roster(before: State, after: State, edit tx: Tx) {
  now = spans.second_of(tx.now)
  spared = after.patterns.all_changes(before.patterns, (id, _, _) => {
    after.stays.all_old_rows(before.stays, stay => stay.pattern == id and now < stay.span.start)
  })

  kept_spared = tx.keeps_rule("changing a pattern only alters its own coming stays", spared)
  proved require kept_spared

  not_back = after.stays.all_changes(before.stays, (_, _, new) => {
    new is not some(stay) or not after.is_cancelled(stay)
  })

  kept_away = tx.keeps_rule("a cancelled stay isn't recorded", not_back)
  proved require kept_away

  remembered = after.stays.all_old_rows(before.stays, stay => {
    after.is_cancelled(stay) or not roster.is_called_for(after, stay)
  })
    and after.cancellations.all_changes(before.cancellations, (key, _, new) => {
      new is not none or not roster.is_called_for(after, cancelled_stay(key))
    })

  tx.guard_rule("a stay that's removed is cancelled for as long as it's called for", remembered)
}

// Whether this is the same version, with nothing added but corrections that were made `now`.
fn Version.follows(self, was: Version, now: Second) -> Bool {
  @language == was.language
    and @first_seconds == was.first_seconds
    and @added_at == was.added_at
    and @corrections.starts_with(was.corrections)
    and @corrections[was.corrections.size..].all(it => it.at == now)
}

fn State.is_alone(self, screen: Str, start: Int, slot: Slot) -> Bool {
  previous = @slots.all().under(screen).before((screen, start)).reversed().limit(1).to_list()
  during = @slots.all().after((screen, start)).before((screen, start + slot.seconds))
  previous.all((((_, begins), other)) => begins + other.seconds <= start) and during.count() == 0
}

fn State.has_reading_time(self, slot: Slot) -> Bool {
  notice = @notices.get(slot.notice) else return false
  version = notice.version_in(slot.language) else return false
  version.seconds_of(slot.wording) is some(seconds) and slot.seconds >= seconds
}
