// The stored data, and the rules that every change to it has to pass.
import error
import server/saved_state { Tx }
import server/store
import ./names { Badge, Language, Name }
import ./spans { day, Span }

pub type Role = supervisor | planner | display(screen: Text)
pub data Key { name: Name, role: Role, hash: Text }
pub data KeyIndexes { hash: store.Index<Text> }

pub KeyIndexes is store.Indexes<Text, Key> {
  fn add_keys(edit self, _id: Text, key: Key) { @hash.add_unique(key.hash) }
}

pub type Place = gowning_room | bench | break_area
pub data Screen { name: Name, place: Place }

pub data Crew { name: Name, language: Language }

// A worker is stored under their own id, since a badge can be replaced or given to someone else.
pub data Worker { name: Name, badge: Badge, crew: Text }
pub data WorkerIndexes { badge: store.Index<Text>, crew: store.Index<Text> }

pub WorkerIndexes is store.Indexes<Text, Worker> {
  fn add_keys(edit self, _id: Text, worker: Worker) {
    @badge.add_unique(worker.badge)
    @crew.add(worker.crew)
  }
}

// This limit lets a search for the stays at some time begin at most a day before it.
pub const longest_stay = day

pub data Stay { crew: Text, screen: Text, span: Span } where span.length() <= longest_stay

pub data StayIndexes {
  by_screen: store.Index<(Text, Int)>,      // screen and start
  by_crew: store.Index<(Text, Text, Int)>,  // crew, screen and start
  by_day: store.Index<(Text, Int)>,         // screen and days since 1970
}

pub StayIndexes is store.Indexes<Text, Stay> {
  fn add_keys(edit self, _id: Text, stay: Stay) {
    @by_screen.add((stay.screen, stay.span.start))
    @by_crew.add((stay.crew, stay.screen, stay.span.start))
    @by_day.add((stay.screen, stay.span.start / day))
  }
}

pub type State {
  pub keys: store.Table<Text, Key, store.InMemory, KeyIndexes> = store.Table(),
  pub screens: store.Table<Text, Screen> = store.Table(),
  pub crews: store.Table<Text, Crew> = store.Table(),
  pub workers: store.Table<Text, Worker, store.InMemory, WorkerIndexes> = store.Table(),
  pub stays: store.Table<Text, Stay, store.OnDisk, StayIndexes> = store.Table(),
}

pub State is store.Tables

pub const database = saved_state.Database<State>.new()

pub State is saved_state.Stored {
  // A key can be revoked while a request that used it is still running.
  fn check_caller(self, user: saved_state.AppUser, _now: Moment) {
    if user.key_hash is not none and not @keys.has(user.id) {
      fail error.new(401, code: "key_revoked")
    }
  }

  fn rules(_before: State, _after: State, edit _tx: Tx) {}
}
