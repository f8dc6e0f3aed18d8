// The stored data, and the rules that every change to it has to pass.
import server/saved_state
import server/store
import ./names { Code, Name }

pub type Place = gowning_room | bench | break_area
pub data Screen { name: Name, place: Place }

pub type State { pub screens: store.Table<Text, Screen> = store.Table() }
pub State is store.Tables

pub const database = saved_state.Database<State>.new()

pub State is saved_state.Stored {
  fn rules(_before: State, _after: State, edit _tx: saved_state.Tx) {}
}
