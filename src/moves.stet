// Workers' moves between crews are kept, so that a late swipe can tell who was in a crew as its
// notice ended. Undoing the moves that came later gives the crews as they were then.
import ./spans { Second }
import ./state { Move, Notice, State }

// Call this whenever a worker joins, leaves or changes crews.
pub fn record(edit state: State, worker: Str, from: Text?, now: Second) {
  claim identical(state, State { ..old state, moves: state.moves })

  state.moves.insert(state.moves.size() + 1, Move { worker, from, at: now })
}

// The crew that the worker was in as the notice ended, if any.
pub fn crew_at_end(state: State, worker: Str, id: Str, notice: Notice) -> Text? {
  in_time = state.moves_in_time.get(id) else 0
  var crew = state.workers.get(worker)?.crew
  for (number, move) in state.moves.all_with_key(it => it.worker, worker).reversed().to_list() {
    if number <= in_time or move.at < notice.runs.end { break }
    crew = move.from
  }

  crew
}

pub fn workers_at_end(state: State, crew: Str, id: Str, notice: Notice) -> List<Text> {
  var ever = Set.of(state.workers.all_with_key(it => it.crew, crew).keys())
  for move in state.moves.all_with_key(it => it.from, crew).values() { ever.add(move.worker) }
  ever.keys().filter(worker => crew_at_end(state, worker, id, notice) == crew)
}
