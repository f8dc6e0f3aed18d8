// The route by which a display fetches its rotation.
import json { Json }
import time { Timestamp }
import server/http { Request, Response }
import server/rules
import server/verbs { Verbs }
import ./access { Display }
import ./draft { never_overlap }
import ./forecast
import ./free_time { FreeTime }
import ./guarantees { is_needed }
import ./needs { ReadingSeconds, Showing }
import ./notices
import ./sightings
import ./slots { was_handed_out }
import ./spans { Second, Span }
import ./state { database, Promise, Slot, State }
import ./wordings

// A fetch hands out the showings that start within this many seconds. It's short because they can't
// be taken back, even by a withdrawal.
const hand_out_seconds = 60

pub fn add_routes(edit router: http.Router<Text>) { router.write("POST /display/rotation", fetch) }

data ShowingView is Json {
  notice: Text,
  language: Text,
  text: Text,
  start: Timestamp,
  end: Timestamp,
}

data Rotation is Json { screen: Text, now: Timestamp, showings: List<ShowingView> }

// Showings that were planned at `made_at`, for the time that was then `free` on the screen.
type Proposal {
  made_at: Second,
  free: FreeTime,
  showings: List<Showing>,
  promises: List<Promise>? = none,  // for the whole plan, unless they're stored already
}
  claim never_overlap(@showings)
  claim every showing in @showings { @free.is_free(showing.span) }

// This is a write, because only the showings that a display has been given count as shown.
fn fetch(display: Display, request: Request) -> Response {
  // Planning comes before the change, so that other writers don't wait for it.
  asked_at = spans.second_of(Clock.now())
  proposal = database.read(request, state => propose(state, display.screen, asked_at))

  // A stored response would be stale, and fetching again is harmless.
  database.write(request, rules.caller(display.by).ignore_idempotency_key(), (state, tx) => {
    now = spans.second_of(tx.now)
    save_fetch(edit state, display.screen, proposal, now)
    http.json_of(200, rotation(state, display.screen, now))
  })
}

fn propose(state: State, screen: Str, now: Second) -> Proposal {
  claim every showing in result.showings { is_needed(showing, state, screen, now) }

  planned = forecast.for_screen(state, screen, now, :fetch)
  showings = planned.showings.filter(showing => showing.span.start < now + hand_out_seconds)
  promises = take planned.promises
  Proposal { made_at: now, free: slots.time_left(state, screen, now), showings, promises }
}

fn save_fetch(edit state: State, screen: Str, proposal: Proposal, now: Second) {
  if hand_out(edit state, screen, proposal, now) and proposal.promises is some(promises) {
    state.promises.put(screen, promises)
  }

  sightings.note_showings(edit state, screen, proposal.showings)
  state.last_fetches.put(screen, now)
}

// Whatever this leaves out is still owed, so the next fetch plans it again. Returns false if
// another fetch came first.
fn hand_out(edit state: State, screen: Str, proposal: Proposal, now: Second) -> Bool {
  claim identical(state, State { ..old state, slots: state.slots })
  claim if slots.are_apart(old state) { slots.are_apart(state) }
  claim every key: (Text, Int) {
    (old state).slots.row(key) is none
      or identical(state.slots.row(key), (old state).slots.row(key))
  }

  // It stores nothing but the proposal's showings, as they were planned, and on this screen.
  claim every at: Text, showing: Showing {
    if was_handed_out(state, at, showing) and not was_handed_out(old state, at, showing) {
      at == screen and proposal.showings.has(showing) and now < showing.span.start
    }
  }

  // It stores all that are still in time, unless the screen has been given others since.
  claim any slots.time_left returned free {
    free != proposal.free or every showing in proposal.showings {
      showing.span.start <= now or was_handed_out(state, screen, showing)
    }
  }

  if slots.time_left(state, screen, proposal.made_at) != proposal.free { return false }
  for index, Showing { notice, language, span } in proposal.showings {
    invariant if slots.are_apart(old state) {
      slots.are_apart(state)
        and every later in proposal.showings[index..] { slots.is_clear(state, screen, later.span) }
    }

    if span.start <= now { continue }  // Planning took so long that it's too late for this one.
    seconds = ReadingSeconds(span.length())
    wording = wordings.to_hand_out(notices.version_of(state, notice, language), seconds)
    state.slots.insert((screen, span.start), Slot { notice, language, seconds, wording })
  }

  true
}

// This leaves out a showing that has begun, since a display that joined it would cut it short.
fn rotation(state: State, screen: Str, now: Second) -> Rotation {
  to_come = slots.handed_out(state, screen, Span { start: now + 1, end: now + hand_out_seconds })
  showings = to_come.map(showing => ShowingView {
    notice: showing.notice,
    language: showing.language,
    text: text_for(state, screen, showing),
    start: spans.timestamp(showing.span.start),
    end: spans.timestamp(showing.span.end),
  })

  Rotation { screen, now: spans.timestamp(now), showings }
}

fn text_for(state: State, screen: Str, showing: Showing) -> Text {
  Showing { notice, language, span } = showing
  slot = state.slots.get((screen, span.start)) else panic("the showing was handed out")
  wording = wordings.to_send(notices.version_of(state, notice, language), slot, span.start)
  wordings.text_of(state, notice, language, wording)
}
