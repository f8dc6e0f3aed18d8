// Workers acknowledge a notice by badge. Once a whole crew has, the notice is settled for that
// crew, and takes no more screen time for it.
import error
import json { Json }
import time { Timestamp }
import server/http { Request, Response }
import server/verbs { Verbs }
import ./access { Display, Office }
import ./names { Badge }
import ./notices
import ./paging { Page, Paging }
import ./spans { last_second, Second, Span }
import ./state { Acknowledgement, database, State }

pub fn add_routes(edit router: http.Router<Text>) {
  router.write("POST /display/acknowledgements", acknowledge)
  router.read("GET /notices/:id/acknowledgements", list)
}

pub fn is_settled_now(state: State, notice: Str, crew: Str) -> Bool {
  state.settled.get((notice, crew)) is some(periods) and periods.last()?.end == last_second
}

// Call this after any change to who is in the crew.
pub fn review_crew(edit state: State, crew: Str, now: Second) {
  for (id, notice) in notices.on_after(state, now) {
    if notice.audience.has(crew) { review(edit state, id, crew, now) }
  }
}

// Begins or ends a settled period, if the crew has just become all acknowledged or stopped being
// so. Earlier periods are kept, so that a newcomer doesn't make past stays look neglected.
fn review(edit state: State, notice: Str, crew: Str, now: Second) {
  // A crew with no workers on record can't acknowledge, and so goes on being shown its notices.
  workers = state.workers.all_with_key(it => it.crew, crew).keys()
  is_settled =
    not workers.is_empty() and workers.all(worker => state.acknowledgements.has((notice, worker)))

  if is_settled == is_settled_now(state, notice, crew) { return }

  var periods = state.settled.get((notice, crew)) else []
  if is_settled {
    periods.push(Span { start: now, end: last_second })
  } else if periods.pop() is some(ongoing) and spans.between(ongoing.start, now) is some(ended) {
    periods.push(ended)
  }

  state.settled.put((notice, crew), periods)
}

data Swipe is Json { notice: Text, badge: Badge }
data Receipt is Json { notice: Text, acknowledged_at: Timestamp }

// A second swipe changes nothing, and gets 200 in place of 201.
fn acknowledge(display: Display, request: Request, swipe: Swipe) -> Response {
  database.write(request, display.by, (state, tx) => {
    now = spans.second_of(tx.now)
    (worker_id, worker) = state.workers.find(it => it.badge, swipe.badge)
      else fail error.bad_request("no worker has that badge", code: "unknown_badge")
    notice = state.notices.get(swipe.notice)
      else fail error.bad_request("there's no such notice", code: "unknown_notice")

    key = (swipe.notice, worker_id)
    if state.acknowledgements.get(key) is some(earlier) {
      return http.json_of(200, Receipt {
        notice: swipe.notice,
        acknowledged_at: spans.timestamp(earlier.at),
      })
    }

    if not notice.audience.has(worker.crew) {
      fail error.conflict("that notice isn't for this worker's crew", code: "not_in_audience")
    }

    if now < notice.runs.start or notice.withdrawn_at is not none {
      fail error.conflict(
        "that notice hasn't started, or has been withdrawn",
        code: "notice_closed",
      )
    }

    state.acknowledgements.insert(key, Acknowledgement { screen: display.screen, at: now })

    // A crew that had acknowledged a notice by its end may have gained workers since.
    if not is_settled_now(state, swipe.notice, worker.crew) {
      review(edit state, swipe.notice, worker.crew, now)
    }

    http.json_of(201, Receipt { notice: swipe.notice, acknowledged_at: spans.timestamp(now) })
  })
}

data Entry is Json { worker: Text, screen: Text, acknowledged_at: Timestamp }

fn list(_: Office, request: Request, id: Str, paging: Paging) -> Page<Entry> {
  database.read(request, state => {
    _ = error.found(state.notices.get(id))
    page = state.acknowledgements.all()
      .under(id)
      .page(paging.cursor, paging.limit, ((_, worker), saved) => {
        Entry { worker, screen: saved.screen, acknowledged_at: spans.timestamp(saved.at) }
      })

    Page { items: page.items, next: page.next }
  })
}
