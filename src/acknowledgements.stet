// Workers acknowledge a notice by badge. Once a whole crew has, the notice is settled for that
// crew, and takes no more screen time for it.
import error
import json { Json }
import time { Timestamp }
import server/http { Request, Response }
import server/rate
import server/verbs { Verbs }
import ./access { Display, Office }
import ./names { Badge }
import ./paging { Page, Paging }
import ./settling
import ./spans
import ./state { Acknowledgement, database }

pub fn add_routes(edit router: http.Router<Text>) {
  router.write("POST /display/acknowledgements", acknowledge)
  router.read("GET /notices/:id/acknowledgements", list)
}

data Swipe is Json { notice: Text, badge: Badge }
data Receipt is Json { notice: Text, acknowledged_at: Timestamp }

// The burst allows for the largest crew, with none of its badges on record yet.
const unknown_badges = rate.Rate { name: "unknown badges", n: 10, per: 1m, burst: 500 }

// Past the limit, a known badge is refused too, or the reply would still tell a right guess.
fn limit_guesses(display: Display, badge: Str) {
  is_known = database.state().workers.find(it => it.badge, badge) is not none
  receipt = rate.try_charge(unknown_badges, display.by.id, 1)
    else fail rate.over_limit_error(unknown_badges, display.by.id)
  if is_known { rate.refund(unknown_badges, take receipt) } else { rate.commit(take receipt) }
}

// A second swipe changes nothing, and gets 200 in place of 201.
fn acknowledge(display: Display, request: Request, swipe: Swipe) -> Response {
  limit_guesses(display, swipe.badge)
  database.write(request, display.by, (state, tx) => {
    now = spans.second_of(tx.now)
    (worker_id, worker) = state.workers.find(it => it.badge, swipe.badge)
      else fail error.bad_request("no worker has that badge", code: "unknown_badge")
    notice = state.notices.get(swipe.notice)
      else fail error.bad_request("there's no such notice", code: "unknown_notice")

    key = (swipe.notice, worker_id)
    if state.acknowledgements.get(key) is some(earlier) {
      return http.json_of(200, Receipt {
        notice: swipe.notice,
        acknowledged_at: spans.timestamp(earlier.at),
      })
    }

    if not notice.audience.has(worker.crew) {
      fail error.conflict("that notice isn't for this worker's crew", code: "not_in_audience")
    }

    if now < notice.runs.start or notice.withdrawn_at is not none {
      fail error.conflict(
        "that notice hasn't started, or has been withdrawn",
        code: "notice_closed",
      )
    }

    state.acknowledgements.insert(key, Acknowledgement { screen: display.screen, at: now })

    if now < notice.runs.end {
      settling.review(edit state, swipe.notice, worker.crew, now)
    } else {
      settling.review_late(edit state, swipe.notice, notice, worker_id, worker.crew, now)
    }

    http.json_of(201, Receipt { notice: swipe.notice, acknowledged_at: spans.timestamp(now) })
  })
}

data Entry is Json { worker: Text, screen: Text, acknowledged_at: Timestamp }

fn list(_: Office, request: Request, id: Str, paging: Paging) -> Page<Entry> {
  database.read(request, state => {
    _ = error.found(state.notices.get(id))
    page = state.acknowledgements.all()
      .under(id)
      .page(paging.cursor, paging.limit, ((_, worker), saved) => {
        Entry { worker, screen: saved.screen, acknowledged_at: spans.timestamp(saved.at) }
      })

    Page { items: page.items, next: page.next }
  })
}
