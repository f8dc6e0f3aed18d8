// The routes for crews and their workers.
import error
import json { Json }
import server/http { Request, Response }
import server/verbs { Verbs }
import ./access { Office, Planner }
import ./moves
import ./names { Badge, Code, Language, Name }
import ./paging { Page, Paging }
import ./settling
import ./spans
import ./state { Crew, database, State, Worker }

const max_workers_in_crew = 500

pub fn add_routes(edit router: http.Router<Text>) {
  router.read("GET /crews", list)
  router.write("PUT /crews/:id", save)
  router.read("GET /crews/:id/workers", list_workers)
  router.write("PUT /workers/:id", save_worker)
  router.write("DELETE /workers/:id", remove_worker)
}

pub fn check_exists(state: State, crew: Str) {
  error.check(state.crews.has(crew), "there's no such crew", code: "unknown_crew")
}

data CrewBody is Json { name: Name, language: Language }
data CrewView is Json { id: Text, name: Text, language: Text, workers: Int }

fn view(state: State, id: Str, crew: Crew) -> CrewView {
  workers = state.workers.count_by(it => it.crew, id)
  CrewView { id, name: crew.name, language: crew.language, workers }
}

fn list(_: Office, request: Request, paging: Paging) -> Page<CrewView> {
  database.read(request, state => {
    page = state.crews.all().page(paging.cursor, paging.limit, (id, crew) => view(state, id, crew))
    Page { items: page.items, next: page.next }
  })
}

fn save(planner: Planner, request: Request, id: Code, body: CrewBody) -> Response {
  database.write(request, planner.by, (state, _) => {
    // Another language would change which past showings counted for the crew.
    if state.crews.get(id) is some(saved)
        and saved.language != body.language
        and state.has_stays(id) {
      fail error.conflict("a crew with stays can't change its language", code: "language_fixed")
    }

    status: u16 = if state.crews.has(id) { 200 } else { 201 }
    crew = Crew { name: body.name, language: body.language }
    state.crews.put(id, crew)
    http.json_of(status, view(state, id, crew))
  })
}

data WorkerBody is Json { name: Name, badge: Badge, crew: Code }
data WorkerView is Json { id: Text, name: Text, badge: Text, crew: Text }

fn worker_view(id: Str, worker: Worker) -> WorkerView {
  WorkerView { id, name: worker.name, badge: worker.badge, crew: worker.crew }
}

// A badge's number is enough to acknowledge as its holder, so only planners see it.
fn list_workers(_: Planner, request: Request, id: Code, paging: Paging) -> Page<WorkerView> {
  database.read(request, state => {
    _ = error.found(state.crews.get(id))
    page =
      state.workers.all_with_key(it => it.crew, id).page(paging.cursor, paging.limit, worker_view)
    Page { items: page.items, next: page.next }
  })
}

fn save_worker(planner: Planner, request: Request, id: Code, body: WorkerBody) -> Response {
  database.write(request, planner.by, (state, tx) => {
    check_exists(state, body.crew)
    worker = Worker { name: body.name, badge: body.badge, crew: body.crew }
    if state.workers.has_conflict(id, worker) {
      fail error.conflict("another worker has that badge", code: "badge_taken")
    }

    former_crew = state.workers.get(id)?.crew
    state.workers.put(id, worker)
    if state.workers.count_by(it => it.crew, worker.crew) > max_workers_in_crew {
      fail error.conflict("a crew has at most {max_workers_in_crew} workers", code: "over_quota")
    }

    if former_crew != worker.crew {
      now = spans.second_of(tx.now)
      moves.record(edit state, id, former_crew, now)
      if former_crew is some(left) { settling.review_crew(edit state, left, now) }
      settling.review_crew(edit state, worker.crew, now)
    }

    http.json_of(if former_crew is none { 201 } else { 200 }, worker_view(id, worker))
  })
}

fn remove_worker(planner: Planner, request: Request, id: Code) -> Response {
  database.write(request, planner.by, (state, tx) => {
    worker = error.found(state.workers.get(id))
    now = spans.second_of(tx.now)
    state.workers.remove(id)
    moves.record(edit state, id, worker.crew, now)
    settling.review_crew(edit state, worker.crew, now)
    http.empty(204)
  })
}
