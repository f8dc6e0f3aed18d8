// The routes for the list of screens.
import error
import json { Json }
import time { Timestamp }
import server/http { Request, Response }
import server/verbs { Verbs }
import ./access { Office, Planner }
import ./names { Code, Name }
import ./paging { Page, Paging }
import ./spans
import ./state { database, Place, Screen, State }

pub fn add_routes(edit router: http.Router<Text>) {
  router.read("GET /screens", list)
  router.write("PUT /screens/:id", save)
}

pub fn check_exists(state: State, screen: Str) {
  error.check(state.screens.has(screen), "there's no such screen", code: "unknown_screen")
}

data ScreenBody is Json { name: Name, place: Place }
data ScreenView is Json { id: Text, name: Text, place: Place, last_fetch: Timestamp? }

fn view(state: State, id: Str, screen: Screen) -> ScreenView {
  last_fetch = state.last_fetches.get(id).map(spans.timestamp)
  ScreenView { id, name: screen.name, place: screen.place, last_fetch }
}

fn list(_: Office, request: Request, paging: Paging) -> Page<ScreenView> {
  database.read(request, state => {
    page =
      state.screens.all().page(paging.cursor, paging.limit, (id, screen) => view(state, id, screen))
    Page { items: page.items, next: page.next }
  })
}

fn save(planner: Planner, request: Request, id: Code, body: ScreenBody) -> Response {
  database.write(request, planner.by, (state, _) => {
    status: u16 = if state.screens.has(id) { 200 } else { 201 }
    screen = Screen { name: body.name, place: body.place }
    state.screens.put(id, screen)
    http.json_of(status, view(state, id, screen))
  })
}
