// The routes by which the admin issues and revokes keys.
import codec
import error
import json { Json }
import server/auth
import server/http { Request, Response }
import server/verbs { Verbs }
import ./access { Admin }
import ./names { Code, Name }
import ./paging { Page, Paging }
import ./screens
import ./state { database, Key, Role, State }

pub fn add_routes(edit router: http.Router<Text>) {
  router.read("GET /keys", list)
  router.write("POST /keys", issue)
  router.write("DELETE /keys/:id", revoke)
}

type RoleName = supervisor | planner | display
data NewKey is Json { name: Name, role: RoleName, screen: Code? }
data KeyView is Json { id: Text, name: Text, role: RoleName, screen: Text? }

fn view(id: Str, key: Key) -> KeyView {
  match key.role {
    :supervisor => KeyView { id, name: key.name, role: :supervisor, screen: none }
    :planner => KeyView { id, name: key.name, role: :planner, screen: none }
    :display(screen) => KeyView { id, name: key.name, role: :display, screen }
  }
}

fn NewKey.stored_role(self, state: State) -> Role {
  match (@role, @screen) {
    (:supervisor, none) => :supervisor
    (:planner, none) => :planner
    (:display, some(screen)) => {
      screens.check_exists(state, screen)
      :display(screen)
    }
    else => fail error.bad_request("a display's key needs a screen, and no other key has one")
  }
}

fn list(_: Admin, request: Request, paging: Paging) -> Page<KeyView> {
  database.read(request, state => {
    page = state.keys.all().page(paging.cursor, paging.limit, (id, key) => view(id, key))
    Page { items: page.items, next: page.next }
  })
}

// Only the token's hash is stored, so this response is the one time that it's shown.
fn issue(admin: Admin, request: Request, new: NewKey) -> Response {
  token = auth.new_token()
  database.write(request, admin.by, (state, tx) => {
    id = tx.new_id()
    key = Key { name: new.name, role: new.stored_role(state), hash: codec.hex(token.hash) }
    state.keys.insert(id, key)
    http.json_of(201, view(id, key)).with_token("token", token)
  })
}

fn revoke(admin: Admin, request: Request, id: Str) -> Response {
  database.write(request, admin.by, (state, _) => {
    _ = error.found(state.keys.get(id))
    state.keys.remove(id)
    http.empty(204)
  })
}
