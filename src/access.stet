// Who may do what. A handler takes one of these callers, and never tests a role itself.
import codec
import error
import server/auth
import server/config
import server/http { SignedIn }
import server/saved_state { Tx }
import server/verbs { NoDatabase }
import ./roster
import ./state { database, Role, State }

const admin_level = 1
const key_level = 0

// The admin's token comes from a setting, and everyone else has a key that the admin issued.
pub fn sign_in(admin: config.Tokens, request: http.SignInRequest) -> auth.SignIn<Text> {
  if auth.verify_token(request.bearer(), admin) is some(proof) {
    return auth.by_proof(proof, admin_level)
  }

  auth.by_hash(request.bearer(), hash => {
    (id, _) = database.state().keys.find(it => it.hash, codec.hex(hash)) else return :unknown
    :found(id, key_level)
  })
}

// Returns none for the admin. A key may have been revoked while its request's body was arriving.
fn role_of(by: SignedIn<Text>) -> Role? {
  if is_admin(by) { return none }
  key = database.state().keys.get(by.id) else fail error.new(401, code: "key_revoked")
  key.role
}

fn not_allowed() -> error.Error {
  error.forbidden("this key's role can't do that", code: "not_allowed")
}

fn is_admin(by: SignedIn<Text>) -> Bool { by.role == admin_level }

fn refuse_unless(is_allowed: Bool) {
  if not is_allowed { fail not_allowed() }
}

pub check Admin { pub readonly by: SignedIn<Text> }

pub Admin is verbs.Caller<Text> {
  checks = ["admin"]
  fn admit(take by: SignedIn<Text>, _given: (), edit _tx: NoDatabase) -> Admin {
    refuse_unless(is_admin(by))
    Admin { by }
  }
}

// A planner or the admin.
pub check Planner { pub readonly by: SignedIn<Text> }

pub Planner is verbs.Caller<Text> {
  checks = ["planner"]
  fn admit(take by: SignedIn<Text>, _given: (), edit _tx: NoDatabase) -> Planner {
    refuse_unless(is_admin(by) or role_of(by) is some(:planner))
    Planner { by }
  }
}

// A supervisor or the admin.
pub check Supervisor { pub readonly by: SignedIn<Text> }

pub Supervisor is verbs.Caller<Text> {
  checks = ["supervisor"]
  fn admit(take by: SignedIn<Text>, _given: (), edit _tx: NoDatabase) -> Supervisor {
    refuse_unless(is_admin(by) or role_of(by) is some(:supervisor))
    Supervisor { by }
  }
}

// A supervisor, a planner or the admin. A display stands in a public place, so it reads none of
// their lists.
pub check Office {}

pub Office is verbs.Caller<Text> {
  checks = ["office"]
  fn admit(take by: SignedIn<Text>, _given: (), edit _tx: NoDatabase) -> Office {
    refuse_unless(is_admin(by) or role_of(by) is some(:supervisor | :planner))
    Office {}
  }
}

// A display, whose screen comes from its key and never from the request.
pub check Display { pub readonly by: SignedIn<Text>, pub readonly screen: Text }

pub Display is verbs.Caller<Text> {
  checks = ["display"]
  fn admit(take by: SignedIn<Text>, _given: (), edit _tx: NoDatabase) -> Display {
    some(:display(screen)) = role_of(by) else fail not_allowed()
    Display { by, screen }
  }
}

// Guards each table, in case a route that changes it takes the wrong caller.
pub fn guard_tables(before: State, after: State, edit tx: Tx) {
  (by_admin, role) = (tx.role == admin_level, before.keys.get(tx.user_id)?.role)
  tx.guard_rule(
    "only the admin changes keys",
    by_admin or after.keys.all_changes(before.keys, (_, _, _) => false),
  )

  notices_untouched = after.notices.all_changes(before.notices, (_, _, _) => false)
    and after.texts.all_changes(before.texts, (_, _, _) => false)
    and after.corrected_texts.all_changes(before.corrected_texts, (_, _, _) => false)
  tx.guard_rule(
    "only supervisors change notices",
    by_admin or role is some(:supervisor) or notices_untouched,
  )

  // A change with no caller may add the coming stays of a pattern that a planner saved.
  keeps_up = after.stays.all_changes(before.stays, (_, old_stay, new_stay) => {
    tx.user_id == ""
      and old_stay is none
      and new_stay is some(stay)
      and tx.now.seconds() < stay.span.start
      and roster.is_called_for(before, stay)
  })

  floor_untouched = keeps_up
    and after.screens.all_changes(before.screens, (_, _, _) => false)
    and after.crews.all_changes(before.crews, (_, _, _) => false)
    and after.workers.all_changes(before.workers, (_, _, _) => false)
    and after.moves.all_changes(before.moves, (_, _, _) => false)
    and after.patterns.all_changes(before.patterns, (_, _, _) => false)
    and after.cancellations.all_changes(before.cancellations, (_, _, _) => false)
  tx.guard_rule(
    "only planners change stays, patterns, screens, crews and workers",
    by_admin or role is some(:planner) or floor_untouched,
  )

  own = if role is some(:display(screen)) { some(screen) } else { none }
  at_own_screen = after.slots.all_changes(before.slots, ((screen, _), _, _) => own == screen)
    and after.last_fetches.all_changes(before.last_fetches, (screen, _, _) => own == screen)
    and after.promises.all_changes(before.promises, (screen, _, _) => own == screen)
    and after.acknowledgements.all_new_values(
      before.acknowledgements,
      it => it.screen,
      screen => own == screen,
    )
  tx.guard_rule("only a screen's own display fetches and takes swipes for it", at_own_screen)
}
