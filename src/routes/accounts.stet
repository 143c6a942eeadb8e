// Signing up, logging in and leaving, and the two edits that can end an operator's role.
import error
import server/account
import server/http { Anyone, NoLimit, Request, Response, SignedIn }
import server/members
import server/saved_state { Tx }
import server/verbs { Verbs }
import ../access { Role }
import ../backlog
import ../state { database, State }

pub fn add_routes(edit router: http.Router<Text>) {
  router.write("POST /logout", log_out)

  // These hash a password, so they get a longer time limit.
  router.with(members.slow, group => {
    group.write("POST /join", join)
    group.write("POST /login", log_in)
    group.write("DELETE /me", leave)
  })
}

// server/members limits the rate of these two itself.
fn join(_: Anyone<NoLimit>, request: Request) -> Response {
  members.sign_up_by_name(request, database)
}

fn log_in(_: Anyone<NoLimit>, request: Request) -> Response {
  members.log_in_by_name(request, database)
}

fn log_out(caller: SignedIn<Text>, request: Request) -> Response {
  members.log_out(request, caller, database)
}

fn leave(caller: SignedIn<Text>, request: Request) -> Response {
  members.confirm_password(request, caller, account.password_in(request), database)
  backlog.write_chore(request, caller, (state, tx) => {
    remove_member(edit state, edit tx, tx.user_id, members.as_self())
    http.empty(204)
  })
}

// The chore begins in the same change that removes the account, so nobody is sent to it afterward.
pub fn remove_member(edit state: State, edit tx: Tx, id: Str, permission: members.Permission) {
  check_not_last_operator(tx, id)
  tx.allow_when_full()
  state.begin(:remove_member(id), tx)
  members.remove_account(edit tx, id, permission, database)
}

pub fn set_role(edit tx: Tx, id: Str, role: Role, permission: members.Permission) {
  if role is not :operator { check_not_last_operator(tx, id) }
  members.set_role(edit tx, id, role.rank, permission, database)
}

fn check_not_last_operator(tx: Tx, id: Str) {
  if access.is_operator(tx.members, id) and access.count_operators(tx.members) == 1 {
    fail error.conflict("appoint another operator first", code: "last_operator")
  }
}
