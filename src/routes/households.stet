// The routes for who the members are, and where their households sit in the mesh.
import error
import json { Json }
import server/http { Request, Response, SignedIn }
import server/members { Member }
import server/saved_state { Tx }
import server/verbs { Verbs }
import ../access { Operator, Role }
import ./accounts
import ../backlog
import ../mesh { Node }
import ./paging { PageQuery }
import ../state { database, State }

pub fn add_routes(edit router: http.Router<Text>) {
  router.read("GET /me", show_me)
  router.read("GET /members", list)
  router.write("DELETE /members/:name", remove)
  router.write("PUT /members/:name/role", set_role)
  router.write("PUT /members/:name/node", set_node)
  router.write("DELETE /members/:name/node", clear_node)
}

data MemberView { name: Text, role: Role, node: Text?, shares_at: Text? }
MemberView is Json { writes_null = true }

fn view(state: State, member: Member) -> MemberView {
  MemberView {
    name: member.name,
    role: Role.of_rank(member.role),
    node: state.homes.get(member.id),
    shares_at: state.sharers.get(member.id),
  }
}

fn show_me(caller: SignedIn<Text>) -> MemberView {
  view(database.state(), error.found(database.members().get(caller.id)))
}

data MemberPage { members: List<MemberView>, next: Text? }
MemberPage is Json { writes_null = true }

fn list(_: Operator, request: Request, query: PageQuery) -> MemberPage {
  page = database.members().list(after: query.from, limit: 200)
  database.read(request, state => {
    MemberPage { members: page.items.map(member => view(state, member)), next: page.next }
  })
}

// A name may look like an e-mail address, but it's only a name, and nothing here confirms it.
pub fn id_of(tx: Tx, name: Str) -> Text { error.found(tx.members.any_by_name(name)).id }

// The library's permission for staff leaves out their peers and themselves. It still refuses the
// write of an operator who has been dismissed meanwhile.
fn over_anyone(_: Operator) -> members.Permission { members.allowed_by_app() }

fn remove(caller: Operator, request: Request, name: Str) -> Response {
  backlog.write_chore(request, caller, (state, tx) => {
    id = id_of(tx, name)
    accounts.remove_member(edit state, edit tx, id, over_anyone(caller))
    http.empty(204)
  })
}

data NewRole is Json { role: Role }

fn set_role(caller: Operator, request: Request, name: Str, given: NewRole) -> Response {
  database.write(request, caller, (_, tx) => {
    id = id_of(tx, name)
    accounts.set_role(edit tx, id, given.role, over_anyone(caller))
    http.empty(204)
  })
}

data Placement is Json { node: Node }

// Anyone who can reach the server may join, so this is also how a household is let in.
fn set_node(caller: Operator, request: Request, name: Str, given: Placement) -> Response {
  backlog.write_chore(request, caller, (state, tx) => {
    state.begin(:set_home(id_of(tx, name), given.node), tx)
    http.empty(204)
  })
}

fn clear_node(caller: Operator, request: Request, name: Str) -> Response {
  backlog.write_chore(request, caller, (state, tx) => {
    state.begin(:set_home(id_of(tx, name), none), tx)
    http.empty(204)
  })
}
