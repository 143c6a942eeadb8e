// The routes by which an operator describes the mesh, and every member sees its traffic.
import error
import json { Json }
import server/http { Request, Response, SignedIn }
import server/verbs { Verbs }
import ../access { Operator }
import ../backlog
import ../mesh { Allowance, Kbps, LinkId, Node }
import ../state { database, State, Traffic }

pub fn add_routes(edit router: http.Router<Text>) {
  router.read("GET /links", list)
  router.write("PUT /links/:a/:b", describe)
  router.write("DELETE /links/:a/:b", delete)
}

pub data LinkView {
  a: Text,
  b: Text,
  kbps: Int,
  allowance_bytes: Int,
  outstanding_bytes: Int,
  carried_bytes: Int,
  spared_bytes: Int,
  added_bytes: Int,
  failures: Int,
}

pub data LinkList { links: List<LinkView> }
pub LinkList is Json
pub LinkView is Json

// `expired_bytes` are still reserved on the link, and the next plan will free them.
fn view(state: State, id: LinkId, expired_bytes: Int) -> LinkView {
  (a, b) = id
  link = state.link(id)
  Traffic { carried_bytes, spared_bytes, added_bytes, failures } = state.traffic_on(id)
  LinkView {
    a,
    b,
    kbps: link.kbps,
    allowance_bytes: link.allowance_bytes,
    outstanding_bytes: link.outstanding_bytes - expired_bytes,
    carried_bytes,
    spared_bytes,
    added_bytes,
    failures,
  }
}

// The slowest links come first.
fn list(_: SignedIn<Text>, request: Request) -> LinkList {
  now = Clock.now()
  database.read(request, state => {
    var expired = Map<LinkId, Int>()
    for assignment in state.expired(now).values() {
      for id in assignment.route { expired.get_or_insert(id, 0) += assignment.bytes }
    }

    links = state.links.all().keys().map(id => view(state, id, expired.get(id) else 0))
    LinkList { links: links.sorted_by(link => link.kbps) }
  })
}

data Description is Json { kbps: Kbps, allowance_bytes: Allowance }

fn describe(caller: Operator, request: Request, a: Str, b: Str, given: Description) -> Response {
  id = mesh.link_between(mesh.check_node("a", a), mesh.check_node("b", b))
  error.check(a != b, "a link joins two different nodes", code: "same_node")
  reply = backlog.write_chore(request, caller, (state, tx) => {
    status: u16 = if state.links.has(id) { 200 } else { 201 }
    state.begin(:set_link(id, given.kbps, given.allowance_bytes), tx)

    // The figures aren't known until the chore's last change, so they're added below.
    if state.unfinished is not none { return http.empty(status) }
    http.json_of(status, view(state, id, 0))
  })

  if has_body(reply) { reply } else { show(database.state(), id) }
}

fn has_body(reply: Response) -> Bool { reply.bytes()?.size != 0 }

fn show(state: State, id: LinkId) -> Response {
  if not state.links.has(id) { fail error.not_found() }
  http.json_of(200, view(state, id, 0))
}

fn delete(caller: Operator, request: Request, a: Node, b: Node) -> Response {
  id = mesh.link_between(a, b)
  backlog.write_chore(request, caller, (state, tx) => {
    if not state.links.has(id) { fail error.not_found() }
    state.begin(:remove_link(id), tx)
    http.empty(204)
  })
}
