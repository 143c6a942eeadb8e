// The routes by which an operator describes the mesh.
import error
import json { Json }
import server/http { Request, Response }
import server/verbs { Verbs }
import ./access { Operator }
import ./mesh { Allowance, Kbps, Link, LinkId, Node }
import ./state { database }

pub fn add_routes(edit router: http.Router<Text>) { router.write("PUT /links/:a/:b", describe) }

data Description is Json { kbps: Kbps, allowance_bytes: Allowance }
data LinkView is Json { a: Text, b: Text, kbps: Int, allowance_bytes: Int }

fn view(id: LinkId, link: Link) -> LinkView {
  LinkView { a: id.0, b: id.1, kbps: link.kbps, allowance_bytes: link.allowance_bytes }
}

fn describe(caller: Operator, request: Request, a: Node, b: Node, given: Description) -> Response {
  error.check(a != b, "a link joins two different nodes", code: "same_node")
  id = mesh.link_between(a, b)
  database.write(request, caller, (state, tx) => {
    status: u16 = if state.links.has(id) { 200 } else { 201 }
    state.expire(tx.now)
    state.set_link(id, given.kbps, given.allowance_bytes)
    http.json_of(status, view(id, state.link(id)))
  })
}
