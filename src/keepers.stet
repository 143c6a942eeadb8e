// The routes by which a member offers space, and a librarian appoints it to keep a file there.
import error
import json { Json }
import server/http { Request, Response, SignedIn }
import server/verbs { Verbs }
import ./access { Librarian }
import ./households
import ./state { database, Space, State }

pub fn add_routes(edit router: http.Router<Text>) {
  router.read("GET /me/keeping", show_mine)
  router.write("PUT /me/keeping", offer)
  router.write("PUT /files/:id/keepers/:name", appoint)
  router.write("DELETE /files/:id/keepers/:name", dismiss)
}

data NewOffer is Json { space_bytes: Space }

fn offer(caller: SignedIn<Text>, request: Request, given: NewOffer) -> Response {
  database.write(request, caller, (state, tx) => {
    if given.space_bytes < state.offer_of(tx.user_id).space_bytes { tx.allow_when_full() }
    state.offer_space(tx.user_id, given.space_bytes)
    http.empty(204)
  })
}

fn appoint(librarian: Librarian, request: Request, id: Str, name: Str) -> Response {
  database.write(request, librarian.caller, (state, tx) => {
    state.appoint(households.id_of(tx, name), id)
    http.empty(204)
  })
}

fn dismiss(librarian: Librarian, request: Request, id: Str, name: Str) -> Response {
  database.write(request, librarian.caller, (state, tx) => {
    keeper = households.id_of(tx, name)
    if not state.keeps(keeper, id) { fail error.not_found() }
    tx.allow_when_full()
    state.end_appointment(keeper, id)
    http.empty(204)
  })
}

// ## Watching

pub data KeptFile { id: Text, name: Text, missing: Int }
pub data Keeping { space_bytes: Int, used_bytes: Int, files: List<KeptFile> }
pub Keeping is Json

fn view(state: State, member: Str) -> Keeping {
  files = state.kept_by(member).map(id => {
    file = state.files.get(id) else panic("an appointment ends with its file")
    KeptFile {
      id,
      name: file.name,
      missing: file.piece_count() - state.held_by(member, id).count(),
    }
  })

  offered = state.offer_of(member)
  Keeping { space_bytes: offered.space_bytes, used_bytes: offered.used_bytes, files }
}

fn show_mine(caller: SignedIn<Text>, request: Request) -> Keeping {
  database.read(request, state => view(state, caller.id))
}
