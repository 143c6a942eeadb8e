// The routes by which a member offers space for keeping files.
import json { Json }
import server/http { Request, Response, SignedIn }
import server/verbs { Verbs }
import ./state { database, Space }

pub fn add_routes(edit router: http.Router<Text>) {
  router.read("GET /me/keeping", show_mine)
  router.write("PUT /me/keeping", offer)
}

data NewOffer is Json { space_bytes: Space }

fn offer(caller: SignedIn<Text>, request: Request, given: NewOffer) -> Response {
  database.write(request, caller, (state, tx) => {
    if given.space_bytes < state.offer_of(tx.user_id).space_bytes { tx.allow_when_full() }
    state.offer_space(tx.user_id, given.space_bytes)
    http.empty(204)
  })
}

data Keeping is Json { space_bytes: Int, used_bytes: Int }

fn show_mine(caller: SignedIn<Text>) -> Keeping {
  offered = database.state().offer_of(caller.id)
  Keeping { space_bytes: offered.space_bytes, used_bytes: offered.used_bytes }
}
