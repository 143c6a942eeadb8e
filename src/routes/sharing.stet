// The routes by which a household agrees to share, or stops.
import json { Json }
import server/http { Request, Response, SignedIn }
import server/verbs { Verbs }
import ../backlog
import ../mesh { Address }

pub fn add_routes(edit router: http.Router<Text>) {
  router.write("PUT /me/sharing", start_sharing)
  router.write("DELETE /me/sharing", stop_sharing)
}

data Consent is Json { address: Address }

fn start_sharing(caller: SignedIn<Text>, request: Request, given: Consent) -> Response {
  backlog.write(request, caller, (state, tx) => {
    _ = state.home_of(tx.user_id)
    state.start_sharing(tx.user_id, given.address)
    http.empty(204)
  })
}

fn stop_sharing(caller: SignedIn<Text>, request: Request) -> Response {
  backlog.write_chore(request, caller, (state, tx) => {
    tx.allow_when_full()
    state.begin(:stop_sharing(tx.user_id), tx)
    http.empty(204)
  })
}
