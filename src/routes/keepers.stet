// The routes by which a member offers space, and a librarian appoints it to keep a file there.
import error
import format
import json { Json }
import server/http { Request, Response, SignedIn }
import server/verbs { Verbs }
import ../access { Librarian }
import ../backlog
import ../catalog { FileId }
import ./households
import ../state { database, Space, State }

pub fn add_routes(edit router: http.Router<Text>) {
  router.read("GET /keepers", list)
  router.read("GET /me/keeping", show_mine)
  router.write("PUT /me/keeping", offer)
  router.write("PUT /files/:id/keepers/:name", appoint)
  router.write("DELETE /files/:id/keepers/:name", dismiss)
}

data NewOffer is Json { space_bytes: Space }

fn offer(caller: SignedIn<Text>, request: Request, given: NewOffer) -> Response {
  backlog.write(request, caller, (state, tx) => {
    if given.space_bytes < state.offer_of(tx.user_id).space_bytes { tx.allow_when_full() }
    state.offer_space(tx.user_id, given.space_bytes)
    http.empty(204)
  })
}

fn appoint(librarian: Librarian, request: Request, id: FileId, name: Str) -> Response {
  backlog.write(request, librarian.caller, (state, tx) => {
    state.appoint(households.id_of(tx, name), id)
    http.empty(204)
  })
}

fn dismiss(librarian: Librarian, request: Request, id: FileId, name: Str) -> Response {
  backlog.write(request, librarian.caller, (state, tx) => {
    keeper = households.id_of(tx, name)
    if not state.keeps(keeper, id) { fail error.not_found() }
    tx.allow_when_full()
    state.end_appointment(keeper, id)
    http.empty(204)
  })
}

// ## Watching

pub type Progress = stocked | working | idle
pub data KeptFile { id: Text, name: Text, missing: Int, state: Progress }
pub data Keeping { space_bytes: Int, used_bytes: Int, files: List<KeptFile> }
pub Keeping is Json

// Returns the households with an assignment that has expired, whom the next plan will stall.
fn overdue_households(state: State, now: Moment) -> Set<Text> {
  Set.of(state.expired(now).values().map(it => it.household))
}

fn view(state: State, member: Str, overdue: Set<Text>, now: Moment) -> Keeping {
  files = state.kept_by(member).map(id => {
    file = state.files.get(id) else panic("an appointment ends with its file")
    missing = file.piece_count() - state.held_by(member, id).count()
    is_working = state.is_at_work(member, id, now) and not overdue.has(member)
    progress: Progress = if missing == 0 { :stocked } else if is_working { :working } else { :idle }
    KeptFile { id: Text(id), name: file.name, missing, state: progress }
  })

  offered = state.offer_of(member)
  Keeping { space_bytes: offered.space_bytes, used_bytes: offered.used_bytes, files }
}

fn show_mine(caller: SignedIn<Text>, request: Request) -> Keeping {
  now = Clock.now()
  database.read(request, state => view(state, caller.id, overdue_households(state, now), now))
}

data Keeper { name: Text, node: Text?, keeping: format.Flat<Keeping> }
Keeper is Json { writes_null = true }
data KeeperList is Json { keepers: List<Keeper> }

fn list(_: Librarian, request: Request) -> KeeperList {
  (now, members) = (Clock.now(), database.members().list().items)
  database.read(request, state => {
    overdue = overdue_households(state, now)
    offering =
      members.filter(member => state.space.has(member.id)).sorted_by(member => member.name[..])
    keepers = offering.map(member => Keeper {
      name: member.name,
      node: state.homes.get(member.id),
      keeping: format.Flat(view(state, member.id, overdue, now)),
    })

    KeeperList { keepers }
  })
}
