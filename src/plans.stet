// The routes by which a household gets its plan and follows it.
import error
import json { Json }
import server/attachments
import server/http { Request, Response, SignedIn }
import server/rules
import server/verbs { Verbs }
import ./planning { Status }
import ./state { Assignment, database, Reason, State }

pub fn add_routes(edit router: http.Router<Text>) {
  router.write("POST /files/:id/plan", plan)
  router.stream("GET /files/:id/pieces/:piece", send_piece)
  router.write("POST /assignments/:id/failure", report_failure)
}

pub data Step {
  id: Text,
  piece: Int,
  bytes: Int,
  sha256: Text,
  neighbor: Text?,  // its address, or null for this server
  path: Text,
  expires_at: Moment,
}

pub data Plan { status: Status, missing: Int, assignments: List<Step> }
pub Step is Json { writes_null = true }
pub Plan is Json

fn step(state: State, id: Str, assignment: Assignment) -> Step {
  Assignment { file, piece, bytes, expires_at, .. } = assignment
  stored = state.pieces.get((file, piece)) else panic("an assigned piece is stored")
  neighbor = assignment.neighbor.map(member => {
    state.sharers.get(member) else panic("an assigned neighbor shares")
  })

  path = "/files/{file}/pieces/{piece}"
  Step { id, piece, bytes, sha256: stored.sha256, neighbor, path, expires_at }
}

// Asking again is harmless, and a stored reply could name a neighbor who has since stopped sharing.
// So this ignores an idempotency key.
fn plan(caller: SignedIn<Text>, request: Request, id: Str) -> Response {
  database.write(request, rules.caller(caller).ignore_idempotency_key(), (state, tx) => {
    household = tx.user_id
    status = planning.top_up(edit state, edit tx, household, id)
    file = error.found(state.files.get(id))
    http.json_of(200, Plan {
      status,
      missing: file.piece_count() - state.held_by(household, id).count(),
      assignments: state.assignments_of(household, id).map(((key, row)) => step(state, key, row)),
    })
  })
}

// The server only sends a piece that it's assigned to, or anyone could go around the allowances.
fn send_piece(
  caller: SignedIn<Text>,
  edit out: http.Stream,
  request: Request,
  id: Str,
  piece: Int,
) {
  now = Clock.now()
  stored = database.read(request, state => {
    found = error.found(state.pieces.get((id, piece)))
    is_assigned = state.assignments_of(caller.id, id).any(((_, assignment)) => {
      assignment.piece == piece and assignment.neighbor is none and assignment.is_live(now)
    })

    if not is_assigned {
      fail error.conflict("your plan doesn't name the server for this piece", code: "not_assigned")
    }

    found
  })

  folder = database.upload_folder()
  attachments.send(request, folder, stored, "application/octet-stream", "piece-{piece}", edit out)
}

data Failure is Json { reason: Reason }

fn report_failure(caller: SignedIn<Text>, request: Request, id: Str, failure: Failure) -> Response {
  database.write(request, caller, (state, tx) => {
    assignment = error.found(state.assignments.get(id))
    if assignment.household != tx.user_id or not assignment.is_live(tx.now) {
      fail error.not_found()
    }

    tx.allow_when_full()
    state.report_failure(id, failure.reason, tx.now)
    http.empty(204)
  })
}
