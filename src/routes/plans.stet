// The routes by which a household gets its plan and follows it.
import error
import json { Json }
import server/attachments
import server/blobs
import server/http { Request, Response, SignedIn }
import server/rules
import server/verbs { Verbs }
import ../backlog
import ../catalog { FileId }
import ../planning/download { Download }
import ../planning/top_up { Status }
import ../state { Assignment, database, Reason, State }

pub fn add_routes(edit router: http.Router<Text>) {
  router.write("POST /files/:id/plan", plan)
  router.stream("GET /files/:id/pieces/:piece", send_piece)
  router.write("POST /assignments/:id/failure", report_failure)
  router.write("POST /assignments/:id/renewal", renew)
}

pub data Step {
  id: Text,
  piece: Int,
  bytes: Int,
  sha256: Text,
  neighbor: Text?,  // its address, or null for this server
  path: Text,
  expires_at: Moment,
}

pub data Plan { status: Status, missing: Int, assignments: List<Step> }
pub Step is Json { writes_null = true }
pub Plan is Json

spec fn describes(state: State, shown: Step, assignment: Assignment) -> Bool {
  Assignment { file, piece, bytes, expires_at, .. } = assignment
  (shown.piece, shown.bytes, shown.expires_at) == (piece, bytes, expires_at)
    and shown.path == "/files/{file}/pieces/{piece}"
    and state.pieces.row((file, piece))?.sha256 == shown.sha256
    and match assignment.neighbor {
      some(member) => shown.neighbor is some(address) and state.sharers.row(member) == address
      none => shown.neighbor is none
    }
}

fn step(state: State, id: Str, assignment: Assignment) -> Step {
  claim result.id == id and describes(state, result, assignment)

  Assignment { file, piece, bytes, expires_at, .. } = assignment
  stored = state.pieces.get((file, piece)) else panic("an assigned piece is stored")
  neighbor = assignment.neighbor.map(member => {
    state.sharers.get(member) else panic("an assigned neighbor shares")
  })

  path = "/files/{file}/pieces/{piece}"
  Step { id, piece, bytes, sha256: stored.sha256, neighbor, path, expires_at }
}

fn steps_of(state: State, household: Str, file: FileId) -> List<Step> {
  // The reply shows the household's assignments for the file, all of them and no others.
  claim every shown in result {
    state.assignments.row(shown.id) is some(row)
      and row.household == household
      and row.file == file
      and describes(state, shown, row)
  }

  claim every id: Text {
    if state.assignments.row(id) is some(row) and row.household == household and row.file == file {
      any shown in result { shown.id == id }
    }
  }

  // Nobody is sent to an address where sharing has stopped, or for a piece that isn't there.
  claim every shown in result {
    if state.is_valid() and shown.neighbor is some(address) {
      state.closed_addresses.row(address) is none and any member: Text {
        state.sharers.row(member) == address and state.holds(member, file, shown.piece)
      }
    }
  }

  state.assignments_of(household, file).map(((id, row)) => step(state, id, row))
}

// Asking again is harmless, and a stored reply could name a neighbor who has since stopped sharing.
// So this ignores an idempotency key.
fn plan(caller: SignedIn<Text>, request: Request, id: FileId) -> Response {
  claim before http.json_of<Plan>(_, sent) {
    any top_up.top_up(_, _, _) returned decided { sent.status == decided }
  }

  claim before http.json_of<Plan>(_, sent) {
    any steps_of(_, _, file) returned steps { file == id and sent.assignments == steps }
  }

  backlog.write(request, rules.caller(caller).ignore_idempotency_key(), (state, tx) => {
    household = tx.user_id
    download = Download.of(state, household, id)
    status = top_up.make_plan(edit state, edit tx, download)
    http.json_of(200, Plan {
      status,
      missing: download.file.piece_count() - state.held_by(household, id).count(),
      assignments: steps_of(state, household, id),
    })
  })
}

// The server only sends a piece that it's assigned to, or anyone could go around the allowances.
fn send_piece(
  caller: SignedIn<Text>,
  edit out: http.Stream,
  request: Request,
  id: FileId,
  piece: Int,
) {
  now = Clock.now()
  stored = database.read(request, state => {
    if not state.files.has(id) { fail error.not_found() }
    found = error.found(state.pieces.get((id, piece)))
    is_assigned = state.assignments_of(caller.id, id).any(((_, assignment)) => {
      assignment.piece == piece and assignment.neighbor is none and assignment.is_live(now)
    })

    if not is_assigned {
      fail error.conflict("your plan doesn't name the server for this piece", code: "not_assigned")
    }

    found
  })

  check_is_intact(stored)
  folder = database.upload_folder()
  attachments.send(request, folder, stored, "application/octet-stream", "piece-{piece}", edit out)
}

// Fails with 503 if the piece is missing or damaged. `attachments.send` only finds damage as it
// reads, when its 200 may have begun, and no documented call reads an attachment without sending
// it.
fn check_is_intact(stored: attachments.File) {
  blobs.read(database.upload_folder(), stored.blob, 0, stored.blob.size, _ => {})
}

data Failure is Json { reason: Reason }

fn report_failure(caller: SignedIn<Text>, request: Request, id: Str, failure: Failure) -> Response {
  backlog.write(request, caller, (state, tx) => {
    state.expire(tx.now)
    is_heard =
      state.hears_report(tx.user_id, id, tx.now, member => tx.members.get(member) is not none)
    if not is_heard { fail error.not_found() }
    tx.allow_when_full()
    state.report_failure(id, failure.reason, tx.now)
    http.empty(204)
  })
}

pub data Renewal { expires_at: Moment }
pub Renewal is Json

// This ignores an idempotency key too, since a stored reply could give a time that's out of date.
fn renew(caller: SignedIn<Text>, request: Request, id: Str) -> Response {
  backlog.write(request, rules.caller(caller).ignore_idempotency_key(), (state, tx) => {
    http.json_of(200, Renewal { expires_at: state.renew(tx.user_id, id, tx.now) })
  })
}
