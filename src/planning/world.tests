// Helpers for tests that plan on a bare State, with no server, and so can play long histories.
import server/saved_state
import ../catalog { File, FileId, PieceBytes }
import ../state { Reason, State }
import ./download { Download }
import ./top_up { Status, make_plan }

pub data World { state: State, now: Moment = Moment.epoch() }

// It starts with one file, "f".
pub fn World.new(file_bytes: Size) -> World {
  var world = World { state: State() }
  world.add_file("f", file_bytes)
  world
}

pub fn World.add_file(edit self, id: FileId, bytes: Size, piece_bytes: PieceBytes = 1024) {
  @state.files.insert(id, File { name: Text(id), bytes, piece_bytes, sha256: "" })
}

pub fn World.plan(edit self, household: Str, file: FileId = "f") -> Status {
  @now += 1ms
  var tx = saved_state.fake_tx(household, @now)
  download = Download.of(@state, household, file)
  make_plan(edit @state, edit tx, download)
}

// Fetches the household's oldest assignment, if it has one.
pub fn World.fetch_one(edit self, household: Str, file: FileId = "f") {
  (_, assignment) = @state.assignments_of(household, file).first() else return
  var pieces = @state.held_by(household, file)
  pieces.add(assignment.piece)
  @state.set_holdings(household, file, pieces, @now)
}

pub fn World.report_failure(edit self, household: Str, id: Str, reason: Reason) {
  expect @state.hears_report(household, id, @now, _ => true)
  @state.report_failure(id, reason, @now)
}

pub fn World.renew_all(edit self, household: Str, file: FileId = "f") {
  for (id, assignment) in @state.assignments_of(household, file) {
    if assignment.is_live(@now) { _ = @state.renew(household, id, @now) }
  }
}

// Node 0 is the server's.
pub fn node_at(number: Int) -> Text {
  if number == 0 { "server" } else { "n{number}" }
}
