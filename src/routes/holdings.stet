// The routes by which a household says which pieces it holds.
import bitset { BitSet }
import error
import json { Json }
import server/http { Request, Response, SignedIn }
import server/verbs { Verbs }
import ../backlog
import ../catalog { File, FileId }
import ../state { database, State }

pub fn add_routes(edit router: http.Router<Text>) {
  router.read("GET /files/:id/holdings", show)

  // A report may list every piece of the largest file.
  router.with(http.Options { max_body: 512 << 10 }, group => {
    group.write("PUT /files/:id/holdings", replace_pieces)
    group.write("POST /files/:id/holdings", add_pieces)
  })
}

data Report is Json { pieces: List<Size> }

fn Report.pieces_of(self, file: File) -> BitSet {
  count = file.piece_count()
  error.check(
    @pieces.all(piece => piece < count),
    "the last piece is {count - 1}",
    code: "no_such_piece",
  )
  BitSet.of(@pieces)
}

fn show(caller: SignedIn<Text>, id: FileId) -> Report {
  state = database.state()
  if not state.files.has(id) { fail error.not_found() }
  Report { pieces: state.held_by(caller.id, id).list() }
}

fn replace_pieces(
  caller: SignedIn<Text>,
  request: Request,
  id: FileId,
  report: Report,
) -> Response {
  claim before save_report(_, _, file, sent, mode, _) {
    file == id and sent == report and mode is :replace
  }

  backlog.write(request, caller, (state, tx) => {
    save_report(edit state, tx.user_id, id, report, :replace, tx.now)
    http.empty(204)
  })
}

fn add_pieces(caller: SignedIn<Text>, request: Request, id: FileId, report: Report) -> Response {
  claim before save_report(_, _, file, sent, mode, _) {
    file == id and sent == report and mode is :add
  }

  backlog.write(request, caller, (state, tx) => {
    save_report(edit state, tx.user_id, id, report, :add, tx.now)
    http.empty(204)
  })
}

type Mode = add | replace

fn save_report(
  edit state: State,
  member: Str,
  file: FileId,
  report: Report,
  mode: Mode,
  now: Moment,
) {
  claim if (old state).is_valid() { state.is_valid() }

  // A placed household's report is accepted, unless it names a piece that doesn't exist.
  claim succeeds
    == (state.homes.row(member) is not none
      and state.files.row(file) is some(listed)
      and every piece in report.pieces { piece * listed.piece_bytes < listed.bytes })

  // It then holds just what it said, along with what it held before if the report only adds.
  claim if succeeds {
    every piece: Size {
      state.holds(member, file, piece)
        == (report.pieces.has(piece) or (mode is :add and (old state).holds(member, file, piece)))
    }
  }

  claim state.holdings.differs_only_at(old state.holdings, (file, member))

  // No piece that has arrived still takes up room on a link.
  claim if succeeds { state.fetches_nothing_held(member, file) }

  _ = state.home_of(member)
  var pieces = report.pieces_of(error.found(state.files.get(file)))
  if mode is :add { pieces.add_all(state.held_by(member, file)) }
  state.set_holdings(member, file, pieces, now)
}
