// The routes for the catalog, which librarians fill and every member may read.
import codec
import error
import json { Json }
import sha256 { Sha256 }
import streams
import server/attachments
import server/http { Created, Reply, Request, Response, SignedIn }
import server/jobs
import server/saved_state { Tx }
import server/verbs { Verbs }
import ../access { Librarian }
import ../backlog
import ../catalog {
  File, FileId, FileName, Leftover, PieceBytes, Upload, max_file_bytes, max_pieces,
  max_removed_pieces,
}
import ./paging { PageQuery }
import ../state { database, State }

pub fn add_routes(edit router: http.Router<Text>) {
  router.read("GET /files", list)
  router.read("GET /files/:id", show)
  router.write("DELETE /files/:id", delete)

  large = http.Options { max_body: max_file_bytes, stream_body: true, time_limit: 24h }
  router.with(large, group => group.write_stream("POST /files", upload))
  router.background(() => {
    jobs.when_due(database, s => s.uploads.times(it => it.abandon_at), abandon_upload)
  })

  router.background(() => jobs.when_due(database, s => s.leftovers.times(it => it.sweep_at), sweep))
}

data FileView is Json {
  id: Text,
  name: Text,
  bytes: Int,
  piece_bytes: Int,
  pieces: Int,
  sha256: Text,
}

fn view(id: FileId, file: File) -> FileView {
  File { name, bytes, piece_bytes, sha256: digest } = file
  FileView { id: Text(id), name, bytes, piece_bytes, pieces: file.piece_count(), sha256: digest }
}

data FilePage { files: List<FileView>, next: Text? }
FilePage is Json { writes_null = true }

fn list(_: SignedIn<Text>, request: Request, query: PageQuery) -> FilePage {
  database.read(request, state => {
    page = state.files.all_by(it => it.name).page(query.from, 100, (id, file) => view(id, file))
    FilePage { files: page.items, next: page.next }
  })
}

fn show(_: SignedIn<Text>, id: FileId) -> FileView {
  view(id, error.found(database.state().files.get(id)))
}

fn delete(librarian: Librarian, request: Request, id: FileId) -> Response {
  backlog.write_chore(request, librarian.caller, (state, tx) => {
    if not state.files.has(id) { fail error.not_found() }
    tx.allow_when_full()
    state.begin(:remove_file(id), tx)
    http.empty(204)
  })
}

fn sweep(edit state: State, edit tx: Tx, id: FileId) {
  tx.allow_when_full()
  removed = state.pieces.remove_range(:under(id), limit: max_removed_pieces)
  if removed.size < max_removed_pieces {
    state.leftovers.remove(id)
  } else {
    _ = state.leftovers.update(id, leftover => { leftover.sweep_at += 1ms })
  }
}

// ## Uploading

// An upload is abandoned if this long passes without a batch of its pieces.
const upload_patience = 1h

data NewFile is http.Query { name: FileName, piece_bytes: PieceBytes = 256 << 10 }

fn upload(librarian: Librarian, edit out: http.Stream, request: Request, new: NewFile) {
  // Don't let hours of sending end in a refusal that was certain from the start.
  if request.header("content-length")?.to_int() is some(bytes) {
    check_size(bytes, new.piece_bytes)
  }

  id = database.change(librarian.caller, (state, tx) => {
    check_name_is_free(state, new.name)
    new_id = FileId(tx.new_id())
    state.uploads.insert(new_id, Upload { abandon_at: tx.now + upload_patience })
    new_id
  })

  {
    file = receive(librarian, id, new, () => out.next_chunk(request))
    database.change(librarian.caller, (state, _) => {
      check_still_uploading(state, id)
      check_name_is_free(state, file.name)
      state.uploads.remove(id)
      state.files.insert(id, file)
    })

    out.send(Created(view(id, file)).respond())
  } catch e {
    // If this fails too, the upload is abandoned when its time is up.
    as_cleanup(() => {
      database.change(librarian.caller, (state, tx) => abandon_upload(edit state, edit tx, id))
    }) catch _ {}

    fail e
  }
}

// Cuts the body into pieces, and stores each as an attachment of its own, which gives it the hash
// that a household checks a neighbor's copy against.
fn receive(
  librarian: Librarian,
  id: FileId,
  new: NewFile,
  source: fn() -> List<u8>? fails error.Error,
) -> File {
  batch_bytes = min(64, (4 << 20) / new.piece_bytes) * new.piece_bytes
  var body = streams.Buffer.new(), hash = Sha256.new()
  loop {
    size = min(body.fill(batch_bytes, source), batch_bytes)
    check_size(body.position() + size, new.piece_bytes)
    first_number = body.position() / new.piece_bytes
    batch = body.read(size)
    hash.add(batch)
    if size > 0 {
      save_pieces(librarian, id, first_number, batch.chunks(new.piece_bytes).list())
    }

    if size < batch_bytes { break }
  }

  error.check(body.position() > 0, "the file is empty", code: "empty_file")
  digest = codec.hex(hash.digest())
  File { name: new.name, bytes: body.position(), piece_bytes: new.piece_bytes, sha256: digest }
}

fn save_pieces(librarian: Librarian, id: FileId, first_number: Int, pieces: [[u8]]) {
  folder = database.upload_folder()
  attachments.create_many(
    librarian.caller,
    "library",
    folder,
    pieces,
    database,
    (state, tx, saved) => {
      check_still_uploading(state, id)
      state.uploads.put(id, Upload { abandon_at: tx.now + upload_patience })
      for at, piece in saved { state.pieces.insert((id, first_number + at), piece) }
    },
  )
}

// This does nothing to an upload that has been finished.
fn abandon_upload(edit state: State, edit tx: Tx, id: FileId) {
  if not state.uploads.has(id) { return }
  tx.allow_when_full()
  state.uploads.remove(id)
  state.leftovers.insert(id, Leftover { sweep_at: tx.now })
}

fn check_size(bytes: Int, piece_bytes: PieceBytes) {
  if bytes > max_pieces * piece_bytes {
    reason: error.Sentence = "a file has at most {max_pieces} pieces, so raise piece_bytes"
    fail error.new(413, reason, code: "too_many_pieces")
  }
}

fn check_name_is_free(state: State, name: Str) {
  if state.files.count_by(it => it.name, name) > 0 {
    fail error.conflict("another file has that name", code: "name_taken")
  }
}

fn check_still_uploading(state: State, id: FileId) {
  if not state.uploads.has(id) {
    fail error.new(408, "the upload was too slow", code: "abandoned")
  }
}
