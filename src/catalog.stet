// What's known of a file, and how it's cut into numbered pieces.
import server/store

pub const max_pieces = 16_384
pub const max_piece_bytes = 1 << 20
pub const max_file_bytes = max_pieces * max_piece_bytes

// The most pieces that one change may remove. When memory is full, a change gets very little of it,
// and that's when removing a file matters most.
pub const max_removed_pieces = 256

// Many keys and parameters pair a file with a member. This type keeps the two from being swapped.
pub type FileId = distinct Text

pub type PieceBytes = Int where 1024 <= it <= max_piece_bytes

pub type FileName = Text
  where is_file_name(it), "must be 1 to 200 bytes, with no slash or control character"

// A household is likely to save the file under this name.
fn is_file_name(name: Str) -> Bool {
  not name.is_blank()
    and name.size <= 200
    and name is not "." | ".."
    and name.chars.all(c => c is not '/' | '\\' and not c.is_unsafe_to_print())
}

// A file never changes once it's in the catalog. Its pieces are numbered from 0, and all but the
// last have `piece_bytes` bytes.
pub data File { name: FileName, bytes: Size, piece_bytes: PieceBytes, sha256: Text }

pub fn File.piece_count(self) -> Size { @bytes.ceil_div(@piece_bytes) }

// Whether the file has a piece with this number and size: a whole one, or all that's left.
pub spec fn File.has_piece(self, piece: Int, size: Int) -> Bool {
  end = piece * @piece_bytes + size
  0 < size <= @piece_bytes and (end == @bytes or (end < @bytes and size == @piece_bytes))
}

pub fn File.size_of(self, piece: Size) -> Size {
  require piece < @piece_count()
  claim @has_piece(piece, result)

  min(@piece_bytes, @bytes - piece * @piece_bytes)
}

pub data FileIndexes { name: store.Index<Text> }

pub FileIndexes is store.Indexes<FileId, File> {
  fn add_keys(edit self, _id: FileId, file: File) { @name.add_unique(file.name) }
}

// An upload that's under way. Its pieces are saved as they arrive, so they have to be removed if
// it's never finished, as after a power cut.
pub data Upload { abandon_at: Moment }

pub data UploadIndexes { abandon_at: store.Due }

pub UploadIndexes is store.Indexes<FileId, Upload> {
  fn add_keys(edit self, _id: FileId, upload: Upload) { @abandon_at.add(upload.abandon_at) }
}

// The pieces of a removed file or an abandoned upload, which are swept away a batch at a time.
pub data Leftover { sweep_at: Moment }

pub data LeftoverIndexes { sweep_at: store.Due }

pub LeftoverIndexes is store.Indexes<FileId, Leftover> {
  fn add_keys(edit self, _id: FileId, leftover: Leftover) { @sweep_at.add(leftover.sweep_at) }
}
