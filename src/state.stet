// The stored data. state/rules.stet has the rules that every change to it has to follow.
part state/appointments
part state/assignments
part state/batches
part state/chores
part state/consent
part state/expiry
part state/failures
part state/holdings
part state/line
part state/removals
part state/renewals
part state/rules
part state/topology
part state/traffic
part state/validity

import bitset { BitSet }
import error
import system
import server/attachments
import server/saved_state { Tx }
import server/store
import ./access { Role }
import ./catalog {
  File, FileId, FileIndexes, Leftover, LeftoverIndexes, Upload, UploadIndexes, max_removed_pieces,
}
import ./mesh { Address, Allowance, Kbps, Link, LinkId, Node, endpoint_of }

// The file comes first, so that its rows are together. Only a tuple can be searched by its first
// part, so keys aren't records.
pub type FileAndMember = (FileId, Text)

pub type State {
  pub readonly links: store.Table<LinkId, Link> = store.Table(),
  traffic: store.Table<LinkId, Traffic> = store.Table(),
  pub readonly homes: store.Table<Text, Node> = store.Table(),  // by member
  pub files: store.Table<FileId, File, store.InMemory, FileIndexes> = store.Table(),
  pub uploads: store.Table<FileId, Upload, store.InMemory, UploadIndexes> = store.Table(),
  pub leftovers: store.Table<FileId, Leftover, store.InMemory, LeftoverIndexes> = store.Table(),
  pub pieces: store.Table<(FileId, Int), attachments.File> = store.Table(),  // by number
  pub readonly holdings: store.Table<FileAndMember, BitSet> = store.Table(),
  pub readonly assignments: store.Table<Text, Assignment, store.InMemory, AssignmentIndexes> =
    store.Table(),

  // The members who agree to share, and where.
  pub readonly sharers: store.Table<Text, Address, store.InMemory, SharerIndexes> = store.Table(),

  // Each address where a member has stopped sharing, and that member.
  pub readonly closed_addresses: store.Table<Text, Text> = store.Table(),

  // By the household that complained, and the neighbor.
  complaints: store.Table<(Text, Text), Complaint, store.InMemory, ComplaintIndexes> =
    store.Table(),

  // The pieces that a source lacked or sent damaged, by file, household and neighbor or server_key.
  pub readonly bad_copies: store.Table<(FileId, Text, Text), BitSet> = store.Table(),

  // The households that have got no new piece since an assignment expired or failed, and since
  // when. A keeper is also stalled by dropping a piece of its file, or by asking for too long in
  // vain, and any household by renewing for too long in vain.
  pub readonly stalled: store.Table<Text, Moment> = store.Table(),

  // The pieces that a household has ever dropped after reporting them.
  pub readonly dropped: store.Table<FileAndMember, BitSet> = store.Table(),

  // The assignments that have expired, and whose failure may still be reported. They hold no room.
  pub readonly lapsed: store.Table<Text, Assignment, store.InMemory, LapsedIndexes> = store.Table(),

  // The households that are waiting for room on a link.
  pub readonly line: store.Table<Asker, Place, store.InMemory, PlaceIndexes> = store.Table(),

  // By member, for those who offer more than 0.
  pub readonly space: store.Table<Text, Offer> = store.Table(),

  // The files that members are appointed to keep.
  pub readonly appointments: store.Table<FileAndMember, Appointment, store.InMemory, AppointmentIndexes> =
    store.Table(),

  // For those who have renewed an assignment.
  overtime: store.Table<FileAndMember, Overtime> = store.Table(),

  // The chore that's taking more than one change. Plans and other chores wait for it.
  pub readonly unfinished: Unfinished? = none,
}

pub State is store.Tables

pub const database = saved_state.Database<State>.new()

pub fn State.new() -> State { State {} }

pub State is saved_state.Stored {
  keeps_members = true
  keeps_files = true

  // This runs after every change. If a rule is broken, nothing is saved.
  fn rules(before: State, after: State, edit tx: Tx) {
    Change { before, after, by: before.author_of(tx) }.guard(edit tx)

    // This never runs. It has every route and job proved to keep what state/validity.stet
    // describes.
    if not tx.skips_proof {
      proved require if before.is_valid() { after.is_valid() }
    }
  }
}
