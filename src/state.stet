// The stored data, and the rules that every change to it has to follow.
import bitset { BitSet }
import error
import server/attachments
import server/saved_state { Tx }
import server/store
import ./access { Role }
import ./catalog { File, FileIndexes, Upload, UploadIndexes }
import ./mesh { Address, Link, LinkId, Node }

pub type State {
  pub links: store.Table<LinkId, Link> = store.Table(),
  pub homes: store.Table<Text, Node> = store.Table(),  // by member
  pub files: store.Table<Text, File, store.InMemory, FileIndexes> = store.Table(),
  pub uploads: store.Table<Text, Upload, store.InMemory, UploadIndexes> = store.Table(),
  pub pieces: store.Table<(Text, Int), attachments.File> = store.Table(),  // by file and number
  pub sharers: store.Table<Text, Address> = store.Table(),  // the members who have agreed to share
  pub holdings: store.Table<(Text, Text), BitSet> = store.Table(),  // by file and member
}

pub State is store.Tables

pub const database = saved_state.Database<State>.new()

// Only a household that an operator has placed may take part.
pub fn State.home_of(self, member: Str) -> Node {
  @homes.get(member)
    else fail error.forbidden("an operator has to place you in the mesh first", code: "not_placed")
}

pub fn State.held_by(self, member: Str, file: Str) -> BitSet {
  @holdings.get((file, member)) else BitSet()
}

pub fn State.set_holdings(edit self, member: Str, file: Str, take pieces: BitSet) {
  @holdings.put((file, member), pieces)
}

pub fn State.remove_file(edit self, id: Str) {
  @files.remove(id)
  _ = @pieces.remove_range(:under(id))
  for key in @holdings.keys_in(:under(id)) { @holdings.remove(key) }
}

// Forgets a member who has left. The library calls it as that member.
pub fn State.remove_member(edit self, edit tx: Tx, _member_id: Str) {
  @homes.remove(tx.user_id)
  @sharers.remove(tx.user_id)
  for file in @files.keys_in(:all) { @holdings.remove((file, tx.user_id)) }
}

pub State is saved_state.Stored {
  keeps_members = true
  keeps_files = true

  // This runs after every change. If a rule is broken, nothing is saved.
  fn rules(before: State, after: State, edit tx: Tx) {
    // A new table won't compile until it's listed here.
    State { links, homes, files, uploads: _, pieces, sharers, holdings } = after
    is_operator = tx.role >= Role.operator.rank

    same_mesh = links.all_changes(before.links, (_, _, _) => false)
    tx.guard_rule("only an operator describes the mesh", is_operator or same_mesh)

    only_leaves =
      homes.all_changes(before.homes, (id, _, node) => id == tx.user_id and node is none)
    tx.guard_rule("only an operator places a household", is_operator or only_leaves)

    same_files = files.all_changes(before.files, (_, _, _) => false)
    is_librarian = tx.role >= Role.librarian.rank
    tx.guard_rule("only a librarian adds or removes a file", is_librarian or same_files)

    pieces_are_fixed = pieces.all_changes(before.pieces, ((id, _), _, _) => not files.has(id))
    tx.guard_rule("the pieces of a file in the catalog never change", pieces_are_fixed)

    own_consent = sharers.all_changes(before.sharers, (id, _, _) => id == tx.user_id)
    tx.guard_rule("only a household says whether it shares", own_consent)

    own_reports = holdings.all_changes(before.holdings, ((file, id), _, held) => {
      id == tx.user_id or (held is none and not files.has(file))
    })

    tx.guard_rule("only a household says what it holds", own_reports)
  }
}
