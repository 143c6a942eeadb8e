// The stored data, and the rules that every change to it has to follow.
part chores, consent, failures, keeping, ledger, places, renewals, traffic, validity

import bitset { BitSet }
import error
import system
import server/attachments
import server/saved_state { Tx }
import server/store
import ./access { Role }
import ./catalog {
  File, FileIndexes, Leftover, LeftoverIndexes, Upload, UploadIndexes, max_removed_pieces,
}
import ./mesh { Address, Allowance, Kbps, Link, LinkId, Node, endpoint_of }

pub type State {
  pub readonly links: store.Table<LinkId, Link> = store.Table(),
  traffic: store.Table<LinkId, Traffic> = store.Table(),
  pub readonly homes: store.Table<Text, Node> = store.Table(),  // by member
  pub files: store.Table<Text, File, store.InMemory, FileIndexes> = store.Table(),
  pub uploads: store.Table<Text, Upload, store.InMemory, UploadIndexes> = store.Table(),
  pub leftovers: store.Table<Text, Leftover, store.InMemory, LeftoverIndexes> = store.Table(),
  pub pieces: store.Table<(Text, Int), attachments.File> = store.Table(),    // by file and number
  pub readonly holdings: store.Table<(Text, Text), BitSet> = store.Table(),  // by file and member
  pub readonly assignments: store.Table<Text, Assignment, store.InMemory, AssignmentIndexes> =
    store.Table(),

  // The members who agree to share, and where.
  pub readonly sharers: store.Table<Text, Address, store.InMemory, SharerIndexes> = store.Table(),

  // Each address where a member has stopped sharing, and that member.
  pub readonly closed_addresses: store.Table<Text, Text> = store.Table(),

  // By the household that complained, and the neighbor.
  complaints: store.Table<(Text, Text), Complaint, store.InMemory, ComplaintIndexes> =
    store.Table(),

  // The pieces that a source lacked or sent damaged, by file, household and neighbor or server_key.
  pub readonly bad_copies: store.Table<(Text, Text, Text), BitSet> = store.Table(),

  // The households that have got no new piece since an assignment expired or failed, and since
  // when. A keeper is also stalled by dropping a piece of its file, or by asking for too long in
  // vain, and any household by renewing for too long in vain.
  pub readonly stalled: store.Table<Text, Moment> = store.Table(),

  // The pieces that a household has ever dropped after reporting them, by file and member.
  pub readonly dropped: store.Table<(Text, Text), BitSet> = store.Table(),

  // The assignments that have expired, and whose failure may still be reported. They hold no room.
  pub readonly lapsed: store.Table<Text, Assignment, store.InMemory, LapsedIndexes> = store.Table(),

  // The households that are waiting for room on a link.
  pub readonly line: store.Table<Asker, Place, store.InMemory, PlaceIndexes> = store.Table(),

  // By member, for those who offer more than 0.
  pub readonly space: store.Table<Text, Offer> = store.Table(),

  // By file and keeper.
  pub readonly appointments: store.Table<Asker, Appointment, store.InMemory, AppointmentIndexes> =
    store.Table(),

  // By file and member, for those who have renewed an assignment.
  overtime: store.Table<Asker, Overtime> = store.Table(),

  // The chore that's taking more than one change. Plans and other chores wait for it.
  pub readonly unfinished: Unfinished? = none,
}

pub State is store.Tables

pub const database = saved_state.Database<State>.new()

pub fn State.new() -> State { State {} }

// Only a household that an operator has placed may take part.
pub fn State.home_of(self, member: Str) -> Node {
  @homes.get(member)
    else fail error.forbidden("an operator has to place you in the mesh first", code: "not_placed")
}

pub fn State.held_by(self, member: Str, file: Str) -> BitSet {
  @holdings.get((file, member)) else BitSet()
}

// This is the one way in which someone else ends a member's sharing, its offer or its holdings.
fn is_removed_by_operator(tx: Tx, by: Author, member: Str) -> Bool {
  by.role >= Role.operator.rank and tx.members.get(member) is none
}

pub State is saved_state.Stored {
  keeps_members = true
  keeps_files = true

  // This runs after every change. If a rule is broken, nothing is saved.
  fn rules(before: State, after: State, edit tx: Tx) {
    // A new table won't compile until it's listed here.
    State {
      links,
      traffic: _,
      homes,
      files,
      uploads: _,
      leftovers: _,
      pieces,
      sharers,
      closed_addresses,
      holdings,
      assignments,
      complaints,
      bad_copies,
      stalled: _,
      dropped,
      lapsed,
      line,
      space,
      appointments,
      overtime: _,
      unfinished,
    } = after

    by = before.author_of(tx)
    own_chore = unfinished is none or match before.unfinished {
      some(was) => unfinished?.chore == was.chore and unfinished?.by == was.by
      none => unfinished?.by == by
    }

    tx.guard_rule("a chore is saved in its caller's name, and isn't replaced", own_chore)

    plans_wait = before.unfinished is none
      or assignments.all_changes(before.assignments, (_, _, assignment) => assignment is none)
    tx.guard_rule("nothing is assigned or renewed while a chore is unfinished", plans_wait)

    is_operator = by.role >= Role.operator.rank

    // Only an operator's change can end an operator's role.
    has_one = not is_operator
      or access.is_operator(tx.members, by.id)
      or access.count_operators(tx.members) > 0
    tx.guard_rule("a village that has an operator keeps one", has_one)

    same_mesh = links.all_changes(before.links, (_, was, link) => {
      was?.kbps == link?.kbps and was?.allowance_bytes == link?.allowance_bytes
    })

    tx.guard_rule("only an operator describes the mesh", is_operator or same_mesh)

    only_leaves = homes.all_changes(before.homes, (id, _, node) => id == by.id and node is none)
    tx.guard_rule("only an operator places a household", is_operator or only_leaves)

    same_files = files.all_changes(before.files, (_, _, _) => false)
    is_librarian = by.role >= Role.librarian.rank
    tx.guard_rule("only a librarian adds or removes a file", is_librarian or same_files)

    pieces_are_fixed = pieces.all_changes(before.pieces, ((id, _), _, _) => not files.has(id))
    tx.guard_rule("the pieces of a file in the catalog never change", pieces_are_fixed)

    is_small = before.pieces.size() - pieces.size() <= max_removed_pieces
    tx.guard_rule("a change only removes a batch of pieces", is_small)

    own_consent = sharers.all_changes(before.sharers, (id, _, given) => {
      id == by.id or (given is none and is_removed_by_operator(tx, by, id))
    })

    tx.guard_rule("only a household says whether it shares", own_consent)

    is_let_in =
      sharers.all_changes(before.sharers, (id, _, given) => given is none or homes.has(id))
    tx.guard_rule("only a placed household gives an address", is_let_in)

    own_address = sharers.all_changes(before.sharers, (id, _, given) => {
      address = given else return true
      endpoint = endpoint_of(address)
      before.shares_at(id, endpoint)
        or (sharers.count_by(it => it.endpoint, endpoint) == 1 and not after.is_closed(address))
    })

    tx.guard_rule("no household gives another's address", own_address)

    own_closing = closed_addresses.all_changes(before.closed_addresses, (address, was, closer) => {
      if closer is none {
        return was is some(id) and (id == by.id or is_removed_by_operator(tx, by, id))
      }

      was is none and closer == by.id and before.shares_at(by.id, endpoint_of(address))
    })

    tx.guard_rule("only a household closes or reopens its address", own_closing)

    own_reports = holdings.all_changes(before.holdings, ((file, id), _, held) => {
      id == by.id or (held is none and (not files.has(file) or is_removed_by_operator(tx, by, id)))
    })

    tx.guard_rule("only a household says what it holds", own_reports)

    own_drops = dropped.all_changes(before.dropped, ((file, id), _, lost) => {
      if lost is none { not holdings.has((file, id)) } else { id == by.id }
    })

    tx.guard_rule("what a household has dropped is kept with its holdings", own_drops)

    own_plans = assignments.all_changes(before.assignments, (_, _, assignment) => {
      assignment is none or assignment?.household == by.id
    })

    tx.guard_rule("a household is only given the assignments and time that it asks for", own_plans)

    only_renewed = assignments.all_changes(before.assignments, (id, was, row) => {
      assignment = row else return true
      earlier = was else return not before.lapsed.has(id)
      earlier.is_live(tx.now)
        and earlier.expires_at <= assignment.expires_at
        and assignment == earlier.renewed_until(assignment.expires_at)
    })

    tx.guard_rule("an assignment only changes by getting more time before it expires", only_renewed)

    has_lapsed = lapsed.all_changes(before.lapsed, (id, _, row) => {
      assignment = row else return true
      before.assignments.get(id) == assignment
        and not assignments.has(id)
        and not assignment.is_live(tx.now)
    })

    tx.guard_rule("only an assignment that has just expired is kept for a late report", has_lapsed)

    expires_few = lapsed.size() - before.lapsed.size() <= max_batch
    tx.guard_rule("a change only expires a batch of assignments", expires_few)

    // A removal takes a batch for each of a few reasons, and a report up to a plan from each
    // household.
    removes_few = before.assignments.size() - assignments.size()
        <= 4 * max_batch + 8 * before.homes.size()
      and before.lapsed.size() - lapsed.size() <= max_batch
    tx.guard_rule("a change only removes a few batches of assignments", removes_few)

    keeps_order = line.all_changes(before.line, ((_, id), was, row) => {
      place = row else return true
      if was is some(earlier) and tx.now < earlier.ends_at {
        place.turn == earlier.turn and (id == by.id or place.ends_at == earlier.ends_at)
      } else {
        id == by.id and place.turn == after.last_turn()
      }
    })

    tx.guard_rule("a household gets in line by asking, at the back, and isn't moved", keeps_order)

    own_complaints = complaints.all_changes(
      before.complaints,
      ((id, _), _, complaint) => id == by.id or complaint is none,
    )
      and bad_copies.all_changes(
        before.bad_copies,
        ((_, id, _), _, bad) => id == by.id or bad is none,
      )
    tx.guard_rule("a household only reports its own failures", own_complaints)

    own_offer = space.all_changes(before.space, (id, was, offer) => {
      id == by.id
        or was?.space_bytes == offer?.space_bytes
        or (offer is none and is_removed_by_operator(tx, by, id))
    })

    tx.guard_rule("only a member offers its space", own_offer)

    while_sharing = space.all_changes(
      before.space,
      (id, _, offer) => offer is none or sharers.has(id),
    )
      and sharers.all_changes(
        before.sharers,
        (id, _, given) => given is not none or not space.has(id),
      )
    tx.guard_rule("a member only offers space while it shares", while_sharing)

    only_own = appointments.all_changes(before.appointments, ((_, id), was, _) => {
      id == by.id and was is not none
    })

    tx.guard_rule("only a librarian appoints or dismisses a keeper", is_librarian or only_own)

    own_work = appointments.all_changes(before.appointments, ((_, id), _, row) => {
      id == by.id or row?.active_until is none
    })

    tx.guard_rule("only a keeper's own requests put it to work", own_work)

    // This never runs. It has every route and job proved to keep what validity.stet describes.
    if not tx.skips_proof {
      proved require if before.is_valid() { after.is_valid() }
    }
  }
}
