// Makes a household's plan, by reserving room for the pieces and sources that choices.stet picks.
part top_up_proof

import bitset { BitSet }
import server/saved_state { Tx }
import ../catalog { FileId }
import ./download { Download }
import ./line_upkeep
import ../mesh { LinkId }
import ./choices { Source }
import ../state { Asker, Assignment, State, plan_size }

// What the household should do next. If it's `blocked`, an operator has to raise an allowance.
pub type Status = fetch | wait | blocked | complete

// A plan that's worth following also puts a keeper to work.
pub fn make_plan(edit state: State, edit tx: Tx, download: Download) -> Status {
  proved require download.is_current(state)
  claim if (old state).is_valid() { state.is_valid() }

  status = top_up(edit state, edit tx, download)
  if status is :fetch | :wait {
    state.note_plan(download.household, download.file_id, tx.now)
  }

  status
}

// Tops up the household's assignments for this file. Those that it already has are kept.
pub fn top_up(edit state: State, edit tx: Tx, download: Download) -> Status {
  proved require download.is_current(state)
  claim if (old state).is_valid() { state.is_valid() }

  // Nothing that has expired is left to hold a piece or any room.
  claim every id: Text {
    if state.assignments.row(id) is some(kept) { old tx.now < kept.expires_at }
  }

  // No room is made by ending an assignment that's still in time.
  claim every id: Text {
    if (old state.assignments).row(id) is some(live) and old tx.now < live.expires_at {
      identical(state.assignments.row(id), some(live))
    }
  }

  // Whatever became of a piece's earlier assignments, it's planned if it's missing, unless the plan
  // is full or the piece has to wait.
  claim every piece in 0..download.file.piece_count() {
    state.holds(download.household, download.file_id, piece)
      or state.is_fetching(download.household, download.file_id, piece)
      or download.is_full(state)
      or download.has_to_wait(state, old tx.now, piece)
      or download.awaits_keeper(state, old tx.now, piece)
  }

  claim (result is :fetch) == any id: Text { download.has_assignment(state, id) }
  claim if result is not :fetch {
    (result is :complete) == every piece in 0..download.file.piece_count() {
      state.holds(download.household, download.file_id, piece)
    }
  }

  claim if result is :wait {
    any piece in 0..download.file.piece_count() {
      not state.holds(download.household, download.file_id, piece)
        and (download.has_busy_source(state, old tx.now, piece)
          or download.awaits_keeper(state, old tx.now, piece)
          or not download.stays_blocked(state, piece))
    }
  }

  // No amount of waiting would help.
  claim if result is :blocked {
    every piece in 0..download.file.piece_count() {
      state.holds(download.household, download.file_id, piece)
        or download.stays_blocked(state, piece)
    }
  }

  state.expire(tx.now)
  line_upkeep.review(edit state, download.asker(), tx.now)
  covered = covered_pieces(state, download.household, download.file_id)
  sources = download.sources(state, tx.now)
  wanted = choices.rarest_first(choices.count_copies(sources, download.file.piece_count()), covered)
  line_upkeep.join(edit state, download, sources, wanted, tx.now)
  spec offers = sources
  status = assign_pieces(edit state, edit tx, download, sources, wanted)
  prove every piece in wanted { is_told_truly(download, state, old tx.now, offers, piece) } by {
    sources_tell_truly(download, state, old tx.now, offers, piece)
  }

  prove every piece in 0..download.file.piece_count() {
    state.holds(download.household, download.file_id, piece)
      or state.is_fetching(download.household, download.file_id, piece)
      or wanted.has(piece)
  }

  prove if not wanted.is_empty() {
    not state.holds(download.household, download.file_id, wanted[0])
  }

  if status is :blocked and not download.is_blocked_for_good(state, wanted) {
    :wait
  } else {
    status
  }
}

// Returns the pieces that the household holds or is fetching.
fn covered_pieces(state: State, household: Str, file: FileId) -> BitSet {
  claim every piece: Int {
    result.has(piece)
      == (state.holds(household, file, piece) or state.is_fetching(household, file, piece))
  }

  var covered = state.held_by(household, file)
  covered.add_all(state.coming_to(household, file))
  covered
}

// Assigns each of the wanted pieces that it can, in order, until the plan is full.
fn assign_pieces(
  edit state: State,
  edit tx: Tx,
  download: Download,
  take sources: List<Source>,
  wanted: [Size],
) -> Status {
  proved require state.files.row(download.file_id) == download.file
  proved require state.leads(download.server_route.links, download.household, none)
  proved require every source in sources { is_backed(state, download, source) }
  claim if (old state).is_valid() { state.is_valid() }
  claim only_added(download, old state, state, old tx.now)
  claim (result is :fetch and download.is_full(state))
    or every piece in wanted { is_settled(state, download, old sources, piece) }
  claim (result is :fetch) == any id: Text { download.has_assignment(state, id) }
  claim if result is not :fetch { (result is :complete) == wanted.is_empty() }
  claim if result is :wait | :blocked {
    (result is :wait)
      == any piece in wanted { has_candidate(old sources, piece, download.bytes_of(piece)) }
  }

  Download { household, file_id, file, .. } = download
  var ids = state.assignments_of(household, file_id).map(((id, _)) => id)
  var is_ranked = false, is_waiting = false
  for done, piece in wanted {
    // The sources are measured and ranked again and again, but offer what they did at first.
    invariant are_same_offers(sources, old sources)
    invariant only_added(download, old state, state, tx.now)

    // A ranking holds until the next assignment.
    invariant if is_ranked { is_measured(state, download.asker(), sources) }
    invariant download.has_each_once(state, ids)
    invariant if ids.is_empty() {
      every id: Text { not download.has_assignment(state, id) }
    }

    invariant every i in 0..done { is_settled(state, download, old sources, wanted[i]) }
    invariant if ids.is_empty() {
      is_waiting == any i in 0..done {
        has_candidate(old sources, wanted[i], download.bytes_of(wanted[i]))
      }
    }

    if ids.size >= plan_size { break }

    if not is_ranked {
      measure_and_rank(state, download.asker(), edit sources)
      is_ranked = true
    }

    bytes = file.size_of(piece)
    prove bytes == download.bytes_of(piece)
    choice = choices.choose(sources, piece, bytes)
    proof choice_is_fair(state, download.asker(), sources, old sources, piece, bytes)
    if choice is :wait { is_waiting = true }
    :ask(at) = choice else continue
    prove is_backed(state, download, sources[at])
    edit source = sources[at]
    id = tx.new_id()
    spec earlier = state
    state.assign(id, Assignment {
      household,
      file: file_id,
      piece,
      bytes,
      neighbor: source.neighbor,
      route: source.route.links,
      server_route: download.server_route.links,
      expires_at: tx.now + state.time_allowed(source.route.links, bytes),
      gives_way: state.line.get(download.asker())?.gives_way else false,
    })

    prove only_added(download, earlier, state, tx.now)
    prove every i in 0..done { is_settled(state, download, old sources, wanted[i]) } by {
      stays_settled(download, earlier, state, tx.now, old sources, wanted[i])
    }

    source.serving += 1
    ids.push(id)
    is_ranked = false
  }

  prove if not ids.is_empty() { download.has_assignment(state, ids[0]) }
  if not ids.is_empty() { return :fetch }
  if wanted.is_empty() { :complete } else if is_waiting { :wait } else { :blocked }
}

fn measure_and_rank(state: State, asker: Asker, edit sources: List<Source>) {
  claim are_same_offers(sources, old sources)
  claim is_measured(state, asker, sources)

  kept = state.kept_room(asker)
  for edit source in sources { source.room_bytes = state.room_on(source.route.links, kept) }
  choices.rank(edit sources)
}
