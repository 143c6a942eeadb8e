// Makes a household's plan, by asking the planner and reserving room for what it chooses.
import server/saved_state { Tx }
import ./download { Download }
import ./mesh { LinkId }
import ./planner { Source }
import ./state { Assignment, State }

// The most assignments that a household has at once for one file.
pub const plan_size = 8

// What the household should do next. If it's `blocked`, an operator has to raise an allowance.
pub type Status = fetch | wait | blocked | complete

// Tops up the household's assignments for this file. Those that it already has are kept.
pub fn top_up(edit state: State, edit tx: Tx, download: Download) -> Status {
  proved require download.is_current(state)
  claim if (old state).is_valid() { state.is_valid() }

  // Nothing that has expired is left to hold a piece or any room.
  claim every id: Text {
    if state.assignments.row(id) is some(kept) { old tx.now < kept.expires_at }
  }

  state.expire(tx.now)
  Download { household, file_id, file, .. } = download
  outstanding = state.assignments_of(household, file_id)
  var covered = state.held_by(household, file_id)
  for (_, assignment) in outstanding { covered.add(assignment.piece) }

  var sources = download.sources(state, tx.now)
  spec offers = sources
  wanted = planner.rarest_first(planner.count_copies(sources, file.piece_count()), covered)
  var count = outstanding.size, is_ranked = false, is_waiting = false
  for piece in wanted {
    invariant if (old state).is_valid() { state.is_valid() }
    invariant are_same_offers(sources, offers)
    invariant tx.now == old tx.now
    invariant every id: Text {
      if state.assignments.row(id) is some(kept) { tx.now < kept.expires_at }
    }

    invariant if is_ranked { is_ready(state, sources) }

    if count >= plan_size { break }
    if not is_ranked {
      measure_and_rank(state, edit sources)
      is_ranked = true
    }

    bytes = file.size_of(piece)
    choice = planner.choose(sources, piece, bytes)
    if choice is :wait { is_waiting = true }
    :ask(at) = choice else continue
    edit source = sources[at]
    state.assign(tx.new_id(), Assignment {
      household,
      file: file_id,
      piece,
      bytes,
      neighbor: source.neighbor,
      route: source.route.links,
      server_route: download.server_route.links,
      expires_at: tx.now + time_allowed(state, source.route.links, bytes),
    })

    source.serving += 1
    count += 1
    is_ranked = false
  }

  if count > 0 { return :fetch }
  if wanted.is_empty() { :complete } else if is_waiting { :wait } else { :blocked }
}

spec fn is_ready(state: State, sources: [Source]) -> Bool {
  planner.is_ranked(sources)
    and every source in sources { state.has_room(source.route.links, source.room_bytes) }
}

// Whether they only differ in how busy they are.
spec fn is_same_offer(a: Source, b: Source) -> Bool {
  identical(a, Source { ..b, room_bytes: a.room_bytes, serving: a.serving })
}

spec fn are_same_offers(sources: [Source], earlier: [Source]) -> Bool {
  every source in sources {
    any was in earlier { is_same_offer(source, was) }
  }
    and every was in earlier {
      any source in sources { is_same_offer(source, was) }
    }
}

fn measure_and_rank(state: State, edit sources: List<Source>) {
  claim are_same_offers(sources, old sources)
  claim is_ready(state, sources)

  for edit source in sources { source.room_bytes = state.room_on(source.route.links) }
  planner.rank(edit sources)
}

// Five minutes, and twice as long as the route's busiest link needs for this piece and all that's
// ahead of it. A fixed time would expire on the slowest links before their pieces could arrive.
fn time_allowed(state: State, route: Set<LinkId>, bytes: Size) -> Duration {
  claim result >= 5m

  var longest_ms = 0
  for id in route {
    link = state.link(id)
    longest_ms = max(longest_ms, (link.outstanding_bytes + bytes) * 8 / link.kbps)
  }

  5m + Duration.from_ms(2 * longest_ms)
}
