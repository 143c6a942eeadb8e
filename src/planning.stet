// Makes a household's plan, by asking the planner and reserving room for what it chooses.
import bitset { BitSet }
import error
import server/saved_state { Tx }
import ./catalog { File }
import ./mesh { LinkId, Routes }
import ./planner { Source }
import ./state { Assignment, State }

// The most assignments that a household has at once for one file.
pub const plan_size = 8

// What the household should do next. If it's `blocked`, an operator has to raise an allowance.
pub type Status = fetch | wait | blocked | complete

// Tops up the household's assignments for this file. Those that it already has are kept.
pub fn top_up(edit state: State, edit tx: Tx, household: Str, file_id: Str) -> Status {
  claim if (old state).is_valid() { state.is_valid() }

  // Nothing that has expired is left to hold a piece or any room.
  claim every id: Text {
    if state.assignments.row(id) is some(kept) { old tx.now < kept.expires_at }
  }

  state.expire(tx.now)
  home = state.home_of(household)
  file = error.found(state.files.get(file_id))
  outstanding = state.assignments_of(household, file_id)
  var covered = state.held_by(household, file_id)
  for (_, assignment) in outstanding { covered.add(assignment.piece) }

  routes = mesh.routes_from(home, state.links.all().to_list())
  server = server_source(routes, file)
  var sources = [server] + neighbor_sources(state, routes, household, file_id, tx.now)
  wanted = planner.rarest_first(planner.count_copies(sources, file.piece_count()), covered)
  var count = outstanding.size, is_ranked = false, is_waiting = false
  for piece in wanted {
    invariant if (old state).is_valid() { state.is_valid() }
    invariant every source in sources { is_backed(state, file_id, source) }
    invariant every source in sources {
      state.leads(source.route.links, household, source.neighbor)
    }

    invariant tx.now == old tx.now
    invariant every id: Text {
      if state.assignments.row(id) is some(kept) { tx.now < kept.expires_at }
    }

    invariant if is_ranked { is_ready(state, sources) }

    if count >= plan_size { break }
    if not is_ranked {
      measure_and_rank(state, edit sources)
      is_ranked = true
    }

    bytes = file.size_of(piece)
    choice = planner.choose(sources, piece, bytes)
    if choice is :wait { is_waiting = true }
    :ask(at) = choice else continue
    edit source = sources[at]
    state.assign(tx.new_id(), Assignment {
      household,
      file: file_id,
      piece,
      bytes,
      neighbor: source.neighbor,
      route: source.route.links,
      server_route: server.route.links,
      expires_at: tx.now + time_allowed(state, source.route.links, bytes),
    })

    source.serving += 1
    count += 1
    is_ranked = false
  }

  if count > 0 { return :fetch }
  if wanted.is_empty() { :complete } else if is_waiting { :wait } else { :blocked }
}

// Whether a neighbor really offers all that its Source says it holds.
spec fn is_backed(state: State, file: Text, source: Source) -> Bool {
  every piece: Int {
    if source.neighbor is some(member) and source.held.has(piece) {
      state.offers(member, file, piece)
    }
  }
}

spec fn is_ready(state: State, sources: [Source]) -> Bool {
  planner.is_ranked(sources)
    and every source in sources { state.has_room(source.route.links, source.room_bytes) }
}

fn measure_and_rank(state: State, edit sources: List<Source>) {
  claim every source in sources {
    any was in old sources {
      was.neighbor == source.neighbor
        and identical(was.held, source.held)
        and identical(was.route, source.route)
    }
  }

  claim is_ready(state, sources)

  for edit source in sources { source.room_bytes = state.room_on(source.route.links) }
  planner.rank(edit sources)
}

fn server_source(routes: Routes, file: File) -> Source {
  claim if succeeds {
    result.neighbor is none and mesh.joins(result.route.links, routes.start, mesh.server_node)
  }

  route = routes.to(mesh.server_node)
    else fail error.conflict("no links lead from your node to the server", code: "no_route")
  var held = BitSet()
  _ = held.add_range(0, file.piece_count())
  Source { neighbor: none, route, held }
}

// Returns the other households that share, can be reached, and hold or are fetching some of the
// file. It leaves out the neighbors and the copies that have failed this household.
fn neighbor_sources(
  state: State,
  routes: Routes,
  household: Str,
  file: Str,
  now: Moment,
) -> List<Source> {
  claim every source in result { is_backed(state, file, source) }
  claim every source in result {
    state.node_of(source.neighbor) is some(node)
      and mesh.joins(source.route.links, routes.start, node)
  }

  var coming = Map<Text, BitSet>(), serving = Map<Text, Int>()
  for row in state.assignments.all_with_key(it => it.file, file) {
    assignment = row.value()
    coming.get_or_insert(assignment.household, BitSet()).add(assignment.piece)
    if assignment.neighbor is some(neighbor) { serving.increment(neighbor) }
  }

  avoiders = state.avoiders(now)
  var sources = List<Source>()
  for (neighbor, address) in state.sharers.all().to_list() {
    if state.closed_addresses.has(address) { continue }
    var held = state.held_by(neighbor, file)
    if neighbor == household or (held.is_empty() and not coming.has(neighbor)) { continue }
    complainers = avoiders.get(neighbor) else []
    if complainers.has(household) { continue }
    var fetching = coming.get(neighbor) else BitSet()
    if state.bad_copies.get((file, household, neighbor)) is some(bad) {
      held.remove_all(bad)
      fetching.remove_all(bad)
    }

    route = routes.to(state.homes.get(neighbor) else continue) else continue
    sources.push(Source {
      neighbor,
      route,
      held,
      coming: fetching,
      is_stalled: state.stalled.has(neighbor),
      complaints: complainers.size,
      serving: serving.get(neighbor) else 0,
    })
  }

  sources
}

// Five minutes, and twice as long as the route's busiest link needs for this piece and all that's
// ahead of it. A fixed time would expire on the slowest links before their pieces could arrive.
fn time_allowed(state: State, route: Set<LinkId>, bytes: Size) -> Duration {
  claim result >= 5m

  var longest_ms = 0
  for id in route {
    link = state.link(id)
    longest_ms = max(longest_ms, (link.outstanding_bytes + bytes) * 8 / link.kbps)
  }

  5m + Duration.from_ms(2 * longest_ms)
}
