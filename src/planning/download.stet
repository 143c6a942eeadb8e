// One household's view of one file: whom it may ask for each piece, and by which route.
import bitset { BitSet }
import error
import ../catalog { File, FileId }
import ../mesh { Route, Routes }
import ./choices { Source }
import ../state { Asker, State, server_key }

pub type Download {
  pub readonly household: Text,
  pub readonly file_id: FileId,
  pub readonly file: File,
  pub readonly routes: Routes,
  pub readonly server_route: Route,
}

pub fn Download.of(state: State, household: Str, file_id: FileId) -> Download {
  claim if succeeds {
    result.household == household and result.file_id == file_id and result.is_current(state)
  }

  // A placed household is only refused if there's no such file, or no route to the server is found.
  claim if state.homes.row(household) is some(node)
      and state.files.row(file_id) is not none
      and mesh.routes_from(node, state.links.entries()).to(mesh.server_node) is not none {
    succeeds
  }

  home = state.home_of(household)
  file = error.found(state.files.get(file_id))
  routes = mesh.routes_from(home, state.links.all().to_list())
  server_route = routes.to(mesh.server_node)
    else fail error.conflict("no links lead from your node to the server", code: "no_route")
  Download { household, file_id, file, routes, server_route }
}

pub fn Download.asker(self) -> Asker { (@file_id, @household) }

// What each sharer is doing with one file, and how many avoid it. It's the same for every
// household.
pub type Activities = Map<Text, Activity>
pub data Activity { coming: BitSet, serving: Size, complaints: Size }

pub fn activities_of(state: State, file: FileId, now: Moment) -> Activities {
  claim are_activities(state, file, result)

  var activities = Map<Text, Activity>()
  members = state.sharers.all().keys()
  for done, member in members {
    invariant every i in 0..done { shows_activity(state, file, activities, members[i]) }

    activities[member] = Activity {
      coming: state.coming_to(member, file),
      serving: state.count_served(member, file),
      complaints: state.count_avoiders(member, now),
    }
  }

  activities
}

// Returns the server and the neighbors, each with the pieces that this household may ask it for.
pub fn Download.sources(self, state: State, now: Moment) -> List<Source> {
  proved require @is_current(state)
  claim @are_sources(state, now, result)

  @sources_given(state, now, activities_of(state, @file_id, now))
}

// A plan does this for many places in line, so it reads only a few rows for each sharer.
pub fn Download.sources_given(
  self,
  state: State,
  now: Moment,
  activities: Activities,
) -> List<Source> {
  proved require @is_current(state) and are_activities(state, @file_id, activities)
  claim @are_sources(state, now, result)

  var sources = @neighbors(state, now, activities)
  server = Source { neighbor: none, route: @server_route, held: @server_pieces(state, sources) }
  sources.push(server)
  sources
}

// The last Moment that there is, by when nobody is avoiding anyone.
const end_of_time = Moment.checked_from_micros(1 << 59) else panic("it's in range")

// Whether none of these pieces could be sent, even by a neighbor who's only being avoided for now.
pub fn Download.is_blocked_for_good(self, state: State, pieces: [Size]) -> Bool {
  proved require @is_current(state)
  claim result == every piece in pieces { @stays_blocked(state, piece) }

  sources = @sources(state, end_of_time)
  for piece in pieces {
    bytes = @file.size_of(piece)
    prove bytes == @bytes_of(piece)
    is_offered = sources.any(source => source.can_send(piece, bytes))
    prove is_offered != @is_blocked(state, end_of_time, piece)
    proof waiting_only_helps(self, state, sources, piece)
    if is_offered { return false }
  }

  true
}

proof fn waiting_only_helps(download: Download, state: State, sources: [Source], piece: Int) {
  require download.are_sources(state, end_of_time, sources)

  claim download.stays_blocked(state, piece) == download.is_blocked(state, end_of_time, piece)

  if download.is_blocked(state, end_of_time, piece) {
    prove not download.has_neighbor_for(state, end_of_time, piece)
  }
}

// Where the server's copy of a piece has failed this household, it's only the last resort.
fn Download.server_pieces(self, state: State, neighbors: [Source]) -> BitSet {
  claim every piece: Int {
    result.has(piece)
      == (0 <= piece < @file.piece_count() and not @is_left_to(state, neighbors, piece))
  }

  var pieces = BitSet().complement(@file.piece_count())
  bad = state.bad_copies.get((@file_id, @household, server_key)) else return pieces
  for piece in 0..@file.piece_count() {
    invariant every other: Int {
      pieces.has(other)
        == (0 <= other < @file.piece_count()
          and not (other < piece and @is_left_to(state, neighbors, other)))
    }

    bytes = @file.size_of(piece)
    prove bytes == @bytes_of(piece)
    if bad.has(piece) and neighbors.any(it => it.can_send(piece, bytes)) { pieces.remove(piece) }
  }

  pieces
}

spec fn Download.is_left_to(self, state: State, neighbors: [Source], piece: Int) -> Bool {
  @has_failed(state, server_key, piece) and any source in neighbors {
    source.held.has(piece) and @bytes_of(piece) <= source.route.least_allowance
  }
}

// Returns the other households that share, can be reached, and hold, are fetching or are stocking
// some of the file. It leaves out the neighbors and the copies that have failed this household.
fn Download.neighbors(self, state: State, now: Moment, activities: Activities) -> List<Source> {
  proved require @is_current(state) and are_activities(state, @file_id, activities)
  claim every source in result {
    source.neighbor is not none and @is_true_source(state, now, source)
  }

  claim every member: Text {
    every piece: Int {
      if @has_copy(state, now, member, piece) {
        any source in result { source.neighbor == member }
      }
    }
  }

  var sources = List<Source>()
  members = state.sharers.all().keys()
  for done, member in members {
    invariant every i in 0..done {
      every piece: Int {
        if @has_copy(state, now, members[i], piece) {
          any source in sources { source.neighbor == members[i] }
        }
      }
    }

    Activity { coming, serving, complaints } = activities[member]
    source = @source_of(state, now, member, coming) else continue
    sources.push(Source { ..source, complaints, serving })
  }

  sources
}

fn Download.source_of(
  self,
  state: State,
  now: Moment,
  member: Str,
  take coming: BitSet,
) -> Source? {
  proved require @is_current(state)
  proved require every piece: Int {
    coming.has(piece) == state.is_fetching(member, @file_id, piece)
  }

  claim if result is some(source) {
    source.neighbor == member and @is_true_source(state, now, source)
  } else {
    every piece: Int { not @has_copy(state, now, member, piece) }
  }

  if member == @household or state.avoids(@household, member, now) { return none }
  if state.closed_addresses.has(try state.sharers.get(member)) { return none }
  var held = state.held_by(member, @file_id)
  var stocking = @left_to_keeper(state, now, member)
  if held.is_empty() and coming.is_empty() and stocking.is_empty() { return none }
  if state.bad_copies.get((@file_id, @household, member)) is some(bad) {
    held.remove_all(bad)
    coming.remove_all(bad)
    stocking.remove_all(bad)
  }

  route = try @routes.to(try state.homes.get(member))
  dropped = state.dropped_by(member, @file_id)
  is_stalled = state.stalled.has(member)
  Source { neighbor: member, route, held, coming, dropped, stocking, is_stalled }
}

// Returns the pieces that this member has never reported, if it's a keeper at work. A file's
// keepers leave nothing to each other, or each could wait for the other forever.
fn Download.left_to_keeper(self, state: State, now: Moment, member: Str) -> BitSet {
  if not state.is_at_work(member, @file_id, now) or state.keeps(@household, @file_id) {
    return BitSet()
  }

  state.ever_held_by(member, @file_id).complement(@file.piece_count())
}

// ## Terms for claims
// In these, a neighbor of none is the server.

pub spec fn Download.is_current(self, state: State) -> Bool {
  state.homes.row(@household) == @routes.start
    and state.files.row(@file_id) == @file
    and identical(@routes.to(mesh.server_node), some(@server_route))
    and every (id, link) in @routes.links {
      state.links.row(id)?.allowance_bytes == link.allowance_bytes
    }
}

spec fn shows_activity(state: State, file: FileId, activities: Activities, member: Text) -> Bool {
  activities.get(member) is some(activity) and every piece: Int {
    activity.coming.has(piece) == state.is_fetching(member, file, piece)
  }
}

pub spec fn are_activities(state: State, file: FileId, activities: Activities) -> Bool {
  every member: Text {
    if state.sharers.row(member) is not none { shows_activity(state, file, activities, member) }
  }
}

pub spec fn Download.has_assignment(self, state: State, id: Text) -> Bool {
  state.assignments.row(id) is some(row) and row.household == @household and row.file == @file_id
}

pub spec fn Download.has_each_once(self, state: State, ids: [Text]) -> Bool {
  every i in 0..ids.size {
    @has_assignment(state, ids[i]) and every j in 0..i { ids[j] != ids[i] }
  }
}

pub spec fn Download.is_full(self, state: State) -> Bool {
  any ids: List<Text> { ids.size >= 8 and @has_each_once(state, ids) }
}

pub spec fn Download.bytes_of(self, piece: Int) -> Int {
  opaque

  claim 0 <= result <= @file.piece_bytes

  max(0, min(@file.piece_bytes, @file.bytes - piece * @file.piece_bytes))
}

pub spec fn Download.route_to(self, state: State, neighbor: Text?) -> Route? {
  @routes.to(try state.node_of(neighbor))
}

// Whether the household may go to this member for the piece, supposing that the member has it.
pub spec fn Download.may_ask(self, state: State, now: Moment, member: Text, piece: Int) -> Bool {
  member != @household
    and state.is_sharing(member)
    and @route_to(state, member) is not none
    and not state.avoids(@household, member, now)
    and not @has_failed(state, member, piece)
}

// Whether the household has reported this source's copy of the piece as bad.
pub spec fn Download.has_failed(self, state: State, source: Text, piece: Int) -> Bool {
  state.bad_copies.row((@file_id, @household, source)) is some(bad) and bad.has(piece)
}

// Whether it may ask some neighbor who holds the piece, by a route whose allowance is large enough.
pub spec fn Download.has_neighbor_for(self, state: State, now: Moment, piece: Int) -> Bool {
  any member: Text {
    @may_ask(state, now, member, piece)
      and state.holds(member, @file_id, piece)
      and @route_to(state, member) is some(route)
      and @bytes_of(piece) <= route.least_allowance
  }
}

pub spec fn Download.has_copy(
  self,
  state: State,
  now: Moment,
  neighbor: Text?,
  piece: Int,
) -> Bool {
  match neighbor {
    some(member) => @may_ask(state, now, member, piece) and state.holds(member, @file_id, piece)
    none => 0 <= piece < @file.piece_count()
      and not (@has_failed(state, server_key, piece) and @has_neighbor_for(state, now, piece))
  }
}

pub spec fn Download.expects_copy(
  self,
  state: State,
  now: Moment,
  neighbor: Text?,
  piece: Int,
) -> Bool {
  neighbor is some(member)
    and @may_ask(state, now, member, piece)
    and state.is_fetching(member, @file_id, piece)
    and state.stalled.row(member) is none
    and not state.has_dropped(member, @file_id, piece)
}

// Whether it's another household's keeper, is at work, and has never reported the piece.
pub spec fn Download.expects_stock(
  self,
  state: State,
  now: Moment,
  neighbor: Text?,
  piece: Int,
) -> Bool {
  neighbor is some(member)
    and @may_ask(state, now, member, piece)
    and state.works_on(member, @file_id, now)
    and state.appointments.row((@file_id, @household)) is none
    and 0 <= piece < @file.piece_count()
    and not state.holds(member, @file_id, piece)
    and not state.has_dropped(member, @file_id, piece)
}

pub spec fn Download.awaits_keeper(self, state: State, now: Moment, piece: Int) -> Bool {
  opaque
  any keeper: Text? {
    @expects_stock(state, now, keeper, piece)
      and @route_to(state, keeper) is some(route)
      and state.allows(route.links, @bytes_of(piece))
  }
}

// Whether it has a copy, and its route has room for that.
pub spec fn Download.is_ready(
  self,
  state: State,
  now: Moment,
  neighbor: Text?,
  piece: Int,
) -> Bool {
  @has_copy(state, now, neighbor, piece)
    and @route_to(state, neighbor) is some(route)
    and state.has_room(@asker(), route.links, @bytes_of(piece))
}

// Whether it isn't ready, but only because it's still fetching the piece or its route is in use or
// kept.
pub spec fn Download.is_busy(self, state: State, now: Moment, neighbor: Text?, piece: Int) -> Bool {
  not @is_ready(state, now, neighbor, piece)
    and (@has_copy(state, now, neighbor, piece) or @expects_copy(state, now, neighbor, piece))
    and @route_to(state, neighbor) is some(route)
    and state.allows(route.links, @bytes_of(piece))
}

pub spec fn Download.has_busy_source(self, state: State, now: Moment, piece: Int) -> Bool {
  opaque
  any neighbor: Text? { @is_busy(state, now, neighbor, piece) }
}

// Whether every copy is behind a link whose whole allowance is smaller than the piece.
pub spec fn Download.is_blocked(self, state: State, now: Moment, piece: Int) -> Bool {
  opaque
  every neighbor: Text? {
    if @has_copy(state, now, neighbor, piece) and @route_to(state, neighbor) is some(route) {
      not state.allows(route.links, @bytes_of(piece))
    }
  }
}

pub spec fn Download.stays_blocked(self, state: State, piece: Int) -> Bool {
  opaque
  every time: Moment { @is_blocked(state, time, piece) }
}

pub spec fn Download.speed_of(self, state: State, neighbor: Text?) -> Int {
  @route_to(state, neighbor)?.slowest_kbps else 0
}

// Whether nobody is ready, except across a slower link than a busy source would need.
pub spec fn Download.has_to_wait(self, state: State, now: Moment, piece: Int) -> Bool {
  opaque
  every neighbor: Text? {
    if @is_ready(state, now, neighbor, piece) {
      any better: Text? {
        @is_busy(state, now, better, piece)
          and @speed_of(state, better) > @speed_of(state, neighbor)
      }
    }
  }
}

pub spec fn Download.is_true_source(self, state: State, now: Moment, source: Source) -> Bool {
  identical(@route_to(state, source.neighbor), some(source.route))
    and state.leads(source.route.links, @household, source.neighbor)
    and every bytes: Int {
      (bytes <= source.route.least_allowance) == state.allows(source.route.links, bytes)
    }
    and every piece: Int {
      source.held.has(piece) == @has_copy(state, now, source.neighbor, piece)
    }
    and every piece: Int {
      (source.coming.has(piece) and not source.is_stalled and not source.dropped.has(piece))
        == @expects_copy(state, now, source.neighbor, piece)
    }
    and every piece: Int {
      source.stocking.has(piece) == @expects_stock(state, now, source.neighbor, piece)
    }
}

// Whether each of these says what's so, and nobody who has a copy is left out.
pub spec fn Download.are_sources(self, state: State, now: Moment, sources: [Source]) -> Bool {
  every source in sources { @is_true_source(state, now, source) } and every neighbor: Text? {
    every piece: Int {
      if @has_copy(state, now, neighbor, piece) {
        any source in sources { source.neighbor == neighbor }
      }
    }
  }
}
