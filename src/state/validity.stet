// What's true of the State at all times, in terms that only claims use. `State.rules` has every
// change proved to keep it so.
part of state

pub spec fn State.is_valid(self) -> Bool {
  @names_willing_holders()
    and @charges_truly()
    and @counts_every_load()
    and @counts_every_kept_file()
}

pub proof fn new_state_is_valid() { claim State {}.is_valid() }

pub spec fn State.holds(self, member: Text, file: FileId, piece: Int) -> Bool {
  @holdings.row((file, member)) is some(held) and held.has(piece)
}

pub spec fn State.has_dropped(self, member: Text, file: FileId, piece: Int) -> Bool {
  @dropped.row((file, member)) is some(lost) and lost.has(piece)
}

pub spec fn State.is_fetching(self, member: Text, file: FileId, piece: Int) -> Bool {
  any id: Text {
    @assignments.row(id) is some(row)
      and row.household == member
      and row.file == file
      and row.piece == piece
  }
}

pub spec fn State.fetches_nothing_held(self, member: Text, file: FileId) -> Bool {
  every piece: Int {
    not (@holds(member, file, piece) and @is_fetching(member, file, piece))
  }
}

// Whether this member agrees to share, at an address where nobody has stopped sharing.
pub spec fn State.is_sharing(self, member: Text) -> Bool {
  @sharers.row(member) is some(address) and @closed_addresses.row(address) is none
}

pub spec fn State.offers(self, member: Text, file: FileId, piece: Int) -> Bool {
  @is_sharing(member) and @holds(member, file, piece)
}

spec fn State.is_unnamed(self, neighbor: Text) -> Bool {
  every id: Text { @assignments.row(id)?.neighbor != neighbor }
}

pub spec fn State.names_willing_holders(self) -> Bool {
  every id: Text {
    if @assignments.row(id) is some(assignment) and assignment.neighbor is some(neighbor) {
      @offers(neighbor, assignment.file, assignment.piece)
    }
  }
}

// A neighbor of none is the server.
pub spec fn State.node_of(self, neighbor: Text?) -> Text? {
  if neighbor is some(member) { @homes.row(member) } else { mesh.server_node }
}

pub spec fn State.leads(self, route: Set<LinkId>, household: Text, neighbor: Text?) -> Bool {
  @homes.row(household) is some(home)
    and @node_of(neighbor) is some(node)
    and mesh.joins(route, home, node)
}

// Whether it has its piece's real size, and its routes join its household to its source and to the
// server, where those are now.
pub spec fn State.is_true_charge(self, assignment: Assignment) -> Bool {
  @files.row(assignment.file) is some(file)
    and file.has_piece(assignment.piece, assignment.bytes)
    and @leads(assignment.route, assignment.household, assignment.neighbor)
    and @leads(assignment.server_route, assignment.household, none)
}

pub spec fn State.charges_truly(self) -> Bool {
  every id: Text {
    if @assignments.row(id) is some(assignment) { @is_true_charge(assignment) }
  }
}

// The bytes of all the assignments that cross this link.
pub spec fn State.load_on(self, link: LinkId) -> Int {
  @assignments.sum(assignment => if assignment.route.has(link) { assignment.bytes } else { 0 })
}

pub spec fn State.counted_on(self, link: LinkId) -> Int {
  @links.row(link)?.outstanding_bytes else 0
}

pub spec fn State.free_on(self, link: LinkId) -> Int {
  (@links.row(link)?.allowance_bytes else 0) - @counted_on(link)
}

pub spec fn State.counts_every_load(self) -> Bool {
  every link: LinkId { @load_on(link) == @counted_on(link) }
}

pub proof fn no_link_is_overloaded(state: State, id: LinkId) {
  require state.is_valid()

  claim state.load_on(id) <= (state.links.row(id)?.allowance_bytes else 0)
}

// The bytes of all the member's appointments.
pub spec fn State.appointed_bytes(self, member: Text) -> Int {
  @appointments.entries().sum((((_, keeper), row)) => if keeper == member { row.bytes } else { 0 })
}

// Whether each appointment has its file's whole size, and is counted against its keeper's offer.
pub spec fn State.counts_every_kept_file(self) -> Bool {
  every file: FileId {
    every keeper: Text {
      if @appointments.row((file, keeper)) is some(row) { @files.row(file)?.bytes == row.bytes }
    }
  }
    and every member: Text {
      @appointed_bytes(member) == (@space.row(member)?.used_bytes else 0)
    }
}

pub proof fn kept_files_fit_in_the_offer(state: State, member: Text) {
  require state.is_valid()

  claim state.appointments.entries().sum((((file, keeper), _)) => {
    if keeper == member { state.files.row(file)?.bytes else 0 } else { 0 }
  }) <= (state.space.row(member)?.space_bytes else 0)
}

// Whether it has room for this asker, beside what's kept for those who are ahead in line.
pub spec fn State.has_room(self, asker: Asker, route: Set<LinkId>, bytes: Int) -> Bool {
  every id in route {
    @links.row(id) is some(link)
      and link.outstanding_bytes + @kept_from(asker, id) + bytes <= link.allowance_bytes
  }
}

// Whether the route would have room if nothing were assigned on it.
pub spec fn State.allows(self, route: Set<LinkId>, bytes: Int) -> Bool {
  every id in route {
    @links.row(id) is some(link) and bytes <= link.allowance_bytes
  }
}

// Whether it has the same links, with the same allowances.
pub spec fn State.has_same_mesh(self, was: State) -> Bool {
  every id: LinkId {
    @links.row(id)?.allowance_bytes == was.links.row(id)?.allowance_bytes
  }
}

spec fn State.only_lost_assignments(self, was: State) -> Bool {
  every id: Text {
    @assignments.row(id) is none or identical(@assignments.row(id), was.assignments.row(id))
  }
}

// Only an outstanding assignment or a place ahead takes up room, so one that has ended can't stand
// in the way.
pub proof fn full_route_is_in_use(state: State, asker: Asker, route: Set<LinkId>, bytes: Int) {
  require state.is_valid(), state.allows(route, bytes), not state.has_room(asker, route, bytes)

  claim any link in route { state.is_in_use(link) or state.kept_from(asker, link) > 0 }

  prove every link in route {
    if not state.is_in_use(link) { state.load_on(link) == 0 }
  } by {
    unused_link_has_no_load(state, link)
  }
}

pub spec fn State.is_in_use(self, link: LinkId) -> Bool {
  any id: Text { @assignments.row(id) is some(row) and row.route.has(link) }
}

proof fn unused_link_has_no_load(state: State, link: LinkId) {
  require every id: Text {
    if state.assignments.row(id) is some(row) { not row.route.has(link) }
  }

  claim state.load_on(link) == 0

  prove every entry in state.assignments.contents().entry_list() { not entry.value.route.has(link) }
}
