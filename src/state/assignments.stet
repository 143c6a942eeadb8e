// The outstanding assignments, and the room that they take on the links. Any edit that takes away
// the household, consent, piece or room that one rests on has to withdraw it.
part of state

// The most assignments that a household has at once for one file.
pub const plan_size = 8

// A household has been told to fetch one piece, and room is reserved for it until it arrives, fails
// or expires.
pub data Assignment {
  household: Text,
  file: FileId,
  piece: Size,
  bytes: Size,
  neighbor: Text?,  // none if the server supplies it
  route: Set<LinkId>,
  server_route: Set<LinkId>,  // the links that it would cross if the server supplied it
  expires_at: Moment,
  first_expires_at: Moment? = none,  // once it has been renewed, the time that its plan gave it
  gives_way: Bool = false,           // whether it's treated as an hour late from the start
}

pub fn Assignment.asker(self) -> Asker { (@file, @household) }

pub fn Assignment.is_live(self, now: Moment) -> Bool { now < @expires_at }

// When it would expire if it were never renewed. Any time after that is overtime.
fn Assignment.due_at(self) -> Moment { @first_expires_at else @expires_at }

fn Assignment.renewed_until(self, expires_at: Moment) -> Assignment {
  Assignment { ..self, expires_at, first_expires_at: @due_at() }
}

// These have the member first, so that all of its assignments can be withdrawn together.
pub data AssignmentIndexes {
  download: store.Index<(Text, FileId)>,  // by household
  supply: store.Index<(Text, FileId)>,    // by neighbor
  expires_at: store.Due,
}

pub AssignmentIndexes is store.Indexes<Text, Assignment> {
  fn add_keys(edit self, _id: Text, assignment: Assignment) {
    @download.add((assignment.household, assignment.file))
    if assignment.neighbor is some(neighbor) { @supply.add((neighbor, assignment.file)) }
    @expires_at.add(assignment.expires_at)
  }
}

// Returns them with their ids, oldest first. Some may have expired.
pub fn State.assignments_of(self, household: Str, file: FileId) -> List<(Text, Assignment)> {
  @assignments.all_with_key(it => it.download, (household, file)).to_list()
}

// Returns the pieces that the household is fetching.
pub fn State.coming_to(self, household: Str, file: FileId) -> BitSet {
  claim every piece: Int { result.has(piece) == @is_fetching(household, file, piece) }

  var coming = BitSet()
  rows = @assignments_of(household, file)
  for done, (_, assignment) in rows {
    invariant every piece: Int {
      coming.has(piece) == any (_, row) in rows[..done] { row.piece == piece }
    }

    coming.add(assignment.piece)
  }

  coming
}

// How many assignments for the file name this neighbor.
pub fn State.count_served(self, neighbor: Str, file: FileId) -> Size {
  @assignments.count_by(it => it.supply, (neighbor, file))
}

// How many more bytes may be assigned along this route, leaving what's `kept` for others.
pub fn State.room_on(self, route: Set<LinkId>, kept: Map<LinkId, Int>) -> Int {
  claim every id in route {
    result <= @free_on(id) - (kept.get(id) else 0) and @links.row(id) is not none
  }

  claim result == Int.max_value()
    or any id in route { result == @free_on(id) - (kept.get(id) else 0) }

  var room = Int.max_value()
  for id in route {
    link = @link(id)
    room = min(room, link.allowance_bytes - link.outstanding_bytes - (kept.get(id) else 0))
  }

  room
}

// Five minutes, and twice as long as the route's busiest link needs for all that's assigned on it
// and `more_bytes`. A fixed time would expire on the slowest links before their pieces could
// arrive.
pub fn State.time_allowed(self, route: Set<LinkId>, more_bytes: Size) -> Duration {
  claim result >= 5m
  claim every id in route {
    @links.row(id) is some(link)
      and result
        >= 5m + Duration.from_ms(2 * ((link.outstanding_bytes + more_bytes) * 8 / link.kbps))
  }

  var longest_ms = 0
  for id in route {
    link = @link(id)
    longest_ms = max(longest_ms, (link.outstanding_bytes + more_bytes) * 8 / link.kbps)
  }

  5m + Duration.from_ms(2 * longest_ms)
}

// ## Making and ending assignments

// This also ends the household's place in line, if it has one for the file.
pub fn State.assign(edit self, id: Str, take assignment: Assignment) {
  proved require if assignment.neighbor is some(neighbor) {
    @offers(neighbor, assignment.file, assignment.piece)
  }

  proved require @is_true_charge(assignment)
  proved require @has_room(assignment.asker(), assignment.route, assignment.bytes)
  claim if (old self).is_valid() { @is_valid() }
  claim identical(@assignments.row(id), some(assignment))
  claim @assignments.differs_only_at(old @assignments, id)
  claim (old @assignments).row(id) is none
  claim @has_same_mesh(old self)
  claim every link: LinkId { @counted_on(link) >= (old self).counted_on(link) }
  claim @line.row(assignment.asker()) is none
    and @line.differs_only_at(old @line, assignment.asker())
  claim every link: LinkId {
    @kept_from(assignment.asker(), link) >= (old self).kept_from(assignment.asker(), link)
  }

  @add_load(assignment.route, assignment.bytes)
  @leave_line(assignment.asker())
  @assignments.insert(id, assignment)
}

fn State.release(edit self, id: Str) {
  claim if (old self).is_valid() { @is_valid() }
  claim @assignments.row(id) is none and @assignments.differs_only_at(old @assignments, id)
  claim @has_same_mesh(old self)

  assignment = @assignments.get(id) else panic("only an outstanding assignment is released")
  @add_load(assignment.route, -assignment.bytes)
  @assignments.remove(id)
}

fn State.add_load(edit self, route: Set<LinkId>, bytes: Int) {
  claim @has_same_mesh(old self)
  claim every id: LinkId {
    @counted_on(id) == (old self).counted_on(id) + if route.has(id) { bytes } else { 0 }
  }

  for id in route {
    link = @link(id)
    @links.put(id, Link { ..link, outstanding_bytes: link.outstanding_bytes + bytes })
  }
}

// `ids` are the first batch of those that have to go.
fn State.withdraw(edit self, ids: [Text], batch: Batch) {
  claim if (old self).is_valid() { @is_valid() }
  claim @only_lost_assignments(old self)
  claim every id in ids { @assignments.row(id) is none }
  claim succeeds == (ids.size < batch.size)

  for id in ids { @release(id) }
  batch.stop_if_full(ids.size)
}

fn State.withdraw_from(edit self, neighbor: Str, batch: Batch) {
  claim if (old self).is_valid() { @is_valid() }
  claim @only_lost_assignments(old self)
  claim if succeeds { @is_unnamed(neighbor) }
  claim every other: Text {
    if (old self).is_unnamed(other) { @is_unnamed(other) }
  }

  @withdraw(@assignments.all_by(it => it.supply).under(neighbor).limit(batch.size).keys(), batch)
}

fn State.withdraw_for(edit self, household: Str, batch: Batch) {
  claim if (old self).is_valid() { @is_valid() }
  claim if succeeds {
    every id: Text { @assignments.row(id)?.household != household }
  }

  @withdraw(@assignments.all_by(it => it.download).under(household).limit(batch.size).keys(), batch)
}
