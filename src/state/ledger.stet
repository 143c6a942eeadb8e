// The outstanding assignments, and every edit that could leave one without the household, the
// consent, the piece or the room that it rests on. Only this module can edit those tables, and
// each edit here withdraws the assignments that it undermines.
part of state

// The most assignments that a household has at once for one file.
pub const plan_size = 8

// A household has been told to fetch one piece, and room is reserved for it until it arrives, fails
// or expires.
pub data Assignment {
  household: Text,
  file: Text,
  piece: Size,
  bytes: Size,
  neighbor: Text?,  // none if the server supplies it
  route: Set<LinkId>,
  server_route: Set<LinkId>,  // the links that it would cross if the server supplied it
  expires_at: Moment,
  first_expires_at: Moment? = none,  // once it has been renewed, the time that its plan gave it
  gives_way: Bool = false,           // whether it's treated as an hour late from the start
}

pub fn Assignment.asker(self) -> Asker { (@file, @household) }

pub fn Assignment.is_live(self, now: Moment) -> Bool { now < @expires_at }

// When it would expire if it were never renewed. Any time after that is overtime.
fn Assignment.due_at(self) -> Moment { @first_expires_at else @expires_at }

fn Assignment.renewed_until(self, expires_at: Moment) -> Assignment {
  Assignment { ..self, expires_at, first_expires_at: @due_at() }
}

pub data AssignmentIndexes {
  download: store.Index<(Text, Text)>,  // by household and file
  supply: store.Index<(Text, Text)>,    // by neighbor and file
  expires_at: store.Due,
}

pub AssignmentIndexes is store.Indexes<Text, Assignment> {
  fn add_keys(edit self, _id: Text, assignment: Assignment) {
    @download.add((assignment.household, assignment.file))
    if assignment.neighbor is some(neighbor) { @supply.add((neighbor, assignment.file)) }
    @expires_at.add(assignment.expires_at)
  }
}

// How long after an assignment has expired its failure may still be reported.
const time_to_report = 1h

// A full server refuses a large change that adds data, so an assignment has to take less room once
// it has lapsed. That's why this has no index by file or member, and a row outlasts their removal.
pub data LapsedIndexes { forget_at: store.Due }

pub LapsedIndexes is store.Indexes<Text, Assignment> {
  fn add_keys(edit self, _id: Text, assignment: Assignment) {
    @forget_at.add(assignment.expires_at + time_to_report)
  }
}

// Returns them with their ids, oldest first. Some may have expired.
pub fn State.assignments_of(self, household: Str, file: Str) -> List<(Text, Assignment)> {
  @assignments.all_with_key(it => it.download, (household, file)).to_list()
}

// Returns the pieces that the household is fetching.
pub fn State.coming_to(self, household: Str, file: Str) -> BitSet {
  claim every piece: Int { result.has(piece) == @is_fetching(household, file, piece) }

  var coming = BitSet()
  rows = @assignments_of(household, file)
  for done, (_, assignment) in rows {
    invariant every piece: Int {
      coming.has(piece) == any i in 0..done { rows[i].1.piece == piece }
    }

    coming.add(assignment.piece)
  }

  coming
}

// How many assignments for the file name this neighbor.
pub fn State.count_served(self, neighbor: Str, file: Str) -> Size {
  @assignments.count_by(it => it.supply, (neighbor, file))
}

pub fn State.link(self, id: LinkId) -> Link {
  @links.get(id) else panic("a route only has links that exist")
}

// How many more bytes may be assigned along this route, leaving what's `kept` for others.
pub fn State.room_on(self, route: Set<LinkId>, kept: Map<LinkId, Int>) -> Int {
  claim every id in route {
    result <= @free_on(id) - (kept.get(id) else 0) and @links.row(id) is not none
  }

  claim result == Int.max_value()
    or any id in route { result == @free_on(id) - (kept.get(id) else 0) }

  var room = Int.max_value()
  for id in route {
    link = @link(id)
    room = min(room, link.allowance_bytes - link.outstanding_bytes - (kept.get(id) else 0))
  }

  room
}

// Five minutes, and twice as long as the route's busiest link needs for all that's assigned on it
// and `more_bytes`. A fixed time would expire on the slowest links before their pieces could
// arrive.
pub fn State.time_allowed(self, route: Set<LinkId>, more_bytes: Size) -> Duration {
  claim result >= 5m
  claim every id in route {
    @links.row(id) is some(link)
      and result
        >= 5m + Duration.from_ms(2 * ((link.outstanding_bytes + more_bytes) * 8 / link.kbps))
  }

  var longest_ms = 0
  for id in route {
    link = @link(id)
    longest_ms = max(longest_ms, (link.outstanding_bytes + more_bytes) * 8 / link.kbps)
  }

  5m + Duration.from_ms(2 * longest_ms)
}

// ## Making and ending assignments

// This also ends the household's place in line, if it has one for the file.
pub fn State.assign(edit self, id: Str, take assignment: Assignment) {
  proved require if assignment.neighbor is some(neighbor) {
    @offers(neighbor, assignment.file, assignment.piece)
  }

  proved require @is_true_charge(assignment)
  proved require @has_room(assignment.asker(), assignment.route, assignment.bytes)
  claim if (old self).is_valid() { @is_valid() }
  claim identical(@assignments.row(id), some(assignment))
  claim @assignments.differs_only_at(old @assignments, id)
  claim (old @assignments).row(id) is none
  claim @has_same_mesh(old self)
  claim every link: LinkId { @counted_on(link) >= (old self).counted_on(link) }
  claim @line.row(assignment.asker()) is none
    and @line.differs_only_at(old @line, assignment.asker())
  claim every link: LinkId {
    @kept_from(assignment.asker(), link) >= (old self).kept_from(assignment.asker(), link)
  }

  @add_load(assignment.route, assignment.bytes)
  @leave_line(assignment.asker())
  @assignments.insert(id, assignment)
}

fn State.release(edit self, id: Str) {
  claim if (old self).is_valid() { @is_valid() }
  claim @assignments.row(id) is none and @assignments.differs_only_at(old @assignments, id)
  claim @has_same_mesh(old self)

  assignment = @assignments.get(id) else panic("only an outstanding assignment is released")
  @add_load(assignment.route, -assignment.bytes)
  @assignments.remove(id)
}

fn State.add_load(edit self, route: Set<LinkId>, bytes: Int) {
  claim @has_same_mesh(old self)
  claim every id: LinkId {
    @counted_on(id) == (old self).counted_on(id) + if route.has(id) { bytes } else { 0 }
  }

  for id in route {
    link = @link(id)
    @links.put(id, Link { ..link, outstanding_bytes: link.outstanding_bytes + bytes })
  }
}

// `ids` are the first batch of those that have to go.
fn State.withdraw(edit self, ids: [Text], batch: Batch) {
  claim if (old self).is_valid() { @is_valid() }
  claim @only_lost_assignments(old self)
  claim every id in ids { @assignments.row(id) is none }
  claim succeeds == (ids.size < batch.size)

  for id in ids { @release(id) }
  batch.stop_if_full(ids.size)
}

fn State.withdraw_from(edit self, neighbor: Str, batch: Batch) {
  claim if (old self).is_valid() { @is_valid() }
  claim @only_lost_assignments(old self)
  claim if succeeds { @is_unnamed(neighbor) }
  claim every other: Text {
    if (old self).is_unnamed(other) { @is_unnamed(other) }
  }

  @withdraw(@assignments.all_by(it => it.supply).under(neighbor).limit(batch.size).keys(), batch)
}

fn State.withdraw_for(edit self, household: Str, batch: Batch) {
  claim if (old self).is_valid() { @is_valid() }
  claim if succeeds {
    every id: Text { @assignments.row(id)?.household != household }
  }

  @withdraw(@assignments.all_by(it => it.download).under(household).limit(batch.size).keys(), batch)
}

// Whether a chore is unfinished, or more than a batch has expired, which is too much for `expire`.
pub fn State.is_behind(self, now: Moment, batch_size: Size) -> Bool {
  @unfinished is not none
    or @assignments.all_by(it => it.expires_at.index).through(now).count() > batch_size
}

// Each plan begins with this, so an expiry never waits for a background job.
pub fn State.expire(edit self, now: Moment) {
  claim if (old self).is_valid() { @is_valid() }
  claim @has_same_mesh(old self)
  claim every id: Text {
    if @assignments.row(id) is some(kept) { now < kept.expires_at }
  }

  claim every id: Text {
    if (old @assignments).row(id) is some(live) and now < live.expires_at {
      identical(@assignments.row(id), some(live))
    }
  }

  expired = @expired_ids(now)
  for done, id in expired {
    // Without this, the search for the proof only just succeeds.
    invariant every other: Text {
      if expired[..done].has(other) {
        @assignments.row(other) is none
      } else {
        identical(@assignments.row(other), (old @assignments).row(other))
      }
    }

    @lapse(id, now)
  }
}

pub fn State.expire_some(edit self, now: Moment, count: Size) {
  claim if (old self).is_valid() { @is_valid() }

  for id in @assignments.all_by(it => it.expires_at.index).through(now).limit(count).keys() {
    @lapse(id, now)
  }
}

pub fn State.lapse(edit self, id: Str, now: Moment) {
  claim if (old self).is_valid() { @is_valid() }
  claim @assignments.row(id) is none and @assignments.differs_only_at(old @assignments, id)
  claim @has_same_mesh(old self)

  assignment = @assignments.get(id) else panic("only an outstanding assignment lapses")
  @stall(assignment.household, now)
  @release(id)
  @lapsed.put(id, assignment)
}

// Forgets this lapsed assignment, and some more of those that can't be reported any longer.
pub fn State.forget_lapsed(edit self, id: Str, now: Moment, more: Size) {
  @lapsed.remove(id)
  _ = @lapsed.remove_range_by(it => it.forget_at.index, :before(now), limit: more)
}

fn State.expired_ids(self, now: Moment) -> List<Text> {
  claim every id: Text {
    result.has(id) == (@assignments.row(id) is some(row) and row.expires_at <= now)
  }

  @assignments.all_by(it => it.expires_at.index).through(now).keys()
}

// Returns the assignment, if it's outstanding or has lately expired and its file is still there.
pub fn State.reportable(self, id: Str, now: Moment) -> Assignment? {
  assignment = try (@assignments.get(id) else @lapsed.get(id))
  is_heard = now < assignment.expires_at + time_to_report and @files.has(assignment.file)
  if is_heard { assignment } else { none }
}

pub fn State.report_failure(edit self, id: Str, reason: Reason, now: Moment) {
  claim if (old self).is_valid() { @is_valid() }
  claim @assignments.row(id) is none and @lapsed.row(id) is none
  claim @assignments.differs_only_at(old @assignments, id)

  // A late report frees no room.
  claim if (old @assignments).row(id) is none {
    every link: LinkId { @counted_on(link) == (old self).counted_on(link) }
  }

  // A piece that failed isn't counted as carried or spared.
  claim every link: LinkId {
    every figure: Figure {
      @figure_on(link, figure) == (old self).figure_on(link, figure)
    }
  }

  assignment = @reportable(id, now) else panic("only a reportable assignment fails")
  @learn_from_failure(assignment, reason, now)
  @count_failure(assignment)
  @lapsed.remove(id)
  if @assignments.has(id) { @release(id) }
}

// ## Edits that assignments depend on

pub fn State.set_link(
  edit self,
  id: LinkId,
  kbps: Kbps,
  allowance_bytes: Allowance,
  batch: Batch = Batch {},
) {
  claim if (old self).is_valid() { @is_valid() }

  if not @links.has(id) { return @links.insert(id, Link { kbps, allowance_bytes }) }
  @unload(id, allowance_bytes, batch)
  @links.put(id, Link { ..@link(id), kbps, allowance_bytes })
}

pub fn State.remove_link(edit self, id: LinkId, batch: Batch = Batch {}) {
  claim if (old self).is_valid() { @is_valid() }

  @unload(id, 0, batch)
  @links.remove(id)
  @traffic.remove(id)
}

// Withdraws the newest assignments on the link until the rest fit. No index finds them, so a batch
// is of those that it looks at.
fn State.unload(edit self, id: LinkId, allowance_bytes: Allowance, batch: Batch) {
  claim if (old self).is_valid() { @is_valid() }
  claim if succeeds { @counted_on(id) <= allowance_bytes }

  if @link(id).outstanding_bytes <= allowance_bytes { return }
  rows = @assignments.all().before(batch.before).reversed().limit(batch.size).to_list()
  for (assignment_id, assignment) in rows {
    if assignment.route.has(id) { @release(assignment_id) }
    if @link(id).outstanding_bytes <= allowance_bytes { return }
  }

  (oldest, _) = rows.last() else panic("a link's load is that of its assignments")
  fail MoreToDo { before: oldest }
}

// A node of none takes the household off the mesh.
pub fn State.set_home(edit self, member: Str, node: Node?, batch: Batch = Batch {}) {
  claim if (old self).is_valid() { @is_valid() }

  if @homes.get(member) == node { return }
  @withdraw_for(member, batch)
  @withdraw_from(member, batch)
  if node is some(name) { @homes.put(member, name) } else { @homes.remove(member) }
}

// Records a household's report that it holds exactly these pieces. That's also how an assignment is
// completed.
pub fn State.set_holdings(edit self, member: Str, file: Str, take pieces: BitSet, now: Moment) {
  claim if (old self).is_valid() { @is_valid() }
  claim identical(@holdings.row((file, member)), some(old pieces))
  claim @holdings.differs_only_at(old @holdings, (file, member))
  claim @fetches_nothing_held(member, file)
  claim every piece: Int {
    @has_dropped(member, file, piece)
      == ((old self).has_dropped(member, file, piece)
        or ((old self).holds(member, file, piece) and not @holds(member, file, piece)))
  }

  @expire(now)
  held = @held_by(member, file)
  if not @ever_held_by(member, file).has_all(pieces) {
    @stalled.remove(member)
    @note_new_piece(member, file, now)
    @reset_overtime((file, member), now)
  }

  if not pieces.has_all(held) {
    if @keeps(member, file) { @stall(member, now) }
    @learn_from_drop(member, file, held, pieces)
    @withdraw_dropped(member, file, pieces)
  }

  @complete_assignments(member, file, pieces)
  @holdings.put((file, member), pieces)
}

// Each household has only a plan's worth for one file, so this needs no batches.
fn State.withdraw_dropped(edit self, neighbor: Str, file: Str, kept: BitSet) {
  claim if (old self).is_valid() { @is_valid() }
  claim every id: Text {
    if @assignments.row(id) is some(row) and row.neighbor == neighbor and row.file == file {
      kept.has(row.piece)
    }
  }

  rows = @assignments.all_with_key(it => it.supply, (neighbor, file)).to_list()
  for done, (id, assignment) in rows {
    invariant @only_lost_assignments(old self)
    invariant every i in 0..done {
      @assignments.row(rows[i].0) is none or kept.has(rows[i].1.piece)
    }

    if not kept.has(assignment.piece) { @release(id) }
  }
}

fn State.complete_assignments(edit self, member: Str, file: Str, pieces: BitSet) {
  claim if (old self).is_valid() { @is_valid() }
  claim @only_lost_assignments(old self)

  // Each is counted once, and is then gone, so that a repeated report can't count it again.
  claim every id: Text {
    if @assignments.row(id) is some(kept) and kept.household == member and kept.file == file {
      not pieces.has(kept.piece)
    }
  }

  claim every link: LinkId {
    every figure: Figure {
      if @links.row(link) is not none {
        @figure_on(link, figure) - (old self).figure_on(link, figure)
          == total_added((old self).assignments_of(member, file), pieces, link, figure)
      }
    }
  }

  rows = @assignments_of(member, file)
  for done, (id, assignment) in rows {
    invariant @only_lost_assignments(old self)
    invariant if (old self).is_valid() { @is_valid() }
    invariant every i in 0..done {
      @assignments.row(rows[i].0) is none or not pieces.has(rows[i].1.piece)
    }

    invariant every link: LinkId {
      every figure: Figure {
        if @links.row(link) is not none {
          @figure_on(link, figure) - (old self).figure_on(link, figure)
            == total_added(rows[..done], pieces, link, figure)
        }
      }
    }

    if pieces.has(assignment.piece) {
      @learn_from_delivery(assignment)
      @count_delivery(assignment)
      @release(id)
    }
  }
}

// Returns all of the file's, or else at least `enough` of them.
fn State.assignment_ids_for(self, file: Str, enough: Size) -> List<Text> {
  claim every id: Text {
    if result.size < enough
        and @assignments.row(id) is some(row)
        and row.file == file
        and @homes.row(row.household) is not none {
      result.has(id)
    }
  }

  var ids = List<Text>()
  households = @homes.keys_in(:all)
  for done, household in households {
    invariant every id: Text {
      if @assignments.row(id) is some(row)
          and row.file == file
          and households[..done].has(row.household) {
        ids.has(id)
      }
    }

    if ids.size >= enough { break }
    ids.append(@assignments.all_with_key(it => it.download, (household, file)).keys())
  }

  ids
}

pub fn State.remove_file(edit self, id: Str, now: Moment, batch: Batch = Batch {}) {
  claim if (old self).is_valid() { @is_valid() }

  @withdraw(@assignment_ids_for(id, batch.size), batch)
  @dismiss_keepers(id, batch)
  @files.remove(id)
  @leftovers.put(id, Leftover { sweep_at: now })
  limit = batch.size
  batch.stop_if_full(@bad_copies.remove_range(:under(id), limit).size)
  batch.stop_if_full(@holdings.remove_range(:under(id), limit).size)
  batch.stop_if_full(@dropped.remove_range(:under(id), limit).size)
  batch.stop_if_full(@line.remove_range(:under(id), limit).size)
  batch.stop_if_full(@overtime.remove_range(:under(id), limit).size)
}

pub fn State.remove_member(edit self, member: Str, batch: Batch = Batch {}) {
  claim if (old self).is_valid() { @is_valid() }

  @set_home(member, none, batch)
  @stop_sharing(member, batch)
  @reopen_address_of(member)
  @forget_failures_of(member, batch)
  var count: Size = 0
  for file in @files.all() {
    key = (file.key(), member)
    if not (@holdings.has(key) or @line.has(key) or @overtime.has(key)) { continue }
    @holdings.remove(key)
    @dropped.remove(key)
    @line.remove(key)
    @overtime.remove(key)
    count += 1
    batch.stop_if_full(count)
  }
}
