// Reports of failed assignments, and what's learned from them. One only rules a neighbor out for
// the household that made it, since the fault may be that household's own, or the report may be
// false.
part of state

pub type Reason = unreachable | bad_piece

// This stands for the server in `bad_copies`. No member has it for an id.
pub const server_key = ""

type Strikes = Int where 1 <= it <= 6

// A household couldn't reach a neighbor, and hasn't had a piece from it since.
pub data Complaint { strikes: Strikes, avoid_until: Moment }

pub data ComplaintIndexes { avoid_until: store.Index<(Text, Moment)> }  // by neighbor and time

pub ComplaintIndexes is store.Indexes<(Text, Text), Complaint> {
  fn add_keys(edit self, key: (Text, Text), complaint: Complaint) {
    (_, neighbor) = key
    @avoid_until.add((neighbor, complaint.avoid_until))
  }
}

fn time_to_avoid(strikes: Strikes) -> Duration { 5m * (1 << (strikes - 1)) }

// One outage fails several pieces, so it's only one strike.
fn next_complaint(last: Complaint?, now: Moment) -> Complaint {
  if last is some(current) and now < current.avoid_until { return current }
  strikes = min((last?.strikes else 0) + 1, 6)
  Complaint { strikes, avoid_until: now + time_to_avoid(strikes) }
}

fn State.stall(edit self, household: Str, now: Moment) {
  if not @stalled.has(household) { @stalled.insert(household, now) }
}

// Starts the time again for each neighbor that has failed the household since its last new piece,
// and is still being avoided. If many are off, it would otherwise be sent back to the first before
// it had tried the last, and would never get to the server.
fn State.keep_avoiding(edit self, household: Str, now: Moment) {
  stalled_at = @stalled.get(household) else panic("a failure stalls its household")
  for (key, complaint) in @complaints.all().under(household).to_list() {
    time = time_to_avoid(complaint.strikes)
    if stalled_at <= complaint.avoid_until - time and now < complaint.avoid_until {
      @complaints.put(key, Complaint { ..complaint, avoid_until: now + time })
    }
  }
}

fn State.outstanding_or_lapsed(self, id: Str) -> Assignment? {
  @assignments.get(id) else @lapsed.get(id)
}

// A report of a failure is heard from the assignment's own household, until an hour after it has
// expired. A lapsed assignment outlasts its file and its neighbor, so this looks for those too.
pub fn State.hears_report(
  self,
  household: Str,
  id: Str,
  now: Moment,
  is_member: fn(Str) -> Bool,
) -> Bool {
  assignment = @outstanding_or_lapsed(id) else return false
  has_left = assignment.neighbor is some(neighbor) and not is_member(neighbor)
  assignment.household == household
    and now < assignment.expires_at + time_to_report
    and @files.has(assignment.file)
    and not has_left
}

// Takes a report that has been heard. That can only happen once, since it forgets the assignment.
pub fn State.report_failure(edit self, id: Str, reason: Reason, now: Moment) {
  claim if (old self).is_valid() { @is_valid() }
  claim @assignments.row(id) is none and @lapsed.row(id) is none
  claim @assignments.differs_only_at(old @assignments, id)

  // A late report frees no room.
  claim if (old @assignments).row(id) is none {
    every link: LinkId { @counted_on(link) == (old self).counted_on(link) }
  }

  // A piece that failed isn't counted as carried or spared.
  claim every link: LinkId {
    every figure: Figure {
      @figure_on(link, figure) == (old self).figure_on(link, figure)
    }
  }

  assignment = @outstanding_or_lapsed(id) else panic("only a report that's heard is taken")
  @learn_from_failure(assignment, reason, now)
  @count_failure(assignment)
  @lapsed.remove(id)
  if @assignments.has(id) { @release(id) }
}

fn State.learn_from_failure(edit self, assignment: Assignment, reason: Reason, now: Moment) {
  Assignment { household, file, piece, .. } = assignment
  @stall(household, now)
  match reason {
    :unreachable => {
      // The report itself has reached the server, so that's never avoided.
      neighbor = assignment.neighbor else return
      key = (household, neighbor)
      @complaints.put(key, next_complaint(@complaints.get(key), now))
      @keep_avoiding(household, now)
    }
    :bad_piece => {
      key = (file, household, assignment.neighbor else server_key)
      var pieces = @bad_copies.get(key) else BitSet()
      pieces.add(piece)
      @bad_copies.put(key, pieces)
    }
  }
}

fn State.learn_from_delivery(edit self, assignment: Assignment) {
  if assignment.neighbor is some(neighbor) { @complaints.remove((assignment.household, neighbor)) }
}

fn State.forget_failures_of(edit self, member: Str, batch: Batch) {
  @stalled.remove(member)
  batch.remove_where(
    edit @complaints,
    ((household, neighbor)) => household == member or neighbor == member,
  )
  batch.remove_where(
    edit @bad_copies,
    ((_, household, source)) => household == member or source == member,
  )
}

pub fn State.avoids(self, household: Str, neighbor: Str, now: Moment) -> Bool {
  @complaints.get((household, neighbor)) is some(complaint) and now < complaint.avoid_until
}

// How many households are avoiding this neighbor.
pub fn State.count_avoiders(self, neighbor: Str, now: Moment) -> Size {
  @complaints.all_by(it => it.avoid_until).under(neighbor).after((neighbor, now)).count()
}
