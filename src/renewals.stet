// More time for an assignment whose piece is slow to arrive.
part of state

// A household could renew forever, so past this it has to give way to those that it holds up.
const max_overtime = 1h

// How long a household's assignments for a file have been in overtime, since its last new piece of
// that file.
pub data Overtime { total: Duration = 0s, counted_until: Moment }

// Returns the time that the household should now go by.
pub fn State.renew(edit self, household: Str, id: Str, now: Moment) -> Moment {
  @expire(now)
  assignment = error.found(@assignments.get(id))
  if assignment.household != household { fail error.not_found() }

  // It never has one expire, so this is all that stops others from waiting for it.
  is_stuck = @count_overtime(assignment, now) > max_overtime
  if is_stuck { @stall(household, now) }

  must_give_way = is_stuck or now - assignment.due_at() > max_overtime
  if must_give_way and @holds_up_line(assignment, now) { return assignment.expires_at }
  expires_at = max(assignment.expires_at, now + @time_allowed(assignment.route, more_bytes: 0))
  @assignments.put(id, assignment.renewed_until(expires_at))
  expires_at
}

// Brings the total for this assignment's household and file up to date, and returns it.
fn State.count_overtime(edit self, assignment: Assignment, now: Moment) -> Duration {
  var due_at = assignment.due_at()
  for (_, other) in @assignments_of(assignment.household, assignment.file) {
    due_at = min(due_at, other.due_at())
  }

  was = @overtime.get(assignment.asker()) else Overtime { counted_until: now }
  total = was.total + max(0s, now - max(due_at, was.counted_until))
  @overtime.put(assignment.asker(), Overtime { total, counted_until: now })
  total
}

fn State.reset_overtime(edit self, asker: Asker, now: Moment) {
  if @overtime.has(asker) { @overtime.put(asker, Overtime { counted_until: now }) }
}

// Whether another household is in line for one of its links, which lacks room for all in that line.
fn State.holds_up_line(self, assignment: Assignment, now: Moment) -> Bool {
  places = @line.all().to_list()
  for id in assignment.route {
    waiting = places.filter(((_, place)) => now < place.ends_at and place.need.route.has(id))
    link = @link(id)
    if waiting.any((((_, household), _)) => household != assignment.household)
        and link.outstanding_bytes + waiting.sum(((_, place)) => place.need.bytes)
          > link.allowance_bytes {
      return true
    }
  }

  false
}
