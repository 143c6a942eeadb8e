// More time for an assignment whose piece is slow to arrive.
part of state

// A household could renew forever, so past this it has to give way to those that it holds up.
const max_overtime = 1h

// Returns the time that the household should now go by.
pub fn State.renew(edit self, household: Str, id: Str, now: Moment) -> Moment {
  @expire(now)
  assignment = error.found(@assignments.get(id))
  if assignment.household != household { fail error.not_found() }
  if now - assignment.due_at() > max_overtime and @holds_up_line(assignment, now) {
    return assignment.expires_at
  }

  expires_at = max(assignment.expires_at, now + @time_allowed(assignment.route, more_bytes: 0))
  @assignments.put(id, assignment.renewed_until(expires_at))
  expires_at
}

// Whether another household is in line for one of its links, which lacks room for all in that line.
fn State.holds_up_line(self, assignment: Assignment, now: Moment) -> Bool {
  places = @line.all().to_list()
  for id in assignment.route {
    waiting = places.filter(((_, place)) => now < place.ends_at and place.need.route.has(id))
    link = @link(id)
    if waiting.any((((_, household), _)) => household != assignment.household)
        and link.outstanding_bytes + waiting.sum(((_, place)) => place.need.bytes)
          > link.allowance_bytes {
      return true
    }
  }

  false
}
