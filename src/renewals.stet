// More time for an assignment whose piece is slow to arrive.
part of state

// Returns the time that the household should now go by.
pub fn State.renew(edit self, household: Str, id: Str, now: Moment) -> Moment {
  @expire(now)
  assignment = error.found(@assignments.get(id))
  if assignment.household != household { fail error.not_found() }
  expires_at = max(assignment.expires_at, now + @time_allowed(assignment.route, more_bytes: 0))
  @assignments.put(id, Assignment { ..assignment, expires_at })
  expires_at
}
