// More time for an assignment whose piece is slow to arrive.
part of state

// A household could renew forever, so past this it has to give way to those that it holds up.
const max_overtime = 1h

// How long a household's assignments for a file have been in overtime, since its last new piece of
// that file.
pub data Overtime { total: Duration = 0s, counted_until: Moment }

// Returns the time that the household should now go by.
pub fn State.renew(edit self, household: Str, id: Str, now: Moment) -> Moment {
  claim if (old self).is_valid() { @is_valid() }

  // I can renew my outstanding assignments, and no others.
  claim succeeds
    == ((old @assignments).row(id) is some(was)
      and was.household == household
      and now < was.expires_at)

  // No assignment comes back, is cut short, or changes in anything but this one's time.
  claim every other: Text {
    match (old @assignments).row(other) {
      some(was) if now < was.expires_at => @assignments.row(other) is some(row)
        and was.expires_at <= row.expires_at
        and (other == id or row.expires_at == was.expires_at)
        and (row.first_expires_at else row.expires_at) == (was.first_expires_at else was.expires_at)
        and row == Assignment {
          ..was,
          expires_at: row.expires_at,
          first_expires_at: row.first_expires_at,
        }
      else => @assignments.row(other) is none
    }
  }

  claim if succeeds { @assignments.row(id)?.expires_at == result }

  // It lasts at least as a new one would, unless it's in someone's way after an hour of overtime.
  claim if succeeds and (old @assignments).row(id) is some(was) {
    @lasts_as_new(was.route, now, result)
      or (@is_long_overdue(was, now) and any link in was.route {
        any other: Asker { other.1 != household and @waits_on(other, link, now) }
      })
  }

  // However much I renew, I can't keep room for more than that from a household that lacks it.
  claim if succeeds
      and (old @assignments).row(id) is some(was)
      and now - (was.first_expires_at else was.expires_at) > 1h {
    every other: Asker {
      every link in was.route {
        if other.1 != household and @lacks_room_on(other, link, now) { result == was.expires_at }
      }
    }
  }

  claim identical(@traffic, old @traffic) and identical(@holdings, old @holdings)

  @expire(now)
  assignment = error.found(@assignments.get(id))
  if assignment.household != household { fail error.not_found() }

  // A household that keeps renewing has no expiry to stop others from waiting for it.
  is_stuck = @count_overtime(assignment, now) > max_overtime
  if is_stuck { @stall(household, now) }

  must_give_way = is_stuck or now - assignment.due_at() > max_overtime
  if must_give_way and @holds_up_line(assignment, now) { return assignment.expires_at }
  expires_at = max(assignment.expires_at, now + @time_allowed(assignment.route, more_bytes: 0))
  @assignments.put(id, assignment.renewed_until(expires_at))
  expires_at
}

// Brings the total for this assignment's household and file up to date, and returns it.
fn State.count_overtime(edit self, assignment: Assignment, now: Moment) -> Duration {
  var due_at = assignment.due_at()
  for (_, other) in @assignments_of(assignment.household, assignment.file) {
    due_at = min(due_at, other.due_at())
  }

  was = @overtime.get(assignment.asker()) else Overtime { counted_until: now }
  total = was.total + max(0s, now - max(due_at, was.counted_until))
  @overtime.put(assignment.asker(), Overtime { total, counted_until: now })
  total
}

fn State.reset_overtime(edit self, asker: Asker, now: Moment) {
  if @overtime.has(asker) { @overtime.put(asker, Overtime { counted_until: now }) }
}

// Whether another household is in line for one of its links, which lacks room for all in that line.
fn State.holds_up_line(self, assignment: Assignment, now: Moment) -> Bool {
  claim if result {
    any link in assignment.route {
      any other: Asker {
        other.1 != assignment.household and @waits_on(other, link, now)
      }
    }
  }

  claim every link in assignment.route {
    every other: Asker {
      if other.1 != assignment.household and @lacks_room_on(other, link, now) { result }
    }
  }

  places = @line.all().to_list()
  for id in assignment.route {
    waiting = places.filter(((_, place)) => now < place.ends_at and place.need.route.has(id))
    link = @link(id)
    if waiting.any((((_, household), _)) => household != assignment.household)
        and link.outstanding_bytes + waiting.sum(((_, place)) => place.need.bytes)
          > link.allowance_bytes {
      return true
    }
  }

  false
}

// ## Terms for claims

spec fn State.lasts_as_new(self, route: Set<LinkId>, now: Moment, until: Moment) -> Bool {
  until >= now + 5m and every id in route {
    @links.row(id) is some(link)
      and until >= now + 5m + Duration.from_ms(2 * (link.outstanding_bytes * 8 / link.kbps))
  }
}

spec fn State.is_long_overdue(self, assignment: Assignment, now: Moment) -> Bool {
  now - (assignment.first_expires_at else assignment.expires_at) > 1h
    or (@overtime.row(assignment.asker()) is some(overtime) and overtime.total > 1h)
}

spec fn State.waits_on(self, asker: Asker, link: LinkId, now: Moment) -> Bool {
  @line.row(asker) is some(place) and now < place.ends_at and place.need.route.has(link)
}

spec fn State.lacks_room_on(self, asker: Asker, link: LinkId, now: Moment) -> Bool {
  @waits_on(asker, link, now)
    and @line.row(asker) is some(place)
    and place.need.bytes > @free_on(link)
}
