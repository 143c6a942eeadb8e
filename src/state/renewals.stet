// More time for an assignment whose piece is slow to arrive.
part of state

// A household could renew forever, so past this it has to give way to those that it holds up.
const max_overtime = 1h

// How long a household's assignments for a file have been in overtime, since its last new piece of
// that file.
pub data Overtime { total: Duration = 0s, counted_until: Moment }

// Returns the time that the household should now go by.
pub fn State.renew(edit self, household: Str, id: Str, now: Moment) -> Moment {
  claim if (old self).is_valid() { @is_valid() }

  // I can renew my outstanding assignments, and no others.
  claim succeeds
    == ((old @assignments).row(id) is some(was)
      and was.household == household
      and now < was.expires_at)

  // No assignment comes back, is cut short, or changes in anything but this one's time.
  claim every other: Text {
    match (old @assignments).row(other) {
      some(was) if now < was.expires_at => @assignments.row(other) is some(row)
        and was.expires_at <= row.expires_at
        and (other == id or row.expires_at == was.expires_at)
        and (row.first_expires_at else row.expires_at) == (was.first_expires_at else was.expires_at)
        and row == Assignment {
          ..was,
          expires_at: row.expires_at,
          first_expires_at: row.first_expires_at,
        }
      else => @assignments.row(other) is none
    }
  }

  claim if succeeds { @assignments.row(id)?.expires_at == result }

  // It lasts at least as a new one would, unless it's in someone's way after an hour of overtime.
  claim if succeeds and (old @assignments).row(id) is some(was) {
    @lasts_as_new(was.route, now, result)
      or (@is_long_overdue(was, now) and any other: Asker {
        household_of(other) != household and (old self).is_in_reach(was, other, now)
      })
  }

  // However much I renew, I can't keep room for more than that from a household that lacks it.
  claim if succeeds
      and (old @assignments).row(id) is some(was)
      and now - (was.first_expires_at else was.expires_at) > 1h {
    every other: Asker {
      every link in was.route {
        if household_of(other) != household and @lacks_room_on(other, link, now) {
          result == was.expires_at
        }
      }
    }
  }

  // Nor can I by leaving a place of my own without room, with that household behind it.
  claim if succeeds
      and (old @assignments).row(id) is some(was)
      and now - (was.first_expires_at else was.expires_at) > 1h {
    every own: Asker {
      every other: Asker {
        every link: LinkId {
          if @strands(was, own, now) and @keeps_from(own, other, link, now) {
            result == was.expires_at
          }
        }
      }
    }
  }

  claim identical(@traffic, old @traffic) and identical(@holdings, old @holdings)

  @expire(now)
  assignment = error.found(@assignments.get(id))
  if assignment.household != household { fail error.not_found() }

  // A household that keeps renewing has no expiry to stop others from waiting for it.
  is_stuck = @count_overtime(assignment, now) > max_overtime
  if is_stuck { @stall(household, now) }

  must_give_way = is_stuck or assignment.gives_way or now - assignment.due_at() > max_overtime
  if must_give_way and @last_held_up(assignment, now) is some(turn) {
    @give_way_until(household, turn)
    return assignment.expires_at
  }

  expires_at = max(assignment.expires_at, now + @time_allowed(assignment.route, more_bytes: 0))
  @assignments.put(id, assignment.renewed_until(expires_at))
  expires_at
}

// Brings the total for this assignment's household and file up to date, and returns it.
fn State.count_overtime(edit self, assignment: Assignment, now: Moment) -> Duration {
  var due_at = assignment.due_at()
  for (_, other) in @assignments_of(assignment.household, assignment.file) {
    due_at = min(due_at, other.due_at())
  }

  was = @overtime.get(assignment.asker()) else Overtime { counted_until: now }
  total = was.total + max(0s, now - max(due_at, was.counted_until))
  @overtime.put(assignment.asker(), Overtime { total, counted_until: now })
  total
}

fn State.reset_overtime(edit self, asker: Asker, now: Moment) {
  if @overtime.has(asker) { @overtime.put(asker, Overtime { counted_until: now }) }
}

// Returns the turn of the last of the other households' places that the assignment holds up.
// Room stays kept for a place of its own that it holds up, so that place's links count too.
fn State.last_held_up(self, assignment: Assignment, now: Moment) -> Int? {
  claim if result is not none {
    any other: Asker {
      household_of(other) != assignment.household and @is_in_reach(assignment, other, now)
    }
  }

  claim every link in assignment.route {
    every other: Asker {
      if household_of(other) != assignment.household and @lacks_room_on(other, link, now) {
        result is not none
      }
    }
  }

  claim every own: Asker {
    every other: Asker {
      every link: LinkId {
        if @strands(assignment, own, now) and @keeps_from(own, other, link, now) {
          result is not none
        }
      }
    }
  }

  var links = copy assignment.route, needed = Map<LinkId, Int>(), last: Int? = none
  rows = @line.all_by(it => it.turn).to_list()
  for done, (asker, place) in rows {
    invariant every link: LinkId { (needed.get(link) else 0) >= 0 }
    invariant every link in assignment.route { links.has(link) }
    invariant every link in links { @reaches(assignment, link, now) }
    invariant if last is not none {
      any (other, _) in rows[..done] {
        household_of(other) != assignment.household and @is_in_reach(assignment, other, now)
      }
    }

    invariant every (other, _) in rows[..done] {
      every link in assignment.route {
        if household_of(other) != assignment.household and @lacks_room_on(other, link, now) {
          last is not none
        }
      }
    }

    invariant every (own, own_place) in rows[..done] {
      every link in own_place.need.route {
        if @strands(assignment, own, now) {
          links.has(link) and (needed.get(link) else 0) >= own_place.need.bytes
        }
      }
    }

    invariant every behind, (other, _) in rows[..done] {
      every (own, _) in rows[..behind] {
        every link: LinkId {
          if @strands(assignment, own, now) and @keeps_from(own, other, link, now) {
            last is not none
          }
        }
      }
    }

    prove identical(@line.row(asker), some(place))
    if place.ends_at <= now { continue }
    keep(edit needed, place.need)
    if place.need.route.any(id => links.has(id) and @is_short(id, needed.get(id) else 0)) {
      (_, household) = asker
      if household == assignment.household {
        links.add_all(place.need.route)
      } else {
        last = place.turn
      }
    }
  }

  last
}

// A place's link may have been removed since it was last reviewed.
fn State.is_short(self, id: LinkId, bytes: Int) -> Bool {
  @links.get(id) is some(link) and link.outstanding_bytes + bytes > link.allowance_bytes
}

// Each of the household's places before this turn could otherwise take the room next, and keep it
// for another hour.
fn State.give_way_until(edit self, household: Str, turn: Int) {
  claim every asker: Asker {
    @line.row(asker)?.ends_at == (old @line).row(asker)?.ends_at
      and identical(@line.row(asker)?.need, (old @line).row(asker)?.need)
  }

  for (file, owner) in @line.all_by(it => it.turn).before(turn).keys() {
    if owner == household {
      _ = @line.update((file, owner), place => { place.gives_way = true })
    }
  }
}

// ## Terms for claims

spec fn State.lasts_as_new(self, route: Set<LinkId>, now: Moment, until: Moment) -> Bool {
  until >= now + 5m and every id in route {
    @links.row(id) is some(link)
      and until >= now + 5m + Duration.from_ms(2 * (link.outstanding_bytes * 8 / link.kbps))
  }
}

spec fn State.is_long_overdue(self, assignment: Assignment, now: Moment) -> Bool {
  now - (assignment.first_expires_at else assignment.expires_at) > 1h
    or assignment.gives_way
    or (@overtime.row(assignment.asker()) is some(overtime) and overtime.total > 1h)
}

spec fn State.waits_on(self, asker: Asker, link: LinkId, now: Moment) -> Bool {
  @line.row(asker) is some(place) and now < place.ends_at and place.need.route.has(link)
}

// Whether it's one of the assignment's links, or one that its household is in line for.
spec fn State.reaches(self, assignment: Assignment, link: LinkId, now: Moment) -> Bool {
  assignment.route.has(link) or any own: Asker {
    household_of(own) == assignment.household and @waits_on(own, link, now)
  }
}

spec fn State.is_in_reach(self, assignment: Assignment, asker: Asker, now: Moment) -> Bool {
  any link: LinkId {
    @waits_on(asker, link, now) and @reaches(assignment, link, now)
  }
}

spec fn State.lacks_room_on(self, asker: Asker, link: LinkId, now: Moment) -> Bool {
  @waits_on(asker, link, now)
    and @links.row(link) is not none
    and @line.row(asker) is some(place)
    and place.need.bytes > @free_on(link)
}

// Whether it's the place of the assignment's own household, and lacks room on one of its links.
spec fn State.strands(self, assignment: Assignment, own: Asker, now: Moment) -> Bool {
  household_of(own) == assignment.household
    and any link in assignment.route { @lacks_room_on(own, link, now) }
}

// Whether another household is behind this place for the link, which lacks room for them both.
spec fn State.keeps_from(self, own: Asker, other: Asker, link: LinkId, now: Moment) -> Bool {
  household_of(own) != household_of(other)
    and @waits_on(own, link, now)
    and @waits_on(other, link, now)
    and @links.row(link) is not none
    and @line.row(own) is some(ahead)
    and @line.row(other) is some(behind)
    and ahead.turn < behind.turn
    and ahead.need.bytes + behind.need.bytes > @free_on(link)
}
