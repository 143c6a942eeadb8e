// Ending the assignments whose time is up. Each is kept for a while longer, as lapsed, so that its
// failure can still be reported.
part of state

// How long after an assignment has expired its failure may still be reported.
const time_to_report = 1h

// A full server refuses a large change that adds data, so an assignment has to take less room once
// it has lapsed. That's why this has no index by file or member, and a row outlasts their removal.
pub data LapsedIndexes { forget_at: store.Due }

pub LapsedIndexes is store.Indexes<Text, Assignment> {
  fn add_keys(edit self, _id: Text, assignment: Assignment) {
    @forget_at.add(assignment.expires_at + time_to_report)
  }
}

// Walks the assignments that have expired but still hold their room, from the earliest.
pub inline fn State.expired(
  self,
  now: Moment,
) -> store.Iter<Text, Assignment, store.InMemory, store.ByIndex<Moment>> {
  @assignments.all_by(it => it.expires_at.index).through(now)
}

// Whether a chore is unfinished, or more than a batch has expired, which is too much for `expire`.
pub fn State.is_behind(self, now: Moment, batch_size: Size) -> Bool {
  @unfinished is not none or @expired(now).count() > batch_size
}

// Each plan begins with this, so an expiry never waits for a background job.
pub fn State.expire(edit self, now: Moment) {
  claim if (old self).is_valid() { @is_valid() }
  claim @has_same_mesh(old self)
  claim every id: Text {
    if @assignments.row(id) is some(kept) { now < kept.expires_at }
  }

  claim every id: Text {
    if (old @assignments).row(id) is some(live) and now < live.expires_at {
      identical(@assignments.row(id), some(live))
    }
  }

  ids = @expired_ids(now)
  for done, id in ids {
    // Without this, the search for the proof only just succeeds.
    invariant every other: Text {
      if ids[..done].has(other) {
        @assignments.row(other) is none
      } else {
        identical(@assignments.row(other), (old @assignments).row(other))
      }
    }

    @lapse(id, now)
  }
}

pub fn State.expire_some(edit self, now: Moment, count: Size) {
  claim if (old self).is_valid() { @is_valid() }

  for id in @expired(now).limit(count).keys() { @lapse(id, now) }
}

pub fn State.lapse(edit self, id: Str, now: Moment) {
  claim if (old self).is_valid() { @is_valid() }
  claim @assignments.row(id) is none and @assignments.differs_only_at(old @assignments, id)
  claim @has_same_mesh(old self)

  assignment = @assignments.get(id) else panic("only an outstanding assignment lapses")
  @stall(assignment.household, now)
  @release(id)
  @lapsed.put(id, assignment)
}

// Forgets this lapsed assignment, and some more of those that can't be reported any longer.
pub fn State.forget_lapsed(edit self, id: Str, now: Moment, more: Size) {
  @lapsed.remove(id)
  _ = @lapsed.remove_range_by(it => it.forget_at.index, :before(now), limit: more)
}

fn State.expired_ids(self, now: Moment) -> List<Text> {
  claim every id: Text {
    result.has(id) == (@assignments.row(id) is some(row) and row.expires_at <= now)
  }

  @expired(now).keys()
}
