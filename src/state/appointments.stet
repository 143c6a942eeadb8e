// The space that members offer, and the files that they're appointed to keep in it.
part of state

pub type Space = Int where 0 <= it <= 1 << 50

// `used_bytes` is the total of the files that the member is appointed to keep.
pub data Offer { space_bytes: Space = 0, used_bytes: Size = 0 } where used_bytes <= space_bytes

pub data Appointment {
  turn: Int,    // lower for a keeper's older appointments
  bytes: Size,  // the whole file's
  active_until: Moment? = none,
  time_without_piece: Duration = 0s,  // what its plans have added to that since its last new piece
}

pub data AppointmentIndexes { turn: store.Index<(Text, Int)> }  // by keeper and turn

pub AppointmentIndexes is store.Indexes<FileAndMember, Appointment> {
  fn add_keys(edit self, key: FileAndMember, appointment: Appointment) {
    (_, keeper) = key
    @turn.add((keeper, appointment.turn))
  }
}

pub fn State.offer_of(self, member: Str) -> Offer { @space.get(member) else Offer {} }

pub fn State.keeps(self, member: Str, file: FileId) -> Bool { @appointments.has((file, member)) }

// Returns the files' ids, oldest appointment first.
pub fn State.kept_by(self, member: Str) -> List<FileId> {
  @appointments.all_by(it => it.turn).under(member).keys().map(((file, _)) => file)
}

pub fn State.offer_space(edit self, member: Str, space_bytes: Space) {
  claim if (old self).is_valid() { @is_valid() }
  claim succeeds == (space_bytes == 0 or @sharers.row(member) is not none)
  claim if succeeds { (@space.row(member)?.space_bytes else 0) == space_bytes }

  if space_bytes > 0 and not @sharers.has(member) {
    fail error.conflict("agree to share before you offer space", code: "not_sharing")
  }

  @set_space(member, space_bytes)
}

// If the offer is lowered, the newest appointments end until the rest fit.
fn State.set_space(edit self, member: Str, space_bytes: Space) {
  claim if (old self).is_valid() { @is_valid() }
  claim (@space.row(member)?.space_bytes else 0) == space_bytes

  for file in reverse @kept_by(member) {
    if @offer_of(member).used_bytes <= space_bytes { break }
    @end_appointment(member, file)
  }

  offer = Offer { ..@offer_of(member), space_bytes }
  if space_bytes > 0 { @space.put(member, offer) } else { @space.remove(member) }
}

fn State.end_offer(edit self, member: Str, batch: Batch) {
  claim if (old self).is_valid() { @is_valid() }

  keys = @appointments.all_by(it => it.turn).under(member).limit(batch.size).keys()
  for (file, _) in keys { @end_appointment(member, file) }
  batch.stop_if_full(keys.size)
  @set_space(member, 0)
}

pub fn State.appoint(edit self, member: Str, file: FileId) {
  claim if (old self).is_valid() { @is_valid() }
  claim if succeeds { @appointments.row((file, member)) is not none }

  // It's never refused if the file fits.
  claim if (old self).is_valid()
      and @files.row(file) is some(listed)
      and (old self).appointed_bytes(member) + listed.bytes
        <= ((old @space).row(member)?.space_bytes else 0) {
    succeeds
  }

  bytes = error.found(@files.get(file)).bytes
  if @keeps(member, file) { return }
  offer = @offer_of(member)
  if bytes > offer.space_bytes - offer.used_bytes {
    fail error.conflict("the file doesn't fit in that member's offer", code: "no_space")
  }

  newest = @appointments.all_by(it => it.turn).under(member).reversed().limit(1).values()
  @appointments.insert((file, member), Appointment {
    turn: (newest.first()?.turn else 0) + 1,
    bytes,
  })

  @space.put(member, Offer { ..offer, used_bytes: offer.used_bytes + bytes })
}

pub fn State.end_appointment(edit self, member: Str, file: FileId) {
  claim if (old self).is_valid() { @is_valid() }
  claim @appointments.row((file, member)) is none
    and @appointments.differs_only_at(old @appointments, (file, member))

  appointment = @appointments.get((file, member)) else panic("only an appointment is ended")
  offer = @offer_of(member)
  @space.put(member, Offer { ..offer, used_bytes: offer.used_bytes - appointment.bytes })
  @appointments.remove((file, member))
}

fn State.dismiss_keepers(edit self, file: FileId, batch: Batch) {
  claim if (old self).is_valid() { @is_valid() }
  claim if succeeds {
    every member: Text { @appointments.row((file, member)) is none }
  }

  keys = @appointments.all().under(file).limit(batch.size).keys()
  for done, (_, keeper) in keys {
    invariant every member: Text {
      if keys.size < batch.size and @appointments.row((file, member)) is not none {
        keys[done..].has((file, member))
      }
    }

    @end_appointment(keeper, file)
  }

  batch.stop_if_full(keys.size)
}

// ## Being at work

// How long a keeper is at work after a new piece, or a plan that says `fetch` or `wait`.
const time_at_work = 60s

// A keeper that keeps missing its turn, or whose assignments keep being withdrawn, never has one
// expire, and its asking alone could hold the others up forever. So passing this stalls it too.
const max_time_without_piece = 1h

// This and `note_plan` do nothing unless the member keeps the file.
fn State.note_new_piece(edit self, member: Str, file: FileId, now: Moment) {
  claim if (old self).is_valid() { @is_valid() }

  _ = @appointments.update((file, member), it => {
    it.time_without_piece = 0s
    it.active_until = now + time_at_work
  })
}

pub fn State.note_plan(edit self, member: Str, file: FileId, now: Moment) {
  claim if (old self).is_valid() { @is_valid() }

  var appointment = @appointments.get((file, member)) else return
  appointment.time_without_piece += now + time_at_work - max(now, appointment.active_until else now)
  appointment.active_until = now + time_at_work
  if appointment.time_without_piece > max_time_without_piece {
    appointment.time_without_piece = 0s
    @stall(member, now)
  }

  @appointments.put((file, member), appointment)
}

// This only knows of the expiries that `expire` has seen.
pub fn State.is_at_work(self, member: Str, file: FileId, now: Moment) -> Bool {
  claim result == @works_on(member, file, now)

  appointment = @appointments.get((file, member)) else return false
  if @stalled.has(member) { return false }
  (appointment.active_until is some(end) and now < end)
    or not @assignments_of(member, file).is_empty()
}

pub spec fn State.works_on(self, member: Text, file: FileId, now: Moment) -> Bool {
  @appointments.row((file, member)) is some(appointment)
    and @stalled.row(member) is none
    and ((appointment.active_until is some(end) and now < end) or any id: Text {
      @assignments.row(id) is some(row) and row.household == member and row.file == file
    })
}
