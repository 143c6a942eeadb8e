// The edits that may have to remove any number of rows. A change has little time, and on a full
// server little memory, so it only removes a batch. What's left is saved for the next.
part of state

pub type Chore =
  | stop_sharing(member: Text)
  | remove_member(member: Text)
  | remove_file(id: FileId)
  | set_home(member: Text, node: Node?)
  | set_link(id: LinkId, kbps: Kbps, allowance_bytes: Allowance)
  | remove_link(id: LinkId)

// Whom a change is made for.
pub data Author { id: Text, role: Int }

pub data Unfinished { chore: Chore, by: Author, before: Text? = none }

// Most chores are finished by this. It expires what's due first, or an assignment that had expired
// would go without stalling its household.
pub fn State.begin(edit self, take chore: Chore, tx: Tx) {
  require @unfinished is none
  claim if (old self).is_valid() { @is_valid() }

  @expire(tx.now)
  @unfinished = Unfinished { chore, by: Author { id: tx.user_id, role: tx.role } }
  @resume(tx.now, small_batch)
}

pub fn State.resume(edit self, now: Moment, batch_size: Size) {
  claim if (old self).is_valid() { @is_valid() }

  work = copy @unfinished else return
  @carry_out(work.chore, now, Batch { size: batch_size, before: work.before }) catch more {
    @unfinished = Unfinished { ..work, before: more.before }
    return
  }

  @unfinished = none
}

fn State.carry_out(edit self, chore: Chore, now: Moment, batch: Batch) {
  claim if (old self).is_valid() { @is_valid() }

  match chore {
    :stop_sharing(member) => @stop_sharing(member, batch)
    :remove_member(member) => @remove_member(member, batch)
    :remove_file(id) => @remove_file(id, now, batch)
    :set_home(member, node) => @set_home(member, node, batch)
    :set_link(id, kbps, allowance_bytes) => @set_link(id, kbps, allowance_bytes, batch)
    :remove_link(id) => @remove_link(id, batch)
  }
}

// A change that has no caller goes on with the chore of whoever began it.
fn State.author_of(self, tx: Tx) -> Author {
  if tx.user_id == "" and @unfinished is some(work) { return work.by }
  Author { id: tx.user_id, role: tx.role }
}
