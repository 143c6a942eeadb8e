// The edits that may have to remove any number of rows. A change has little time, and on a full
// server little memory, so it only removes a batch. What's left is saved for the next.
part of state

// The most rows of one kind that a change expires or removes. When memory is full, a change only
// gets about a megabyte.
pub const max_batch = 512
pub const small_batch = 64

pub type Chore =
  | stop_sharing(member: Text)
  | remove_member(member: Text)
  | remove_file(id: Text)
  | set_home(member: Text, node: Node?)
  | set_link(id: LinkId, kbps: Kbps, allowance_bytes: Allowance)
  | remove_link(id: LinkId)

// Whom a change is made for.
pub data Author { id: Text, role: Int }

pub data Unfinished { chore: Chore, by: Author, before: Text? = none }

// An edit that takes a Batch fails with `MoreToDo` once it has removed that many rows of a kind.
// What it has done stays done, and it's run again from the top. `before` is the assignment at which
// a search from the newest had stopped.
pub data Batch { size: Size = system.no_limit, before: Text? = none }
pub data MoreToDo { before: Text? = none }

fn Batch.stop_if_full(self, count: Size) {
  if count >= @size { fail MoreToDo {} }
}

fn Batch.remove_where<K: store.SavedKey, V: Copy + Owned, By: store.Indexes<K, V>>(
  self,
  edit table: store.Table<K, V, store.InMemory, By>,
  is_removed: fn(K) -> Bool,
) {
  var keys = List<K>()
  for row in table.all() {
    if keys.size == @size { break }
    if is_removed(row.key()) { keys.push(row.key()) }
  }

  for key in keys { table.remove(key) }
  @stop_if_full(keys.size)
}

// Most chores are finished by this. It expires what's due first, or an assignment that had expired
// would go without stalling its household.
pub fn State.begin(edit self, take chore: Chore, tx: Tx) {
  require @unfinished is none
  claim if (old self).is_valid() { @is_valid() }

  @expire(tx.now)
  @unfinished = Unfinished { chore, by: Author { id: tx.user_id, role: tx.role } }
  @resume(tx.now, small_batch)
}

pub fn State.resume(edit self, now: Moment, batch_size: Size) {
  claim if (old self).is_valid() { @is_valid() }

  work = copy @unfinished else return
  @carry_out(work.chore, now, Batch { size: batch_size, before: work.before }) catch more {
    @unfinished = Unfinished { ..work, before: more.before }
    return
  }

  @unfinished = none
}

fn State.carry_out(edit self, chore: Chore, now: Moment, batch: Batch) {
  claim if (old self).is_valid() { @is_valid() }

  match chore {
    :stop_sharing(member) => @stop_sharing(member, batch)
    :remove_member(member) => @remove_member(member, batch)
    :remove_file(id) => @remove_file(id, now, batch)
    :set_home(member, node) => @set_home(member, node, batch)
    :set_link(id, kbps, allowance_bytes) => @set_link(id, kbps, allowance_bytes, batch)
    :remove_link(id) => @remove_link(id, batch)
  }
}

// A change that has no caller goes on with the chore of whoever began it.
fn State.author_of(self, tx: Tx) -> Author {
  if tx.user_id == "" and @unfinished is some(work) { return work.by }
  Author { id: tx.user_id, role: tx.role }
}
