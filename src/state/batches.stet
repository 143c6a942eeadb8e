// How an edit of any size is done a batch at a time. Each of its steps finds at most `size` rows,
// removes them, and ends with `stop_if_full`. What it has done stays done, and it's run again from
// the top, until no step fills its batch.
part of state

// The most rows of one kind that a change expires or removes. When memory is full, a change only
// gets about a megabyte.
pub const max_batch = 512
pub const small_batch = 64

// `before` is the assignment at which a search from the newest had stopped. The defaults do a whole
// edit at once, which only suits a test.
pub data Batch { size: Size = system.no_limit, before: Text? = none }
pub data MoreToDo { before: Text? }

fn Batch.stop_if_full(self, count: Size, take before: Text? = none) {
  if count >= @size { fail MoreToDo { before } }
}

// A step that removes the rows whose keys begin with this prefix.
fn Batch.remove_under<K: store.SavedKey, V: Copy + Owned, By: store.Indexes<K, V>>(
  self,
  edit table: store.Table<K, V, store.InMemory, By>,
  prefix: store.Prefix<K>,
) {
  @stop_if_full(table.remove_range(:under(prefix), @size).size)
}

// A step that searches the whole table.
fn Batch.remove_where<K: store.SavedKey, V: Copy + Owned, By: store.Indexes<K, V>>(
  self,
  edit table: store.Table<K, V, store.InMemory, By>,
  is_removed: fn(K) -> Bool,
) {
  var keys = List<K>()
  for row in table.all() {
    if keys.size == @size { break }
    if is_removed(row.key()) { keys.push(row.key()) }
  }

  for key in keys { table.remove(key) }
  @stop_if_full(keys.size)
}
