// Removing a file or a member, with its rows in every table.
part of state

// Returns all of the file's, or else at least `enough` of them.
fn State.assignment_ids_for(self, file: Str, enough: Size) -> List<Text> {
  claim every id: Text {
    if result.size < enough
        and @assignments.row(id) is some(row)
        and row.file == file
        and @homes.row(row.household) is not none {
      result.has(id)
    }
  }

  var ids = List<Text>()
  households = @homes.keys_in(:all)
  for done, household in households {
    invariant every id: Text {
      if @assignments.row(id) is some(row)
          and row.file == file
          and households[..done].has(row.household) {
        ids.has(id)
      }
    }

    if ids.size >= enough { break }
    ids.append(@assignments.all_with_key(it => it.download, (household, file)).keys())
  }

  ids
}

pub fn State.remove_file(edit self, id: Str, now: Moment, batch: Batch = Batch {}) {
  claim if (old self).is_valid() { @is_valid() }

  @withdraw(@assignment_ids_for(id, batch.size), batch)
  @dismiss_keepers(id, batch)
  @files.remove(id)
  @leftovers.put(id, Leftover { sweep_at: now })
  limit = batch.size
  batch.stop_if_full(@bad_copies.remove_range(:under(id), limit).size)
  batch.stop_if_full(@holdings.remove_range(:under(id), limit).size)
  batch.stop_if_full(@dropped.remove_range(:under(id), limit).size)
  batch.stop_if_full(@line.remove_range(:under(id), limit).size)
  batch.stop_if_full(@overtime.remove_range(:under(id), limit).size)
}

pub fn State.remove_member(edit self, member: Str, batch: Batch = Batch {}) {
  claim if (old self).is_valid() { @is_valid() }

  @set_home(member, none, batch)
  @stop_sharing(member, batch)
  @reopen_address_of(member)
  @forget_failures_of(member, batch)
  var count: Size = 0
  for file in @files.all() {
    key = (file.key(), member)
    if not (@holdings.has(key) or @line.has(key) or @overtime.has(key)) { continue }
    @holdings.remove(key)
    @dropped.remove(key)
    @line.remove(key)
    @overtime.remove(key)
    count += 1
    batch.stop_if_full(count)
  }
}
