// Removing a file or a member, with its rows in every table.
part of state

// Returns all of the file's, or else at least `enough` of them.
fn State.assignment_ids_for(self, file: FileId, enough: Size) -> List<Text> {
  claim every id: Text {
    if result.size < enough
        and @assignments.row(id) is some(row)
        and row.file == file
        and @homes.row(row.household) is not none {
      result.has(id)
    }
  }

  var ids = List<Text>()
  households = @homes.keys_in(:all)
  for done, household in households {
    invariant every id: Text {
      if @assignments.row(id) is some(row)
          and row.file == file
          and households[..done].has(row.household) {
        ids.has(id)
      }
    }

    if ids.size >= enough { break }
    ids.append(@assignments.all_with_key(it => it.download, (household, file)).keys())
  }

  ids
}

pub fn State.remove_file(edit self, id: FileId, now: Moment, batch: Batch = Batch {}) {
  claim if (old self).is_valid() { @is_valid() }

  @withdraw(@assignment_ids_for(id, batch.size), batch)
  @dismiss_keepers(id, batch)
  @files.remove(id)
  @leftovers.put(id, Leftover { sweep_at: now })
  batch.remove_under(edit @bad_copies, id)
  batch.remove_under(edit @holdings, id)
  batch.remove_under(edit @dropped, id)
  batch.remove_under(edit @line, id)
  batch.remove_under(edit @overtime, id)
}

pub fn State.remove_member(edit self, member: Str, batch: Batch = Batch {}) {
  claim if (old self).is_valid() { @is_valid() }

  @set_home(member, none, batch)
  @stop_sharing(member, batch)
  @reopen_address_of(member)
  @forget_failures_of(member, batch)
  files = @files_with_rows_of(member, batch.size)
  for file in files {
    key = (file, member)
    @holdings.remove(key)
    @dropped.remove(key)
    @line.remove(key)
    @overtime.remove(key)
  }

  batch.stop_if_full(files.size)
}

// These tables are in order of file, so it's quicker to try each file than to search them.
fn State.files_with_rows_of(self, member: Str, limit: Size) -> List<FileId> {
  var files = List<FileId>()
  for file in @files.all() {
    if files.size == limit { break }
    key = (file.key(), member)
    if @holdings.has(key) or @line.has(key) or @overtime.has(key) { files.push(file.key()) }
  }

  files
}
