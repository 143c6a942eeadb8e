// The pieces that each household holds, or has held.
part of state

pub fn State.held_by(self, member: Str, file: FileId) -> BitSet {
  @holdings.get((file, member)) else BitSet()
}

pub fn State.dropped_by(self, member: Str, file: FileId) -> BitSet {
  @dropped.get((file, member)) else BitSet()
}

// Returns the pieces that the household has ever reported. Any other is new.
pub fn State.ever_held_by(self, member: Str, file: FileId) -> BitSet {
  var reported = @held_by(member, file)
  reported.add_all(@dropped_by(member, file))
  reported
}

// Records a household's report that it holds exactly these pieces. That's also how an assignment is
// completed.
pub fn State.set_holdings(edit self, member: Str, file: FileId, take pieces: BitSet, now: Moment) {
  claim if (old self).is_valid() { @is_valid() }
  claim identical(@holdings.row((file, member)), some(old pieces))
  claim @holdings.differs_only_at(old @holdings, (file, member))
  claim @fetches_nothing_held(member, file)
  claim every piece: Int {
    @has_dropped(member, file, piece)
      == ((old self).has_dropped(member, file, piece)
        or ((old self).holds(member, file, piece) and not @holds(member, file, piece)))
  }

  @expire(now)
  held = @held_by(member, file)
  if not @ever_held_by(member, file).has_all(pieces) {
    @stalled.remove(member)
    @note_new_piece(member, file, now)
    @reset_overtime((file, member), now)
  }

  if not pieces.has_all(held) {
    if @keeps(member, file) { @stall(member, now) }
    @learn_from_drop(member, file, held, pieces)
    @withdraw_dropped(member, file, pieces)
  }

  @complete_assignments(member, file, pieces)
  @holdings.put((file, member), pieces)
}

fn State.learn_from_drop(edit self, member: Str, file: FileId, held: BitSet, kept: BitSet) {
  var lost = copy held
  lost.remove_all(kept)
  lost.add_all(@dropped_by(member, file))
  @dropped.put((file, member), lost)
}

// Each household has only a plan's worth for one file, so this needs no batches.
fn State.withdraw_dropped(edit self, neighbor: Str, file: FileId, kept: BitSet) {
  claim if (old self).is_valid() { @is_valid() }
  claim every id: Text {
    if @assignments.row(id) is some(row) and row.neighbor == neighbor and row.file == file {
      kept.has(row.piece)
    }
  }

  rows = @assignments.all_with_key(it => it.supply, (neighbor, file)).to_list()
  for done, (id, assignment) in rows {
    invariant @only_lost_assignments(old self)
    invariant every (earlier, row) in rows[..done] {
      @assignments.row(earlier) is none or kept.has(row.piece)
    }

    if not kept.has(assignment.piece) { @release(id) }
  }
}

fn State.complete_assignments(edit self, member: Str, file: FileId, pieces: BitSet) {
  claim if (old self).is_valid() { @is_valid() }
  claim @only_lost_assignments(old self)

  // Each is counted once, and is then gone, so that a repeated report can't count it again.
  claim every id: Text {
    if @assignments.row(id) is some(kept) and kept.household == member and kept.file == file {
      not pieces.has(kept.piece)
    }
  }

  claim every link: LinkId {
    every figure: Figure {
      if @links.row(link) is not none {
        @figure_on(link, figure) - (old self).figure_on(link, figure)
          == total_added((old self).assignments_of(member, file), pieces, link, figure)
      }
    }
  }

  rows = @assignments_of(member, file)
  for done, (id, assignment) in rows {
    invariant @only_lost_assignments(old self)
    invariant if (old self).is_valid() { @is_valid() }
    invariant every (earlier, row) in rows[..done] {
      @assignments.row(earlier) is none or not pieces.has(row.piece)
    }

    invariant every link: LinkId {
      every figure: Figure {
        if @links.row(link) is not none {
          @figure_on(link, figure) - (old self).figure_on(link, figure)
            == total_added(rows[..done], pieces, link, figure)
        }
      }
    }

    if pieces.has(assignment.piece) {
      @learn_from_delivery(assignment)
      @count_delivery(assignment)
      @release(id)
    }
  }
}
