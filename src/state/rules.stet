// The rules that every change has to follow, with a function for each table that has any. The
// routes never break one, since they refuse a bad request with an error of their own.
part of state

// What a change did, and for whom.
type Change { before: read State, after: read State, by: Author }

fn Change.guard(self, edit tx: Tx) {
  // A new table won't compile until it's listed here. Give it a function below, if it has rules.
  State {
    links: _,
    traffic: _,
    homes: _,
    files: _,
    uploads: _,
    leftovers: _,
    pieces: _,
    sharers: _,
    closed_addresses: _,
    holdings: _,
    assignments: _,
    complaints: _,
    bad_copies: _,
    stalled: _,
    dropped: _,
    lapsed: _,
    line: _,
    space: _,
    appointments: _,
    overtime: _,
    unfinished: _,
  } = @after

  @guard_unfinished(edit tx)
  @guard_members(edit tx)
  @guard_links(edit tx)
  @guard_homes(edit tx)
  @guard_files(edit tx)
  @guard_pieces(edit tx)
  @guard_sharers(edit tx)
  @guard_closed_addresses(edit tx)
  @guard_holdings(edit tx)
  @guard_dropped(edit tx)
  @guard_assignments(edit tx)
  @guard_lapsed(edit tx)
  @guard_line(edit tx)
  @guard_complaints(edit tx)
  @guard_bad_copies(edit tx)
  @guard_space(edit tx)
  @guard_appointments(edit tx)
}

// A higher role includes those below it.
fn Change.is_by(self, role: Role) -> Bool { @by.role >= role.rank }

// This is the one way in which someone else ends a member's sharing, its offer or its holdings.
fn Change.is_removal_by_operator(self, member: Str, tx: Tx) -> Bool {
  @is_by(:operator) and tx.members.get(member) is none
}

fn Change.guard_unfinished(self, edit tx: Tx) {
  work = @after.unfinished else return
  tx.guard_rule(
    "a chore is saved in its caller's name, and isn't replaced",
    match @before.unfinished {
      some(was) => work.chore == was.chore and work.by == was.by
      none => work.by == @by
    },
  )
}

fn Change.guard_members(self, edit tx: Tx) {
  // Only an operator's change can end an operator's role.
  tx.guard_rule(
    "a village that has an operator keeps one",
    not @is_by(:operator)
      or access.is_operator(tx.members, @by.id)
      or access.count_operators(tx.members) > 0,
  )
}

// ## The mesh

fn Change.guard_links(self, edit tx: Tx) {
  tx.guard_rule(
    "only an operator describes the mesh",
    @is_by(:operator) or @after.links.all_changes(@before.links, (_, was, link) => {
      was?.kbps == link?.kbps and was?.allowance_bytes == link?.allowance_bytes
    }),
  )
}

fn Change.guard_homes(self, edit tx: Tx) {
  tx.guard_rule(
    "only an operator places a household",
    @is_by(:operator) or @after.homes.all_changes(@before.homes, (member, _, node) => {
      member == @by.id and node is none
    }),
  )
}

// ## The catalog

fn Change.guard_files(self, edit tx: Tx) {
  tx.guard_rule(
    "only a librarian adds or removes a file",
    @is_by(:librarian) or @after.files.all_changes(@before.files, (_, _, _) => false),
  )
}

fn Change.guard_pieces(self, edit tx: Tx) {
  tx.guard_rule(
    "the pieces of a file in the catalog never change",
    @after.pieces.all_changes(@before.pieces, ((file, _), _, _) => not @after.files.has(file)),
  )

  tx.guard_rule(
    "a change only removes a batch of pieces",
    @before.pieces.size() - @after.pieces.size() <= max_removed_pieces,
  )
}

// ## Sharing and holding

fn Change.guard_sharers(self, edit tx: Tx) {
  tx.guard_rule(
    "only a household says whether it shares",
    @after.sharers.all_changes(@before.sharers, (member, _, address) => {
      member == @by.id or (address is none and @is_removal_by_operator(member, tx))
    }),
  )

  tx.guard_rule(
    "only a placed household gives an address",
    @after.sharers.all_changes(@before.sharers, (member, _, address) => {
      address is none or @after.homes.has(member)
    }),
  )

  tx.guard_rule(
    "no household gives another's address",
    @after.sharers.all_changes(@before.sharers, (member, _, row) => {
      address = row else return true
      endpoint = endpoint_of(address)
      @before.shares_at(member, endpoint)
        or (@after.sharers.count_by(it => it.endpoint, endpoint) == 1
          and not @after.is_closed(address))
    }),
  )

  tx.guard_rule(
    "a member's offer of space ends with its sharing",
    @after.sharers.all_changes(@before.sharers, (member, _, address) => {
      address is not none or not @after.space.has(member)
    }),
  )
}

fn Change.guard_closed_addresses(self, edit tx: Tx) {
  tx.guard_rule(
    "only a household closes or reopens its address",
    @after.closed_addresses.all_changes(@before.closed_addresses, (address, was, closer) => {
      if closer is none {
        return was is some(member) and (member == @by.id or @is_removal_by_operator(member, tx))
      }

      was is none and closer == @by.id and @before.shares_at(@by.id, endpoint_of(address))
    }),
  )
}

fn Change.guard_holdings(self, edit tx: Tx) {
  tx.guard_rule(
    "only a household says what it holds",
    @after.holdings.all_changes(@before.holdings, ((file, member), _, held) => {
      member == @by.id
        or (held is none and (not @after.files.has(file) or @is_removal_by_operator(member, tx)))
    }),
  )
}

fn Change.guard_dropped(self, edit tx: Tx) {
  tx.guard_rule(
    "what a household has dropped is kept with its holdings",
    @after.dropped.all_changes(@before.dropped, ((file, member), _, lost) => {
      if lost is none { not @after.holdings.has((file, member)) } else { member == @by.id }
    }),
  )
}

// ## Assignments, and the line for them

fn Change.guard_assignments(self, edit tx: Tx) {
  tx.guard_rule(
    "nothing is assigned or renewed while a chore is unfinished",
    @before.unfinished is none
      or @after.assignments.all_changes(@before.assignments, (_, _, row) => row is none),
  )

  tx.guard_rule(
    "a household is only given the assignments and time that it asks for",
    @after.assignments.all_changes(@before.assignments, (_, _, row) => {
      row is none or row?.household == @by.id
    }),
  )

  tx.guard_rule(
    "an assignment only changes by getting more time before it expires",
    @after.assignments.all_changes(@before.assignments, (id, was, row) => {
      assignment = row else return true
      earlier = was else return not @before.lapsed.has(id)
      earlier.is_live(tx.now)
        and earlier.expires_at <= assignment.expires_at
        and assignment == earlier.renewed_until(assignment.expires_at)
    }),
  )

  // A removal takes a batch for each of a few reasons, and a report up to a plan from each
  // household.
  tx.guard_rule(
    "a change only removes a few batches of assignments",
    @before.assignments.size() - @after.assignments.size()
      <= 4 * max_batch + plan_size * @before.homes.size(),
  )
}

fn Change.guard_lapsed(self, edit tx: Tx) {
  tx.guard_rule(
    "only an assignment that has just expired is kept for a late report",
    @after.lapsed.all_changes(@before.lapsed, (id, _, row) => {
      assignment = row else return true
      @before.assignments.get(id) == assignment
        and not @after.assignments.has(id)
        and not assignment.is_live(tx.now)
    }),
  )

  growth = @after.lapsed.size() - @before.lapsed.size()
  tx.guard_rule("a change only expires a batch of assignments", growth <= max_batch)
  tx.guard_rule("a change only forgets a batch of expired assignments", -growth <= max_batch)
}

fn Change.guard_line(self, edit tx: Tx) {
  tx.guard_rule(
    "a household gets in line by asking, at the back, and isn't moved",
    @after.line.all_changes(@before.line, ((_, household), was, row) => {
      place = row else return true
      if was is some(earlier) and tx.now < earlier.ends_at {
        place.turn == earlier.turn and (household == @by.id or place.ends_at == earlier.ends_at)
      } else {
        household == @by.id and place.turn == @after.last_turn()
      }
    }),
  )
}

// ## Failures

fn Change.guard_complaints(self, edit tx: Tx) {
  tx.guard_rule(
    "a household only avoids a neighbor by its own report",
    @after.complaints.all_changes(@before.complaints, ((household, _), _, complaint) => {
      household == @by.id or complaint is none
    }),
  )
}

fn Change.guard_bad_copies(self, edit tx: Tx) {
  tx.guard_rule(
    "a household only avoids a copy by its own report",
    @after.bad_copies.all_changes(@before.bad_copies, ((_, household, _), _, bad) => {
      household == @by.id or bad is none
    }),
  )
}

// ## Keepers

fn Change.guard_space(self, edit tx: Tx) {
  tx.guard_rule(
    "only a member offers its space",
    @after.space.all_changes(@before.space, (member, was, offer) => {
      member == @by.id
        or was?.space_bytes == offer?.space_bytes
        or (offer is none and @is_removal_by_operator(member, tx))
    }),
  )

  tx.guard_rule(
    "a member only offers space while it shares",
    @after.space.all_changes(@before.space, (member, _, offer) => {
      offer is none or @after.sharers.has(member)
    }),
  )
}

fn Change.guard_appointments(self, edit tx: Tx) {
  // A keeper's own requests may update or end an appointment that it already has.
  tx.guard_rule(
    "only a librarian appoints or dismisses a keeper",
    @is_by(:librarian)
      or @after.appointments.all_changes(@before.appointments, ((_, keeper), was, _) => {
        keeper == @by.id and was is not none
      }),
  )

  tx.guard_rule(
    "only a keeper's own requests put it to work",
    @after.appointments.all_changes(@before.appointments, ((_, keeper), _, row) => {
      keeper == @by.id or row?.active_until is none
    }),
  )
}
