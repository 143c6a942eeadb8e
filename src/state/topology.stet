// The links, and the nodes where the households live.
part of state

pub fn State.link(self, id: LinkId) -> Link {
  @links.get(id) else panic("a route only has links that exist")
}

pub fn State.set_link(
  edit self,
  id: LinkId,
  kbps: Kbps,
  allowance_bytes: Allowance,
  batch: Batch = Batch {},
) {
  claim if (old self).is_valid() { @is_valid() }

  if not @links.has(id) { return @links.insert(id, Link { kbps, allowance_bytes }) }
  @unload(id, allowance_bytes, batch)
  @links.put(id, Link { ..@link(id), kbps, allowance_bytes })
}

pub fn State.remove_link(edit self, id: LinkId, batch: Batch = Batch {}) {
  claim if (old self).is_valid() { @is_valid() }

  @unload(id, 0, batch)
  @links.remove(id)
  @traffic.remove(id)
}

// Withdraws the newest assignments on the link until the rest fit. No index finds them, so a batch
// is of those that it looks at.
fn State.unload(edit self, id: LinkId, allowance_bytes: Allowance, batch: Batch) {
  claim if (old self).is_valid() { @is_valid() }
  claim if succeeds { @counted_on(id) <= allowance_bytes }

  if @link(id).outstanding_bytes <= allowance_bytes { return }
  rows = @assignments.all().before(batch.before).reversed().limit(batch.size).to_list()
  for (assignment_id, assignment) in rows {
    if assignment.route.has(id) { @release(assignment_id) }
    if @link(id).outstanding_bytes <= allowance_bytes { return }
  }

  batch.stop_if_full(rows.size, before: rows.last().map(((oldest, _)) => oldest))
  panic("a link's load is that of its assignments")
}

// Only a household that an operator has placed may take part.
pub fn State.home_of(self, member: Str) -> Node {
  @homes.get(member)
    else fail error.forbidden("an operator has to place you in the mesh first", code: "not_placed")
}

// A node of none takes the household off the mesh.
pub fn State.set_home(edit self, member: Str, node: Node?, batch: Batch = Batch {}) {
  claim if (old self).is_valid() { @is_valid() }

  if @homes.get(member) == node { return }
  @withdraw_for(member, batch)
  @withdraw_from(member, batch)
  if node is some(name) { @homes.put(member, name) } else { @homes.remove(member) }
}
