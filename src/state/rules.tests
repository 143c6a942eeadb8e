// These tests break each rule on purpose. The routes never do, so nothing else
// would notice if a rule were weakened or removed.

import server/members

const atlas = File { name: "atlas", bytes: 1, piece_bytes: 1024, sha256: "" }

const fifth_place = Place {
  turn: 5,
  ends_at: Moment.epoch() + 1s,
  need: Need { piece: 0, bytes: 1, route: Set() },
}

// A change by this member, in a village that has an operator.
fn change_by(user_id: Str, role: Role) -> Tx {
  var tx = saved_state.fake_tx(user_id, Moment.epoch(), role: role.rank)
  id = members.add_account(edit tx, "pat", members.no_password(), database).id
  members.set_role(edit tx, id, Role.operator.rank, members.allowed_by_app(), database)
  tx
}

// Returns whether the rules let this member make this edit. Ann is placed, Cy shares and keeps
// the file, and Di has stopped.
fn is_allowed(user_id: Str, role: Role, make_edit: fn(edit State)) -> Bool {
  var before = State {}
  before.files.insert("f", atlas)
  before.pieces.insert(("f", 0), attachments.fake_file("a"))
  for name in ["ann", "cy"] { before.homes.insert(name, "farm") }
  before.holdings.insert(("f", "cy"), BitSet())
  before.dropped.insert(("f", "cy"), BitSet.of([0]))
  before.line.insert(("f", "cy"), fifth_place)
  before.sharers.insert("cy", "http://cy")
  before.space.insert("cy", Offer { space_bytes: 5, used_bytes: 1 })
  before.appointments.insert(("f", "cy"), Appointment { turn: 1, bytes: 1 })
  before.closed_addresses.insert("http://di", "di")
  var after = copy before, tx = change_by(user_id, role)
  make_edit(edit after)
  saved_state.run_rules(before, after, edit tx)
  tx.broken_rule is none
}

test "a village that has an operator keeps one" {
  role = each(Role.all)
  var tx = change_by("olga", :operator)
  members.set_role(
    edit tx,
    tx.members.list().items[0].id,
    role.rank,
    members.allowed_by_app(),
    database,
  )
  saved_state.run_rules(State {}, State {}, edit tx)
  expect (tx.broken_rule is none) == (role is :operator)
}

test "only an operator describes the mesh" {
  role = each(Role.all)
  link = Link { kbps: 1, allowance_bytes: 1 }
  expect is_allowed("ann", role, state => state.links.put(("a", "b"), link)) == (role is :operator)
}

test "only an operator places a household" {
  role = each(Role.all)
  expect is_allowed("ann", role, state => state.homes.put("ann", "hill")) == (role is :operator)
}

test "only a librarian or an operator removes a file" {
  role = each(Role.all)
  expect is_allowed("ann", role, state => state.remove_file("f", Moment.epoch()))
    == (role is not :household)
}

test "nobody changes a piece of a file in the catalog" {
  other = attachments.fake_file("b")
  expect not is_allowed("olga", :operator, state => state.pieces.put(("f", 0), other))
  expect not is_allowed("olga", :operator, state => state.pieces.remove(("f", 0)))
}

test "a change only removes a batch of pieces" {
  count = each(256, 257)
  var before = State {}
  for piece in 0..count {
    before.pieces.insert(("f", piece), attachments.fake_file("a"))
  }

  var after = copy before, tx = saved_state.fake_tx("olga", Moment.epoch())
  _ = after.pieces.remove_range(:all)
  saved_state.run_rules(before, after, edit tx)
  expect (tx.broken_rule is none) == (count == 256)
}

test "only a household says whether it shares, and what it holds" {
  (id, role) = each(("ann", Role.household), ("olga", Role.operator))
  expect is_allowed(id, role, state => state.sharers.put("ann", "http://a")) == (id == "ann")
  expect is_allowed(id, role, state => state.holdings.put(("f", "ann"), BitSet.of([0])))
    == (id == "ann")
}

table Meddling    | only_ends: Bool {
  stop_sharing    | true
  reopen_address  | true
  forget_holdings | true
  give_address    | false
  close_address   | false
  report_holdings | false
}

test "someone else only ends my sharing or my holdings as an operator who removes me" {
  (role, is_removed, way) = (each(Role.all), each(false, true), each(Meddling.all))
  var tx = change_by("olga", role)
  id = members.add_account(edit tx, "ann", members.no_password(), database).id
  if is_removed {
    members.remove_account(edit tx, id, members.allowed_by_app(), database)
  }

  var before = State {}
  before.files.insert("f", atlas)
  before.homes.insert(id, "hill")
  before.sharers.insert(id, "http://a")
  before.closed_addresses.insert("http://b", id)
  before.holdings.insert(("f", id), BitSet())
  var after = copy before
  match way {
    :stop_sharing => after.sharers.remove(id)
    :reopen_address => after.closed_addresses.remove("http://b")
    :forget_holdings => after.holdings.remove(("f", id))
    :give_address => after.sharers.put(id, "http://c")
    :close_address => after.closed_addresses.put("http://a", id)
    :report_holdings => after.holdings.put(("f", id), BitSet.of([0]))
  }

  saved_state.run_rules(before, after, edit tx)
  expect (tx.broken_rule is none) == (role is :operator and is_removed and way.only_ends)
}

test "only a placed household gives an address" {
  id = each("ann", "eve")
  expect is_allowed(id, :operator, state => state.sharers.put(id, "http://a")) == (id == "ann")
}

test "what a household has dropped is kept with its holdings" {
  id = each("ann", "bo")
  expect is_allowed(id, :operator, state => state.dropped.put(("f", "ann"), BitSet.of([0])))
    == (id == "ann")
  expect not is_allowed("cy", :operator, state => state.dropped.remove(("f", "cy")))
}

test "no household gives another's address" {
  expect not is_allowed("ann", :operator, state => state.sharers.put("ann", "http://CY:80"))
  expect not is_allowed("ann", :operator, state => state.sharers.put("ann", "http://di"))
  expect is_allowed("cy", :household, state => state.sharers.put("cy", "http://CY:80"))
}

test "only a household closes or reopens its address" {
  id = each("ann", "cy", "di")
  expect is_allowed(id, :operator, state => state.closed_addresses.put("http://cy", id))
    == (id == "cy")
  expect is_allowed(id, :operator, state => state.closed_addresses.put("http://di", id))
    == (id == "di")
  expect is_allowed(id, :librarian, state => state.closed_addresses.remove("http://di"))
    == (id == "di")
}

fn assignment_until(expires_at: Moment) -> Assignment {
  Assignment {
    household: "ann",
    file: "f",
    piece: 0,
    bytes: 1,
    neighbor: none,
    route: Set(),
    server_route: Set(),
    expires_at,
  }
}

test "a household is only given the assignments that it asks for" {
  (id, row) = (each("ann", "bo"), assignment_until(Moment.epoch()))
  expect is_allowed(id, :household, state => state.assign("1", row)) == (id == "ann")
}

// Returns whether the rules let this member save `row`, where Ann's assignment was or had lapsed.
fn may_replace(user_id: Str, was: Assignment, has_lapsed: Bool, row: Assignment) -> Bool {
  var before = State {}, tx = change_by(user_id, :operator)
  if has_lapsed { before.lapsed.insert("1", was) } else { before.assignments.insert("1", was) }
  var after = copy before
  after.lapsed.remove("1")
  after.assignments.put("1", row)
  saved_state.run_rules(before, after, edit tx)
  tx.broken_rule is none
}

test "only its household renews an assignment, which is never shortened or brought back" {
  (id, time_left, added, has_lapsed) =
    (each("ann", "bo"), each(0s, 2s), each(-1s, 1s), each(false, true))
  was = assignment_until(Moment.epoch() + time_left)
  expect may_replace(id, was, has_lapsed, was.renewed_until(was.expires_at + added))
    == (id == "ann" and time_left > 0s and added > 0s and not has_lapsed)
}

test "a renewal changes nothing but an assignment's time" {
  was = assignment_until(Moment.epoch() + 1s)
  later = was.renewed_until(Moment.epoch() + 2s)
  row = each(
    Assignment { ..later, household: "bo" },
    Assignment { ..later, piece: 1 },
    Assignment { ..later, neighbor: "cy" },
    Assignment { ..later, bytes: 2 },
    Assignment { ..later, first_expires_at: later.expires_at },
  )
  expect not may_replace(row.household, was, false, row)
}

test "only an assignment that has just expired is kept for a late report" {
  (time_left, did_exist, has_ended) = (each(0s, 1s), each(false, true), each(false, true))
  row = assignment_until(Moment.epoch() + time_left)
  var before = State {}, tx = change_by("bo", :household)
  if did_exist { before.assignments.insert("1", row) }
  var after = copy before
  if has_ended { after.assignments.remove("1") }
  after.lapsed.insert("1", row)
  saved_state.run_rules(before, after, edit tx)
  expect (tx.broken_rule is none) == (time_left == 0s and did_exist and has_ended)
}

test "a change only expires a batch of assignments" {
  count = each(512, 513)
  var before = State {}, tx = change_by("bo", :household)
  for id in 0..count {
    before.assignments.insert("{id}", assignment_until(Moment.epoch()))
  }

  var after = copy before
  after.expire(Moment.epoch())
  saved_state.run_rules(before, after, edit tx)
  expect (tx.broken_rule is none) == (count == 512)
}

test "a change only removes a few batches of assignments" {
  ((has_lapsed, most), excess) = (each((false, 2048), (true, 512)), each(0, 1))
  var before = State {}, tx = change_by("bo", :household)
  for id in 0..most + excess {
    row = assignment_until(Moment.epoch())
    if has_lapsed {
      before.lapsed.insert("{id}", row)
    } else {
      before.assignments.insert("{id}", row)
    }
  }

  var after = copy before
  after.assignments.clear()
  after.lapsed.clear()
  saved_state.run_rules(before, after, edit tx)
  expect (tx.broken_rule is none) == (excess == 0)
}

test "a chore is saved in its caller's name, and isn't replaced" {
  (id, role) = (each("ann", "cy"), each(Role.all))
  work = Unfinished { chore: :stop_sharing("cy"), by: Author { id: "cy", role: 0 } }
  expect is_allowed(id, role, state => state.unfinished = work)
    == (id == "cy" and role is :household)
  before = State { unfinished: work }
  after = State { unfinished: Unfinished { ..work, chore: :remove_member("cy") } }
  var tx = change_by("", :household)
  saved_state.run_rules(before, after, edit tx)
  expect tx.broken_rule is not none
}

test "a change with no caller may only do what the unfinished chore's author may" {
  (id, author) = (each("", "ann"), each(none, some("cy"), some("di")))
  var before = State {}, tx = change_by(id, :household)
  before.sharers.insert("cy", "http://cy")
  before.unfinished =
    author.map(name => Unfinished { chore: :stop_sharing("cy"), by: Author { id: name, role: 0 } })
  var after = copy before
  after.stop_sharing("cy")
  saved_state.run_rules(before, after, edit tx)
  expect (tx.broken_rule is none) == (id == "" and author == "cy")
}

test "nothing is assigned or renewed while a chore is unfinished" {
  work = Unfinished { chore: :stop_sharing("cy"), by: Author { id: "cy", role: 0 } }
  before = State { unfinished: work }
  var after = copy before, tx = change_by("ann", :household)
  after.assignments.insert("1", assignment_until(Moment.epoch() + 1s))
  saved_state.run_rules(before, after, edit tx)
  expect tx.broken_rule is not none
}

test "a household gets in line by asking, at the back, and isn't moved" {
  (id, turn, ends_at) = (each("ann", "cy"), each(4, 5, 6), Moment.epoch() + each(1s, 2s))
  place = Place { ..fifth_place, turn, ends_at }

  // The store itself refuses two places with one turn.
  if turn != 5 {
    expect is_allowed(id, :operator, state => state.line.put(("f", "ann"), place))
      == (id == "ann" and turn == 6)
  }

  expect is_allowed(id, :operator, state => state.line.put(("f", "cy"), place))
    == (turn == 5 and (id == "cy" or ends_at == fifth_place.ends_at))
}

test "a household only reports its own failures" {
  id = each("ann", "bo")
  complaint = Complaint { strikes: 1, avoid_until: Moment.epoch() }
  expect is_allowed(id, :household, state => state.complaints.put(("ann", "bo"), complaint))
    == (id == "ann")
  expect is_allowed(id, :household, state => state.bad_copies.put(("f", "ann", "bo"), BitSet()))
    == (id == "ann")
}

test "only a member offers its space" {
  (id, bytes) = (each("cy", "lib"), each(0, 4, 6))
  expect is_allowed(id, :librarian, state => state.offer_space("cy", bytes) catch _ {})
    == (id == "cy")
}

test "an operator only ends my offer by removing me, and never sets it" {
  (is_removed, bytes) = (each(false, true), each(0, 4, 6))
  var tx = change_by("olga", :operator)
  id = members.add_account(edit tx, "ann", members.no_password(), database).id
  if is_removed {
    members.remove_account(edit tx, id, members.allowed_by_app(), database)
  }

  var before = State {}
  before.sharers.insert(id, "http://a")
  before.offer_space(id, 5)
  var after = copy before
  after.offer_space(id, bytes)
  saved_state.run_rules(before, after, edit tx)
  expect (tx.broken_rule is none) == (is_removed and bytes == 0)
}

test "a member only offers space while it shares" {
  expect not is_allowed("ann", :operator, state => state.space.put("ann", Offer { space_bytes: 1 }))
  expect not is_allowed("cy", :operator, state => state.sharers.remove("cy"))
  expect is_allowed("cy", :household, state => state.stop_sharing("cy"))
}

test "only a librarian appoints or dismisses a keeper" {
  (id, role) = (each("ann", "cy"), each(Role.all))
  appointment = Appointment { turn: 2, bytes: 1 }
  expect is_allowed(id, role, state => state.appointments.put(("f", "ann"), appointment))
    == (role is not :household)
  expect is_allowed(id, role, state => state.end_appointment("cy", "f"))
    == (role is not :household or id == "cy")
}

test "only a keeper's own requests put it to work" {
  id = each("cy", "olga")
  expect is_allowed(id, :operator, state => state.note_plan("cy", "f", Moment.epoch()))
    == (id == "cy")
}
