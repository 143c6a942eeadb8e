import random { Rng }
import server/members
import ../chance { pick }
import ../planning/top_up
import ../planning/download

const names: List<Text> = List.filled_by(12, n => "house-{n}")
const titles: List<FileId> = List.filled_by(12, n => FileId("file-{n}"))
const radios: List<LinkId> = [("hill", "server"), ("farm", "hill")]

// Has rows in every table that a chore removes from, and most of them are for the first member or
// the first file.
fn busy_village(edit rng: Rng) -> State {
  var state = State {}, now = Moment.epoch()
  for id in radios { state.set_link(id, 100_000, 1 << 20) }
  for file in titles {
    state.files.insert(file, File { name: Text(file), bytes: 3072, piece_bytes: 1024, sha256: "" })
  }

  for name in names {
    state.set_home(name, pick(edit rng, ["hill", "farm"]))
    state.start_sharing(name, "http://{name}")
    state.offer_space(name, 1 << 20)
  }

  for step in 0..150 {
    now += if step == 50 { 10m } else { 1ms }
    member = if rng.below(3) == 0 { names[0] } else { pick(edit rng, names) }
    file = if rng.below(3) == 0 { titles[0] } else { pick(edit rng, titles) }
    var tx = saved_state.fake_tx(member, now)
    state.set_holdings(member, file, BitSet.of([rng.below(3)]), now)
    _ = top_up.top_up(edit state, edit tx, download.Download.of(state, member, file))
    state.appoint(member, file)
    if state.assignments_of(member, file).first() is some((id, _)) {
      _ = state.renew(member, id, now)
      if rng.below(3) == 0 { state.report_failure(id, pick(edit rng, Reason.all), now) }
    }

    need = Need { piece: 0, bytes: 1, route: Set() }
    if not state.line.has((file, member)) { state.take_place((file, member), need, now) }
  }

  state
}

fn State.sizes(self) -> List<Int> {
  [
    @assignments.size(),
    @appointments.size(),
    @holdings.size(),
    @dropped.size(),
    @line.size(),
    @overtime.size(),
    @complaints.size(),
    @bad_copies.size(),
  ]
}

type BatchSize = Int where 1 <= it <= 3

test "a chore in small batches breaks no rule, and does just what it would in one change" (
  size: BatchSize,
  seed: u64,
) {
  set_time_limit(120s)
  var rng = random.new(seed)
  (start, now) = (busy_village(edit rng), Moment.epoch() + 11m)
  (member, link) = (names[0], pick(edit rng, radios))
  (operator, household) = (Author { id: "olga", role: 2 }, Author { id: member, role: 0 })
  chores: List<(Chore, Author)> = [
    (:stop_sharing(member), household),
    (:remove_member(member), pick(edit rng, [household, operator])),
    (:remove_file(titles[0]), Author { id: "lib", role: 1 }),
    (:set_home(member, "mill"), operator),
    (:set_link(link, 64, rng.below(20_000)), operator),
    (:remove_link(link), operator),
  ]

  for (chore, by) in chores {
    var whole = copy start, state = copy start
    whole.carry_out(chore, now, Batch {}) catch _ { panic("it has no limit") }
    state.unfinished = Unfinished { chore, by }
    while state.unfinished is not none {
      before = copy state
      var tx = saved_state.fake_tx("", now)
      id = members.add_account(edit tx, "pat", members.no_password(), database).id
      members.set_role(edit tx, id, Role.operator.rank, members.allowed_by_app(), database)
      state.resume(now, size)

      // A household's three assignments for a file go together.
      for at, count in before.sizes() {
        expect count - state.sizes()[at] <= max(2 * size, size + 2)
      }

      saved_state.run_rules(before, state, edit tx)
      expect tx.broken_rule is none
    }

    expect state.sizes() == whole.sizes()
    expect state.assignments.all().keys() == whole.assignments.all().keys()
    expect state.links.all().to_list() == whole.links.all().to_list()
    expect state.space.all().to_list() == whole.space.all().to_list()
    expect state.closed_addresses.all().to_list() == whole.closed_addresses.all().to_list()
  }
}
