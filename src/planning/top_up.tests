// Whole downloads, and generated histories that are checked against a plain model.
import random
import tasks
import ../catalog { File, FileId }

type World { state: State, now: Moment = Moment.epoch() }

fn World.new(file_bytes: Size) -> World {
  var state = State()
  state.files.insert("f", File { name: "f", bytes: file_bytes, piece_bytes: 1024, sha256: "" })
  World { state }
}

fn World.plan(edit self, household: Str, file: FileId = "f") -> Status {
  @now += 1ms
  var tx = saved_state.fake_tx(household, @now)
  download = Download.of(@state, household, file)
  make_plan(edit @state, edit tx, download)
}

// Fetches the household's oldest assignment, if it has one.
fn World.fetch_one(edit self, household: Str, file: FileId = "f") {
  (_, assignment) = @state.assignments_of(household, file).first() else return
  var pieces = @state.held_by(household, file)
  pieces.add(assignment.piece)
  @state.set_holdings(household, file, pieces, @now)
}

fn World.report_failure(edit self, household: Str, id: Str, reason: state.Reason) {
  expect @state.hears_report(household, id, @now, _ => true)
  @state.report_failure(id, reason, @now)
}

fn World.renew_all(edit self, household: Str, file: FileId = "f") {
  for (id, assignment) in @state.assignments_of(household, file) {
    if assignment.is_live(@now) { _ = @state.renew(household, id, @now) }
  }
}

test "when thirty households fetch a file, the slow link carries it once" (seed: u64) {
  var world = World(20 * 1024), rng = random.new(seed)
  slow = mesh.link_between("server", "hill")
  world.state.set_link(slow, 64, 6 * 1024)
  var waiting = List.filled_by(30, i => "house-{i}")
  for i, name in waiting {
    world.state.set_link(mesh.link_between("hill", "mast-{i % 3}"), 2000, 16 * 1024)
    world.state.set_home(name, "mast-{i % 3}")
    world.state.start_sharing(name, "http://{name}")
  }

  while not waiting.is_empty() {
    at = rng.below(waiting.size)
    world.fetch_one(waiting[at])
    if world.plan(waiting[at]) is :complete { _ = waiting.remove(at) }
  }

  traffic = world.state.traffic_on(slow)
  expect traffic.carried_bytes == 20 * 1024 and traffic.spared_bytes == 29 * 20 * 1024
}

// ## Taking turns

type Rivals = Int where 1 <= it <= 5

// The mesh is a tree, and two neighbors hold both files. The rivals' film never ends, and its
// pieces may be smaller than Ann's, so that they fit as soon as part of her room is free.
test "a household that keeps asking gets its turn, however much its rivals ask" (
  rivals: Rivals,
  seed: u64,
) {
  var world = World(1000 * 1024), rng = random.new(seed)
  piece_bytes = 1024 * (1 + rng.below(2))
  world.state.files.insert("note", File {
    name: "note",
    bytes: 3 * piece_bytes - 9,
    piece_bytes,
    sha256: "",
  })

  for n in 1..6 {
    link = mesh.link_between(node_at(rng.below(n)), node_at(n))
    world.state.set_link(link, 64 << rng.below(2), piece_bytes + 512 * rng.below(5))
  }

  names = List.filled_by(rivals, n => "rival-{n}")
  for name in names + ["ann", "bo", "cy"] { world.state.set_home(name, node_at(1 + rng.below(5))) }
  for name in ["bo", "cy"] {
    world.state.start_sharing(name, "http://{name}")
    world.state.set_holdings(name, "f", BitSet().complement(1000), world.now)
    world.state.set_holdings(name, "note", BitSet().complement(3), world.now)
  }

  // Each rival ahead of her may have to wait for four pieces to arrive, and so may she.
  var waits = 0
  loop {
    for name in names {
      world.fetch_one(name)
      for _ in 0..=rng.below(3) { _ = world.plan(name) }
    }

    world.now += 1s * rng.below(20)
    status = world.plan("ann", "note")
    if status is :complete { break }
    waits = if status is :fetch { 0 } else { waits + 1 }
    expect status is not :blocked and waits <= 5 * (rivals + 1)
    world.fetch_one("ann", "note")
  }
}

// The rivals never report what they're assigned, though they may get other pieces somehow.
test "a household that keeps asking gets its turn, however much its rivals renew" (
  rivals: Rivals,
  get_others: Bool,
  seed: u64,
) {
  set_time_limit(120s)
  var world = World(1000 * 1024), rng = random.new(seed)
  world.state.set_link(mesh.link_between("server", "hill"), 64, 1024 * (1 + rng.below(4)))
  names = List.filled_by(rivals, n => "rival-{n}")
  for name in names + ["ann"] { world.state.set_home(name, "hill") }
  var held = BitSet()
  loop {
    if get_others { held.add(999 - held.count()) }
    for name in names {
      world.state.set_holdings(name, "f", held, world.now)
      _ = world.plan(name)
      world.renew_all(name)
    }

    if world.plan("ann") is :fetch { break }
    world.now += 1s * (40 + rng.below(20))
    expect world.now - Moment.epoch() < 72m * rivals
  }
}

// The mesh is a tree, and each of the rival's files is at a node of its own or on the server. The
// rival asks for them all, never reports a piece, and renews what it's given of some or all of
// them.
test "a household gets its turn soon after a rival's hour, wherever that rival's room is" (
  seed: u64,
) {
  set_time_limit(120s)
  var rng = random.new(seed)
  for _ in 0..8 {
    var world = World(1024)
    for n in 1..5 {
      link = mesh.link_between(node_at(max(0, n - 1 - rng.below(2))), node_at(n))
      world.state.set_link(link, 64, 1024 * (1 + rng.below(2)))
    }

    for name in ["ann", "rival"] { world.state.set_home(name, node_at(1 + rng.below(4))) }
    files = List.filled_by(1 + rng.below(5), n => FileId("file-{n}"))
    for file in files {
      name = Text(file)
      world.state.files.insert(file, File { name, bytes: 2048, piece_bytes: 1024, sha256: "" })
      if rng.below(2) == 0 { continue }
      world.state.set_home(name, node_at(rng.below(5)))
      world.state.start_sharing(name, "http://{name}")
      world.state.set_holdings(name, file, BitSet.of([0, 1]), world.now)
    }

    renewed = files.first_items(1 + rng.below(8))
    loop {
      for file in files { _ = world.plan("rival", file) }
      if world.plan("ann") is :fetch { break }
      for file in renewed { world.renew_all("rival", file) }
      world.now += 1s * (40 + rng.below(20))

      // After the hour, each of the rival's other files may be ahead of her, for an ordinary turn.
      expect world.now - Moment.epoch() < 72m + 6m * (files.size - 1)
    }
  }
}

// ## A long line

type Bustle = is_quiet | fetches | complains

// The hill's households are in line for some files, which the town's have been given by Kay. A test
// counts the calls that are made for its CPU time, so the result doesn't depend on the machine.
test "a plan behind a long line stays cheap, whatever the rest of the village is doing" {
  set_time_limit(120s)
  (bustle, file_count) = (each(Bustle.all), each(1, 5))
  var world = World(1024)
  world.state.set_link(mesh.link_between("server", "hill"), 256, 1024)
  world.state.set_link(mesh.link_between("server", "town"), 100_000, 1 << 30)
  world.state.set_home("kay", "town")
  world.state.start_sharing("kay", "http://kay")
  files = List.filled_by(file_count, n => FileId("film-{n}"))
  for file in files {
    world.state.files.insert(file, File {
      name: Text(file),
      bytes: 100 * 1024,
      piece_bytes: 1024,
      sha256: "",
    })

    world.state.set_holdings("kay", file, BitSet().complement(100), world.now)
  }

  for n in 0..if bustle is :is_quiet { 0 } else { 500 } {
    (name, file) = ("town-{n}", files[n % file_count])
    world.state.set_home(name, "town")
    _ = world.plan(name, file)
    for (id, _) in world.state.assignments_of(name, file) {
      if bustle is :complains { world.report_failure(name, id, :unreachable) }
    }
  }

  world.state.set_home("ann", "hill")
  expect world.plan("ann") is :fetch
  need = state.Need { piece: 0, bytes: 1024, route: Set.of([mesh.link_between("server", "hill")]) }
  for n in 0..250 {
    world.state.set_home("hill-{n}", "hill")
    world.state.take_place((files[n % file_count], "hill-{n}"), need, world.now)
  }

  status = tasks.isolated(limits: tasks.Limits { cpu: :total(10ms) }, () => {
    var busy = copy world
    busy.plan("hill-249", files[249 % file_count])
  })

  expect status is :wait
}

// ## Sources that keep failing

// Ann lives on the hill, and these neighbors each have a link to it. A neighbor of none is the
// server.
fn World.settle_around_ann(edit self, edit rng: random.Rng, neighbors: [Text?]) {
  @state.set_home("ann", "hill")
  for neighbor in neighbors {
    node = neighbor else "server"
    kbps = if neighbor is none { 64 } else { 16 << rng.below(8) }
    @state.set_link(mesh.link_between("hill", node), kbps, (1 + rng.below(12)) * 1024)
    if neighbor is some(name) {
      @state.set_home(name, node)
      @state.start_sharing(name, "http://{name}")
    }
  }
}

test "a household finishes if each piece has one good copy, whichever others are bad" (seed: u64) {
  var world = World(12 * 1024), rng = random.new(seed)
  sources: List<Text?> = [none, "bo", "cy", "di"]
  world.settle_around_ann(edit rng, sources)
  good = List.filled_by(12, _ => sources[rng.below(sources.size)])
  for source in sources {
    name = source else continue
    var held = BitSet()
    for piece in 0..12 {
      if good[piece] == name or rng.below(2) == 0 { held.add(piece) }
    }

    world.state.set_holdings(name, "f", held, world.now)
  }

  var asked = Set<(Text, Int)>()
  while world.plan("ann") is not :complete {
    (id, assignment) = world.state.assignments_of("ann", "f").first() else panic("she can go on")
    source = assignment.neighbor else "server"
    expect not asked.has((source, assignment.piece))
    asked.add((source, assignment.piece))
    if assignment.neighbor == good[assignment.piece] {
      world.fetch_one("ann")
    } else {
      world.report_failure("ann", id, :bad_piece)
    }
  }
}

type Crowd = Int where 0 <= it <= 40
type Patience = Int where 1 <= it <= 480  // in seconds, so that a plan's last report is heard

test "a household finishes, however many neighbors are off and however slowly it finds out" (
  crowd: Crowd,
  patience: Patience,
  seed: u64,
) {
  var world = World(12 * 1024), rng = random.new(seed)
  names = List.filled_by(crowd, n => "house-{n}")
  world.settle_around_ann(edit rng, List.filled_by(crowd + 1, n => names.get(n)))
  for name in names {
    world.state.set_holdings(name, "f", BitSet().complement(12), world.now)
  }

  var wasted_plans = 0  // since her last piece
  while world.plan("ann") is not :complete {
    expect wasted_plans <= 6 * crowd
    wasted_plans += 1
    for (id, assignment) in world.state.assignments_of("ann", "f") {
      if assignment.neighbor is not none { world.now += 1s * patience }
      world.state.expire(world.now)
      if assignment.neighbor is not none {
        world.report_failure("ann", id, :unreachable)
      } else if assignment.is_live(world.now) {
        world.fetch_one("ann")
        wasted_plans = 0
      }
    }
  }
}

type Losers = Int where 1 <= it <= 3

test "a household finishes, though its neighbors keep losing what they fetch" (
  losers: Losers,
  seed: u64,
) {
  var world = World(4 * 1024), rng = random.new(seed)
  names = List.filled_by(losers, n => "house-{n}")
  world.settle_around_ann(edit rng, List.filled_by(losers + 1, n => names.get(n)))
  world.state.set_link(mesh.link_between("hill", "server"), 64, 16 * 1024)

  // Whenever Ann asks, they've dropped everything, and are fetching it again.
  var rounds = 0
  loop {
    for name in names {
      world.fetch_one(name)
      world.state.set_holdings(name, "f", BitSet(), world.now)
      _ = world.plan(name)
    }

    if world.plan("ann") is :complete { break }
    world.fetch_one("ann")
    rounds += 1
    expect rounds <= 40
  }
}

// ## Keepers that get no further

type Habit = switches_off | never_fetches | fails | loses_pieces | renews | only_renews
type Pause = Int where 1 <= it <= 40  // in ticks of 7 seconds

// Kay keeps the book, and she and Ann live on the hill.
fn World.with_keeper(allowance: mesh.Allowance) -> World {
  var world = World(4000 * 1024)
  world.state.files.insert("book", File {
    name: "book",
    bytes: 4096,
    piece_bytes: 1024,
    sha256: "",
  })

  world.state.set_link(mesh.link_between("hill", "server"), 64, allowance)
  for name in ["ann", "kay"] { world.state.set_home(name, "hill") }
  world.state.start_sharing("kay", "http://kay")
  world.state.offer_space("kay", 4096)
  world.state.appoint("kay", "book")
  world
}

// Ann asks at every tick, and has to finish within six hours. Kay asks after each pause.
fn World.wait_out_kay(edit self, habit: Habit, pause: Pause, others_act: fn(edit World, Int)) {
  for tick in 0..6 * 3600 / 7 {
    others_act(edit self, tick)
    if tick % pause == 0 and (tick == 0 or habit is not :switches_off) {
      if habit is :loses_pieces {
        @fetch_one("kay", "book")
        @state.set_holdings("kay", "book", BitSet(), @now)
      }

      if habit is not :only_renews or @state.assignments_of("kay", "book").is_empty() {
        _ = @plan("kay", "book")
      }

      if habit is :renews | :only_renews { @renew_all("kay", "book") }
      if habit is :fails and @state.assignments_of("kay", "book").first() is some((id, _)) {
        @report_failure("kay", id, :unreachable)
      }
    }

    if @plan("ann", "book") is :complete { return }
    @fetch_one("ann", "book")
    @now += 7s
  }

  panic("Ann never finishes")
}

test "a keeper that gets no further only holds a household up for minutes, or an hour more if it renews" (
  pause: Pause,
) {
  // On a link with room for one piece, each of Kay's five turns holds it until that expires.
  (allowance, time) = each((16 * 1024, 6m), (1024, 26m))
  var world = World.with_keeper(allowance)
  habit = each(Habit.all)
  world.wait_out_kay(habit, pause, (_, _) => {})
  expect world.now - Moment.epoch() < time + if habit is :renews | :only_renews { 70m } else { 0s }
}

test "a household finishes, though a keeper's assignments are withdrawn before they can expire" (
  pause: Pause,
) {
  set_time_limit(120s)
  var world = World.with_keeper(16 * 1024)
  world.state.set_link(mesh.link_between("hill", "farm"), 1000, 16 * 1024)
  world.state.set_home("bo", "farm")
  world.state.set_holdings("bo", "book", BitSet().complement(4), world.now)
  world.wait_out_kay(each(Habit.all), pause, (it, tick) => {
    if tick % pause == 0 { it.state.stop_sharing("bo") }
    it.state.start_sharing("bo", "http://bo")
  })
}

test "a household finishes, though a keeper keeps missing its turn on a full link" (pause: Pause) {
  set_time_limit(120s)
  var world = World.with_keeper(1024)
  world.state.set_home("rival", "hill")
  world.wait_out_kay(each(Habit.all), pause, (it, _) => {
    it.fetch_one("rival")
    _ = it.plan("rival")
  })
}

test "asking keeps a keeper at work for an hour in all, and each new piece starts that again" {
  (pause, plans) = each((30s, 119), (24h, 60))
  var world = World.with_keeper(1024)
  for piece in 0..2 {
    for count in 1..=plans + 1 {
      world.now += if count == 1 { 1m } else { pause }
      world.state.note_plan("kay", "book", world.now)
      expect world.state.is_at_work("kay", "book", world.now) == (count <= plans)
    }

    world.state.set_holdings("kay", "book", BitSet().complement(piece + 1), world.now)
    expect world.state.is_at_work("kay", "book", world.now)
  }
}

// ## The model
// The mesh is a line, from the server at 0 to node 3, and link n joins nodes n and n + 1. The file
// has pieces of 1,024, 1,024 and 100 bytes.

type Who = ann | bo | cy
type Place = Int where 0 <= it <= 3
type Hop = Int where 0 <= it <= 2
type Few = Int where 0 <= it <= 3

type Action =
  | plan(Who)
  | fetch(Who)
  | fail_first(Who, state.Reason)
  | hold(Who, [Bool; 3])
  | share(Who, Bool)
  | move(Who, Place)
  | allow(Hop, Few)
  | pass_minutes(Few)

data House { place: Int, shares: Bool = true, holds: [Bool; 3] = [false; 3] }
data Model { houses: List<House>, allowances: List<Int> }

fn node_at(place: Int) -> Text {
  if place == 0 { "server" } else { "n{place}" }
}

fn link_at(hop: Int) -> LinkId { mesh.link_between(node_at(hop), node_at(hop + 1)) }
const speeds = [64, 2000, 500]

fn Model.house(self, name: Str) -> House {
  @houses[Int(Who.from_name(name) else panic("there are three households"))]
}

fn Model.crosses(self, assignment: Assignment, hop: Int) -> Bool {
  (to, from) =
    (@house(assignment.household).place, assignment.neighbor.map(name => @house(name).place) else 0)
  min(to, from) <= hop < max(to, from)
}

fn Model.check(self, state: State) {
  all = state.assignments.all().values()
  for assignment in all {
    expect assignment.bytes == if assignment.piece == 2 { 100 } else { 1024 }
    expect not @house(assignment.household).holds[assignment.piece]
    expect all.count(
      other => (other.household, other.piece) == (assignment.household, assignment.piece)
    ) == 1
    if assignment.neighbor is some(name) {
      expect @house(name).shares and @house(name).holds[assignment.piece]
    }
  }

  for hop in 0..3 {
    load = all.filter(assignment => @crosses(assignment, hop)).sum(assignment => assignment.bytes)
    expect load <= @allowances[hop] and load == state.link(link_at(hop)).outstanding_bytes
  }
}

fn take_action(edit world: World, edit model: Model, action: Action) {
  match action {
    :plan(who) => {
      _ = world.plan(who.name)
      expect world.state.assignments.all().values().all(row => row.expires_at > world.now)
    }
    :fetch(who) => if world.state.assignments_of(who.name, "f").first() is some((_, row)) {
      model.houses[Int(who)].holds[row.piece] = true
      world.fetch_one(who.name)
    }
    :fail_first(who, reason) => if world.state.assignments_of(who.name, "f").first()
        is some((id, _)) {
      world.report_failure(who.name, id, reason)
    }
    :hold(who, holds) => {
      model.houses[Int(who)].holds = holds
      var pieces = BitSet()
      for piece in 0..3 {
        if holds[piece] { pieces.add(piece) }
      }

      world.state.set_holdings(who.name, "f", pieces, world.now)
    }
    :share(who, shares) => {
      model.houses[Int(who)].shares = shares
      if shares {
        world.state.start_sharing(who.name, "http://{who.name}")
      } else {
        world.state.stop_sharing(who.name)
      }
    }
    :move(who, place) => {
      model.houses[Int(who)].place = place
      world.state.set_home(who.name, node_at(place))
    }
    :allow(hop, pieces) => {
      model.allowances[hop] = pieces * 1024
      world.state.set_link(link_at(hop), speeds[hop], pieces * 1024)
    }
    :pass_minutes(n) => world.now += 2m * n
  }
}

test "the rules hold after any history, and everyone can still finish" (history: List<Action>) {
  var world = World(2148)
  var model = Model { houses: List.filled(3, House { place: 0 }), allowances: [0, 0, 0] }
  open_links: List<Action> = [:allow(0, 2), :allow(1, 2), :allow(2, 2)]
  settle: List<Action> =
    Who.all.flat_map(who => [Action.move(who, Int(who) + 1), :share(who, true)])
  for action in open_links + settle { take_action(edit world, edit model, action) }
  for action in history + open_links {
    take_action(edit world, edit model, action)
    model.check(world.state)
  }

  // The others fall silent, so all that they were assigned has to come free by expiring.
  who = each(Who.all)
  world.now += 1h
  for _ in 0..3 {
    for action in [Action.plan(who), :fetch(who)] { take_action(edit world, edit model, action) }
  }

  expect world.plan(who.name) is :complete
}
