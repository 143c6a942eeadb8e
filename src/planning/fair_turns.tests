// A household that keeps asking gets its turn, on generated meshes and against generated rivals.
import bitset { BitSet }
import random
import ../catalog { FileId }
import ../mesh
import ./world { World, node_at }

type Rivals = Int where 1 <= it <= 5

// The mesh is a tree, and two neighbors hold both files. The rivals' film never ends, and its
// pieces may be smaller than Ann's, so that they fit as soon as part of her room is free.
test "a household that keeps asking gets its turn, however much its rivals ask" (
  rivals: Rivals,
  seed: u64,
) {
  var world = World(1000 * 1024), rng = random.new(seed)
  piece_bytes = 1024 * (1 + rng.below(2))
  world.add_file("note", 3 * piece_bytes - 9, piece_bytes)

  for n in 1..6 {
    link = mesh.link_between(node_at(rng.below(n)), node_at(n))
    world.state.set_link(link, 64 << rng.below(2), piece_bytes + 512 * rng.below(5))
  }

  names = List.filled_by(rivals, n => "rival-{n}")
  for name in names + ["ann", "bo", "cy"] { world.state.set_home(name, node_at(1 + rng.below(5))) }
  for name in ["bo", "cy"] {
    world.state.start_sharing(name, "http://{name}")
    world.state.set_holdings(name, "f", BitSet().complement(1000), world.now)
    world.state.set_holdings(name, "note", BitSet().complement(3), world.now)
  }

  // Each rival ahead of her may have to wait for four pieces to arrive, and so may she.
  var waits = 0
  loop {
    for name in names {
      world.fetch_one(name)
      for _ in 0..=rng.below(3) { _ = world.plan(name) }
    }

    world.now += 1s * rng.below(20)
    status = world.plan("ann", "note")
    if status is :complete { break }
    waits = if status is :fetch { 0 } else { waits + 1 }
    expect status is not :blocked and waits <= 5 * (rivals + 1)
    world.fetch_one("ann", "note")
  }
}

// The rivals never report what they're assigned, though they may get other pieces somehow.
test "a household that keeps asking gets its turn, however much its rivals renew" (
  rivals: Rivals,
  get_others: Bool,
  seed: u64,
) {
  set_time_limit(120s)
  var world = World(1000 * 1024), rng = random.new(seed)
  world.state.set_link(mesh.link_between("server", "hill"), 64, 1024 * (1 + rng.below(4)))
  names = List.filled_by(rivals, n => "rival-{n}")
  for name in names + ["ann"] { world.state.set_home(name, "hill") }
  var held = BitSet()
  loop {
    if get_others { held.add(999 - held.count()) }
    for name in names {
      world.state.set_holdings(name, "f", held, world.now)
      _ = world.plan(name)
      world.renew_all(name)
    }

    if world.plan("ann") is :fetch { break }
    world.now += 1s * (40 + rng.below(20))
    expect world.now - Moment.epoch() < 72m * rivals
  }
}

// The mesh is a tree, and each of the rival's files is at a node of its own or on the server. The
// rival asks for them all, never reports a piece, and renews what it's given of some or all of
// them.
test "a household gets its turn soon after a rival's hour, wherever that rival's room is" (
  seed: u64,
) {
  set_time_limit(120s)
  var rng = random.new(seed)
  for _ in 0..8 {
    var world = World(1024)
    for n in 1..5 {
      link = mesh.link_between(node_at(max(0, n - 1 - rng.below(2))), node_at(n))
      world.state.set_link(link, 64, 1024 * (1 + rng.below(2)))
    }

    for name in ["ann", "rival"] { world.state.set_home(name, node_at(1 + rng.below(4))) }
    files = List.filled_by(1 + rng.below(5), n => FileId("file-{n}"))
    for file in files {
      name = Text(file)
      world.add_file(file, 2048)
      if rng.below(2) == 0 { continue }
      world.state.set_home(name, node_at(rng.below(5)))
      world.state.start_sharing(name, "http://{name}")
      world.state.set_holdings(name, file, BitSet.of([0, 1]), world.now)
    }

    renewed = files.first_items(1 + rng.below(8))
    loop {
      for file in files { _ = world.plan("rival", file) }
      if world.plan("ann") is :fetch { break }
      for file in renewed { world.renew_all("rival", file) }
      world.now += 1s * (40 + rng.below(20))

      // After the hour, each of the rival's other files may be ahead of her, for an ordinary turn.
      expect world.now - Moment.epoch() < 72m + 6m * (files.size - 1)
    }
  }
}
