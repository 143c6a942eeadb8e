// A household finishes, though its sources keep failing.
import bitset { BitSet }
import random
import ../mesh
import ./world { World }

// Ann lives on the hill, and these neighbors each have a link to it. A neighbor of none is the
// server.
fn World.settle_around_ann(edit self, edit rng: random.Rng, neighbors: [Text?]) {
  @state.set_home("ann", "hill")
  for neighbor in neighbors {
    node = neighbor else "server"
    kbps = if neighbor is none { 64 } else { 16 << rng.below(8) }
    @state.set_link(mesh.link_between("hill", node), kbps, (1 + rng.below(12)) * 1024)
    if neighbor is some(name) {
      @state.set_home(name, node)
      @state.start_sharing(name, "http://{name}")
    }
  }
}

test "a household finishes if each piece has one good copy, whichever others are bad" (seed: u64) {
  var world = World(12 * 1024), rng = random.new(seed)
  sources: List<Text?> = [none, "bo", "cy", "di"]
  world.settle_around_ann(edit rng, sources)
  good = List.filled_by(12, _ => sources[rng.below(sources.size)])
  for source in sources {
    name = source else continue
    var held = BitSet()
    for piece in 0..12 {
      if good[piece] == name or rng.below(2) == 0 { held.add(piece) }
    }

    world.state.set_holdings(name, "f", held, world.now)
  }

  var asked = Set<(Text, Int)>()
  while world.plan("ann") is not :complete {
    (id, assignment) = world.state.assignments_of("ann", "f").first() else panic("she can go on")
    source = assignment.neighbor else "server"
    expect not asked.has((source, assignment.piece))
    asked.add((source, assignment.piece))
    if assignment.neighbor == good[assignment.piece] {
      world.fetch_one("ann")
    } else {
      world.report_failure("ann", id, :bad_piece)
    }
  }
}

type Crowd = Int where 0 <= it <= 40
type Patience = Int where 1 <= it <= 480  // in seconds, so that a plan's last report is heard

test "a household finishes, however many neighbors are off and however slowly it finds out" (
  crowd: Crowd,
  patience: Patience,
  seed: u64,
) {
  var world = World(12 * 1024), rng = random.new(seed)
  names = List.filled_by(crowd, n => "house-{n}")
  world.settle_around_ann(edit rng, List.filled_by(crowd + 1, n => names.get(n)))
  for name in names {
    world.state.set_holdings(name, "f", BitSet().complement(12), world.now)
  }

  var wasted_plans = 0  // since her last piece
  while world.plan("ann") is not :complete {
    expect wasted_plans <= 6 * crowd
    wasted_plans += 1
    for (id, assignment) in world.state.assignments_of("ann", "f") {
      if assignment.neighbor is not none { world.now += 1s * patience }
      world.state.expire(world.now)
      if assignment.neighbor is not none {
        world.report_failure("ann", id, :unreachable)
      } else if assignment.is_live(world.now) {
        world.fetch_one("ann")
        wasted_plans = 0
      }
    }
  }
}

type Losers = Int where 1 <= it <= 3

test "a household finishes, though its neighbors keep losing what they fetch" (
  losers: Losers,
  seed: u64,
) {
  var world = World(4 * 1024), rng = random.new(seed)
  names = List.filled_by(losers, n => "house-{n}")
  world.settle_around_ann(edit rng, List.filled_by(losers + 1, n => names.get(n)))
  world.state.set_link(mesh.link_between("hill", "server"), 64, 16 * 1024)

  // Whenever Ann asks, they've dropped everything, and are fetching it again.
  var rounds = 0
  loop {
    for name in names {
      world.fetch_one(name)
      world.state.set_holdings(name, "f", BitSet(), world.now)
      _ = world.plan(name)
    }

    if world.plan("ann") is :complete { break }
    world.fetch_one("ann")
    rounds += 1
    expect rounds <= 40
  }
}
