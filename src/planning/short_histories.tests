// Generated histories of three households, which a small model checks for consent, holdings and
// allowances. histories.tests has longer ones, through the real routes.
//
// The mesh is a line, from the server at 0 to node 3, and link n joins nodes n and n + 1. The file
// has pieces of 1,024, 1,024 and 100 bytes.
import bitset { BitSet }
import ../mesh { LinkId }
import ../state { Assignment, Reason, State }
import ./world { World, node_at }

type Who = ann | bo | cy
type Site = Int where 0 <= it <= 3
type Hop = Int where 0 <= it <= 2
type Few = Int where 0 <= it <= 3

type Action =
  | plan(Who)
  | fetch(Who)
  | fail_first(Who, Reason)
  | hold(Who, [Bool; 3])
  | share(Who, Bool)
  | move(Who, Site)
  | allow(Hop, Few)
  | pass_minutes(Few)

data House { site: Int, shares: Bool = true, holds: [Bool; 3] = [false; 3] }
data Model { houses: List<House>, allowances: List<Int> }

fn link_at(hop: Int) -> LinkId { mesh.link_between(node_at(hop), node_at(hop + 1)) }
const speeds = [64, 2000, 500]

fn Model.house(self, name: Str) -> House {
  @houses[Int(Who.from_name(name) else panic("there are three households"))]
}

fn Model.crosses(self, assignment: Assignment, hop: Int) -> Bool {
  (to, from) =
    (@house(assignment.household).site, assignment.neighbor.map(name => @house(name).site) else 0)
  min(to, from) <= hop < max(to, from)
}

fn Model.check(self, state: State) {
  all = state.assignments.all().values()
  for assignment in all {
    expect assignment.bytes == if assignment.piece == 2 { 100 } else { 1024 }
    expect not @house(assignment.household).holds[assignment.piece]
    expect all.count(
      other => (other.household, other.piece) == (assignment.household, assignment.piece)
    ) == 1
    if assignment.neighbor is some(name) {
      expect @house(name).shares and @house(name).holds[assignment.piece]
    }
  }

  for hop in 0..3 {
    load = all.filter(assignment => @crosses(assignment, hop)).sum(assignment => assignment.bytes)
    expect load <= @allowances[hop] and load == state.link(link_at(hop)).outstanding_bytes
  }
}

fn take_action(edit world: World, edit model: Model, action: Action) {
  match action {
    :plan(who) => {
      _ = world.plan(who.name)
      expect world.state.assignments.all().values().all(row => row.expires_at > world.now)
    }
    :fetch(who) => if world.state.assignments_of(who.name, "f").first() is some((_, row)) {
      model.houses[Int(who)].holds[row.piece] = true
      world.fetch_one(who.name)
    }
    :fail_first(who, reason) => if world.state.assignments_of(who.name, "f").first()
        is some((id, _)) {
      world.report_failure(who.name, id, reason)
    }
    :hold(who, holds) => {
      model.houses[Int(who)].holds = holds
      var pieces = BitSet()
      for piece in 0..3 {
        if holds[piece] { pieces.add(piece) }
      }

      world.state.set_holdings(who.name, "f", pieces, world.now)
    }
    :share(who, shares) => {
      model.houses[Int(who)].shares = shares
      if shares {
        world.state.start_sharing(who.name, "http://{who.name}")
      } else {
        world.state.stop_sharing(who.name)
      }
    }
    :move(who, site) => {
      model.houses[Int(who)].site = site
      world.state.set_home(who.name, node_at(site))
    }
    :allow(hop, pieces) => {
      model.allowances[hop] = pieces * 1024
      world.state.set_link(link_at(hop), speeds[hop], pieces * 1024)
    }
    :pass_minutes(n) => world.now += 2m * n
  }
}

test "the rules hold after any history, and everyone can still finish" (history: List<Action>) {
  var world = World(2148)
  var model = Model { houses: List.filled(3, House { site: 0 }), allowances: [0, 0, 0] }
  open_links: List<Action> = [:allow(0, 2), :allow(1, 2), :allow(2, 2)]
  settle: List<Action> =
    Who.all.flat_map(who => [Action.move(who, Int(who) + 1), :share(who, true)])
  for action in open_links + settle { take_action(edit world, edit model, action) }
  for action in history + open_links {
    take_action(edit world, edit model, action)
    model.check(world.state)
  }

  // The others fall silent, so all that they were assigned has to come free by expiring.
  who = each(Who.all)
  world.now += 1h
  for _ in 0..3 {
    for action in [Action.plan(who), :fetch(who)] { take_action(edit world, edit model, action) }
  }

  expect world.plan(who.name) is :complete
}
