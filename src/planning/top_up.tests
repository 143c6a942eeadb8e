// A whole village's download.
import random
import ./world { World }

test "when thirty households fetch a file, the slow link carries it once" (seed: u64) {
  var world = World(20 * 1024), rng = random.new(seed)
  slow = mesh.link_between("server", "hill")
  world.state.set_link(slow, 64, 6 * 1024)
  var waiting = List.filled_by(30, i => "house-{i}")
  for i, name in waiting {
    world.state.set_link(mesh.link_between("hill", "mast-{i % 3}"), 2000, 16 * 1024)
    world.state.set_home(name, "mast-{i % 3}")
    world.state.start_sharing(name, "http://{name}")
  }

  while not waiting.is_empty() {
    at = rng.below(waiting.size)
    world.fetch_one(waiting[at])
    if world.plan(waiting[at]) is :complete { _ = waiting.remove(at) }
  }

  traffic = world.state.traffic_on(slow)
  expect traffic.carried_bytes == 20 * 1024 and traffic.spared_bytes == 29 * 20 * 1024
}
