// The cost of a plan behind a long line.
import bitset { BitSet }
import tasks
import ../catalog { FileId }
import ../mesh
import ../state { Need }
import ./world { World }

type Bustle = is_quiet | fetches | complains

// The hill's households are in line for some files, which the town's have been given by Kay. A test
// counts the calls that are made for its CPU time, so the result doesn't depend on the machine.
test "a plan behind a long line stays cheap, whatever the rest of the village is doing" {
  set_time_limit(120s)
  (bustle, file_count) = (each(Bustle.all), each(1, 5))
  var world = World(1024)
  world.state.set_link(mesh.link_between("server", "hill"), 256, 1024)
  world.state.set_link(mesh.link_between("server", "town"), 100_000, 1 << 30)
  world.state.set_home("kay", "town")
  world.state.start_sharing("kay", "http://kay")
  files = List.filled_by(file_count, n => FileId("film-{n}"))
  for file in files {
    world.add_file(file, 100 * 1024)

    world.state.set_holdings("kay", file, BitSet().complement(100), world.now)
  }

  for n in 0..if bustle is :is_quiet { 0 } else { 500 } {
    (name, file) = ("town-{n}", files[n % file_count])
    world.state.set_home(name, "town")
    _ = world.plan(name, file)
    for (id, _) in world.state.assignments_of(name, file) {
      if bustle is :complains { world.report_failure(name, id, :unreachable) }
    }
  }

  world.state.set_home("ann", "hill")
  expect world.plan("ann") is :fetch
  need = Need { piece: 0, bytes: 1024, route: Set.of([mesh.link_between("server", "hill")]) }
  for n in 0..250 {
    world.state.set_home("hill-{n}", "hill")
    world.state.take_place((files[n % file_count], "hill-{n}"), need, world.now)
  }

  status = tasks.isolated(limits: tasks.Limits { cpu: :total(10ms) }, () => {
    var busy = copy world
    busy.plan("hill-249", files[249 % file_count])
  })

  expect status is :wait
}
