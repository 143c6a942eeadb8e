// A household finishes, though a keeper gets no further.
import bitset { BitSet }
import ../mesh
import ./world { World }

type Habit = switches_off | never_fetches | fails | loses_pieces | renews | only_renews
type Pause = Int where 1 <= it <= 40  // in ticks of 7 seconds

// Kay keeps the book, and she and Ann live on the hill.
fn World.with_keeper(allowance: mesh.Allowance) -> World {
  var world = World(4000 * 1024)
  world.add_file("book", 4096)

  world.state.set_link(mesh.link_between("hill", "server"), 64, allowance)
  for name in ["ann", "kay"] { world.state.set_home(name, "hill") }
  world.state.start_sharing("kay", "http://kay")
  world.state.offer_space("kay", 4096)
  world.state.appoint("kay", "book")
  world
}

// Ann asks at every tick, and has to finish within six hours. Kay asks after each pause.
fn World.wait_out_kay(edit self, habit: Habit, pause: Pause, others_act: fn(edit World, Int)) {
  for tick in 0..6 * 3600 / 7 {
    others_act(edit self, tick)
    if tick % pause == 0 and (tick == 0 or habit is not :switches_off) {
      if habit is :loses_pieces {
        @fetch_one("kay", "book")
        @state.set_holdings("kay", "book", BitSet(), @now)
      }

      if habit is not :only_renews or @state.assignments_of("kay", "book").is_empty() {
        _ = @plan("kay", "book")
      }

      if habit is :renews | :only_renews { @renew_all("kay", "book") }
      if habit is :fails and @state.assignments_of("kay", "book").first() is some((id, _)) {
        @report_failure("kay", id, :unreachable)
      }
    }

    if @plan("ann", "book") is :complete { return }
    @fetch_one("ann", "book")
    @now += 7s
  }

  panic("Ann never finishes")
}

test "a keeper that gets no further only holds a household up for minutes, or an hour more if it renews" (
  pause: Pause,
) {
  // On a link with room for one piece, each of Kay's five turns holds it until that expires.
  (allowance, time) = each((16 * 1024, 6m), (1024, 26m))
  var world = World.with_keeper(allowance)
  habit = each(Habit.all)
  world.wait_out_kay(habit, pause, (_, _) => {})
  expect world.now - Moment.epoch() < time + if habit is :renews | :only_renews { 70m } else { 0s }
}

test "a household finishes, though a keeper's assignments are withdrawn before they can expire" (
  pause: Pause,
) {
  set_time_limit(120s)
  var world = World.with_keeper(16 * 1024)
  world.state.set_link(mesh.link_between("hill", "farm"), 1000, 16 * 1024)
  world.state.set_home("bo", "farm")
  world.state.set_holdings("bo", "book", BitSet().complement(4), world.now)
  world.wait_out_kay(each(Habit.all), pause, (it, tick) => {
    if tick % pause == 0 { it.state.stop_sharing("bo") }
    it.state.start_sharing("bo", "http://bo")
  })
}

test "a household finishes, though a keeper keeps missing its turn on a full link" (pause: Pause) {
  set_time_limit(120s)
  var world = World.with_keeper(1024)
  world.state.set_home("rival", "hill")
  world.wait_out_kay(each(Habit.all), pause, (it, _) => {
    it.fetch_one("rival")
    _ = it.plan("rival")
  })
}

test "asking keeps a keeper at work for an hour in all, and each new piece starts that again" {
  (pause, plans) = each((30s, 119), (24h, 60))
  var world = World.with_keeper(1024)
  for piece in 0..2 {
    for count in 1..=plans + 1 {
      world.now += if count == 1 { 1m } else { pause }
      world.state.note_plan("kay", "book", world.now)
      expect world.state.is_at_work("kay", "book", world.now) == (count <= plans)
    }

    world.state.set_holdings("kay", "book", BitSet().complement(piece + 1), world.now)
    expect world.state.is_at_work("kay", "book", world.now)
  }
}
