// Very many assignments that end together.
import runtime
import tasks
import server/scenarios { Reply, TestClient, kill, move_clock, start, stored_rows, wait }
import ./village {
  all_from, ask, leave, log_in, outcome, place, planned, post_file, put_link, renew, report,
  report_failure, share, sign_up, with_server,
}

const eight = List.filled_by(8, piece => piece)

// Kay shares files of eight pieces on the hill, and each of the houses at `node` has planned them
// all. `assignments` are the first house's, for the first file. Zed has asked for nothing yet.
data Crowd {
  olga: TestClient,
  kay: TestClient,
  zed: TestClient,
  houses: List<TestClient>,
  files: List<Text>,
  assignments: List<Text>,
}

fn with_crowd(house_count: Size, file_count: Size, node: Str, scene: fn(Crowd)) {
  with_server(() => {
    (olga, kay, zed) = (log_in("olga"), sign_up("kay"), sign_up("zed"))
    _ = put_link(olga, "server/hill", 256, 3_000_000)
    _ = put_link(olga, "hill/farm", 100_000, 1 << 30)
    _ = (place(olga, "kay", "hill"), place(olga, "zed", "hill"), share(kay))
    files = List.filled_by(file_count, n => post_file(olga, "file-{n}", 8 * 1024).text_at("id"))
    for file in files { _ = report(kay, file, eight) }
    houses = List.filled_by(house_count, n => sign_up("house-{n}"))
    for house in houses {
      _ = place(olga, house.name, node)
      for file in files { expect house.post("/files/{file}/plan", "").status() == 200 }
    }

    assignments = ask(houses[0], files[0]).assignments.map(step => step.id)
    scene(Crowd { olga, kay, zed, houses, files, assignments })
  })
}

// slow/power_cut.py has this at ten times the size.
test "every request gets its usual answer after a power cut" with scenarios {
  set_time_limit(5m)
  with_crowd(30, 50, "hill", crowd => {
    Crowd { olga, kay, zed, houses, files, assignments } = crowd
    kill()
    move_clock(10m)
    start([])
    expect planned(zed, files[0]) == all_from("kay", eight)
    expect outcome(report(zed, files[0], eight)) == "204"
    for status in [204, 404] {
      expect report_failure(houses[0], assignments[0], "unreachable").status() == status
    }

    expect outcome(kay.delete("/me/sharing")) == "204"
    expect outcome(olga.delete("/files/{files[1]}")) == "204"
    expect outcome(olga.delete("/members/house-1")) == "204"
    expect outcome(put_link(olga, "server/hill", 128, 3_000_000)) == "200"
    expect planned(zed, files[2]) == all_from("server", eight)
  })
}

test "the end of the hour for reporting them doesn't stop the server either" with scenarios {
  set_time_limit(5m)
  with_crowd(30, 50, "hill", crowd => {
    Crowd { zed, houses, files, assignments, .. } = crowd
    kill()
    move_clock(10m)
    start([])
    expect planned(zed, files[0]) == all_from("kay", eight)
    expect outcome(report(zed, files[0], eight)) == "204"
    move_clock(2h)
    expect planned(zed, files[1]) == all_from("kay", eight)
    expect report_failure(houses[0], assignments[0], "unreachable").status() == 404
  })
}

table Errand     | status: Int {
  plan           | 200
  report         | 204
  report_failure | 204
  renew          | 404
  stop_sharing   | 204
  leave          | 204
  remove_member  | 204
  remove_file    | 204
  move           | 204
  take_off_mesh  | 204
  change_link    | 200
  remove_link    | 204
}

fn Crowd.send(self, errand: Errand) -> Reply {
  match errand {
    :plan => @zed.post("/files/{@files[0]}/plan", "")
    :report => report(@houses[0], @files[0], eight)
    :report_failure => report_failure(@houses[0], @assignments[0], "bad_piece")
    :renew => renew(@houses[0], @assignments[0])
    :stop_sharing => @kay.delete("/me/sharing")
    :leave => leave(@kay)
    :remove_member => @olga.delete("/members/kay")
    :remove_file => @olga.delete("/files/{@files[0]}")
    :move => place(@olga, "kay", "farm")
    :take_off_mesh => @olga.delete("/members/kay/node")
    :change_link => put_link(@olga, "hill/farm", 128, 0)
    :remove_link => @olga.delete("/links/hill/farm")
  }
}

test "any request may be the first after more than a batch has expired" with scenarios {
  set_time_limit(5m)
  with_crowd(10, 15, "farm", crowd => {
    errand = each(Errand.all)
    move_clock(10m)
    expect crowd.send(errand).status() == errand.status
  })
}

const withdrawals: List<Errand> = [
  :stop_sharing,
  :leave,
  :remove_member,
  :move,
  :take_off_mesh,
  :change_link,
  :remove_link,
]

test "a full server withdraws any number of assignments, expired or not" with scenarios {
  set_time_limit(5m)
  with_crowd(10, 30, "farm", crowd => {
    Crowd { olga, houses, assignments, .. } = crowd
    (errand, has_expired) = (each(withdrawals), each(false, true))
    if has_expired { move_clock(10m) }
    runtime.simulate_memory_shortage(true)
    expect crowd.send(errand).status() == errand.status
    expect stored_rows("assignments").is_empty()
    expect olga.get("/links").int_at("links.0.outstanding_bytes") == 0
    is_heard = has_expired and errand is not :leave | :remove_member
    expect report_failure(houses[0], assignments[0], "bad_piece").status()
      == if is_heard { 204 } else { 404 }
  })
}

// These leave the most behind for their size, since each stalls a household of its own.
test "a full server expires the smallest assignments" with scenarios {
  set_time_limit(5m)
  with_crowd(1, 1, "hill", crowd => {
    Crowd { olga, kay, .. } = crowd
    note = post_file(olga, "note", 1).text_at("id")
    for n in 0..150 {
      house = sign_up("guest-{n}")
      _ = (place(olga, house.name, "server"), ask(house, note))
    }

    runtime.simulate_memory_shortage(true)
    move_clock(10m)
    expect outcome(kay.delete("/me/sharing")) == "204" and stored_rows("stalled").size == 151
  })
}

test "nobody is sent to a neighbor who has stopped, though many ask while it's stopping"
    with scenarios {
  set_time_limit(5m)
  with_crowd(1, 10, "farm", crowd => {
    Crowd { olga, kay, zed, files, .. } = crowd
    statuses = simulate(only: [], () => tasks.map_index(6, i => match i {
      0 => olga.delete("/files/{files[0]}").status()
      1 => kay.delete("/me/sharing").status()
      else => zed.post("/files/{files[i]}/plan", "").status()
    }))

    expect statuses == [204, 204, 200, 200, 200, 200]
    for file in files[1..6] { expect planned(zed, file) == all_from("server", eight) }
    expect stored_rows("assignments").size == 5 * 8
  })
}

test "whatever fails during a long chore, it's done whole or not at all" with scenarios {
  set_time_limit(5m)
  with_crowd(1, 10, "farm", crowd => {
    Crowd { olga, zed, files, .. } = crowd
    reply = simulate(() => olga.delete("/members/kay"))
    wait(1m, jumps: 10)
    source = if planned(zed, files[0]) == all_from("kay", eight) { "kay" } else { "server" }
    if reply.end is :status(204) { expect source == "server" }
    expect stored_rows("assignments").size == if source == "kay" { 88 } else { 8 }
    expect stored_rows("holdings").size == if source == "kay" { 10 } else { 0 }
    expect olga.get("/members").contains("kay") == (source == "kay")
  })
}

test "a link that's lowered over several changes keeps its oldest assignments, and shows them"
    with scenarios {
  with_crowd(2, 10, "farm", crowd => {
    Crowd { olga, houses, files, assignments, .. } = crowd
    again = olga.with_header("idempotency-key", "k")
    for _ in 0..2 {
      reply = put_link(again, "hill/farm", 1000, 8 * 1024 + 1000)
      expect reply.status() == 200 and reply.int_at("outstanding_bytes") == 8 * 1024
    }

    expect ask(houses[0], files[0]).assignments.map(step => step.id) == assignments
  })
}

test "a write that has to wait for a backlog is still only done once for its idempotency key"
    with scenarios {
  set_time_limit(5m)
  with_crowd(10, 15, "farm", crowd => {
    again = crowd.olga.with_header("idempotency-key", "k")
    move_clock(10m)
    for _ in 0..2 {
      expect outcome(put_link(again, "farm/mill", 64, 1024)) == "201"
    }

    expect outcome(put_link(again, "farm/mill", 64, 2048)) == "409 key_reused"
  })
}
