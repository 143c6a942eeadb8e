import tasks
import server/scenarios { kill, start, stored_rows }
import ../planning/download { Download }
import ../planning/top_up
import ../village {
  Hill, Village, ask, hill_village, leave, outcome, place, planned, put_link, report, share,
  share_at, sign_up, small_village, with_server,
}

const house = "http://10.0.0.7:8000"

test "nobody else can give my address, however it's spelled, even once I've stopped sharing"
    with scenarios {
  spelling = each(house, "https://10.0.0.7:8000", "http://[::ffff:a00:7]:8000")
  with_server(() => {
    Village { ann, bo, file, .. } = small_village()
    _ = (report(ann, file, [1, 2]), report(bo, file, [0]))
    expect share_at(ann, house).status() == 204
    expect share_at(bo, spelling).text_at("error") == "address_taken"
    for _ in 0..2 { expect ann.delete("/me/sharing").status() == 204 }
    kill()
    start([])
    expect share_at(bo, spelling).text_at("error") == "address_taken"
    expect planned(ann, file) == "0:server"
    for _ in 0..2 { expect share_at(ann, spelling).status() == 204 }
    expect ask(bo, file).assignments[0].neighbor == spelling
  })
}

test "another port of a machine whose household has stopped sharing is another address"
    with scenarios {
  with_server(() => {
    Hill { olga, ann, cyd, note, .. } = hill_village()
    bo = sign_up("bo")
    _ = (put_link(olga, "server/hill", 256, 4096), place(olga, "bo", "hill"))
    _ = (share_at(ann, house), ann.delete("/me/sharing"))
    expect outcome(share_at(bo, house)) == "409 address_taken"
    expect outcome(share_at(bo, "http://10.0.0.7:8001")) == "204"
    _ = report(bo, note, [0])
    expect ask(cyd, note).assignments[0].neighbor == "http://10.0.0.7:8001"
  })
}

test "an address is free again once its household gives another, or leaves" with scenarios {
  (stops_first, leaves) = (each(false, true), each(false, true))
  with_server(() => {
    Village { ann, bo, .. } = small_village()
    _ = share_at(ann, house)
    if stops_first { _ = ann.delete("/me/sharing") }
    _ = if leaves { leave(ann) } else { share(ann) }
    expect share_at(bo, house).status() == 204 and stored_rows("closed_addresses").is_empty()
  })
}

test "a member who isn't placed can't give an address, but can stop sharing" with scenarios {
  with_server(() => {
    Hill { ann, .. } = hill_village()
    eve = sign_up("eve")
    expect outcome(share_at(eve, house)) == "403 not_placed"
    expect share_at(ann, house).status() == 204
    expect eve.delete("/me/sharing").status() == 204
  })
}

test "a household that's taken off the mesh keeps its address" with scenarios {
  with_server(() => {
    Hill { olga, ann, dee, .. } = hill_village()
    _ = (share_at(ann, house), olga.delete("/members/ann/node"))
    expect outcome(share(ann)) == "403 not_placed"
    expect outcome(share_at(dee, house)) == "409 address_taken"
    expect ann.delete("/me/sharing").status() == 204
    expect outcome(share_at(dee, house)) == "409 address_taken"
  })
}

test "an operator frees an address by removing its member" with scenarios {
  with_server(() => {
    Hill { olga, ann, cyd, dee, note, .. } = hill_village()
    _ = (share_at(ann, house), report(ann, note, [0]))
    expect ask(cyd, note).assignments[0].neighbor == house
    expect outcome(share_at(dee, house)) == "409 address_taken"
    expect cyd.delete("/members/ann").status() == 403
    expect olga.delete("/members/ann").status() == 204
    expect ann.get("/me").status() == 401
    expect share_at(dee, house).status() == 204
    expect planned(cyd, note) == "0:server"
    expect olga.delete("/members/ann").status() == 404
  })
}

test "of two households that give one address at once, one gets it" with scenarios {
  with_server(() => {
    Village { ann, bo, .. } = small_village()
    both = [ann, bo]
    statuses = simulate(only: [], () => tasks.map(both, it => share_at(it, house).status()))
    expect statuses.sorted() == [204, 409]
  })
}

test "if older rows give two households one address, nobody is sent there once either stops" {
  var state = State(), tx = saved_state.fake_tx("cy", Moment.epoch())
  state.files.insert("f", File { name: "f", bytes: 1, piece_bytes: 1024, sha256: "" })
  for member in ["ann", "bo", "cy"] { state.set_home(member, mesh.server_node) }
  for member in ["ann", "bo"] { state.sharers.put(member, house) }
  state.set_holdings("bo", "f", BitSet.of([0]), tx.now)
  download = Download.of(state, "cy", "f")
  _ = top_up.top_up(edit state, edit tx, download)
  expect state.assignments.all().values().map(row => row.neighbor else "server") == ["bo"]

  state.stop_sharing("ann")
  _ = top_up.top_up(edit state, edit tx, download)
  expect state.assignments.all().values().map(row => row.neighbor else "server") == ["server"]
}
