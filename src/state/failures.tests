import tasks
import server/scenarios { TestClient, kill, move_clock, start }
import ../routes/plans { Step }
import ../village {
  Hill, Village, ask, hill_village, leave, place, planned, post_file, put_link, replace_holdings,
  report, report_failure, share, sign_up, small_village, with_server,
}

fn fail_first(household: TestClient, file: Str, reason: Str) {
  expect report_failure(household, ask(household, file).assignments[0].id, reason).status() == 204
}

test "the time that a neighbor is avoided doubles with each outage, up to a limit" {
  var now = Moment.epoch(), last: Complaint? = none
  for minutes in [5, 10, 20, 40, 80, 160, 160] {
    complaint = next_complaint(last, now)
    expect complaint.avoid_until == now + 1m * minutes
    expect next_complaint(complaint, complaint.avoid_until - 1ms) == complaint
    last = complaint
    now = complaint.avoid_until
  }
}

test "an unreachable neighbor is avoided for a while, and forgiven once it delivers"
    with scenarios {
  with_server(() => {
    Village { ann, bo, file, .. } = small_village()
    _ = (share(ann), report(ann, file, [0, 1, 2]), report(bo, file, [2]))
    fail_first(bo, file, "unreachable")
    expect planned(bo, file) == "1:ann 0:server"
    move_clock(6m)
    expect planned(bo, file) == "0:ann 1:ann"

    // A second strike would last for ten minutes.
    _ = report(bo, file, [0])
    fail_first(bo, file, "unreachable")
    move_clock(6m)
    expect planned(bo, file) == "1:ann"
  })
}

test "a household gets to the server, though twenty-nine neighbors have switched off"
    with scenarios {
  set_time_limit(120s)
  with_server(() => {
    Village { olga, ann, .. } = small_village()
    file = post_file(olga, "songs", 8 * 1024).text_at("id")
    for n in 0..29 {
      house = sign_up("house-{n}")
      _ = (put_link(olga, "hill/n{n}", 2000 + n, 8 * 1024), place(olga, house.name, "n{n}"))
      _ = (share(house), report(house, file, List.filled_by(8, piece => piece)))
    }

    // She tries each step of her plan in turn, and gives up on it after a minute.
    began = Clock.now()
    loop {
      steps = ask(ann, file).assignments
      if steps[0].neighbor is none { break }
      expect Clock.now() - began < 24h
      for step in steps {
        move_clock(1m)
        _ = report_failure(ann, step.id, "unreachable")
      }
    }
  })
}

test "another outage only prolongs the avoiding of a neighbor until the household gets a piece"
    with scenarios {
  (gets_a_piece, expected) = each((false, "0:server"), (true, "0:ann"))
  with_server(() => {
    Village { olga, ann, bo, file } = small_village()
    (cy, songs) = (sign_up("cy"), post_file(olga, "songs", 10).text_at("id"))
    _ = (place(olga, "cy", "hill"), share(ann), report(ann, file, [0]), report(bo, file, [1, 2]))
    fail_first(bo, file, "unreachable")
    if gets_a_piece { _ = report(bo, songs, [0]) }
    move_clock(4m)
    _ = (share(cy), report(cy, file, [0]))
    fail_first(bo, file, "unreachable")
    move_clock(2m)
    expect planned(bo, file) == expected
  })
}

test "a bad copy isn't asked for again, but the neighbor's other pieces are" with scenarios {
  with_server(() => {
    Village { ann, bo, file, .. } = small_village()
    _ = (share(ann), report(ann, file, [0, 1, 2]))
    fail_first(bo, file, "bad_piece")
    move_clock(24h)
    expect planned(bo, file) == "0:server 1:ann 2:ann"
  })
}

test "a piece that the server has lost comes from a dearer neighbor, if one can send it"
    with scenarios {
  (allowance, expected) = each((1024, "0:bo"), (1023, "0:server"))
  with_server(() => {
    Village { olga, ann, bo, file } = small_village()
    _ = put_link(olga, "hill/farm", 8, allowance)
    _ = (share(bo), report(bo, file, [0, 1, 2]), report(ann, file, [2]))
    expect planned(ann, file) == "0:server 1:server"
    fail_first(ann, file, "bad_piece")
    _ = report(ann, file, [1])
    expect planned(ann, file) == expected

    // With nobody else to ask, the server is tried again.
    fail_first(ann, file, "bad_piece")
    expect planned(ann, file) == "0:server"
  })
}

test "a household doesn't wait for a copy that it would never ask for" with scenarios {
  with_server(() => {
    Village { ann, bo, file, .. } = small_village()
    _ = (share(ann), report(ann, file, [0, 1, 2]), report(bo, file, [1, 2]))
    fail_first(bo, file, "bad_piece")

    // Ann throws her damaged piece away, and fetches it again.
    _ = replace_holdings(ann, file, [1, 2])
    expect planned(ann, file) == "0:server"
    expect planned(bo, file) == "0:server"
  })
}

test "one household's complaint steers the others, but doesn't shut the neighbor out"
    with scenarios {
  (has_rival, expected) = each((false, "0:ann"), (true, "0:di"))
  with_server(() => {
    Village { olga, ann, bo, file } = small_village()
    (cy, di) = (sign_up("cy"), sign_up("di"))
    _ = (place(olga, "cy", "farm"), place(olga, "di", "hill"), share(ann))
    _ = (report(ann, file, [0]), report(di, file, [0]))
    _ = (report(bo, file, [1, 2]), report(cy, file, [1, 2]))
    fail_first(bo, file, "unreachable")
    if has_rival { _ = share(di) }
    expect planned(cy, file) == expected
  })
}

test "a neighbor that keeps failing or expiring can't keep a piece from the others" with scenarios {
  does_expire = each(false, true)
  with_server(() => {
    Village { ann, bo, file, .. } = small_village()
    _ = (share(ann), report(ann, file, [1, 2]), report(bo, file, [1, 2]))
    expect planned(ann, file) == "0:server" and planned(bo, file) == ""
    if does_expire { move_clock(1h) } else { fail_first(ann, file, "unreachable") }
    expect planned(ann, file) == "0:server" and planned(bo, file) == "0:server"
  })
}

test "nobody waits for a household to fetch a piece that it has dropped" with scenarios {
  with_server(() => {
    Hill { ann, cyd, dee, note, .. } = hill_village()
    _ = share(ann)
    expect planned(ann, note) == "0:server" and ask(cyd, note).status == :wait
    _ = (report(ann, note, [0]), replace_holdings(ann, note, []))
    kill()
    start([])
    expect planned(ann, note) == "0:server" and planned(cyd, note) == "0:server"

    // She's still a source whenever she holds it.
    _ = report(ann, note, [0])
    expect planned(dee, note) == "0:ann"
  })
}

test "a household that has dropped one piece is still waited for to fetch another" with scenarios {
  with_server(() => {
    Village { olga, ann, bo, file } = small_village()
    _ = (put_link(olga, "server/hill", 64, 9999), share(ann), report(ann, file, [1]))
    _ = replace_holdings(ann, file, [])
    expect planned(ann, file) == "0:server 1:server 2:server" and planned(bo, file) == "1:server"
  })
}

test "a piece that's dropped and reported again isn't new" with scenarios {
  (piece, expected) = each((0, "0:server"), (1, ""))
  with_server(() => {
    Hill { ann, cyd, film, note, .. } = hill_village()
    _ = (share(ann), report(ann, film, [0]), replace_holdings(ann, film, []))
    fail_first(ann, note, "unreachable")
    _ = report(ann, film, [piece])
    expect planned(ann, note) == "0:server" and planned(cyd, note) == expected
  })
}

type Withdrawal = stops_sharing | leaves | moves | is_taken_off | link_is_removed | file_is_removed

test "an expiry counts even if the assignment would then have been withdrawn" with scenarios {
  way = each(Withdrawal.all)
  with_server(() => {
    Village { olga, ann, bo, file } = small_village()
    (cy, songs) = (sign_up("cy"), post_file(olga, "songs", 10).text_at("id"))
    _ = (put_link(olga, "hill/mill", 10_000, 4096), place(olga, "cy", "mill"))
    _ = (share(ann), share(cy), report(cy, songs, [0]))
    _ = (report(ann, file, [1, 2]), report(bo, file, [1, 2]))
    expect planned(ann, songs) == "0:cy"
    move_clock(1h)
    reply = match way {
      :stops_sharing => cy.delete("/me/sharing")
      :leaves => leave(cy)
      :moves => place(olga, "cy", "farm")
      :is_taken_off => olga.delete("/members/cy/node")
      :link_is_removed => olga.delete("/links/hill/mill")
      :file_is_removed => olga.delete("/files/{songs}")
    }

    expect reply.status() == 204
    expect planned(ann, file) == "0:server" and planned(bo, file) == "0:server"
  })
}

test "a failure is reported once, in time, by the household that it befell" with scenarios {
  with_server(() => {
    Village { ann, bo, file, .. } = small_village()
    ids = ask(ann, file).assignments.map(row => row.id)
    expect report_failure(bo, ids[0], "unreachable").status() == 404
    expect report_failure(ann, ids[0], "bored").status() == 400
    expect report_failure(ann, ids[0], "unreachable").status() == 204
    expect report_failure(ann, ids[0], "unreachable").status() == 404
    expect planned(bo, file) == "0:server"
    move_clock(1h + 6m)
    expect report_failure(ann, ids[1], "unreachable").status() == 404
  })
}

// ## Late reports

fn move_past(step: Step, time: Duration) { move_clock(step.expires_at + time - Clock.now()) }

test "a failure that's reported after its expiry still teaches, once" with scenarios {
  is_swept = each(false, true)
  with_server(() => {
    Hill { ann, cyd, dee, film, note, .. } = hill_village()
    _ = (share(ann), report(ann, note, [0]))
    step = ask(cyd, note).assignments[0]
    expect step.neighbor == "http://ann.mesh"
    move_past(step, 3s)
    if is_swept {
      _ = report(dee, film, [0])
      kill()
      start([])
    }

    expect report_failure(ann, step.id, "unreachable").status() == 404
    expect report_failure(cyd, step.id, "unreachable").status() == 204
    expect report_failure(cyd, step.id, "unreachable").status() == 404
    expect planned(cyd, note) == "0:server"
  })
}

test "a failure may be reported for an hour, and an expiry alone teaches nothing" with scenarios {
  (delay, status, expected) = each((1h - 1s, 204, "0:server"), (1h + 1s, 404, "0:ann"))
  with_server(() => {
    Hill { ann, cyd, note, .. } = hill_village()
    _ = (share(ann), report(ann, note, [0]))
    step = ask(cyd, note).assignments[0]
    move_past(step, delay)
    expect report_failure(cyd, step.id, "bad_piece").status() == status
    expect planned(cyd, note) == expected
  })
}

test "late reports that come at once count once, free no room and end no newer assignment"
    with scenarios {
  with_server(() => {
    Hill { ann, film, .. } = hill_village()
    step = ask(ann, film).assignments[0]
    move_past(step, 1m)
    newer = ask(ann, film)
    statuses = simulate(
      only: [],
      () => tasks.map_index(2, _ => report_failure(ann, step.id, "unreachable").status()),
    )
    expect statuses.sorted() == [204, 404]
    links = ann.get("/links")
    expect links.int_at("links.0.outstanding_bytes") == 2048
      and links.int_at("links.0.failures") == 1
    expect ask(ann, film) == newer
  })
}

// `is_still_heard` is whether an assignment that had already expired can be reported afterward.
table Upset           | is_still_heard: Bool {
  file_is_removed     | false
  neighbor_is_removed | false
  neighbor_leaves     | false
  neighbor_stops      | true
  household_moves     | true
  link_is_removed     | true
}

test "a late report is refused if its assignment was withdrawn, or its file or neighbor is gone"
    with scenarios {
  (way, has_expired) = (each(Upset.all), each(false, true))
  with_server(() => {
    Village { olga, ann, bo, file } = small_village()
    _ = (share(ann), report(ann, file, [0, 1, 2]))
    step = ask(bo, file).assignments[0]
    if has_expired { move_past(step, 1s) }
    _ = match way {
      :file_is_removed => olga.delete("/files/{file}")
      :neighbor_is_removed => olga.delete("/members/ann")
      :neighbor_leaves => leave(ann)
      :neighbor_stops => ann.delete("/me/sharing")
      :household_moves => place(olga, "bo", "hill")
      :link_is_removed => olga.delete("/links/hill/farm")
    }

    move_past(step, 1m)
    status = report_failure(bo, step.id, "unreachable").status()
    expect status == if has_expired and way.is_still_heard { 204 } else { 404 }

    // A link that was removed comes back with no figures.
    if way is :link_is_removed {
      expect put_link(olga, "hill/farm", 1, 1).int_at("failures") == 0
    }
  })
}
