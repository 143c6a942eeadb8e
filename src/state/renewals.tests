import json
import tasks
import server/scenarios { Reply, TestClient, anonymous, kill, move_clock, start, stored_rows }
import ../routes/plans { Renewal, Step }
import ../village {
  ask, contents, log_in, make_keeper, place, planned, post_file, put_link, renew, report,
  report_failure, share, sign_up, states, with_server,
}

// Ann and Cyd live on the hill, behind a link that carries a piece in a second, and allows twenty.
// The book has twenty pieces and the note has one. Times are in seconds since `began`.
data Rain {
  olga: TestClient,
  ann: TestClient,
  cyd: TestClient,
  book: Text,
  note: Text,
  began: Moment,
}

fn with_rain(scene: fn(Rain)) {
  with_server(() => {
    (olga, ann, cyd) = (log_in("olga"), sign_up("ann"), sign_up("cyd"))
    _ = put_link(olga, "server/hill", 16, 40_000)
    _ = (place(olga, "ann", "hill"), place(olga, "cyd", "hill"))
    book = post_file(olga, "book", 20 * 2000, piece_bytes: 2000).text_at("id")
    note = post_file(olga, "note", 2000, piece_bytes: 2000).text_at("id")
    scene(Rain { olga, ann, cyd, book, note, began: read_clock() })
  })
}

// The server's times and `move_clock` go by whole ms.
fn read_clock() -> Moment { Moment.from_ms(Clock.now().ms()) }

fn Rain.move_to(self, seconds: Int) { move_clock(@began + 1s * seconds - read_clock()) }

// This drops the few ms that requests take.
fn Rain.seconds_at(self, time: Moment) -> Int { (time - @began).seconds() }

fn Rain.expiries(self, household: TestClient, file: Str) -> List<Int> {
  ask(household, file).assignments.map(step => @seconds_at(step.expires_at))
}

// Returns the time that the household is told to go by.
fn Rain.renewed(self, household: TestClient, step: Step) -> Int {
  reply = renew(household, step.id)
  expect reply.status() == 200
  renewal = json.try_decode<Renewal>(reply.body) else panic("there's no time: {reply.body}")
  @seconds_at(renewal.expires_at)
}

fn Rain.figure(self, name: Str) -> Int { @olga.get("/links").int_at("links.0.{name}") }

test "a renewed assignment keeps its id and its room, and its piece counts as traffic"
    with scenarios {
  with_rain(rain => {
    Rain { ann, note, .. } = rain
    step = ask(ann, note).assignments[0]
    expect rain.seconds_at(step.expires_at) == 302
    rain.move_to(200)
    expect rain.renewed(ann, step) == 502
    rain.move_to(400)
    expect rain.expiries(ann, note) == [502]
    expect Step { ..ask(ann, note).assignments[0], expires_at: step.expires_at } == step
    expect rain.figure("outstanding_bytes") == 2000 and rain.figure("carried_bytes") == 0
    expect ann.get(step.path).bytes() == contents(2000)
    expect report(ann, note, [0]).status() == 204
    expect rain.figure("outstanding_bytes") == 0 and rain.figure("carried_bytes") == 2000
    expect renew(ann, step.id).status() == 404
  })
}

test "a renewal allows for all that's on the link, is for one piece, and outlasts a restart"
    with scenarios {
  with_rain(rain => {
    Rain { ann, book, .. } = rain
    steps = ask(ann, book).assignments
    expect steps.map(step => step.piece) == [0, 1, 2, 3, 4, 5, 6, 7]
    expect rain.expiries(ann, book) == [302, 304, 306, 308, 310, 312, 314, 316]
    rain.move_to(100)
    expect rain.renewed(ann, steps[0]) == 416
    kill()
    start([])
    rain.move_to(320)
    expect renew(ann, steps[1].id).status() == 404 and rain.figure("outstanding_bytes") == 2000

    // Those that have expired no longer count as assigned.
    expect rain.renewed(ann, steps[0]) == 622
  })
}

test "a renewal goes by the link's present speed, but never shortens the time" with scenarios {
  with_rain(rain => {
    Rain { olga, ann, note, .. } = rain
    step = ask(ann, note).assignments[0]
    rain.move_to(100)
    _ = put_link(olga, "server/hill", 1, 40_000)
    expect rain.renewed(ann, step) == 432
    rain.move_to(110)
    _ = put_link(olga, "server/hill", 16, 40_000)
    expect rain.renewed(ann, step) == 432
    rain.move_to(300)
    expect rain.renewed(ann, step) == 602
  })
}

test "only its household renews an assignment, and not after it has failed" with scenarios {
  with_rain(rain => {
    Rain { olga, ann, cyd, note, .. } = rain
    step = ask(ann, note).assignments[0]
    rain.move_to(100)
    expect [cyd, olga, anonymous()].map(caller => renew(caller, step.id).status())
      == [404, 404, 401]
    expect renew(ann, "made-up").status() == 404
    expect rain.expiries(ann, note) == [302]
    expect report_failure(ann, step.id, "unreachable").status() == 204
    expect renew(ann, step.id).status() == 404
  })
}

test "a renewed assignment is still withdrawn when its neighbor stops sharing" with scenarios {
  with_rain(rain => {
    Rain { ann, cyd, note, .. } = rain
    _ = (share(cyd), report(cyd, note, [0]))
    step = ask(ann, note).assignments[0]
    expect planned(ann, note) == "0:cyd" and rain.expiries(ann, note) == [300]
    rain.move_to(250)
    expect rain.renewed(ann, step) == 550
    _ = cyd.delete("/me/sharing")
    expect renew(ann, step.id).status() == 404 and planned(ann, note) == "0:server"
  })
}

test "the hour for reporting a failure runs from the renewed time" with scenarios {
  (seconds, status, failures) = each((4000, 204, 1), (4103, 404, 0))
  with_rain(rain => {
    Rain { ann, note, .. } = rain
    step = ask(ann, note).assignments[0]
    rain.move_to(200)
    expect rain.renewed(ann, step) == 502
    rain.move_to(503)
    expect rain.figure("outstanding_bytes") == 0 and renew(ann, step.id).status() == 404
    rain.move_to(seconds)
    expect report_failure(ann, step.id, "unreachable").status() == status
    expect rain.figure("failures") == failures
  })
}

test "a renewed assignment keeps its age when an allowance is lowered" with scenarios {
  with_rain(rain => {
    Rain { olga, ann, book, .. } = rain
    step = ask(ann, book).assignments[0]
    rain.move_to(100)
    _ = (renew(ann, step.id), put_link(olga, "server/hill", 16, 4000))
    expect planned(ann, book) == "0:server 1:server" and rain.expiries(ann, book) == [416, 304]
  })
}

test "a renewal that repeats an idempotency key isn't given an old answer" with scenarios {
  with_rain(rain => {
    (again, step) =
      (rain.ann.with_header("idempotency-key", "k"), ask(rain.ann, rain.note).assignments[0])
    for seconds in [100, 200] {
      rain.move_to(seconds)
      expect rain.renewed(again, step) == seconds + 302
    }

    rain.move_to(503)
    expect renew(again, step.id).status() == 404
  })
}

type Ending = arrives | is_reported_failed | is_withdrawn

test "a renewal that comes at once with the end of its assignment doesn't bring it back"
    with scenarios {
  way = each(Ending.all)
  with_rain(rain => {
    Rain { olga, ann, note, .. } = rain
    step = ask(ann, note).assignments[0]
    rain.move_to(200)
    statuses = simulate(only: [], () => tasks.map_index(3, i => match (i, way) {
      (1, :arrives) => report(ann, note, [0]).status()
      (1, :is_reported_failed) => report_failure(ann, step.id, "unreachable").status()
      (1, :is_withdrawn) => put_link(olga, "server/hill", 16, 0).status()
      else => renew(ann, step.id).status()
    }))

    expect statuses is [200 | 404, _, 200 | 404]
      and statuses[1] == if way is :is_withdrawn { 200 } else { 204 }
    expect rain.figure("outstanding_bytes") == 0 and renew(ann, step.id).status() == 404
    expect rain.figure("carried_bytes") == if way is :arrives { 2000 } else { 0 }
  })
}

// ## Renewing for a long time

// Renews every 250 seconds after `from`, up to `until`, and has to be given the full time.
fn Rain.keep_renewing(self, household: TestClient, step: Step, from: Int, until: Int) {
  for seconds in from + 250..=until by 250 {
    @move_to(seconds)
    expect @renewed(household, step) >= seconds + 302
  }
}

test "an assignment that's an hour late gets no more time while another household lacks its room"
    with scenarios {
  with_rain(rain => {
    Rain { olga, ann, cyd, book, note, .. } = rain
    _ = put_link(olga, "server/hill", 16, 2000)
    step = ask(ann, note).assignments[0]
    rain.keep_renewing(ann, step, 0, 3750)
    rain.move_to(3901)
    expect ask(cyd, book).status == :wait and rain.renewed(ann, step) == 4203
    kill()
    start([])
    rain.move_to(3930)
    expect rain.renewed(ann, step) == 4203 and rain.expiries(ann, note) == [4203]
    rain.move_to(4200)
    expect ask(cyd, book).status == :wait and rain.renewed(ann, step) == 4203
    rain.move_to(4204)
    expect ask(ann, note).status == :wait and planned(cyd, book) == "0:server"
  })
}

// Who is in line.
type Waiting = nobody | only_ann | cyd_gone_silent | cyd_on_another_route | cyd_further_on

test "an assignment that holds nobody up is renewed for as long as its household asks"
    with scenarios {
  way = each(Waiting.all)
  with_rain(rain => {
    Rain { olga, ann, cyd, book, note, .. } = rain
    _ = put_link(olga, "server/hill", 16, if way is :cyd_further_on { 6000 } else { 2000 })
    step = ask(ann, note).assignments[0]
    rain.keep_renewing(ann, step, 0, 7500)
    match way {
      :nobody => {}
      :only_ann => expect ask(ann, book).status == :wait
      :cyd_gone_silent => expect ask(cyd, book).status == :wait
      :cyd_on_another_route | :cyd_further_on => {
        // Cyd lacks room on another link, and this one is no part of her route or has room for her.
        _ = (put_link(olga, "server/farm", 16, 2000), put_link(olga, "hill/mill", 16, 2000))
        _ = place(olga, "cyd", if way is :cyd_on_another_route { "farm" } else { "mill" })
        expect planned(cyd, note) == "0:server" and ask(cyd, book).status == :wait
      }
    }

    seconds = if way is :cyd_gone_silent { 7561 } else { 7510 }
    rain.move_to(seconds)
    expect rain.renewed(ann, step) == seconds + if way is :cyd_further_on { 304 } else { 302 }
  })
}

// Ann is at the farm, and her assignments from Bo fill the link to the hill. She also wants as many
// leaflets from the server, so her places in line keep all the room on the link that Cyd needs.
data Farm { ann: TestClient, cyd: TestClient, steps: List<Step>, leaflets: List<Text>, note: Text }

fn with_farm(pieces: Int, scene: fn(Farm)) {
  with_server(() => {
    (olga, ann, bo, cyd) = (log_in("olga"), sign_up("ann"), sign_up("bo"), sign_up("cyd"))
    _ = put_link(olga, "server/hill", 256, pieces * 1024)
    _ = put_link(olga, "hill/farm", 1000, pieces * 1024)
    _ = (place(olga, "ann", "farm"), place(olga, "bo", "hill"), place(olga, "cyd", "hill"))
    _ = share(bo)
    steps = ["atlas", "book"].flat_map(name => {
      file = post_file(olga, name, 8 * 1024).text_at("id")
      _ = report(bo, file, List.filled_by(8, piece => piece))
      ask(ann, file).assignments
    })

    expect steps.size == pieces
    leaflets = List.filled_by(pieces, n => post_file(olga, "leaflet-{n}", 1024).text_at("id"))
    scene(Farm { ann, cyd, steps, leaflets, note: post_file(olga, "note", 1024).text_at("id") })
  })
}

test "a household gets its turn, though renewals only hold it up by the room kept for their owner"
    with scenarios {
  (pieces, renews_leaflets) = (each(9, 1), each(false, true))
  with_farm(pieces, farm => {
    Farm { ann, cyd, .. } = farm
    began = Clock.now()
    for round in 1..1000 {
      newer = farm.leaflets.flat_map(leaflet => ask(ann, leaflet).assignments)
      if ask(cyd, farm.note).status == :fetch { break }
      move_clock(45s)
      expect Clock.now() - began < 90m
      if round % 5 > 0 { continue }
      for step in farm.steps { _ = renew(ann, step.id) }
      for step in newer {
        if renews_leaflets { _ = renew(ann, step.id) }
      }
    }

    expect Clock.now() - began > 1h and planned(cyd, farm.note) == "0:server"
  })
}

test "a renewal doesn't give way to a household that's ahead of its owner's places" with scenarios {
  with_rain(rain => {
    Rain { olga, ann, cyd, book, note, .. } = rain
    _ = (put_link(olga, "server/hill", 16, 6000), put_link(olga, "hill/mill", 16, 2000))
    step = ask(ann, note).assignments[0]
    rain.keep_renewing(ann, step, 0, 7500)

    // Cyd only lacks room on her own link. Ann, who's behind her, lacks it on theirs.
    _ = place(olga, "cyd", "mill")
    expect planned(cyd, note) == "0:server" and ask(cyd, book).status == :wait
    expect ask(ann, book).status == :wait and rain.renewed(ann, step) == 7804
  })
}

test "a household's own places in line never stop its renewals" with scenarios {
  set_time_limit(120s)
  with_farm(each(9, 1), farm => {
    for round in 1..=6 * 3600 / 45 {
      for leaflet in farm.leaflets { expect ask(farm.ann, leaflet).status == :wait }
      move_clock(45s)
      if round % 5 > 0 { continue }
      for step in farm.steps {
        asked_at = read_clock()
        told = json.try_decode<Renewal>(renew(farm.ann, step.id).body) else panic("it's renewed")
        expect told.expires_at >= asked_at + 5m
      }
    }
  })
}

test "others wait for a household that renews, until it's an hour late with no new piece"
    with scenarios {
  is_keeper = each(false, true)
  with_rain(rain => {
    Rain { olga, ann, cyd, note, .. } = rain
    _ = share(ann)
    if is_keeper { make_keeper(olga, ann, note) }
    step = ask(ann, note).assignments[0]
    rain.keep_renewing(ann, step, 0, 3750)
    rain.keep_renewing(ann, step, 3651, 3901)
    expect ask(cyd, note).status == :wait and states(ann) == if is_keeper { [:working] } else { [] }
    kill()
    start([])
    rain.move_to(3930)
    expect rain.renewed(ann, step) == 4232
    expect planned(cyd, note) == "0:server" and states(ann) == if is_keeper { [:idle] } else { [] }
  })
}

test "a keeper that renews stays at work for hours, if it gets new pieces of that file"
    with scenarios {
  is_same_file = each(false, true)
  with_rain(rain => {
    Rain { olga, ann, book, .. } = rain
    other = post_file(olga, "other", 20 * 2000, piece_bytes: 2000).text_at("id")
    _ = share(ann)
    make_keeper(olga, ann, book)
    step = ask(ann, book).assignments[0]
    _ = report(ann, book, [1, 2, 3, 4, 5, 6, 7])
    for round in 0..4 {
      _ = report(ann, if is_same_file { book } else { other }, [10 + round])
      rain.keep_renewing(ann, step, 3000 * round, 3000 * (round + 1))
    }

    expect states(ann) == if is_same_file { [:working] } else { [:idle] }
  })
}

test "a renewal isn't a new piece, so nobody waits for a keeper again because of one"
    with scenarios {
  with_rain(rain => {
    Rain { olga, ann, book, .. } = rain
    _ = share(ann)
    make_keeper(olga, ann, book)
    steps = ask(ann, book).assignments
    _ = report_failure(ann, steps[1].id, "unreachable")
    expect renew(ann, steps[0].id).status() == 200 and states(ann) == [:idle]
  })
}

test "the time in which a household is switched off isn't overtime" with scenarios {
  with_rain(rain => {
    Rain { olga, ann, cyd, book, note, .. } = rain
    _ = put_link(olga, "server/hill", 16, 2000)
    rain.keep_renewing(ann, ask(ann, note).assignments[0], 0, 3000)
    rain.move_to(90_000)
    step = ask(ann, note).assignments[0]
    rain.move_to(90_200)
    expect ask(cyd, book).status == :wait and rain.renewed(ann, step) == 90_502
  })
}

test "a household's overtime goes with its file or its member" with scenarios {
  with_rain(rain => {
    Rain { olga, ann, note, .. } = rain
    _ = renew(ann, ask(ann, note).assignments[0].id)
    expect stored_rows("overtime").size == 1
    _ = olga.delete(each("/files/{note}", "/members/ann"))
    expect stored_rows("overtime").is_empty()
  })
}
