import tasks
import server/scenarios { kill, move_clock, start, stored_rows }
import ../routes/keepers
import ../village {
  School, ask, keeping, kept, leave, make_keeper, offer_space, outcome, place, put_keeper, put_link,
  replace_holdings, report, report_failure, school_village, share, states, with_server,
}

test "a member who shares offers up to 2^50 bytes, and the offer outlasts a restart"
    with scenarios {
  with_server(() => {
    School { kay, ann, .. } = school_village()
    expect outcome(offer_space(ann, 200_000)) == "409 not_sharing"
    expect offer_space(ann, 0).status() == 204
    expect [-1, (1 << 50) + 1, 1 << 50].map(bytes => offer_space(kay, bytes).status())
      == [400, 400, 204]
    kill()
    start([])
    expect kay.get("/me/keeping").int_at("space_bytes") == 1 << 50
    expect ann.get("/me/keeping").int_at("space_bytes") == 0
  })
}

type Ending = offers_nothing | stops_sharing | leaves | is_removed

test "an offer of 0, stopping sharing, leaving or removal ends the offer and every appointment"
    with scenarios {
  way = each(Ending.all)
  with_server(() => {
    School { olga, lib, kay, book, note, .. } = school_village()
    for file in [book, note] { make_keeper(lib, kay, file) }
    reply = match way {
      :offers_nothing => offer_space(kay, 0)
      :stops_sharing => kay.delete("/me/sharing")
      :leaves => leave(kay)
      :is_removed => olga.delete("/members/kay")
    }

    expect reply.status() == 204
    if way is :offers_nothing | :stops_sharing { expect share(kay).status() == 204 }
    expect stored_rows("space").is_empty() and stored_rows("appointments").is_empty()
  })
}

test "a librarian appoints a keeper to the files that fit in its offer" with scenarios {
  with_server(() => {
    School { lib, kay, ann, film, book, note, .. } = school_village()
    expect outcome(offer_space(ann, 200_000)) == "409 not_sharing"
    expect outcome(put_keeper(lib, note, "kay")) == "409 no_space"
    expect offer_space(kay, 103_424).status() == 204
    expect put_keeper(kay, note, "kay").status() == 403 and kay.get("/keepers").status() == 403
    for file in [film, note, film] { expect put_keeper(lib, file, "kay").status() == 204 }
    expect outcome(put_keeper(lib, book, "kay")) == "409 no_space"
    kill()
    start([])
    expect keeping(kay).used_bytes == 103_424 and kept(kay) == "film 100, note 1"
    expect states(kay) == [:idle, :idle]
    expect offer_space(kay, 103_423).status() == 204
    expect keeping(kay).used_bytes == 102_400 and kept(kay) == "film 100"
    expect lib.delete("/files/{film}").status() == 204
    expect keeping(kay) == keepers.Keeping { space_bytes: 103_423, used_bytes: 0, files: [] }
  })
}

test "a lower offer ends the newest appointments, even one that would have fitted" with scenarios {
  with_server(() => {
    School { lib, kay, film, book, note, .. } = school_village()
    for file in [note, book, film] { make_keeper(lib, kay, file) }
    _ = (lib.delete("/files/{note}/keepers/kay"), put_keeper(lib, note, "kay"))
    _ = (put_keeper(lib, book, "kay"), report(kay, book, [3]))
    expect kept(kay) == "book 19, film 100, note 1"
    _ = offer_space(kay, 30_000)
    expect kept(kay) == "book 19" and keeping(kay).used_bytes == 20 * 1024
  })
}

test "an appointment needs a file and a member, and only a librarian ends it" with scenarios {
  with_server(() => {
    School { lib, kay, book, note, .. } = school_village()
    make_keeper(lib, kay, book)
    for path in ["/files/other/keepers/kay", "/files/{book}/keepers/nobody"] {
      expect lib.put(path, "").status() == 404 and lib.delete(path).status() == 404
    }

    expect lib.delete("/files/{note}/keepers/kay").status() == 404
    expect [kay, lib, lib].map(it => it.delete("/files/{book}/keepers/kay").status())
      == [403, 204, 404]
  })
}

test "an appointment outlasts a move, a new address and its librarian" with scenarios {
  with_server(() => {
    School { olga, lib, kay, book, .. } = school_village()
    make_keeper(lib, kay, book)
    _ = (village.share_at(kay, "http://school.mesh"), place(olga, "kay", "farm"), leave(lib))
    _ = olga.delete("/members/kay/node")
    expect kept(kay) == "book 20" and offer_space(kay, 300_000).status() == 204
  })
}

test "starting or ending an appointment changes no holdings or assignments" with scenarios {
  with_server(() => {
    School { lib, kay, ann, book, .. } = school_village()
    _ = report(kay, book, [0])
    plans = [kay, ann].map(it => ask(it, book))
    make_keeper(lib, kay, book)
    expect [kay, ann].map(it => ask(it, book)) == plans
    _ = lib.delete("/files/{book}/keepers/kay")
    expect [kay, ann].map(it => ask(it, book)) == plans
  })
}

test "appointments and a lower offer that come at once never overfill the offer" with scenarios {
  with_server(() => {
    School { olga, lib, kay, film, book, .. } = school_village()
    _ = offer_space(kay, 200_000)
    statuses = simulate(only: [], () => tasks.map_index(3, i => match i {
      0 => put_keeper(lib, film, "kay").status()
      1 => put_keeper(olga, book, "kay").status()
      else => offer_space(kay, 110_000).status()
    }))

    expect statuses.sorted() is [204, 204, 204 | 409]
    expect (kept(kay), keeping(kay).used_bytes) is ("film 100", 102_400) | ("book 20", 20_480)
  })
}

// ## Being at work

test "a keeper is at work for a minute after a new piece or a wait, as its keeper" with scenarios {
  (waits, is_keeper) = (each(false, true), each(false, true))
  with_server(() => {
    School { olga, lib, kay, ann, film, book, note, .. } = school_village()
    _ = (put_link(olga, "server/hill", 256, 1024), ask(ann, film))
    make_keeper(lib, kay, note)
    if is_keeper { make_keeper(lib, kay, book) }
    if waits { expect ask(kay, book).status == :wait } else { _ = report(kay, book, [0]) }
    make_keeper(lib, kay, book)
    kill()
    start([])
    move_clock(58s)
    expect states(kay) == [:idle, if is_keeper { :working } else { :idle }]
    _ = report(kay, book, if waits { [] } else { [0] })
    move_clock(2s)
    expect states(kay) == [:idle, :idle]
  })
}

test "a plan that's blocked isn't work, and a file that's all there is stocked" with scenarios {
  with_server(() => {
    School { olga, lib, kay, note, .. } = school_village()
    make_keeper(lib, kay, note)
    _ = put_link(olga, "server/hill", 256, 0)
    expect ask(kay, note).status == :blocked and states(kay) == [:idle]
    _ = report(kay, note, [0])
    expect states(kay) == [:stocked]
  })
}

test "an assignment keeps a keeper at work, even one from before its appointment" with scenarios {
  with_server(() => {
    School { lib, kay, book, .. } = school_village()
    _ = ask(kay, book)
    make_keeper(lib, kay, book)
    move_clock(4m)
    expect states(kay) == [:working]
    move_clock(2m)
    expect states(kay) == [:idle]
  })
}

type Setback = expiry | unreachable | bad_piece | drop | drop_with_new_piece

test "an expiry, a failure or a drop leaves a keeper at work on nothing until a new piece"
    with scenarios {
  way = each(Setback.all)
  with_server(() => {
    School { lib, kay, film, book, note, .. } = school_village()
    for file in [book, film] { make_keeper(lib, kay, file) }
    _ = (report(kay, film, [0]), report(kay, note, [0]))
    _ = replace_holdings(kay, note, [])
    step = ask(kay, note).assignments[0]
    move_clock(4m)
    _ = ask(kay, book)
    expect states(kay) == [:working, :idle]  // She doesn't keep the note that she dropped.
    match way {
      :expiry => move_clock(2m)
      :unreachable => _ = report_failure(kay, step.id, "unreachable")
      :bad_piece => _ = report_failure(kay, step.id, "bad_piece")
      :drop => _ = replace_holdings(kay, film, [])
      :drop_with_new_piece => _ = replace_holdings(kay, film, [1])
    }

    expect states(kay) == [:idle, :idle]
    _ = (ask(kay, book), report(kay, film, [0]), report(kay, note, [0]))
    expect states(kay) == [:idle, :idle]
    _ = report(kay, film, [2])
    expect states(kay) == [:working, :working]
  })
}
