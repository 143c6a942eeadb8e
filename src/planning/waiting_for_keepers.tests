// How households wait for a keeper.
import tasks
import server/scenarios { move_clock, stored_rows }
import ../village {
  School, all_from, ask, keeping, kept, make_keeper, place, planned, put_link, replace_holdings,
  report, report_failure, school_village, share, sign_up, states, with_server,
}

fn pieces(first: Int, last: Int) -> List<Int> { List.filled_by(last - first + 1, n => first + n) }

fn with_book_kept(scene: fn(School)) {
  with_server(() => {
    school = school_village()
    make_keeper(school.lib, school.kay, school.book)
    scene(school)
  })
}

test "a household waits for a keeper at work, and gets each piece once it's reported"
    with scenarios {
  with_book_kept(school => {
    School { lib, kay, ann, book, note, .. } = school
    expect planned(kay, book) == all_from("server", pieces(0, 7))
    expect ask(ann, book).status == :wait and stored_rows("line").is_empty()
    expect ann.get("/links").int_at("links.0.outstanding_bytes") == 8192
    _ = report(kay, book, [0, 1])
    expect planned(ann, book) == "0:kay 1:kay"
    shown = lib.get("/keepers")
    expect shown.int_at("keepers.size") == 1 and shown.text_at("keepers.0.name") == "kay"
    expect shown.text_at("keepers.0.node") == "hill"
    expect shown.text_at("keepers.0.files.0.state") == "working"
    expect shown.int_at("keepers.0.files.0.missing") == 18
    expect planned(ann, note) == "0:server"
  })
}

test "nobody waits for a keeper until it asks" with scenarios {
  with_book_kept(school => {
    School { kay, ann, book, .. } = school
    expect planned(ann, book) == all_from("server", pieces(0, 7))
    expect planned(kay, book) == all_from("server", pieces(0, 7))
    _ = report(ann, book, [0])
    expect planned(ann, book) == all_from("server", pieces(1, 7))
  })
}

test "a keeper that's switched off is only waited for for a minute" with scenarios {
  with_book_kept(school => {
    School { lib, kay, ann, book, .. } = school
    _ = (ask(kay, book), report(kay, book, pieces(0, 7)))
    expect planned(ann, book) == all_from("kay", pieces(0, 7))
    _ = report(ann, book, pieces(0, 7))
    expect ask(ann, book).status == :wait
    move_clock(61s)
    shown = lib.get("/keepers")
    expect shown.text_at("keepers.0.files.0.state") == "idle"
    expect shown.int_at("keepers.0.files.0.missing") == 12
    expect planned(ann, book) == all_from("server", pieces(8, 15))
  })
}

test "after a failure, nobody waits for a keeper until it reports a new piece" with scenarios {
  with_book_kept(school => {
    School { kay, ann, cyd, book, .. } = school
    steps = ask(kay, book).assignments
    _ = (report(kay, book, [0]), report_failure(kay, steps[1].id, "bad_piece"))
    expect planned(ann, book) == all_from("server", [1] + pieces(8, 14))
    _ = (replace_holdings(kay, book, []), report(kay, book, [0]))
    expect states(kay) == [:idle]
    _ = report(kay, book, [2])
    expect states(kay) == [:working] and planned(cyd, book) == "0:kay 2:kay"
  })
}

test "a file's keepers share the work, and are waited for until their appointments end"
    with scenarios {
  with_book_kept(school => {
    School { lib, kay, ann, cyd, book, .. } = school
    _ = share(cyd)
    make_keeper(lib, cyd, book)
    expect planned(kay, book) == all_from("server", pieces(0, 7))
    expect planned(cyd, book) == all_from("server", pieces(8, 15))
    _ = (report(kay, book, pieces(0, 7)), kay.delete("/me/sharing"))
    expect keeping(kay).space_bytes == 0 and kept(kay) == ""
    expect kay.get("/files/{book}/holdings").int_at("pieces.size") == 8
    expect ask(ann, book).status == :wait
    for status in [204, 404] {
      expect lib.delete("/files/{book}/keepers/cyd").status() == status
    }

    expect planned(cyd, book) == all_from("server", pieces(8, 15))
    expect planned(ann, book) == all_from("server", pieces(0, 7))
  })
}

test "a household waits for a keeper just if that's nearer than the server" with scenarios {
  with_book_kept(school => {
    School { olga, kay, book, .. } = school
    (dee, eve) = (sign_up("dee"), sign_up("eve"))
    _ = put_link(olga, "hill/farm", 128, 16_384)
    _ = (place(olga, "dee", "farm"), place(olga, "eve", "server"))
    expect planned(kay, book) == all_from("server", pieces(0, 7))
    expect ask(dee, book).status == :wait
    expect planned(eve, book) == all_from("server", pieces(8, 15))
  })
}

test "with a keeper, the slow link carries a file once for thirty who don't share" with scenarios {
  set_time_limit(120s)
  with_server(() => {
    School { olga, lib, kay, film, .. } = school_village()
    houses = List.filled_by(30, n => sign_up("house-{n}"))
    for house in houses { _ = place(olga, house.name, "hill") }
    make_keeper(lib, kay, film)
    var waiting = [kay] + houses
    while not waiting.is_empty() {
      waiting = waiting.filter_map(house => {
        plan = ask(house, film)
        if plan.status is :complete { return none }
        expect report(house, film, plan.assignments.map(step => step.piece)).status() == 204
        house
      })
    }

    links = lib.get("/links")
    expect links.int_at("links.0.carried_bytes") == 102_400
    expect links.int_at("links.0.spared_bytes") == 3_072_000
    expect lib.get("/keepers").text_at("keepers.0.files.0.state") == "stocked"
  })
}

type Hitch = nothing | off_the_mesh | no_link | small_allowance | unreachable | bad_piece | dropped

test "nobody waits for a keeper that they avoid or can't reach, or for a piece that it can't give"
    with scenarios {
  way = each(Hitch.all)
  with_book_kept(school => {
    School { olga, kay, ann, book, .. } = school
    _ = (put_link(olga, "hill/school", 10_000, 1024), place(olga, "kay", "school"))
    _ = report(ann, book, pieces(2, 19))
    if way is :unreachable | :bad_piece | :dropped {
      _ = report(kay, book, [0])
      step = ask(ann, book).assignments[0]
      if way is :unreachable { _ = report_failure(ann, step.id, "unreachable") }
      if way is :bad_piece { _ = report_failure(ann, step.id, "bad_piece") }
      _ = replace_holdings(kay, book, [])
    }

    _ = report(kay, book, [2])
    if way is :off_the_mesh { _ = olga.delete("/members/kay/node") }
    if way is :no_link { _ = olga.delete("/links/hill/school") }
    if way is :small_allowance { _ = put_link(olga, "hill/school", 10_000, 1023) }
    expect states(kay) == [:working]
    expect planned(ann, book) == all_from("server", match way {
      :nothing => []
      :off_the_mesh | :no_link | :small_allowance | :unreachable => [0, 1]
      :bad_piece | :dropped => [0]
    })
  })
}

test "a place in line ends when its household starts to wait for a keeper" with scenarios {
  with_book_kept(school => {
    School { olga, kay, ann, cyd, film, book, .. } = school
    _ = (put_link(olga, "server/hill", 256, 1024), ask(cyd, film))
    expect ask(ann, book).status == :wait and ask(kay, book).status == :wait
    _ = report(cyd, film, [0])
    expect planned(kay, book) == "0:server" and stored_rows("line").is_empty()
  })
}

test "when a keeper's report and others' plans come at once, only reported pieces are assigned"
    with scenarios {
  with_book_kept(school => {
    School { kay, ann, cyd, book, .. } = school
    _ = ask(kay, book)
    replies = simulate(only: [], () => tasks.map_index(3, i => match i {
      0 => "{report(kay, book, [1]).status()}"
      1 => planned(ann, book)
      else => planned(cyd, book)
    }))

    expect replies is ["204", "" | "1:kay", "" | "1:kay"]
  })
}
