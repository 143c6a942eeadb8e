import tasks
import server/scenarios { kill, move_clock, start, stored_rows }
import ./top_up { Status }
import ../village {
  Hill, ask, hill_village, leave, log_in, place, planned, post_file, put_link, report, share,
  sign_up, with_server,
}

test "households take turns on a full link" with scenarios {
  restarts = each(false, true)
  with_server(() => {
    Hill { ann, cyd, dee, film, note, .. } = hill_village()
    expect planned(ann, film) == "0:server 1:server"
    expect ask(cyd, note).status == :wait and ask(dee, note).status == :wait
    if restarts {
      kill()
      start([])
    }

    _ = report(ann, film, [0])
    expect planned(ann, film) == "1:server"
    expect ask(dee, note).status == :wait and planned(cyd, note) == "0:server"
    _ = report(cyd, note, [0])
    expect planned(ann, film) == "1:server" and planned(dee, note) == "0:server"
    _ = report(dee, note, [0])
    expect planned(ann, film) == "1:server 2:server"
  })
}

test "kept room isn't outstanding, and is only kept for a minute without asking" with scenarios {
  with_server(() => {
    Hill { ann, cyd, film, note, .. } = hill_village()
    expect planned(ann, film) == "0:server 1:server" and ask(cyd, note).status == :wait
    _ = report(ann, film, [0, 1])
    expect planned(ann, film) == "2:server"
    expect ann.get("/links").int_at("links.0.outstanding_bytes") == 1024
    move_clock(59s)
    expect planned(ann, film) == "2:server"
    move_clock(2s)
    expect planned(ann, film) == "2:server 3:server"
  })
}

test "no room is kept for a household that waits for a neighbor" with scenarios {
  with_server(() => {
    Hill { ann, cyd, dee, film, note, .. } = hill_village()
    _ = share(ann)
    expect planned(ann, note) == "0:server" and ask(cyd, note).status == :wait
    expect planned(dee, film) == "0:server"
  })
}

test "asking again keeps a place, and a minute's silence loses it" with scenarios {
  (cyd_keeps_asking, expected) = each((true, ("", "0:server")), (false, ("0:server", "")))
  with_server(() => {
    Hill { ann, cyd, dee, film, note, .. } = hill_village()
    _ = (ask(ann, film), ask(cyd, note))
    for _ in 0..3 {
      _ = ask(dee, note)
      if cyd_keeps_asking { _ = ask(cyd, note) }
      move_clock(40s)
    }

    _ = (ask(cyd, note), report(ann, film, [0]))
    expect (planned(dee, note), planned(cyd, note)) == expected
  })
}

test "households that have all been silent line up afresh" with scenarios {
  with_server(() => {
    Hill { ann, cyd, dee, film, note, .. } = hill_village()
    _ = (ask(ann, film), ask(cyd, note), ask(dee, note))
    move_clock(61s)
    _ = (ask(dee, note), ask(cyd, note), report(ann, film, [0]))
    expect planned(cyd, note) == "" and planned(dee, note) == "0:server"
  })
}

test "a place is for one piece of one file" with scenarios {
  with_server(() => {
    Hill { ann, cyd, dee, film, note, .. } = hill_village()
    _ = (ask(ann, film), ask(cyd, film), ask(dee, film), report(ann, film, [0, 1]))
    expect ask(cyd, note).status == :wait
    expect planned(cyd, film) == "0:server" and planned(dee, film) == "0:server"
  })
}

test "room is kept as it comes free, so a smaller piece can't slip in" with scenarios {
  with_server(() => {
    Hill { olga, ann, cyd, dee, film, note } = hill_village()
    slip = post_file(olga, "slip", 10).text_at("id")
    _ = (put_link(olga, "server/hill", 256, 2500), ask(ann, film), ask(cyd, note))
    expect ask(dee, slip).status == :wait
    _ = report(ann, film, [0])
    expect planned(dee, slip) == "0:server" and planned(cyd, note) == "0:server"
  })
}

test "room that's kept for a slow link's line can keep a neighbor off a fast link" with scenarios {
  (allowance, status, expected) = each((2048, Status.wait, ""), (3072, Status.fetch, "0:kay"))
  with_server(() => {
    (olga, kay) = (log_in("olga"), sign_up("kay"))
    (ann, bo, zed) = (sign_up("ann"), sign_up("bo"), sign_up("zed"))
    _ = (put_link(olga, "server/hill", 256, 1024), put_link(olga, "hill/farm", 20_000, allowance))
    for name in ["ann", "bo", "zed"] { _ = place(olga, name, "farm") }
    film = post_file(olga, "film", 100 * 1024).text_at("id")
    note = post_file(olga, "note", 1024).text_at("id")
    _ = (place(olga, "kay", "hill"), share(kay), report(kay, note, [0]))
    expect planned(ann, film) == "0:server" and ask(bo, film).status == :wait
    expect ask(zed, note).status == status and planned(zed, note) == expected
    expect olga.get("/links").int_at("links.1.outstanding_bytes")
      == if status is :wait { 1024 } else { 2048 }
  })
}

test "when all ask at once, the room goes to the first in line" with scenarios {
  with_server(() => {
    Hill { ann, cyd, dee, film, note, .. } = hill_village()
    _ = (ask(ann, film), ask(cyd, note), ask(dee, note), report(ann, film, [0]))
    asks = [(ann, film), (dee, note), (cyd, note)]
    plans = simulate(only: [], () => tasks.map(asks, ((who, file)) => planned(who, file)))
    expect plans == ["1:server", "", "0:server"]
  })
}

type Removal = file_is_removed | member_is_removed | member_leaves

test "a place goes with its file or its member" with scenarios {
  way = each(Removal.all)
  with_server(() => {
    Hill { olga, ann, cyd, film, note, .. } = hill_village()
    _ = (ask(ann, film), ask(cyd, note), report(ann, film, [0]))
    _ = match way {
      :file_is_removed => olga.delete("/files/{note}")
      :member_is_removed => olga.delete("/members/cyd")
      :member_leaves => leave(cyd)
    }

    expect stored_rows("line").is_empty() and planned(ann, film) == "1:server 2:server"
  })
}

type Reason = awaits_neighbor | holds_the_piece | off_the_mesh | no_link | small_allowance

test "a place ends when it no longer lacks only room, without asking again" with scenarios {
  way = each(Reason.all)
  with_server(() => {
    Hill { olga, ann, cyd, dee, film, note } = hill_village()
    _ = (put_link(olga, "hill/farm", 1000, 1024), place(olga, "cyd", "farm"), share(dee))
    _ = (ask(ann, film), ask(dee, note), ask(cyd, note), report(ann, film, [0, 1]))
    expect planned(dee, note) == "0:server"
    if way is not :awaits_neighbor { _ = dee.delete("/me/sharing") }
    _ = match way {
      :awaits_neighbor => cyd.get("/me")  // She now waits for Dee.
      :holds_the_piece => report(cyd, note, [0])
      :off_the_mesh => olga.delete("/members/cyd/node")
      :no_link => olga.delete("/links/hill/farm")
      :small_allowance => put_link(olga, "hill/farm", 1000, 1023)
    }

    expect planned(ann, film) == "2:server"
  })
}

test "a place keeps its turn when its piece or its route changes" with scenarios {
  with_server(() => {
    Hill { olga, ann, cyd, dee, film, note } = hill_village()
    _ = (put_link(olga, "hill/farm", 1000, 1024), place(olga, "dee", "farm"), share(dee))
    _ = (report(dee, film, [0]), report(dee, note, [0]))
    expect planned(ann, film) == "1:server 2:server 0:dee" and ask(cyd, note).status == :wait

    // Cyd was waiting for room to Dee, and now needs the server.
    _ = (dee.delete("/me/sharing"), report(ann, film, [1]))
    expect planned(ann, film) == "2:server" and planned(cyd, note) == "0:server"
  })
}
