import server/scenarios { kill, move_clock, start }
import ./village {
  Hill, appoint, ask, leave, outcome, report, share, planned, contents, hill_village, log_in, place,
  post_file, sign_up, with_server,
}

test "an operator places a household, and can take it off the mesh" with scenarios {
  with_server(() => {
    (olga, ann) = (log_in("olga"), sign_up("ann"))
    expect ann.get("/me").json_at("node") == "null"
    expect place(ann, "ann", "hill").status() == 403
    expect place(olga, "nobody", "hill").status() == 404
    expect place(olga, "ann", "hill").status() == 204
    expect ann.get("/me").text_at("node") == "hill"
    expect olga.get("/members").text_at("members.1.node") == "hill"
    expect olga.delete("/members/ann/node").status() == 204
    expect ann.get("/me").json_at("node") == "null"
  })
}

test "an operator appoints a librarian" with scenarios {
  with_server(() => {
    (olga, lin) = (log_in("olga"), sign_up("lin"))
    expect lin.get("/me").text_at("role") == "household"
    expect olga.put("/members/lin/role", `{"role":"librarian"}`).status() == 204
    expect lin.get("/me").text_at("role") == "librarian"
    expect lin.put("/members/lin/role", `{"role":"operator"}`).status() == 403
  })
}

test "a member whose name looks like an e-mail address can be let in and appointed" with scenarios {
  with_server(() => {
    (olga, ann) = (log_in("olga"), sign_up("ann@hill.example"))
    expect place(olga, ann.name, "hill").status() == 204
    expect olga.put("/members/{ann.name}/role", `{"role":"librarian"}`).status() == 204
    expect ann.get("/me").text_at("node") == "hill"
      and ann.get("/me").text_at("role") == "librarian"
    expect olga.delete("/members/{ann.name}/node").status() == 204
  })
}

test "a librarian's files outlast their removal" with scenarios {
  with_server(() => {
    Hill { olga, ann, cyd, .. } = hill_village()
    _ = olga.put("/members/ann/role", `{"role":"librarian"}`)
    file = post_file(ann, "songs", 10).text_at("id")
    expect ann.delete("/members/cyd").status() == 403
    expect olga.delete("/members/ann").status() == 204
    move_clock(48h)
    expect cyd.get(ask(cyd, file).assignments[0].path).bytes() == contents(10)
  })
}

test "an operator can be dismissed, unless they're the last" with scenarios {
  with_server(() => {
    Hill { olga, ann, .. } = hill_village()
    expect appoint(olga, "ann", "operator").status() == 204
    expect appoint(ann, "olga", "household").status() == 204
    expect olga.get("/members").status() == 403

    // The settings that made the first operator don't bring her back.
    kill()
    start([])
    expect outcome(appoint(ann, "ann", "household")) == "409 last_operator"
    expect outcome(ann.delete("/members/ann")) == "409 last_operator"
    expect outcome(leave(ann)) == "409 last_operator"
    expect ann.get("/me").text_at("role") == "operator"
  })
}

test "the last operator's refused leaving changes nothing" with scenarios {
  removes_herself = each(false, true)
  with_server(() => {
    Hill { olga, cyd, note, .. } = hill_village()
    _ = (place(olga, "olga", "hill"), share(olga), report(olga, note, [0]))
    plan = ask(cyd, note)
    reply = if removes_herself { olga.delete("/members/olga") } else { leave(olga) }
    expect outcome(reply) == "409 last_operator"
    expect ask(cyd, note) == plan and planned(cyd, note) == "0:olga"
  })
}
