import server/scenarios { kill, move_clock, start }
import ./village { Hill, ask, hill_village, planned, report, share, with_server }

test "households take turns on a full link" with scenarios {
  restarts = each(false, true)
  with_server(() => {
    Hill { ann, cyd, dee, film, note, .. } = hill_village()
    expect planned(ann, film) == "0:server 1:server"
    expect ask(cyd, note).status == :wait and ask(dee, note).status == :wait
    if restarts {
      kill()
      start([])
    }

    _ = report(ann, film, [0])
    expect planned(ann, film) == "1:server"
    expect ask(dee, note).status == :wait and planned(cyd, note) == "0:server"
    _ = report(cyd, note, [0])
    expect planned(ann, film) == "1:server" and planned(dee, note) == "0:server"
    _ = report(dee, note, [0])
    expect planned(ann, film) == "1:server 2:server"
  })
}

test "kept room isn't outstanding, and is only kept for a minute without asking" with scenarios {
  with_server(() => {
    Hill { ann, cyd, film, note, .. } = hill_village()
    expect planned(ann, film) == "0:server 1:server" and ask(cyd, note).status == :wait
    _ = report(ann, film, [0, 1])
    expect planned(ann, film) == "2:server"
    expect ann.get("/links").int_at("links.0.outstanding_bytes") == 1024
    move_clock(59s)
    expect planned(ann, film) == "2:server"
    move_clock(2s)
    expect planned(ann, film) == "2:server 3:server"
  })
}

test "no room is kept for a household that waits for a neighbor" with scenarios {
  with_server(() => {
    Hill { ann, cyd, dee, film, note, .. } = hill_village()
    _ = share(ann)
    expect planned(ann, note) == "0:server" and ask(cyd, note).status == :wait
    expect planned(dee, film) == "0:server"
  })
}
