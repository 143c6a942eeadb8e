import codec
import sha256
import tasks
import server/scenarios { kill, move_clock, start }
import ../village {
  Village, ask, contents, leave, place, planned, post_file, put_link, replace_holdings, report,
  share, sign_up, small_village, with_server,
}

test "a plan stays within the allowance, is the same when asked again, and outlasts a crash"
    with scenarios {
  with_server(() => {
    Village { ann, bo, file, .. } = small_village()
    first = ask(ann, file)
    expect first.missing == 3 and planned(ann, file) == "0:server 1:server"
    kill()
    start([])
    expect ask(ann, file) == first and planned(bo, file) == ""
    _ = report(ann, file, [0])
    expect planned(bo, file) == "0:server"
    _ = report(bo, file, [0])
    expect planned(ann, file) == "1:server 2:server"
    _ = report(ann, file, [1, 2])
    expect ask(ann, file) == Plan { status: :complete, missing: 0, assignments: [] }
  })
}

test "a plan is short" with scenarios {
  with_server(() => {
    Village { olga, ann, .. } = small_village()
    _ = place(olga, "ann", "server")
    expect ask(ann, post_file(olga, "long", 20_000).text_at("id")).assignments.size == 8
  })
}

test "the rare piece comes first, and a neighbor is only named once it agrees" with scenarios {
  with_server(() => {
    Village { ann, bo, file, .. } = small_village()
    _ = report(ann, file, [0, 1])
    expect planned(bo, file) == "0:server 1:server"
    move_clock(1h)
    _ = share(ann)
    expect planned(bo, file) == "2:server 0:ann 1:ann"
  })
}

type Withdrawal = stops_sharing | drops_the_piece | moves | is_taken_off | leaves

test "a neighbor isn't named once it stops sharing, drops the piece, moves or leaves"
    with scenarios {
  way = each(Withdrawal.all)
  with_server(() => {
    Village { olga, ann, bo, file } = small_village()
    _ = (share(ann), report(ann, file, [0]), report(bo, file, [1, 2]))
    again = bo.with_header("idempotency-key", "k")
    expect planned(again, file) == "0:ann"
    reply = match way {
      :stops_sharing => ann.delete("/me/sharing")
      :drops_the_piece => replace_holdings(ann, file, [1])
      :moves => place(olga, "ann", "island")
      :is_taken_off => olga.delete("/members/ann/node")
      :leaves => leave(ann)
    }

    expect reply.status() == 204 and planned(again, file) == "0:server"
  })
}

test "an assignment holds its room until it expires, which takes longer on a slow link"
    with scenarios {
  with_server(() => {
    Village { olga, ann, bo, file } = small_village()
    _ = put_link(olga, "server/hill", 1, 2048)  // A piece takes just over 8 seconds.
    expect planned(ann, file) == "0:server 1:server"
    move_clock(5m + 10s)
    expect planned(bo, file) == ""
    move_clock(10s)
    expect planned(bo, file) == "0:server"
    move_clock(1h)
    expect planned(ann, file) == "0:server 1:server"
  })
}

test "lowering an allowance or removing a file withdraws assignments" with scenarios {
  with_server(() => {
    Village { olga, ann, file, .. } = small_village()
    other = post_file(olga, "songs", 10).text_at("id")
    expect planned(ann, file) == "0:server 1:server"
    expect put_link(olga, "server/hill", 64, 1024).status() == 200
    expect planned(ann, file) == "0:server" and planned(ann, other) == ""
    expect olga.delete("/files/{file}").status() == 204
    expect planned(ann, other) == "0:server"
  })
}

test "households that ask at once share the allowance, and get different pieces" with scenarios {
  (allowance, assigned) = each((2048, 2), (9999, 3))
  with_server(() => {
    Village { olga, ann, bo, file } = small_village()
    _ = (share(ann), share(bo), put_link(olga, "server/hill", 64, allowance))
    plans = simulate(only: [], () => tasks.map([ann, bo], household => ask(household, file)))
    pieces = plans.flat_map(each_plan => each_plan.assignments.map(row => row.piece))
    expect pieces == List.filled_by(assigned, piece => piece)
  })
}

test "a plan needs a placed household, a way to the server and a file" with scenarios {
  with_server(() => {
    Village { olga, ann, file, .. } = small_village()
    cy = sign_up("cy")
    expect cy.post("/files/{file}/plan", "").text_at("error") == "not_placed"
    _ = place(olga, "cy", "island")
    expect cy.post("/files/{file}/plan", "").text_at("error") == "no_route"
    expect ann.post("/files/other/plan", "").status() == 404
  })
}

test "the pieces that the server sends match their hashes, and make up the file" with scenarios {
  with_server(() => {
    Village { olga, ann, .. } = small_village()
    _ = put_link(olga, "server/hill", 64, 9999)
    file = post_file(olga, "two-batches", 66_000).text_at("id")
    var joined = List<u8>()
    while ask(ann, file).assignments.first() is some(row) {
      bytes = ann.get(row.path).bytes()
      expect bytes.size == row.bytes and codec.hex(sha256.sha256(bytes)) == row.sha256
      joined.extend(bytes)
      _ = report(ann, file, [row.piece])
    }

    expect joined == contents(66_000)
  })
}

test "the server only sends a piece while it's assigned to" with scenarios {
  with_server(() => {
    Village { ann, bo, file, .. } = small_village()
    _ = (share(ann), report(ann, file, [0]), report(bo, file, [2]))
    expect planned(bo, file) == "1:server 0:ann"
    statuses = List.filled_by(4, piece => bo.get("/files/{file}/pieces/{piece}").status())
    expect statuses == [409, 200, 409, 404]
    expect ann.get("/files/{file}/pieces/1").status() == 409
    move_clock(1h)
    expect bo.get("/files/{file}/pieces/1").status() == 409
  })
}

test "a session that has logged out gets no plan and no piece" with scenarios {
  with_server(() => {
    Village { ann, file, .. } = small_village()
    first = ask(ann, file).assignments[0]
    expect ann.get(first.path).status() == 200
    expect ann.post("/logout", "").status() == 204
    expect ann.get(first.path).status() == 401
    expect ann.post("/files/{file}/plan", "").status() == 401
    expect village.report_failure(ann, first.id, "bad_piece").status() == 401
  })
}

test "an empty plan says whether waiting will help" with scenarios {
  with_server(() => {
    Village { olga, ann, bo, file } = small_village()
    expect ask(ann, file).status == :fetch and ask(bo, file).status == :wait
    _ = put_link(olga, "server/hill", 64, 0)
    expect ask(bo, file) == Plan { status: :blocked, missing: 3, assignments: [] }
    _ = (share(ann), report(ann, file, [1]))
    expect planned(bo, file) == "1:ann"
  })
}

test "a household isn't told that it's blocked while it only has to wait for a neighbor"
    with scenarios {
  (allowance, expected) = each((1024, Status.wait), (1023, Status.blocked))
  with_server(() => {
    Village { olga, ann, bo, file } = small_village()
    _ = (share(ann), report(ann, file, [0]), report(bo, file, [1, 2]))
    _ = village.report_failure(bo, ask(bo, file).assignments[0].id, "unreachable")
    _ = (put_link(olga, "server/hill", 64, 0), put_link(olga, "hill/farm", 10_000, allowance))
    expect ask(bo, file).status == expected
    move_clock(6m)
    expect ask(bo, file).status == if expected is :wait { Status.fetch } else { Status.blocked }
  })
}
