import server/scenarios { kill, move_clock, start }
import ../village {
  Hill, Village, ask, log_in, outcome, place, planned, put_link, report, report_failure, share,
  sign_up, small_village, with_server,
}

test "a link is the same from either end, and outlasts a crash" with scenarios {
  with_server(() => {
    olga = log_in("olga")
    expect put_link(olga, "server/hill", 256, 4096).status() == 201
    kill()
    start([])
    changed = put_link(olga, "hill/server", 512, 0)
    expect changed.status() == 200
    expect changed.text_at("a") == "hill" and changed.int_at("kbps") == 512
  })
}

test "a link needs an operator, two nodes and a speed" with scenarios {
  with_server(() => {
    olga = log_in("olga")
    expect put_link(sign_up("ann"), "server/hill", 256, 4096).status() == 403
    expect put_link(olga, "hill/hill", 256, 4096).status() == 400
    expect put_link(olga, "server/hill", 0, 4096).status() == 400
    expect put_link(olga, "server/hill", 256, -1).status() == 400
  })
}

test "a link's bad node name is refused with the rule, as a member's is" with scenarios {
  name = each("Hill", "hill_top", "hill.1", "a".repeat(41))
  with_server(() => {
    olga = log_in("olga")
    expect put_link(olga, "hill/farm", 256, 4096).status() == 201
    for reply in [
      place(olga, "olga", name),
      put_link(olga, "{name}/farm", 256, 4096),
      put_link(olga, "farm/{name}", 256, 4096),
    ] {
      expect reply.status() == 400
      expect reply.text_at("message")
        .contains("must be 1 to 40 lower-case letters, digits and dashes")
    }

    expect olga.get("/links").int_at("links.size") == 1
    expect put_link(olga, "hill/farm", 256, 4096).status() == 200
  })
}

test "a link joins two different nodes, and is removed by their exact names" with scenarios {
  with_server(() => {
    olga = log_in("olga")
    expect outcome(put_link(olga, "hill/hill", 256, 4096)) == "400 same_node"
    expect outcome(put_link(olga, "hill/farm", 256, 4096)) == "201"
    expect olga.delete("/links/Hill/farm").status() == 404
    expect olga.delete("/links/farm/hill").status() == 204
  })
}

// Returns the (outstanding, carried, spared, added) bytes of each link.
fn traffic_seen_by(member: scenarios.TestClient) -> List<(Int, Int, Int, Int)> {
  json.decode<LinkList>(member.get("/links").body).links.map(link => {
    (link.outstanding_bytes, link.carried_bytes, link.spared_bytes, link.added_bytes)
  })
}

test "a link is spared what a neighbor supplies in place of the server" with scenarios {
  with_server(() => {
    Village { ann, bo, file, .. } = small_village()
    _ = (share(bo), report(bo, file, [2]))
    expect planned(bo, file) == "0:server 1:server"
    expect traffic_seen_by(ann) == [(2048, 0, 0, 0), (2048, 0, 0, 0)]
    _ = report(bo, file, [0, 1])
    expect planned(ann, file) == "0:bo 1:bo 2:bo"

    // A report that's repeated is only counted once.
    for _ in 0..2 { _ = report(ann, file, [0, 1, 2]) }
    expect traffic_seen_by(ann) == [(0, 2048, 3000, 0), (0, 5048, 0, 3000)]
  })
}

test "an assignment that fails or expires is neither outstanding nor carried" with scenarios {
  with_server(() => {
    Village { ann, file, .. } = small_village()
    _ = report_failure(ann, ask(ann, file).assignments[0].id, "unreachable")
    expect ann.get("/links").int_at("links.0.failures") == 1
    expect traffic_seen_by(ann)[0] == (1024, 0, 0, 0)
    move_clock(1h)
    expect traffic_seen_by(ann)[0] == (0, 0, 0, 0)
    _ = report(ann, file, [1])
    expect traffic_seen_by(ann)[0] == (0, 0, 0, 0)
  })
}

test "removing a link withdraws only the assignments that cross it" with scenarios {
  with_server(() => {
    Village { olga, ann, bo, file } = small_village()
    _ = (share(ann), report(ann, file, [0]))
    expect planned(bo, file) == "1:server 2:server 0:ann"
    expect olga.delete("/links/server/hill").status() == 204
    expect olga.delete("/links/server/hill").status() == 404
    expect traffic_seen_by(ann) == [(1024, 0, 0, 0)]
    _ = (report(bo, file, [0]), put_link(olga, "server/hill", 64, 2048))
    expect traffic_seen_by(ann) == [(0, 0, 0, 0), (0, 1024, 0, 0)]
  })
}
