import tasks
import server/scenarios { Reply, TestClient, kill, move_clock, start }
import ../access { Role }
import ../village {
  Hill, ask, contents, hill_village, leave, log_in, outcome, place, planned, post_file, put_role,
  report, share, sign_up, with_server,
}

test "an operator places a household, and can take it off the mesh" with scenarios {
  with_server(() => {
    (olga, ann) = (log_in("olga"), sign_up("ann"))
    expect ann.get("/me").json_at("node") == "null"
    expect place(ann, "ann", "hill").status() == 403
    expect place(olga, "nobody", "hill").status() == 404
    expect place(olga, "ann", "hill").status() == 204
    expect ann.get("/me").text_at("node") == "hill"
    expect olga.get("/members").text_at("members.1.node") == "hill"
    expect olga.delete("/members/ann/node").status() == 204
    expect ann.get("/me").json_at("node") == "null"
  })
}

test "the members are listed two hundred to a page" with scenarios {
  set_time_limit(120s)
  with_server(() => {
    olga = log_in("olga")
    for n in 0..200 { _ = sign_up("house-{n}") }
    first = olga.get("/members")
    expect first.int_at("members.size") == 200
    last = olga.get("/members?from={first.text_at("next")}")
    expect last.int_at("members.size") == 1 and last.json_at("next") == "null"
    expect not first.contains(last.json_at("members.0.name"))
  })
}

test "an operator appoints a librarian" with scenarios {
  with_server(() => {
    (olga, lin) = (log_in("olga"), sign_up("lin"))
    expect lin.get("/me").text_at("role") == "household"
    expect put_role(olga, "lin", "librarian").status() == 204
    expect lin.get("/me").text_at("role") == "librarian"
    expect put_role(lin, "lin", "operator").status() == 403
  })
}

test "a member whose name looks like an e-mail address can be let in and appointed" with scenarios {
  with_server(() => {
    (olga, ann) = (log_in("olga"), sign_up("ann@hill.example"))
    expect place(olga, ann.name, "hill").status() == 204
    expect put_role(olga, ann.name, "librarian").status() == 204
    expect ann.get("/me").text_at("node") == "hill"
      and ann.get("/me").text_at("role") == "librarian"
    expect olga.delete("/members/{ann.name}/node").status() == 204
  })
}

test "a librarian's files outlast their removal" with scenarios {
  with_server(() => {
    Hill { olga, ann, cyd, .. } = hill_village()
    _ = put_role(olga, "ann", "librarian")
    file = post_file(ann, "songs", 10).text_at("id")
    expect ann.delete("/members/cyd").status() == 403
    expect olga.delete("/members/ann").status() == 204
    move_clock(48h)
    expect cyd.get(ask(cyd, file).assignments[0].path).bytes() == contents(10)
  })
}

test "an operator can be dismissed, unless they're the last" with scenarios {
  with_server(() => {
    Hill { olga, ann, .. } = hill_village()
    expect put_role(olga, "ann", "operator").status() == 204
    expect put_role(ann, "olga", "household").status() == 204
    expect olga.get("/members").status() == 403

    // The settings that made the first operator don't bring her back.
    kill()
    start([])
    expect outcome(put_role(ann, "ann", "household")) == "409 last_operator"
    expect outcome(ann.delete("/members/ann")) == "409 last_operator"
    expect outcome(leave(ann)) == "409 last_operator"
    expect ann.get("/me").text_at("role") == "operator"
  })
}

test "the last operator's refused leaving changes nothing" with scenarios {
  removes_herself = each(false, true)
  with_server(() => {
    Hill { olga, cyd, note, .. } = hill_village()
    _ = (place(olga, "olga", "hill"), share(olga), report(olga, note, [0]))
    plan = ask(cyd, note)
    reply = if removes_herself { olga.delete("/members/olga") } else { leave(olga) }
    expect outcome(reply) == "409 last_operator"
    expect ask(cyd, note) == plan and planned(cyd, note) == "0:olga"
  })
}

type Who = olga | ann | cyd
type Act = leave | remove(Who) | set_role(Who, Role)

fn act(member: TestClient, what: Act) -> Reply {
  match what {
    :leave => leave(member)
    :remove(who) => member.delete("/members/{who.name}")
    :set_role(who, role) => put_role(member, who.name, role.name)
  }
}

// Olga and Ann are operators, and Cyd isn't. They're in the order of Who.
fn two_operators() -> List<TestClient> {
  clients: List<TestClient> = [log_in("olga"), sign_up("ann"), sign_up("cyd")]
  _ = put_role(clients[0], "ann", "operator")
  clients
}

// It's none for a member who has gone.
fn role_of(member: TestClient) -> Role? {
  reply = member.get("/me")
  if reply.status() == 401 { none } else { Role.from_name(reply.text_at("role")) }
}

test "an operator may change any role or remove anyone, so long as one is left" (
  acts: [(Who, Act); 6],
) with scenarios {
  with_server(() => {
    clients = two_operators()
    var roles: List<Role?> = [Role.operator, Role.operator, Role.household]
    for (by, what) in acts {
      (whom, role): (Who, Role?) = match what {
        :leave => (by, none)
        :remove(who) => (who, none)
        :set_role(who, given) => (who, given)
      }

      var next = copy roles
      next[Int(whom)] = role
      expected = if roles[Int(by)] is none {
        401
      } else if what is not :leave and roles[Int(by)] != Role.operator {
        403
      } else if roles[Int(whom)] is none {
        404
      } else if not next.has(Role.operator) {
        409
      } else {
        204
      }

      expect act(clients[Int(by)], what).status() == expected
      if expected == 204 { roles = next }
      expect clients.map(client => role_of(client)) == roles
    }
  })
}

type StepDown = leave | remove_self | demote_self

test "of two operators who step down at once, one stays" with scenarios {
  ways = [each(StepDown.all), each(StepDown.all)]
  with_server(() => {
    clients = two_operators()
    outcomes = simulate(only: [], () => tasks.map_index(2, i => {
      outcome(act(clients[i], match ways[i] {
        :leave => :leave
        :remove_self => :remove(Who.all[i])
        :demote_self => :set_role(Who.all[i], :librarian)
      }))
    }))

    expect outcomes.sorted() == ["204", "409 last_operator"]
    expect clients.count(client => role_of(client) == Role.operator) == 1
  })
}

test "of two operators who dismiss each other at once, only one succeeds" with scenarios {
  has_third = each(false, true)
  with_server(() => {
    clients = two_operators()
    if has_third { _ = put_role(clients[0], "cyd", "operator") }
    statuses = simulate(only: [], () => tasks.map_index(2, i => {
      put_role(clients[i], clients[1 - i].name, "household").status()
    }))

    expect statuses.sorted() == [204, 403]
  })
}

test "whatever three members do at once, an operator is left" (acts: [Act; 3]) with scenarios {
  with_server(() => {
    clients = two_operators()
    statuses = simulate(only: [], () => tasks.map_index(3, i => act(clients[i], acts[i]).status()))
    expect statuses.all(status => status < 500)
    expect clients.any(client => role_of(client) == Role.operator)
  })
}
