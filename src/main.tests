// Tests of the server as a whole.
import server/access_test { Customer }
import server/request_search
import server/scenarios { anonymous, kill, start }
import ./village {
  ask, log_in, make_keeper, offer_space, place, planned, post_file, put_keeper, put_link, put_role,
  renew, report, report_failure, share, sign_up, with_server,
}

test "anyone may ask whether the server is up" with scenarios {
  with_server(() => expect anonymous().get("/healthz").status() == 200)
}

test "a restart changes no list and no plan, and the downloads go on" with scenarios {
  with_server(() => {
    (olga, kay, ann, cyd) = (log_in("olga"), sign_up("kay"), sign_up("ann"), sign_up("cyd"))
    _ = put_link(olga, "server/hill", 256, 2048)
    for name in ["kay", "ann", "cyd"] { _ = place(olga, name, "hill") }
    film = post_file(olga, "film", 100 * 1024).text_at("id")
    note = post_file(olga, "note", 1024).text_at("id")
    _ = share(kay)
    make_keeper(olga, kay, film)
    _ = (ask(kay, film), report(kay, film, [0]))
    expect planned(kay, film) == "1:server 2:server" and planned(ann, film) == "0:kay"
    expect renew(kay, ask(kay, film).assignments[0].id).status() == 200
    expect report_failure(ann, ask(ann, film).assignments[0].id, "bad_piece").status() == 204
    expect ask(cyd, note).status == :wait

    paths = ["/links", "/files", "/members", "/keepers"]
    downloads = [(kay, film), (ann, film), (cyd, note)]
    lists = paths.map(path => olga.get(path).body)
    plans = downloads.map(((household, file)) => ask(household, file))
    kill()
    start([])
    expect paths.map(path => olga.get(path).body) == lists
    expect downloads.map(((household, file)) => ask(household, file)) == plans

    _ = report(kay, film, [1])
    expect planned(kay, film) == "2:server" and planned(cyd, note) == "0:server"
  })
}

// ## Tests that find every route by themselves, including any that's added later

fn set_up_household(name: Str) -> Customer {
  (operator, household, spare) = (log_in("olga"), sign_up(name), log_in(name))
  _ = place(operator, name, "hill")
  _ = put_role(operator, name, "household")
  _ = (put_link(operator, "server/hill", 256, 4096), put_link(operator, "hill/mill", 1, 1))
  _ = operator.delete("/links/hill/mill")
  count = operator.get("/files").int_at("files.size")
  file = post_file(operator, "atlas-{count}", 2000).text_at("id")
  _ = (share(household), offer_space(household, 4000))
  _ = (put_keeper(operator, file, name), operator.delete("/files/{file}/keepers/{name}"))
  _ = (put_keeper(operator, file, name), report(household, file, [0]))
  for step in ask(household, file).assignments { _ = household.get(step.path) }
  _ = report_failure(household, ask(household, file).assignments[0].id, "unreachable")
  _ = renew(household, ask(household, file).assignments[0].id)
  _ = sign_up("{name}-gone").call("DELETE", "/me", "password={name}-gone+password", :form)
  _ = (sign_up("{name}-removed"), operator.delete("/members/{name}-removed"))
  Customer {
    people: [household],
    staff: [operator],
    staff_only: [
      "PUT DELETE /links/:a/:b",
      "/members/*",
      "POST /files",
      "DELETE /files/:id",
      "/files/:id/keepers/:name",
      "GET /keepers",
    ],
    leavers: [(spare, spare.new_request("POST", "/logout", ""))],
  }
}

test "each route keeps households apart, and out of the staff's work" with scenarios {
  set_time_limit(5m)
  access_test.run(with_server, set_up_household, [:shared("/files/*"), :shared("GET /links")])
}

test "no sequence of requests breaks a rule" (seed: request_search.Seed) with scenarios {
  request_search.run(with_server, seed, set_up_household)
}
