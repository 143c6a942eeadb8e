// Tests that find every route by themselves, including any that's added later.
import server/access_test { Customer }
import server/request_search
import server/scenarios
import ./village {
  ask, log_in, offer_space, place, post_file, put_keeper, put_link, renew, report, report_failure,
  share, sign_up, with_server,
}

fn set_up_household(name: Str) -> Customer {
  (operator, household, spare) = (log_in("olga"), sign_up(name), log_in(name))
  _ = place(operator, name, "hill")
  _ = operator.put("/members/{name}/role", `{"role":"household"}`)
  _ = (put_link(operator, "server/hill", 256, 4096), put_link(operator, "hill/mill", 1, 1))
  _ = operator.delete("/links/hill/mill")
  count = operator.get("/files").int_at("files.size")
  file = post_file(operator, "atlas-{count}", 2000).text_at("id")
  _ = (share(household), offer_space(household, 4000))
  _ = (put_keeper(operator, file, name), operator.delete("/files/{file}/keepers/{name}"))
  _ = (put_keeper(operator, file, name), report(household, file, [0]))
  for step in ask(household, file).assignments { _ = household.get(step.path) }
  _ = report_failure(household, ask(household, file).assignments[0].id, "unreachable")
  _ = renew(household, ask(household, file).assignments[0].id)
  _ = sign_up("{name}-gone").call("DELETE", "/me", "password={name}-gone+password", :form)
  _ = (sign_up("{name}-removed"), operator.delete("/members/{name}-removed"))
  Customer {
    people: [household],
    staff: [operator],
    staff_only: [
      "PUT DELETE /links/:a/:b",
      "/members/*",
      "POST /files",
      "DELETE /files/:id",
      "/files/:id/keepers/:name",
      "GET /keepers",
    ],
    leavers: [(spare, spare.new_request("POST", "/logout", ""))],
  }
}

test "each route keeps households apart, and out of the staff's work" with scenarios {
  set_time_limit(5m)
  access_test.run(with_server, set_up_household, [:shared("/files/*"), :shared("GET /links")])
}

test "no sequence of requests breaks a rule" (seed: request_search.Seed) with scenarios {
  request_search.run(with_server, seed, set_up_household)
}
