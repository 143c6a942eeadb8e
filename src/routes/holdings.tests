import tasks
import server/scenarios { kill, start, stored_rows }
import ../village {
  leave, log_in, place, post_file, replace_holdings, report, share, sign_up, with_server,
}

// Ann lives on the hill, and there's a file of three pieces.
fn set_up() -> (scenarios.TestClient, Text) {
  (olga, ann) = (log_in("olga"), sign_up("ann"))
  _ = place(olga, "ann", "hill")
  (ann, post_file(olga, "atlas", 3000).text_at("id"))
}

test "a household adds to what it holds, or replaces it" with scenarios {
  with_server(() => {
    (ann, file) = set_up()
    path = "/files/{file}/holdings"
    expect ann.get(path).json_at("pieces") == "[]"
    _ = simulate(only: [], () => tasks.map_index(2, i => report(ann, file, [2 * i, 2 * i])))
    kill()
    start([])
    expect ann.get(path).json_at("pieces") == "[0,2]"
    expect replace_holdings(ann, file, [1]).status() == 204
    expect ann.get(path).json_at("pieces") == "[1]"
  })
}

test "a report needs a placed household, and pieces that exist" with scenarios {
  with_server(() => {
    (ann, file) = set_up()
    expect report(sign_up("bo"), file, [0]).text_at("error") == "not_placed"
    expect report(ann, file, [0, 3]).text_at("error") == "no_such_piece"
    expect report(ann, file, [-1]).status() == 400
    expect report(ann, "other", [0]).status() == 404
    expect ann.get("/files/{file}/holdings").json_at("pieces") == "[]"
  })
}

test "a household that leaves or is removed is forgotten" with scenarios {
  (is_removed, stops_first) = (each(false, true), each(false, true))
  with_server(() => {
    (ann, file) = set_up()
    _ = (share(ann), report(ann, file, [0]), replace_holdings(ann, file, [1]))
    expect ann.call("DELETE", "/me", `{"password":"not hers"}`).status() == 403
    if stops_first { _ = ann.delete("/me/sharing") }
    reply = if is_removed { log_in("olga").delete("/members/ann") } else { leave(ann) }

    expect reply.status() == 204
    for name in ["homes", "sharers", "closed_addresses", "holdings", "dropped"] {
      expect stored_rows(name).is_empty()
    }
  })
}
