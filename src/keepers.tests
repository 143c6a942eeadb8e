import server/scenarios { kill, start, stored_rows }
import ./village { School, leave, offer_space, outcome, school_village, share, with_server }

test "a member who shares offers up to 2^50 bytes, and the offer outlasts a restart"
    with scenarios {
  with_server(() => {
    School { kay, ann, .. } = school_village()
    expect outcome(offer_space(ann, 200_000)) == "409 not_sharing"
    expect offer_space(ann, 0).status() == 204
    expect [-1, (1 << 50) + 1, 1 << 50].map(bytes => offer_space(kay, bytes).status())
      == [400, 400, 204]
    kill()
    start([])
    expect kay.get("/me/keeping").int_at("space_bytes") == 1 << 50
    expect ann.get("/me/keeping").int_at("space_bytes") == 0
  })
}

test "an offer ends when it's 0, or its member stops sharing, leaves or is removed" with scenarios {
  way = each(0..4)
  with_server(() => {
    School { olga, kay, .. } = school_village()
    _ = offer_space(kay, 200_000)
    reply = match way {
      0 => offer_space(kay, 0)
      1 => kay.delete("/me/sharing")
      2 => leave(kay)
      else => olga.delete("/members/kay")
    }

    expect reply.status() == 204
    if way < 2 { expect share(kay).status() == 204 }
    expect stored_rows("space").is_empty()
  })
}
