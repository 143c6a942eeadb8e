import server/scenarios
import ../village { Village, share, small_village, with_server }

test "a household shares only while it agrees to" with scenarios {
  with_server(() => {
    Village { ann, .. } = small_village()
    expect ann.get("/me").json_at("shares_at") == "null"
    expect share(ann).status() == 204
    expect ann.get("/me").text_at("shares_at") == "http://ann.mesh"
    expect ann.delete("/me/sharing").status() == 204
    expect ann.get("/me").json_at("shares_at") == "null"
  })
}
