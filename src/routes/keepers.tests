import server/scenarios
import ../village { School, make_keeper, offer_space, school_village, share, with_server }

test "a librarian sees everyone who offers space, in order of name" with scenarios {
  with_server(() => {
    School { olga, lib, kay, ann, cyd, note, .. } = school_village()
    expect lib.get("/keepers").json_at("keepers") == "[]"
    _ = (share(ann), share(cyd), offer_space(ann, 5), olga.delete("/members/ann/node"))
    make_keeper(lib, kay, note)
    shown = lib.get("/keepers")
    expect shown.int_at("keepers.size") == 2
    expect shown.json_at("keepers.0")
      == `{"name":"ann","node":null,"space_bytes":5,"used_bytes":0,"files":[]}`
    expect shown.json_at("keepers.1")
      == `{"name":"kay","node":"hill","space_bytes":200000,"used_bytes":1024,"files":[{"id":"`
        + note
        + `","name":"note","missing":1,"state":"idle"}]}`
  })
}
