// Pieces that are damaged on the server's own disk.
import io
import random
import server/scenarios { TestClient, read_file_bytes, remove_file, write_file }
import ./village {
  ask, contents, log_in, place, planned, post_file, put_link, report, report_failure, share,
  sign_up, with_server,
}

// Ann has been sent to the server for a file's one piece, which is stored at `disk_path`. Bo shares
// a copy, by a dearer route.
data Fetch { ann: TestClient, file: Text, disk_path: Text }

fn with_piece(bytes: Int, scene: fn(Fetch)) {
  with_server(() => {
    (olga, ann, bo) = (log_in("olga"), sign_up("ann"), sign_up("bo"))
    _ = (put_link(olga, "server/hill", 256, 3_000_000), put_link(olga, "hill/farm", 64, 3_000_000))
    _ = (place(olga, "ann", "hill"), place(olga, "bo", "farm"), share(bo))
    file = post_file(olga, "atlas", bytes, piece_bytes: max(bytes, 1024)).text_at("id")
    _ = report(bo, file, [0])
    expect planned(ann, file) == "0:server"
    names = io.list_names("data/blobs") catch _ { panic("uploads have a folder") }
    name = names.first_where(it => not it.starts_with("-")) else panic("the piece is stored")
    scene(Fetch { ann, file, disk_path: "data/blobs/{name}" })
  })
}

fn Fetch.stored(self) -> List<u8> {
  read_file_bytes(@disk_path) else panic("the piece is stored")
}

test "a damaged piece gets 503, and its household is then sent to a neighbor" with scenarios {
  (bytes, at) = each(
    (256 << 10, 0),
    (256 << 10, 65_535),
    (256 << 10, 65_536),
    (256 << 10, 262_143),
    (1 << 20, (1 << 20) - 1),
  )
  with_piece(bytes, fetch => {
    Fetch { ann, file, .. } = fetch
    step = ask(ann, file).assignments[0]
    whole = ann.get(step.path)
    expect whole.status() == 200 and whole.bytes() == contents(bytes)
    var stored = fetch.stored()
    expect stored[at] == contents(bytes)[at]
    stored[at] ^= 1
    write_file(fetch.disk_path, stored)
    expect ann.get(step.path).end is :status(503)
    expect report_failure(ann, step.id, "bad_piece").status() == 204
    expect planned(ann, file) == "0:bo"
  })
}

type Harm = flipped | cut_short | removed

test "whatever happens to a piece of any size, the reply is all of it or 503" (seed: u64)
    with scenarios {
  set_time_limit(120s)
  var rng = random.new(seed)
  (harm, most) = (each(Harm.all), each(1 << 10, 1 << 17, 1 << 20))
  bytes = most - rng.below(most / 2)
  at = rng.below(bytes)
  with_piece(bytes, fetch => {
    path = "/files/{fetch.file}/pieces/0"
    whole = fetch.ann.get(path)
    expect whole.end is :status(200) and whole.bytes() == contents(bytes)
    var stored = fetch.stored()
    stored[at] ^= 1
    match harm {
      :flipped => write_file(fetch.disk_path, stored)
      :cut_short => write_file(fetch.disk_path, stored[..at])
      :removed => remove_file(fetch.disk_path)
    }

    expect fetch.ann.get(path).end is :status(503)
  })
}
