import tasks
import server/scenarios { connect_to, power_loss, start, stored_rows, wait, write }
import ../village { contents, log_in, outcome, post_file, put_role, sign_up, with_server }

test "an upload is cut into pieces, and outlasts a power cut" with scenarios {
  // A batch is 64 pieces.
  (bytes, pieces) = each((1, 1), (1024, 1), (1025, 2), (65_536, 64), (65_537, 65))
  with_server(() => {
    id = post_file(log_in("olga"), "atlas.pdf", bytes).text_at("id")
    power_loss()
    start([])
    shown = sign_up("ann").get("/files/{id}")
    expect shown.int_at("bytes") == bytes and shown.int_at("pieces") == pieces
    expect shown.text_at("sha256") == codec.hex(sha256.sha256(contents(bytes)))
  })
}

test "a librarian adds and removes files, and a household only lists them" with scenarios {
  with_server(() => {
    (lin, ann) = (sign_up("lin"), sign_up("ann"))
    _ = put_role(log_in("olga"), "lin", "librarian")
    id = post_file(lin, "songs", 10).text_at("id")
    expect post_file(lin, "atlas", 10).status() == 201
    expect post_file(ann, "mine", 10).status() == 403
    expect ann.get("/files").text_at("files.1.name") == "songs"
    expect ann.delete("/files/{id}").status() == 403
    expect lin.delete("/files/{id}").status() == 204
    expect lin.delete("/files/{id}").status() == 404
    expect ann.get("/files").int_at("files.size") == 1
  })
}

test "the files are listed by name, a hundred to a page" with scenarios {
  with_server(() => {
    olga = log_in("olga")
    names = List.filled_by(101, n => "f{n.zero_pad(3)}")
    for name in reverse names { expect post_file(olga, name, 1).status() == 201 }
    first = olga.get("/files")
    expect List.filled_by(first.int_at("files.size"), n => first.text_at("files.{n}.name"))
      == names[..100]
    last = olga.get("/files?from={first.text_at("next")}")
    expect last.int_at("files.size") == 1 and last.text_at("files.0.name") == "f100"
    expect last.json_at("next") == "null"
  })
}

test "a removed file is gone at once, and all its pieces follow, even after a power cut"
    with scenarios {
  loses_power = each(false, true)
  with_server(() => {
    olga = log_in("olga")
    id = post_file(olga, "atlas", 600 * 1024).text_at("id")
    expect olga.delete("/files/{id}").status() == 204
    expect olga.get("/files/{id}/pieces/599").status() == 404
    if loses_power {
      power_loss()
      start([])
    }

    expect post_file(olga, "atlas", 10).status() == 201
    wait(1m)
    expect stored_rows("pieces").size == 1 and stored_rows("leftovers").is_empty()
  })
}

test "an upload needs a safe name and some bytes" with scenarios {
  with_server(() => {
    olga = log_in("olga")
    for name in ["", "..", "a%2Fb", "a%5Cb", "a%0Ab"] {
      expect post_file(olga, name, 10).status() == 400
    }

    expect post_file(olga, "atlas", 0).text_at("error") == "empty_file"
  })
}

test "a long upload that's refused at its end leaves nothing behind" with scenarios {
  with_server(() => {
    olga = log_in("olga")
    replies = tasks.map_index(2, _ => post_file(olga, "atlas", 300 * 1024))
    expect replies.map(reply => reply.status()).sorted() == [201, 409]
    wait(1m)
    expect stored_rows("pieces").size == 300 and stored_rows("uploads").is_empty()
  })
}

test "a repeated upload is refused, and so is one that's too long, before its body is sent"
    with scenarios {
  with_server(() => {
    olga = log_in("olga")
    again = olga.with_header("idempotency-key", "k")
    expect outcome(post_file(again, "a", 10)) == "201"
    expect outcome(post_file(again, "a", 10)) == "409 name_taken"

    connect_to("upload", scenarios.port)
    lines = ["POST /files?name=b&piece_bytes=1024 HTTP/1.1", "host: 127.0.0.1"]
      + olga.headers.map(((name, value)) => "{name}: {value}")
      + ["content-length: 16777217"]
    replies = write("upload", lines.join("\r\n") + "\r\n\r\n", 1s)
    expect replies[0].contains("HTTP/1.1 413")
    expect replies.any(reply => reply.contains("too_many_pieces"))
    listed = olga.get("/files")
    expect listed.int_at("files.size") == 1 and listed.text_at("files.0.name") == "a"
  })
}

expect check_size(max_pieces * 1024, 1024) succeeds
expect check_size(max_pieces * 1024 + 1, 1024) fails error.Error { status: 413, .. }

test "of two uploads with one name, one is kept" with scenarios {
  with_server(() => {
    olga = log_in("olga")
    statuses = simulate(only: [], () => tasks.map_index(2, _ => post_file(olga, "a", 10).status()))
    expect statuses.sorted() == [201, 409]
  })
}

test "whatever fails during an upload, it's kept whole or leaves nothing behind" with scenarios {
  set_time_limit(120s)
  with_server(() => {
    olga = log_in("olga")
    reply = simulate(() => post_file(olga, "atlas", 2000))
    if reply.end is :status(201) { expect olga.get("/files").int_at("files.size") == 1 }

    // An upload whose connection was lost may still be being saved.
    wait(2h, jumps: 10)
    kept = olga.get("/files").int_at("files.size")
    if reply.end is :status(201) { expect kept == 1 }
    expect stored_rows("pieces").size == 2 * kept and stored_rows("uploads").is_empty()
  })
}
