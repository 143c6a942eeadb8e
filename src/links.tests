import server/scenarios { kill, start }
import ./village { log_in, put_link, sign_up, with_server }

test "a link is the same from either end, and outlasts a crash" with scenarios {
  with_server(() => {
    olga = log_in("olga")
    expect put_link(olga, "server/hill", 256, 4096).status() == 201
    kill()
    start([])
    changed = put_link(olga, "hill/server", 512, 0)
    expect changed.status() == 200
    expect changed.text_at("a") == "hill" and changed.int_at("kbps") == 512
  })
}

test "a link needs an operator, two nodes and a speed" with scenarios {
  with_server(() => {
    olga = log_in("olga")
    expect put_link(sign_up("ann"), "server/hill", 256, 4096).status() == 403
    expect put_link(olga, "hill/hill", 256, 4096).status() == 400
    expect put_link(olga, "server/Hill", 256, 4096).status() == 404
    expect put_link(olga, "server/hill", 0, 4096).status() == 400
    expect put_link(olga, "server/hill", 256, -1).status() == 400
  })
}
