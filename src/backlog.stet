// Work that's too much for one change, such as expiring every assignment after a power cut. It's
// saved a batch at a time, so it always gets further.
import server/http { Request, Response }
import server/jobs
import server/rules
import server/saved_state { Author, Edit, Tx }
import ./state { database, max_batch, State }

// No request relies on these. They keep a backlog from building up while nobody asks.
pub fn add_jobs(edit router: http.Router<Text>) {
  router.background(() => {
    jobs.when_due(database, s => s.assignments.times(it => it.expires_at), expire)
  })

  router.background(() => jobs.when_due(database, s => s.lapsed.times(it => it.forget_at), forget))
}

fn expire(edit state: State, edit tx: Tx, id: Str) {
  tx.allow_when_full()
  state.lapse(id, tx.now)
  state.expire_some(tx.now, max_batch - 1)
}

fn forget(edit state: State, edit tx: Tx, id: Str) {
  tx.allow_when_full()
  state.forget_lapsed(id, tx.now, max_batch - 1)
}

// Like `database.write`, for a change that begins by expiring assignments. It first works off any
// backlog, so that no more than a batch of them is left.
pub inline fn write(request: Request, by: any Author, f: Edit<State, Response>) -> Response {
  loop {
    reply = database.write(request, by, (state, tx) => {
      if not state.is_behind(tx.now, max_batch) { return f(edit state, edit tx) }
      tx.rollback()
      http.empty(503)
    })

    if reply.status != 503 { return reply }
    catch_up()
  }
}

pub fn catch_up() {
  loop {
    is_behind = database.change(rules.no_caller(), (state, tx) => {
      tx.allow_when_full()
      state.expire_some(tx.now, max_batch)
      state.is_behind(tx.now, max_batch)
    })

    if not is_behind { return }
  }
}
