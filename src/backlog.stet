// Work that's too much for one change, such as expiring every assignment after a power cut, or
// withdrawing all of a neighbor's. It's saved a batch at a time, so it always gets further.
import runtime
import server/http { Request, Response }
import server/jobs
import server/rules
import server/saved_state { Author, Edit, Tx }
import ./state { database, max_batch, small_batch, State }

// No request relies on these. They keep a backlog from building up while nobody asks.
pub fn add_jobs(edit router: http.Router<Text>) {
  router.background(() => {
    jobs.when_due(database, s => s.assignments.times(it => it.expires_at), expire)
  })

  router.background(() => jobs.when_due(database, s => s.lapsed.times(it => it.forget_at), forget))
}

fn expire(edit state: State, edit tx: Tx, id: Str) {
  tx.allow_when_full()
  state.lapse(id, tx.now)
  state.expire_some(tx.now, small_batch)
}

fn forget(edit state: State, edit tx: Tx, id: Str) {
  tx.allow_when_full()
  state.forget_lapsed(id, tx.now, small_batch)
}

// Like `database.write`, for a change that assignments or a chore can affect. It first works off
// any backlog, so that no chore is unfinished, and no more than a batch is left to expire.
pub inline fn write(request: Request, by: any Author, f: Edit<State, Response>) -> Response {
  loop {
    size = batch_size()
    reply = database.write(request, by, (state, tx) => {
      if not state.is_behind(tx.now, size) { return f(edit state, edit tx) }
      tx.rollback()
      http.empty(503)
    })

    if reply.status != 503 { return reply }
    catch_up()
  }
}

// The same, for a change that begins a chore. It returns once that's finished.
pub inline fn write_chore(request: Request, by: any Author, f: Edit<State, Response>) -> Response {
  reply = write(request, by, f)
  if database.state().unfinished is not none {
    catch_up() catch e { fail e.as_partly_done() }
  }

  reply
}

pub fn catch_up() {
  loop {
    size = batch_size()
    is_behind = database.change(rules.no_caller(), (state, tx) => {
      tx.allow_when_full()
      if state.unfinished is none {
        state.expire_some(tx.now, size)
      } else {
        state.resume(tx.now, size)
      }

      state.is_behind(tx.now, size)
    })

    if not is_behind { return }
  }
}

// Each batch waits for the disk, so they're only small when memory is two thirds full.
fn batch_size() -> Size {
  limit = runtime.read(:memory_limit) else return max_batch
  used = max(runtime.read(:memory) else 0, runtime.read(:memory_long_lived) else 0)
  if used > limit / 3 * 2 { small_batch } else { max_batch }
}
