// Work that's too much for one change, such as expiring every assignment after a power cut, or
// withdrawing all of a neighbor's. It's saved a batch at a time, so it always gets further.
import error
import runtime
import server/http { Request, Response }
import server/jobs
import server/rules
import server/saved_state { Author, Edit, Tx }
import ./state { database, max_batch, small_batch, State }

// No request relies on these. They keep a backlog from building up while nobody asks.
pub fn add_jobs(edit router: http.Router<Text>) {
  router.background(() => {
    jobs.when_due(database, s => s.assignments.times(it => it.expires_at), expire)
  })

  router.background(() => jobs.when_due(database, s => s.lapsed.times(it => it.forget_at), forget))
}

fn expire(edit state: State, edit tx: Tx, id: Str) {
  tx.allow_when_full()
  state.lapse(id, tx.now)
  state.expire_some(tx.now, small_batch)
}

fn forget(edit state: State, edit tx: Tx, id: Str) {
  tx.allow_when_full()
  state.forget_lapsed(id, tx.now, small_batch)
}

// Like `database.write`, for a change that assignments or a chore can affect. It first works off
// any backlog, so that no chore is unfinished, and no more than a batch is left to expire.
pub inline fn write(request: Request, by: any Author, f: Edit<State, Response>) -> Response {
  loop {
    if write_unless_behind(request, by, f) is some(reply) { return reply }
    catch_up()
  }
}

// Returns none, and saves nothing, if there's a backlog. A write may only fail with an Error, so
// that's how its change gives up, but no client ever sees this one.
inline fn write_unless_behind(
  request: Request,
  by: any Author,
  f: Edit<State, Response>,
) -> Response? {
  size = batch_size()
  database.write(request, by, (state, tx) => {
    if state.is_behind(tx.now, size) {
      tx.rollback()  // so that the request may write again
      fail error.unavailable(code: "behind")
    }

    f(edit state, edit tx)
  }) catch error.Error { source: :app, code: "behind", .. } {
    return none
  }
}

// Like `write`, for a change that begins a chore. It returns once that's finished.
pub inline fn write_chore(request: Request, by: any Author, f: Edit<State, Response>) -> Response {
  reply = write(request, by, f)
  if database.state().unfinished is not none {
    catch_up() catch e { fail e.as_partly_done() }
  }

  reply
}

pub fn catch_up() {
  loop {
    size = batch_size()
    is_behind = database.change(rules.no_caller(), (state, tx) => {
      tx.allow_when_full()
      if state.unfinished is none {
        state.expire_some(tx.now, size)
      } else {
        state.resume(tx.now, size)
      }

      state.is_behind(tx.now, size)
    })

    if not is_behind { return }
  }
}

// Each batch waits for the disk, so they're only small when memory is two thirds full.
fn batch_size() -> Size {
  limit = runtime.read(:memory_limit) else return max_batch
  used = max(runtime.read(:memory) else 0, runtime.read(:memory_long_lived) else 0)
  if used > limit / 3 * 2 { small_batch } else { max_batch }
}
