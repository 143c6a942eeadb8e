// The stored data, and the rules that every change to it has to follow.
import server/saved_state { Tx }
import server/store
import ./access { Role }
import ./mesh { Link, LinkId }

pub type State { pub links: store.Table<LinkId, Link> = store.Table() }
pub State is store.Tables

pub const database = saved_state.Database<State>.new()

pub State is saved_state.Stored {
  keeps_members = true

  // This runs after every change. If a rule is broken, nothing is saved.
  fn rules(before: State, after: State, edit tx: Tx) {
    State { links } = after  // A new table won't compile until it's listed here.

    same_mesh = links.all_changes(before.links, (_, _, _) => false)
    tx.guard_rule("only an operator describes the mesh", tx.role >= Role.operator.rank or same_mesh)
  }
}
