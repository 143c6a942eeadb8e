// The stored data, and the rules that every change to it has to follow.
import server/saved_state { Tx }
import server/store
import ./access { Role }
import ./mesh { Link, LinkId, Node }

pub type State {
  pub links: store.Table<LinkId, Link> = store.Table(),
  pub homes: store.Table<Text, Node> = store.Table(),  // by member
}

pub State is store.Tables

pub const database = saved_state.Database<State>.new()

// Forgets a member who has left. The library calls it as that member.
pub fn State.remove_member(edit self, edit tx: Tx, _member_id: Str) { @homes.remove(tx.user_id) }

pub State is saved_state.Stored {
  keeps_members = true

  // This runs after every change. If a rule is broken, nothing is saved.
  fn rules(before: State, after: State, edit tx: Tx) {
    State { links, homes } = after  // A new table won't compile until it's listed here.
    is_operator = tx.role >= Role.operator.rank

    same_mesh = links.all_changes(before.links, (_, _, _) => false)
    tx.guard_rule("only an operator describes the mesh", is_operator or same_mesh)

    only_leaves =
      homes.all_changes(before.homes, (id, _, node) => id == tx.user_id and node is none)
    tx.guard_rule("only an operator places a household", is_operator or only_leaves)
  }
}
