// The stored data, and the rules that every change to it follows.
import server/saved_state { Tx }
import server/store
import ./color { ColorTable }

// A contributor's role is 0.
pub const designer_role = 1

pub type State {
  // By release number and theme.
  pub readonly tables: store.Table<(Int, Text), ColorTable> = store.Table(),
}

pub State is store.Tables

pub const database = saved_state.Database<State>.new()

pub State is saved_state.Stored {
  keeps_members = true

  fn rules(before: State, after: State, edit tx: Tx) {
    State { tables } = after  // A new table won't compile until it's listed here.

    tx.guard_rule("a release never changes", tables.all_old_rows(before.tables, _ => false))
  }
}
