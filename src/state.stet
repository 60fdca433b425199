// The stored data, and the rules that it follows. Rows are kept in memory, and each change is
// synced to a log on disk before its response is sent.
import server/private_rows { Private }
import server/saved_state { Tx }
import server/store

pub type Title = Text where 1 <= it.char_count() <= 200

pub data Heading { title: Title }

// Each `Private` row is owned by its notebook's id, and can only be read through access.stet.
pub type State { pub notebooks: store.Table<Text, Private<Heading>> = store.Table() }
pub State is store.Tables

pub const database = saved_state.Database<State>.new()

pub State is saved_state.Stored {
  keeps_members = true

  // This runs after every change, whichever route made it. If a rule is broken, nothing is saved.
  fn rules(before: State, after: State, edit tx: Tx) {
    // A new table won't compile until it's listed here.
    State { notebooks } = after

    is_filed = notebooks.all_changes(before.notebooks, (id, _, row) => (row?.owner else id) == id)
    tx.guard_rule("a row belongs to the notebook in its key", is_filed)
  }
}
