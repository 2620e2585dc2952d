// The stored data, and the rules that it follows. Rows are kept in memory, and each change is
// synced to a log on disk before its response is sent.
import server/saved_state { Tx }
import server/store
import ./definition { Definition }
import ./roles { Role }

// The version starts at 1, and goes up by one each time that the definition is replaced.
pub data Category { version: Int, definition: Definition }

pub type State { pub categories: store.Table<Text, Category> = store.Table() }
pub State is store.Tables

pub const database = saved_state.Database<State>.new()

pub State is saved_state.Stored {
  keeps_members = true

  // This runs after every change, whichever route made it. If a rule is broken, nothing is saved.
  fn rules(before: State, after: State, edit tx: Tx) {
    State { categories } = after  // A new table won't compile until it's listed here.

    by_manager =
      categories.all_changes(before.categories, (_, _, _) => tx.role >= Role.manager.rank)
    tx.guard_rule("only a manager changes a category", by_manager)
  }
}
