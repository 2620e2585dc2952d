// The stored data, and the rules that it follows. Rows are kept in memory, and each change is
// synced to a log on disk before its response is sent.
import server/saved_state { Tx }
import server/store
import ./definition { Definition }
import ./matcher { Matcher }
import ./roles { Role }

// The version starts at 1, and goes up by one each time that the definition is replaced.
pub data Category { version: Int, definition: Definition }

// Each category has a matcher, which is made from its definition. They aren't saved, so that a
// release which splits words differently doesn't find stale ones.
pub type State {
  pub readonly categories: store.Table<Text, Category> = store.Table(),
  matchers: store.Table<Text, Frozen<Matcher>, store.Unsaved> = store.Table(),
}

pub State is store.Tables

pub const database = saved_state.Database<State>.new()

// Fails, and changes nothing, if the definition is flawed.
pub fn State.publish(edit self, id: Str, take category: Category) {
  @matchers.put(id, Frozen.of(Matcher.new(category.definition)))
  @categories.put(id, category)
}

// Call this at each start, before any request is served.
pub fn State.make_matchers(edit self) {
  for row in @categories.all() {
    @matchers.put(row.key(), Frozen.of(Matcher.new(row.value().definition)))
  }
}

// Returns none if there's no such category.
pub fn State.matcher(self, category: Str) -> Frozen<Matcher>? { @matchers.get(category) }

pub State is saved_state.Stored {
  keeps_members = true

  // This runs after every change, whichever route made it. If a rule is broken, nothing is saved.
  fn rules(before: State, after: State, edit tx: Tx) {
    State { categories, matchers: _ } = after  // A new table won't compile until it's listed here.

    by_manager =
      categories.all_changes(before.categories, (_, _, _) => tx.role >= Role.manager.rank)
    tx.guard_rule("only a manager changes a category", by_manager)
  }
}
