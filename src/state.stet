// The stored data, and the rules that it follows. Rows are kept in memory, and each change is
// synced to a log on disk before its response is sent.
import server/private_rows { Private }
import server/saved_state { Tx }
import server/store
import ./definition { Definition }
import ./listing { Listing }
import ./matcher { Matcher }
import ./roles { Role }

// The version starts at 1, and goes up by one each time that the definition is replaced.
pub data Category { version: Int, definition: Definition }

// `confirmed_in` has, by category, the listings that have any confirmed value.
pub data ListingIndexes { confirmed_in: store.Index<Text> }

pub ListingIndexes is store.Indexes<(Text, Text), Private<Listing>> {
  fn add_keys(edit self, _key: (Text, Text), stored: Private<Listing>) {
    listing = stored.read_for_index(@confirmed_in)
    if not listing.confirmed.is_empty() { @confirmed_in.add(listing.category) }
  }
}

pub type Listings = store.Table<(Text, Text), Private<Listing>, store.InMemory, ListingIndexes>

// A seller's request to withdraw a confirmed value. `number` tells it from their earlier ones.
data Withdrawal { number: Int, listing: Text, attribute: Text }

pub type State {
  pub readonly categories: store.Table<Text, Category> = store.Table(),
  // Each category has a matcher, which is made from its definition. They aren't saved, so that a
  // release which splits words differently doesn't find stale ones.
  matchers: store.Table<Text, Frozen<Matcher>, store.Unsaved> = store.Table(),
  // By seller and id.
  pub readonly listings: Listings = store.Table(),
  // Each seller's latest. The rules can't see a request, so they learn of it from here.
  withdrawals: store.Table<Text, Withdrawal, store.Unsaved> = store.Table(),
}

pub State is store.Tables

pub const database = saved_state.Database<State>.new()

// Fails, and changes nothing, if the definition is flawed.
pub fn State.publish(edit self, id: Str, take category: Category) {
  proved require category.definition.can_be_sent_back()

  // Titles are read by the definition that was just published, and not by an earlier one.
  claim if succeeds {
    @matchers.get(id) is some(made)
      and identical(made.value, Matcher.new((old category).definition))
  }

  @matchers.put(id, Frozen.of(Matcher.new(category.definition)))
  @categories.put(id, category)
}

// Call this at each start, before any request is served. It fails if a saved definition is now
// flawed, so a release that makes two phrases the same has to mend those definitions first.
pub fn State.make_matchers(edit self) {
  for row in @categories.all() {
    @matchers.put(row.key(), Frozen.of(Matcher.new(row.value().definition)))
  }
}

// Returns none if there's no such category.
pub fn State.matcher(self, category: Str) -> Frozen<Matcher>? { @matchers.get(category) }

pub fn State.add_listing(edit self, key: (Text, Text), take stored: Private<Listing>) {
  @listings.insert(key, stored)
}

pub fn State.put_listing(edit self, key: (Text, Text), take stored: Private<Listing>) {
  @listings.put(key, stored)
}

// Its confirmed values go with it, so a claim in main.stet says who may call this.
pub fn State.delete_listing(edit self, seller: Str, id: Str) { @listings.remove((seller, id)) }

// Lets this change drop that confirmed value. A claim in main.stet says who may call this.
pub fn State.note_withdrawal(edit self, seller: Str, listing: Str, attribute: Str) {
  number = (@withdrawals.get(seller)?.number else 0) + 1
  @withdrawals.put(seller, Withdrawal { number, listing, attribute })
}

// Deletes a removed member's listings. The library calls it as that member.
pub fn State.remove_member(edit self, edit tx: Tx, _member_id: Str) {
  // A new table won't compile until it's listed here.
  State { categories: _, matchers: _, listings: _, withdrawals: _ } = self
  _ = @listings.remove_range(:under(tx.user_id))
  @withdrawals.remove(tx.user_id)
}

pub State is saved_state.Stored {
  keeps_members = true

  // This runs after every change, whichever route made it. If a rule is broken, nothing is saved.
  fn rules(before: State, after: State, edit tx: Tx) {
    // A new table won't compile until it's listed here.
    State { categories, matchers: _, listings, withdrawals } = after

    by_manager =
      categories.all_changes(before.categories, (_, _, _) => tx.role >= Role.manager.rank)
    kept_by_manager = tx.keeps_rule("only a manager changes a category", by_manager)
    proved require kept_by_manager

    // Listings rely on their category, and managers on its version to notice each other's changes.
    moves_on = categories.all_changes(before.categories, (_, was, now) => {
      now is some(later) and later.version - 1 == (was?.version else 0)
    })

    kept_moves_on = tx.keeps_rule("a category stays, and each change is its next version", moves_on)
    proved require kept_moves_on

    only_own = listings.all_changes(before.listings, ((seller, _), _, now) => {
      seller == tx.user_id and (now is none or now?.owner == seller)
    })

    kept_only_own = tx.keeps_rule("a seller changes only their own listings", only_own)
    proved require kept_only_own

    // A withdrawal only counts in the change that noted it.
    latest = withdrawals.get(tx.user_id)
    asked = if latest == before.withdrawals.get(tx.user_id) { none } else { latest }
    never_overwritten = listings.all_changes(before.listings, ((_, id), was, now) => {
      (some(earlier), some(later)) = (was, now) else return true
      reader = private_rows.read_as(earlier.owner)
      withdrawn = if asked?.listing == id { asked?.attribute } else { none }
      earlier.read(reader) is some(a)
        and later.read(reader) is some(b)
        and keeps_answers(a, b, withdrawn)
    })

    kept_never_overwritten =
      tx.keeps_rule("a confirmed value is never overwritten", never_overwritten)
    proved require kept_never_overwritten

    in_one_category = listings.all_changes(before.listings, (_, was, now) => {
      later = now else return true
      category = category_of(later)
      if was is some(earlier) {
        category_of(earlier) == category
      } else {
        category is some(id) and categories.has(id)
      }
    })

    kept_in_one_category =
      tx.keeps_rule("a listing stays in one category, which exists", in_one_category)
    proved require kept_in_one_category

    // A request may break this rule. It has a message, so that gets 409 and not 500.
    count = listings.count_under(tx.user_id)
    tx.guard_rule(
      "a seller has at most 10,000 listings",
      count <= 10_000 or count <= before.listings.count_under(tx.user_id),
      message: "You have too many listings.",
    )
  }
}

// An answer can only go if the seller has asked to withdraw it, in a change that does nothing else.
fn keeps_answers(was: Listing, now: Listing, withdrawn: Text?) -> Bool {
  does_nothing_else = now.title == was.title and now.confirmed.size == was.confirmed.size - 1
  every attribute, answer in was.confirmed {
    if now.confirmed.get(attribute) is some(kept) {
      kept == answer
    } else {
      attribute == withdrawn and does_nothing_else
    }
  }
}

fn category_of(stored: Private<Listing>) -> Text? {
  stored.read(private_rows.read_as(stored.owner))?.category
}
