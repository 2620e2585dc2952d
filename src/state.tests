// These tests break each rule in `State.rules` on purpose. The routes never do, so nothing else
// would notice if a rule were weakened or removed.
import ./values { Value }

// Returns whether the rules let this member make this edit, when Ann has one listing.
fn is_allowed(user_id: Str, role: Role, make_edit: fn(edit State)) -> Bool {
  var before = State {}
  for id in ["giyim", "ev"] { before.publish(id, category(1)) }
  save(edit before, "ann", 0)
  before.note_withdrawal("ann", "0", "color")  // She has since confirmed it again.
  var after = copy before, tx = saved_state.fake_tx(user_id, Moment.epoch(), role.rank)
  make_edit(edit after)
  saved_state.run_rules(before, after, edit tx)
  tx.broken_rule is none
}

fn category(version: Int) -> Category {
  Category { version, definition: Definition { name: "Giyim", attributes: [] } }
}

fn socks(category_id: Str = "giyim") -> Listing {
  var listing = Listing(category_id, "Siyah Çorap")
  for attribute in ["color", "size"] { _ = listing.confirm(attribute, :value(Value { text: "a" })) }
  listing
}

fn save(edit state: State, seller: Str, number: Int, listing: Listing = socks()) {
  state.listings.put((seller, "{number}"), Private(seller, listing))
}

test "only a manager changes a category" {
  expect is_allowed("meral", :manager, state => state.categories.put("giyim", category(2)))
  expect not is_allowed("ann", :seller, state => state.categories.put("giyim", category(2)))
  expect not is_allowed("ann", :seller, state => state.categories.put("spor", category(1)))
}

test "a category stays, and each change is its next version" {
  expect is_allowed("meral", :manager, state => state.categories.put("spor", category(1)))
  expect not is_allowed("meral", :manager, state => state.categories.put("spor", category(2)))
  expect not is_allowed(
    "meral",
    :manager,
    state => state.categories.put("giyim", category(each(0, 3))),
  )
  expect not is_allowed("boss", :admin, state => state.categories.remove("ev"))
}

test "a listing stays in one category, which exists" {
  expect is_allowed("ann", :seller, state => save(edit state, "ann", 1, socks("ev")))
  expect not is_allowed("ann", :seller, state => save(edit state, "ann", 1, socks("spor")))
  expect not is_allowed("ann", :seller, state => save(edit state, "ann", 0, socks("ev")))
}

test "a seller changes only their own listings" {
  expect is_allowed("ann", :seller, state => state.listings.remove(("ann", "0")))
  expect not is_allowed("bo", each(Role.all), state => state.listings.remove(("ann", "0")))
  expect not is_allowed("bo", :seller, state => save(edit state, "ann", 1))
  expect not is_allowed(
    "bo",
    :seller,
    state => state.listings.put(("bo", "1"), Private("ann", socks())),
  )
}

// `asked` has the listing and the attribute that Ann has asked to withdraw.
fn may_edit(asked: (Text, Text)?, make_edit: fn(edit Listing)) -> Bool {
  var listing = socks()
  make_edit(edit listing)
  is_allowed("ann", :seller, state => {
    if asked is some((id, attribute)) { state.note_withdrawal("ann", id, attribute) }
    save(edit state, "ann", 0, listing)
  })
}

test "a confirmed value is never overwritten" {
  asked: (Text, Text)? = each(none, some(("0", "color")))
  expect may_edit(asked, listing => listing.title = "Beyaz")
  expect may_edit(asked, listing => _ = listing.confirm("brand", :no_value))
  expect not may_edit(asked, listing => listing = Listing("giyim", listing.title))
  expect not may_edit(asked, listing => {
    _ = listing.withdraw("color")
    _ = listing.confirm("color", :no_value)
  })

  expect not may_edit(asked, listing => {
    _ = listing.withdraw("color")
    listing.title = "Beyaz"
  })

  expect not may_edit(asked, listing => {
    for attribute in ["color", "size"] { _ = listing.withdraw(attribute) }
    _ = listing.confirm("brand", :no_value)
  })
}

test "a confirmed value is only dropped by the change in which its seller withdraws it" {
  expect may_edit(("0", "color"), listing => _ = listing.withdraw("color"))

  other: (Text, Text)? = each(none, some(("0", "size")), some(("1", "color")))
  expect not may_edit(other, listing => _ = listing.withdraw("color"))
}

test "a seller has at most 10,000 listings" {
  expect is_allowed("ann", :seller, state => for i in 1..10_000 { save(edit state, "ann", i) })
  expect not is_allowed("ann", :seller, state => for i in 1..10_001 { save(edit state, "ann", i) })
}

test "a removed member's listings are deleted, and nobody else's are" {
  var state = State {}, tx = saved_state.fake_tx("ann", Moment.epoch())
  for seller in ["ann", "bo"] {
    save(edit state, seller, 0)
    state.note_withdrawal(seller, "0", "color")
  }

  state.remove_member(edit tx, "ann")
  expect state.listings.size() == 1 and state.listings.has(("bo", "0"))
  expect state.withdrawals.all().keys() == ["bo"]
}
