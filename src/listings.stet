// The routes for each seller's listings.
import error
import json { Json }
import server/http { Request, Response, SignedIn }
import server/private_rows { Private }
import server/verbs { Verbs }
import ./access { Viewer }
import ./answers { Answer }
import ./definition { Phrase, Slug }
import ./fields { Title }
import ./listing { Listing }
import ./matcher { Matcher }
import ./paging { Paging }
import ./state { database, State }
import ./views { FieldView }

pub fn add_routes(edit router: http.Router<Text>) {
  router.read("GET /listings", list)
  router.write("POST /listings", create)
  router.read("GET /listings/:id", show)
  router.write("PATCH /listings/:id", retitle)
  router.write("DELETE /listings/:id", delete)
  router.write("POST /listings/:id/confirmations", confirm)
  router.write("DELETE /listings/:id/confirmations/:attribute", withdraw)

  // It reads the title twice, which for the hardest takes longer than a change usually may.
  router.with(http.Options { cpu: 5s }, group => {
    group.write("POST /listings/:id/acceptance", accept)
  })
}

data ListingView is Json { id: Text, category: Text, title: Text, fields: Map<Text, FieldView> }

fn view(state: State, id: Str, listing: Listing) -> ListingView {
  claim result.title == listing.title
  claim views.show(
    result.fields,
    fields.extract(matcher_for(state, listing).value, listing.title, listing.confirmed),
  )
  claim every key, answer in listing.confirmed {
    result.fields.get(key) is some(it) and it.is_confirmed(answer)
  }

  extracted = fields.extract(matcher_for(state, listing).value, listing.title, listing.confirmed)
  ListingView {
    id,
    category: listing.category,
    title: listing.title,
    fields: views.of_fields(extracted),
  }
}

fn matcher_for(state: State, listing: Listing) -> Frozen<Matcher> {
  state.matcher(listing.category) else panic("a category is never removed")
}

data ListingViews { listings: List<ListingView>, next: Text? }
ListingViews is Json { writes_null = true }

fn list(caller: SignedIn<Text>, request: Request, paging: Paging) -> ListingViews {
  database.read(request, state => {
    viewer = access.viewer_for(caller)
    rows = state.listings.all().under(viewer.seller())
    page = rows.page(paging.from, paging.limit, ((_, id), stored) => {
      view(state, id, try access.read_listing(viewer, stored))
    })

    ListingViews { listings: page.items, next: page.next }
  })
}

fn show(caller: SignedIn<Text>, request: Request, id: Str) -> ListingView {
  database.read(request, state => own_view(state, access.viewer_for(caller), id))
}

fn own_view(state: State, viewer: Viewer, id: Str) -> ListingView {
  view(state, id, access.own_listing(state, viewer, id))
}

data NewListing is Json { category: Slug, title: Title }

fn create(caller: SignedIn<Text>, request: Request, new: NewListing) -> Response {
  database.write(request, caller, (state, tx) => {
    if not state.categories.has(new.category) {
      fail error.with_field(error.bad_request("doesn't exist", code: "no_category"), "category")
    }

    id = tx.new_id()
    listing = Listing(new.category, new.title)
    state.add_listing(access.writer_for(tx).key(id), Private(tx.user_id, listing))
    http.json_of(201, view(state, id, listing))
  })
}

data NewTitle is Json { title: Title }

fn retitle(caller: SignedIn<Text>, request: Request, id: Str, new: NewTitle) -> Response {
  database.write(request, caller, (state, tx) => {
    viewer = access.writer_for(tx)
    var listing = access.own_listing(state, viewer, id)
    listing.title = new.title
    save(edit state, viewer, id, listing)
  })
}

fn save(edit state: State, viewer: Viewer, id: Str, listing: Listing) -> Response {
  claim before State.put_listing(_, _, stored) {
    identical(stored, Private(viewer.seller(), listing))
  }

  state.put_listing(viewer.key(id), Private(viewer.seller(), listing))
  http.json_of(200, view(state, id, listing))
}

// A null value says that the product has none. It can't be left out, so that isn't said by
// accident.
data GivenAnswer { value: Phrase??, unit: Phrase? }
type GivenAnswers = Map<Text, GivenAnswer> where not it.is_empty(), "can't be empty"
data Confirmations is Json { fields: GivenAnswers }

// Confirming a reading, choosing from a tie and correcting a field are all done by naming the
// value. So what's saved is what the seller saw, even if the definition has changed since.
fn confirm(caller: SignedIn<Text>, request: Request, id: Str, given: Confirmations) -> Response {
  database.write(request, caller, (state, tx) => {
    viewer = access.writer_for(tx)
    var listing = access.own_listing(state, viewer, id)
    matcher = matcher_for(state, listing)
    spec earlier = listing.confirmed
    for key, field in given.fields {
      invariant every attribute, kept in earlier { listing.confirmed.get(attribute) == kept }

      answer = answer_to(matcher.value, key, field) catch e {
        fail error.with_field(e, "fields.{key}")
      }

      if not listing.confirm(key, answer) {
        refusal = error.conflict("already has another confirmed value", code: "already_confirmed")
        fail error.with_field(refusal, "fields.{key}")
      }
    }

    save(edit state, viewer, id, listing)
  })
}

fn answer_to(matcher: Matcher, key: Str, given: GivenAnswer) -> Answer {
  attribute = matcher.attribute(key)
    else fail error.bad_request("isn't an attribute of this category", code: "no_attribute")
  value = given.value else fail error.bad_request("needs a value, or null", code: "bad_value")
  text = value else return :no_value
  :value(answers.value_from_seller(attribute, text, given.unit))
}

fn accept(caller: SignedIn<Text>, request: Request, id: Str) -> Response {
  // It changes no listing but the one that the request names.
  claim before State.put_listing(_, key, _) { key.1 == id }
  claim never uses State.add_listing

  // Each value that it saves is one that `GET` would have shown just before, letter for letter.
  claim before save(state, viewer, _, saved) {
    if own_view(state, viewer, id) returns shown {
      every key, answer in saved.confirmed {
        shown.fields.get(key) is some(it) and (it.is_confirmed(answer) or it.suggests(answer))
      }
    }
  }

  database.write(request, caller, (state, tx) => {
    viewer = access.writer_for(tx)
    var listing = access.own_listing(state, viewer, id)
    listing.accept(matcher_for(state, listing).value)
    save(edit state, viewer, id, listing)
  })
}

fn withdraw(caller: SignedIn<Text>, request: Request, id: Str, attribute: Slug) -> Response {
  // The rules let it drop just the value that the request names.
  claim before State.note_withdrawal(_, _, listing_id, key) {
    listing_id == id and key == attribute
  }

  database.write(request, caller, (state, tx) => {
    viewer = access.writer_for(tx)
    var listing = access.own_listing(state, viewer, id)
    if not listing.withdraw(attribute) { fail error.not_found() }
    state.note_withdrawal(viewer.seller(), id, attribute)
    save(edit state, viewer, id, listing)
  })
}

fn delete(caller: SignedIn<Text>, request: Request, id: Str) -> Response {
  claim before State.delete_listing(_, _, deleted) { deleted == id }

  database.write(request, caller, (state, tx) => {
    viewer = access.writer_for(tx)
    _ = access.own_listing(state, viewer, id)
    state.delete_listing(viewer.seller(), id)
    http.empty(204)
  })
}

// Whatever happens to another seller's listing, asking for any listing gives the same reply or the
// same refusal. Nothing calls this, and it's only here to be proved.
pub fn hides_other_listings(
  edit state: State,
  viewer: Viewer,
  asked: Str,
  other: (Text, Text),
  changed: Private<Listing>?,
) -> ProofOnly<Bool> fails nothing {
  claim result

  if other.0 == viewer.seller() { return proof_only(true) }
  before = reply_to(state, viewer, asked)
  if changed is some(row) {
    state.put_listing(other, row)
  } else {
    state.delete_listing(other.0, other.1)
  }

  after = reply_to(state, viewer, asked)
  proof_only(identical(before, after))
}

type Reply = shown(ListingView) | refused(error.Error)

fn reply_to(state: State, viewer: Viewer, id: Str) -> Reply {
  :shown(own_view(state, viewer, id) catch refusal { return :refused(refusal) })
}
