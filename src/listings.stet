// The routes for each seller's listings.
import error
import json { Json }
import server/http { Request, Response, SignedIn }
import server/private_rows { Private }
import server/verbs { Verbs }
import ./access
import ./definition { Slug }
import ./fields { Title }
import ./listing { Listing }
import ./paging { Paging }
import ./state { database, State }
import ./views { FieldView }

pub fn add_routes(edit router: http.Router<Text>) {
  router.read("GET /listings", list)
  router.write("POST /listings", create)
  router.read("GET /listings/:id", show)
  router.write("PATCH /listings/:id", retitle)
  router.write("DELETE /listings/:id", delete)
}

data ListingView is Json { id: Text, category: Text, title: Text, fields: Map<Text, FieldView> }

fn view(state: State, id: Str, listing: Listing) -> ListingView {
  Listing { category, title } = listing
  matcher = state.matcher(category) else panic("a category is never removed")
  ListingView { id, category, title, fields: views.of_fields(fields.extract(matcher.value, title)) }
}

data ListingViews { listings: List<ListingView>, next: Text? }
ListingViews is Json { writes_null = true }

fn list(caller: SignedIn<Text>, request: Request, paging: Paging) -> ListingViews {
  database.read(request, state => {
    viewer = access.viewer_for(caller)
    rows = state.listings.all().under(viewer.seller())
    page = rows.page(paging.from, paging.limit, ((_, id), stored) => {
      view(state, id, try access.read_listing(viewer, stored))
    })

    ListingViews { listings: page.items, next: page.next }
  })
}

fn show(caller: SignedIn<Text>, request: Request, id: Str) -> ListingView {
  database.read(
    request,
    state => view(state, id, access.own_listing(state, access.viewer_for(caller), id)),
  )
}

data NewListing is Json { category: Slug, title: Title }

fn create(caller: SignedIn<Text>, request: Request, new: NewListing) -> Response {
  database.write(request, caller, (state, tx) => {
    if not state.categories.has(new.category) {
      fail error.with_field(error.bad_request("doesn't exist", code: "no_category"), "category")
    }

    id = tx.new_id()
    listing = Listing { category: new.category, title: new.title }
    state.listings.insert(access.writer_for(tx).key(id), Private(tx.user_id, listing))
    http.json_of(201, view(state, id, listing))
  })
}

data NewTitle is Json { title: Title }

fn retitle(caller: SignedIn<Text>, request: Request, id: Str, new: NewTitle) -> Response {
  database.write(request, caller, (state, tx) => {
    viewer = access.writer_for(tx)
    listing = Listing { ..access.own_listing(state, viewer, id), title: new.title }
    state.listings.put(viewer.key(id), Private(tx.user_id, listing))
    http.json_of(200, view(state, id, listing))
  })
}

fn delete(caller: SignedIn<Text>, request: Request, id: Str) -> Response {
  database.write(request, caller, (state, tx) => {
    viewer = access.writer_for(tx)
    _ = access.own_listing(state, viewer, id)
    state.listings.remove(viewer.key(id))
    http.empty(204)
  })
}
