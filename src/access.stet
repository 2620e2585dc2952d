// Who may see a listing. Handlers look inside one only through these functions.
import error
import server/http
import server/private_rows { Private, Reader }
import server/saved_state { Tx }
import ./listing { Listing }
import ./state { State }

// Who is asking. The field is private, so that handlers can't read a row themselves.
pub check Viewer { reader: Reader }

pub fn viewer_for(caller: http.SignedIn<Text>) -> Viewer {
  claim result.reader.owner == caller.id

  Viewer { reader: private_rows.read_as(caller.id) }
}

// Who a change is for, which a handler can't set. Use this inside a change, so that a proof of the
// rules knows it too.
pub fn writer_for(tx: Tx) -> Viewer {
  claim result.reader.owner == tx.user_id

  Viewer { reader: private_rows.read_as(tx.user_id) }
}

pub fn Viewer.seller(self) -> Str { @reader.owner }

// The key of one of the viewer's listings.
pub fn Viewer.key(self, id: Str) -> (Text, Text) { (@seller(), id) }

// Returns none if it's someone else's.
pub fn read_listing(viewer: Viewer, stored: Private<Listing>) -> Listing? {
  claim (result is not none) == (stored.owner == viewer.reader.owner)

  stored.read(viewer.reader)
}

// Someone else's listing gets 404, as if it didn't exist.
pub fn own_listing(state: State, viewer: Viewer, id: Str) -> Listing {
  stored = error.found(state.listings.get(viewer.key(id)))
  error.found(read_listing(viewer, stored))
}

// Managers test definitions against every seller's confirmed listings, and see no others.
pub fn read_for_trial(_manager: http.Staff<Text>, stored: Private<Listing>) -> Listing? {
  claim if result is some(listing) { not listing.confirmed.is_empty() }

  listing = try stored.read(private_rows.read_as(stored.owner))
  if listing.confirmed.is_empty() { none } else { listing }
}
