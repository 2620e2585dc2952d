pub const admin_rank = 2  // A route's type can name a constant, but not a table's column.

// A member's role. A higher one includes the lower ones, and everyone who joins is a seller.
pub table Role | rank: Int {
  seller       | 0
  manager      | 1
  admin        | admin_rank
}
