// A member's role. A higher one includes the lower ones, and everyone who joins is a seller.
pub table Role | rank: Int {
  seller       | 0
  manager      | 1
  admin        | 2
}
