// Searches for the best sets of one group of rivals' bids.
import ./bidding { Bid }

// The search is exact, and its work doubles with each attribute that competes for the same words.
// If more than this many do, none of their readings is picked, and all are left to the seller.
pub const max_rivals = 10

// A point in the search. The words before `word` are dealt with, and `free` has a bit for each
// attribute that's still without a reading.
data Point { word: Int, free: Int }

// Taking the bid at position `bid`, which fills the attribute with this `bit`.
data Move { bid: Size, bit: Int, end: Int, score: Int }

// `moves` has those that start at each word, and `totals` the most that can still be scored from
// each point.
pub type Search {
  moves: List<List<Move>>,
  all_free: Int,
  totals: List<Int>,
  pub readonly bids: ProofOnly<List<Bid>>,
  pub readonly rivals: ProofOnly<List<Size>>,
}
  claim are_bids(@moves, @bids, @rivals)

// Each move takes one of the rivals' bids.
spec fn are_bids(moves: [List<Move>], bids: [Bid], rivals: [Size]) -> Bool {
  every word in 0..moves.size {
    every move in moves[word] {
      bids.get(move.bid) is some(bid)
        and rivals.has(bid.attribute)
        and bid.words.start == word
        and bid.words.end == move.end
    }
  }
}

pub fn Search.new(bids: [Bid], rivals: [Size]) -> Search {
  claim result.bids == bids and result.rivals == rivals

  var moves = List<List<Move>>()
  for at, bid in bids {
    invariant are_bids(moves, bids, rivals)

    rival = rivals.find(bid.attribute) else continue
    moves.grow_to(bid.words.end, [])
    moves[bid.words.start].push(Move {
      bid: at,
      bit: 1 << rival,
      end: bid.words.end,
      score: bid.score,
    })
  }

  subsets = 1 << rivals.size
  var totals = List.filled((moves.size + 1) * subsets, 0)
  for word in reverse 0..moves.size {
    for free in 0..subsets {
      var total = totals[(word + 1) * subsets + free]
      for move in moves[word] {
        if (free & move.bit) != 0 {
          total = max(total, move.score + totals[move.end * subsets + (free ^ move.bit)])
        }
      }

      totals[word * subsets + free] = total
    }
  }

  Search {
    moves,
    all_free: subsets - 1,
    totals,
    bids: proof_only(bids),
    rivals: proof_only(rivals),
  }
}

fn Search.start(self) -> Point { Point { word: 0, free: @all_free } }

fn Search.place_of(self, point: Point) -> Int { point.word * (@all_free + 1) + point.free }

fn Search.total(self, point: Point) -> Int { @totals[@place_of(point)] }

fn Point.after(self, move: Move) -> Point { Point { word: move.end, free: @free ^ move.bit } }

fn Point.skipped(self) -> Point { Point { word: @word + 1, free: @free } }

fn Search.is_best(self, point: Point, move: Move) -> Bool {
  (point.free & move.bit) != 0 and move.score + @total(point.after(move)) == @total(point)
}

// Returns whether every set without the attribute that has this bit is worse than the best.
pub fn Search.needs(self, bit: Int) -> Bool {
  @total(Point { word: 0, free: @all_free ^ bit }) < @total(@start())
}

pub fn Search.first_best_set(self) -> List<Size> {
  claim every at in result { at < @bids.size and @rivals.has(@bids[at].attribute) }
  claim every i in result {
    every j in result { i == j or not @bids[i].words.overlaps(@bids[j].words) }
  }

  var taken = List<Size>(), point = @start()
  while point.word < @moves.size {
    invariant every at in taken {
      at < @bids.size and @rivals.has(@bids[at].attribute) and @bids[at].words.end <= point.word
    }

    invariant every i in taken {
      every j in taken { i == j or not @bids[i].words.overlaps(@bids[j].words) }
    }

    if @moves[point.word].first_where(move => @is_best(point, move)) is some(move) {
      taken.push(move.bid)
      point = point.after(move)
    } else {
      point = point.skipped()
    }
  }

  taken
}

// Follows every path that loses no score.
pub fn Search.bids_in_any_best_set(self) -> List<Size> {
  claim every at in result { at < @bids.size and @rivals.has(@bids[at].attribute) }

  var taken = List<Size>(), is_reached = List.filled(@totals.size, false)
  is_reached[@place_of(@start())] = true
  for word, moves in @moves {
    var is_taken = List.filled(moves.size, false)
    for free in 0..=@all_free {
      point = Point { word, free }
      if not is_reached[@place_of(point)] { continue }
      if @total(point.skipped()) == @total(point) { is_reached[@place_of(point.skipped())] = true }
      for at, move in moves {
        if not @is_best(point, move) { continue }
        is_reached[@place_of(point.after(move))] = true
        if not replace(edit is_taken[at], true) { taken.push(move.bid) }
      }
    }
  }

  taken
}
