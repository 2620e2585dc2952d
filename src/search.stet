// Searches for the best sets of one group of rivals' bids.
part proofs/search

import ./bidding { Bid, BidSet, Score }

// The search is exact, and its work doubles with each attribute that competes for the same words.
// If more than this many do, none of their readings is picked, and all are left to the seller.
pub const max_rivals = 10

// A point in the search. The words before `word` are dealt with, and `free` has a bit for each
// attribute that's still without a reading.
data Point { word: Int, free: Int }

// An attribute's position among the rivals, which is also its bit.
pub type Rival = Int where 0 <= it < max_rivals

// Taking the bid at position `bid`.
data Move { bid: Size, rival: Rival, end: Int, score: Score }

// `moves` has those that start at each word, and `totals` the most that can still be scored from
// each point.
pub type Search {
  moves: List<List<Move>>,
  all_free: Int,
  totals: List<Int>,
  pub readonly bids: ProofOnly<List<Bid>>,
  pub readonly rivals: ProofOnly<List<Size>>,
}
  claim @rivals.size <= max_rivals and @all_free == (1 << @rivals.size) - 1
  claim are_bids(@moves, @bids, @rivals) and has_bids(@moves, @bids, @rivals, @bids.size)
  claim go_forward(@moves, @rivals.size)
  claim is_filled(@totals, @moves, @all_free + 1, 0)

pub fn Search.new(bids: [Bid], rivals: [Size]) -> Search {
  require rivals.size <= max_rivals
  claim result.bids == bids and result.rivals == rivals

  moves = moves_for(bids, rivals)
  Search {
    totals: totals_for(moves, rivals.size),
    moves,
    all_free: (1 << rivals.size) - 1,
    bids: proof_only(bids),
    rivals: proof_only(rivals),
  }
}

fn moves_for(bids: [Bid], rivals: [Size]) -> List<List<Move>> {
  require rivals.size <= max_rivals
  claim are_bids(result, bids, rivals) and has_bids(result, bids, rivals, bids.size)
  claim go_forward(result, rivals.size)

  var moves = List<List<Move>>()
  for at, bid in bids {
    rival = rivals.find(bid.attribute) else continue
    moves.grow_to(bid.words.end, [])
    moves[bid.words.start].push(Move { bid: at, rival, end: bid.words.end, score: bid.score })
  }

  moves
}

fn totals_for(moves: [List<Move>], rival_count: Size) -> List<Int> {
  require rival_count <= max_rivals
  proved require go_forward(moves, rival_count)
  claim is_filled(result, moves, 1 << rival_count, 0)

  subsets = 1 << rival_count
  var totals = List.filled((moves.size + 1) * subsets, 0)
  for word in reverse 0..moves.size {
    invariant is_filled(totals, moves, subsets, word)

    for free in 0..subsets {
      invariant every it in 0..free { totals[word * subsets + it] == most(moves, word, it) }

      var total = totals[(word + 1) * subsets + free]
      for done, move in moves[word] {
        invariant total == most_with(moves, word, free, done)

        if has(free, move.rival) {
          proof bits_are_apart(free, rival_count, move.rival, move.rival)
          prove totals[move.end * subsets + without(free, move.rival)]
            == most(moves, move.end, without(free, move.rival))
          total = max(total, move.score + totals[move.end * subsets + without(free, move.rival)])
        }
      }

      totals[word * subsets + free] = total
    }
  }

  totals
}

fn has(free: Int, rival: Rival) -> Bool { (free & (1 << rival)) != 0 }

fn without(free: Int, rival: Rival) -> Int { free ^ (1 << rival) }

fn Search.start(self) -> Point { Point { word: 0, free: @all_free } }

fn Search.place_of(self, point: Point) -> Int { point.word * (@all_free + 1) + point.free }

fn Search.total(self, point: Point) -> Int {
  proved require @is_point(point.word, point.free)
  claim result == most(@moves, point.word, point.free)

  @totals[@place_of(point)]
}

fn Point.after(self, move: Move) -> Point {
  Point { word: move.end, free: without(@free, move.rival) }
}

fn Point.skipped(self) -> Point { Point { word: @word + 1, free: @free } }

fn Search.is_best(self, point: Point, move: Move) -> Bool {
  proved require @is_point(point.word, point.free)
    and point.word < @moves.size
    and @moves[point.word].has(move)
  claim result == loses_nothing(@moves, point.word, point.free, move)

  proof bits_are_apart(point.free, @rivals.size, move.rival, move.rival)
  has(point.free, move.rival) and move.score + @total(point.after(move)) == @total(point)
}

// Returns whether every set without this rival is worse than the best.
pub fn Search.needs(self, rival: Rival) -> Bool {
  proved require rival < @rivals.size
  claim every set: BidSet {
    if result and @is_topped_by(set) { set.fills(@bids, @rivals[rival]) }
  }

  proof bits_are_apart(@all_free, @rivals.size, rival, rival)
  prove every set: BidSet {
    if set.is_allowed(@bids) and not set.fills(@bids, @rivals[rival]) {
      set.share(@bids, @rivals, 0) <= most(@moves, 0, without(@all_free, rival))
    }
  } by {
    none_scores_more(self, set, 0, without(@all_free, rival))
  }

  @total(Point { word: 0, free: without(@all_free, rival) }) < @total(@start())
}

// Returns whether this rival adds to the best total, whichever of the others take part.
pub fn Search.always_needs(self, rival: Rival) -> Bool {
  proved require rival < @rivals.size

  for free in 0..=@all_free {
    if not has(free, rival) { continue }
    others = without(free, rival)
    if @total(Point { word: 0, free: others }) == @total(Point { word: 0, free }) { return false }
  }

  true
}

// The set is allowed, and the rivals score as much in it as the search found that they can.
pub spec fn Search.is_topped_by(self, set: BidSet) -> Bool {
  set.is_allowed(@bids) and set.share(@bids, @rivals, 0) >= @top()
}

pub spec fn Search.top(self) -> Int { most(@moves, 0, @all_free) }

pub fn Search.first_best_set(self) -> List<Size> {
  claim every at in result { at < @bids.size and @rivals.has(@bids[at].attribute) }
  claim BidSet.of(result).is_allowed(@bids)
  claim BidSet.of(result).share(@bids, @rivals, 0) == @top()

  var taken = List<Size>(), point = @start()
  proof sum_bounds(
    range_list(0, @bids.size),
    at => BidSet.of(taken).worth(@bids, @rivals, 0, at),
    0,
    0,
  )
  while point.word < @moves.size {
    invariant @is_point(point.word, point.free)
    invariant every at in taken {
      @bids.get(at) is some(bid)
        and bid.words.end <= point.word
        and @rivals.find(bid.attribute) is some(rival)
        and not has(point.free, rival)
    }

    invariant BidSet.of(taken).is_allowed(@bids)
    invariant BidSet.of(taken).share(@bids, @rivals, 0) + most(@moves, point.word, point.free)
      == @top()

    proof most_is_best_step(@moves, point.word, point.free, @moves[point.word].size)
    if @moves[point.word].first_where(move => @is_best(point, move)) is some(move) {
      prove every other in 0..@rivals.size {
        has(without(point.free, move.rival), other)
          == (other != move.rival and has(point.free, other))
      } by {
        bits_are_apart(point.free, @rivals.size, move.rival, other)
      }

      proof bits_are_apart(point.free, @rivals.size, move.rival, move.rival)
      spec before = BidSet.of(taken)
      taken.push(move.bid)
      proof shares_differ_by(before, 0, BidSet.of(taken), 0, @bids, @rivals, move.bid)
      point = point.after(move)
    } else {
      point = point.skipped()
    }
  }

  taken
}

// Follows every path that loses no score, and returns whether each bid is on one.
pub fn Search.bids_in_any_best_set(self, bid_count: Size) -> List<Bool> {
  proved require bid_count == @bids.size
  claim result.size == bid_count
  claim every at, is_in in result {
    if is_in { @rivals.has(@bids[at].attribute) }
  }

  claim every set: BidSet {
    if @is_topped_by(set) {
      every at, bid in @bids {
        if set.has(at) and @rivals.has(bid.attribute) { result[at] }
      }
    }
  }

  var is_taken = List.filled(bid_count, false), is_reached = List.filled(@totals.size, false)
  is_reached[@place_of(@start())] = true
  for word in 0..@moves.size {
    invariant @has_followed(is_reached, is_taken, word, 0)

    for free in 0..@all_free + 1 {
      invariant @has_followed(is_reached, is_taken, word, free)

      point = Point { word, free }
      if is_reached[@place_of(point)] { @follow(point, edit is_reached, edit is_taken) }
    }
  }

  prove every set: BidSet {
    if @is_topped_by(set) {
      every at, bid in @bids {
        if set.has(at) and @rivals.has(bid.attribute) { is_taken[at] }
      }
    }
  } by {
    best_path_is_taken(self, set, is_reached, is_taken, 0, @all_free)
  }

  is_taken
}

// Takes each step from this point that loses no score.
fn Search.follow(self, point: Point, edit is_reached: List<Bool>, edit is_taken: List<Bool>) {
  proved require @is_point(point.word, point.free) and point.word < @moves.size
  proved require is_reached.size == @totals.size and is_taken.size == @bids.size
  claim @is_followed(is_reached, is_taken, point.word, point.free)
  claim only_gains(old is_reached, is_reached, (point.word + 1) * (@all_free + 1))
    and only_gains(old is_taken, is_taken, 0)
  claim every at, is_in in is_taken {
    if is_in { (old is_taken)[at] or @rivals.has(@bids[at].attribute) }
  }

  if @total(point.skipped()) == @total(point) { is_reached[@place_of(point.skipped())] = true }
  for move in @moves[point.word] {
    invariant only_gains(old is_reached, is_reached, (point.word + 1) * (@all_free + 1))
      and only_gains(old is_taken, is_taken, 0)

    invariant if most(@moves, point.word + 1, point.free) == most(@moves, point.word, point.free) {
      @is_marked(is_reached, point.word + 1, point.free)
    }

    if not @is_best(point, move) { continue }
    is_reached[@place_of(point.after(move))] = true
    is_taken[move.bid] = true
  }
}
