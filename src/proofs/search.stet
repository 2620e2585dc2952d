// Why the search's totals are the most that any allowed set can score.
part of search

// Each move takes one of the rivals' bids.
spec fn are_bids(moves: [List<Move>], bids: [Bid], rivals: [Size]) -> Bool {
  every word in 0..moves.size {
    every move in moves[word] {
      bids.get(move.bid) is some(bid)
        and rivals.find(bid.attribute) == move.rival
        and bid.words.start == word
        and bid.words.end == move.end
        and bid.score == move.score
    }
  }
}

// Each of the rivals' bids, among the first `count`, has a move.
spec fn has_bids(moves: [List<Move>], bids: [Bid], rivals: [Size], count: Int) -> Bool {
  every at, bid in bids {
    if at < count and rivals.has(bid.attribute) {
      bid.words.end <= moves.size and any move in moves[bid.words.start] { move.bid == at }
    }
  }
}

spec fn go_forward(moves: [List<Move>], rival_count: Int) -> Bool {
  every word in 0..moves.size {
    every move in moves[word] { word < move.end <= moves.size and move.rival < rival_count }
  }
}

// The totals are right from the word `first` on.
spec fn is_filled(totals: [Int], moves: [List<Move>], subsets: Int, first: Int) -> Bool {
  first >= 0 and totals.size == (moves.size + 1) * subsets and every word in first..=moves.size {
    every free in 0..subsets { totals.get(word * subsets + free) == most(moves, word, free) }
  }
}

// The most that can be scored from a point.
spec fn most(moves: [List<Move>], word: Int, free: Int) -> Int {
  if 0 <= word < moves.size { most_with(moves, word, free, moves[word].size) } else { 0 }
}

// The same, if only the first `count` of the moves at that word may be taken.
spec fn most_with(moves: [List<Move>], word: Int, free: Int, count: Int) -> Int {
  decreases (moves.size - word, count)

  // Each move clears a bit of `free`, so no total comes near overflowing.
  claim 0 <= result <= 1_000_000 * max(free, 0)

  if not (0 <= word < moves.size) { return 0 }
  if not (0 < count <= moves[word].size) {
    return most_with(moves, word + 1, free, (moves.get(word + 1)?.size else 0))
  }

  move = moves[word][count - 1]
  others = most_with(moves, word, free, count - 1)
  if not (word < move.end <= moves.size and 0 <= free < 1024 and has(free, move.rival)) {
    return others
  }

  max(
    others,
    move.score
      + most_with(moves, move.end, without(free, move.rival), (moves.get(move.end)?.size else 0)),
  )
}

spec fn Search.is_point(self, word: Int, free: Int) -> Bool {
  0 <= word <= @moves.size and 0 <= free <= @all_free
}

spec fn loses_nothing(moves: [List<Move>], word: Int, free: Int, move: Move) -> Bool {
  0 <= free < 1024
    and has(free, move.rival)
    and move.score + most(moves, move.end, without(free, move.rival)) == most(moves, word, free)
}

proof fn bits_are_apart(free: Int, count: Int, rival: Rival, other: Rival) {
  require 0 <= count <= max_rivals and 0 <= free < 1 << count and rival < count and other < count
  claim free < 1024 and 0 <= without(free, rival) < 1 << count
  claim has(without(free, rival), other) == (has(free, other) != (other == rival))
  claim if free == (1 << count) - 1 { has(free, other) }
}

// No step from a point scores more than the most, and one of them scores that.
proof fn most_is_best_step(moves: [List<Move>], word: Int, free: Int, count: Int) {
  require 0 <= word < moves.size and 0 <= count <= moves[word].size and 0 <= free < 1024
  require every move in moves[word] { word < move.end <= moves.size }
  decreases count

  spec top = most_with(moves, word, free, count)
  claim top >= most(moves, word + 1, free)
  claim every i in 0..count {
    if has(free, moves[word][i].rival) {
      top
        >= moves[word][i].score
          + most(moves, moves[word][i].end, without(free, moves[word][i].rival))
    }
  }

  claim top == most(moves, word + 1, free) or any i in 0..count {
    has(free, moves[word][i].rival)
      and top
        == moves[word][i].score
          + most(moves, moves[word][i].end, without(free, moves[word][i].rival))
  }

  if count > 0 { most_is_best_step(moves, word, free, count - 1) }
}

proof fn shares_differ_by(
  less: BidSet,
  less_from: Int,
  more: BidSet,
  more_from: Int,
  bids: [Bid],
  rivals: [Size],
  at: Int,
) {
  require 0 <= at < bids.size
  require every i in 0..bids.size {
    i == at or less.worth(bids, rivals, less_from, i) == more.worth(bids, rivals, more_from, i)
  }

  claim more.share(bids, rivals, more_from) - less.share(bids, rivals, less_from)
    == more.worth(bids, rivals, more_from, at) - less.worth(bids, rivals, less_from, at)
}

// The set is allowed, and its rivals that have a bid from this word on are still free.
spec fn Search.leads_to(self, set: BidSet, word: Int, free: Int) -> Bool {
  set.is_allowed(@bids) and @is_point(word, free) and every at, bid in @bids {
    if set.has(at) and bid.words.start >= word and @rivals.find(bid.attribute) is some(rival) {
      has(free, rival)
    }
  }
}

// The move that the set makes at this word, if any.
spec fn Search.move_of(self, set: BidSet, word: Int) -> Move? {
  moves = @moves.get(word) else return none
  moves.first_where(move => set.has(move.bid))
}

// A set makes one step of the search at each point.
proof fn set_takes_a_step(search: Search, set: BidSet, word: Int, free: Int) {
  require search.leads_to(set, word, free) and word < search.moves.size

  spec bids = search.bids
  spec rivals = search.rivals
  claim if search.move_of(set, word) is some(move) {
    search.moves[word].has(move)
      and has(free, move.rival)
      and word < move.end
      and search.leads_to(set, move.end, without(free, move.rival))
      and set.share(bids, rivals, word) == move.score + set.share(bids, rivals, move.end)
      and most(search.moves, word, free)
        >= move.score + most(search.moves, move.end, without(free, move.rival))
      and every at, bid in bids {
        if set.has(at) and word <= bid.words.start < move.end { at == move.bid }
      }
  } else {
    search.leads_to(set, word + 1, free)
      and set.share(bids, rivals, word) == set.share(bids, rivals, word + 1)
      and most(search.moves, word, free) >= most(search.moves, word + 1, free)
      and every at, bid in bids {
        if set.has(at) and rivals.has(bid.attribute) { bid.words.start != word }
      }
  }

  most_is_best_step(search.moves, word, free, search.moves[word].size)
  if search.move_of(set, word) is some(move) {
    prove every other in 0..rivals.size {
      other == move.rival or has(without(free, move.rival), other) == has(free, other)
    }

    bits_are_apart(free, rivals.size, move.rival, move.rival)
    shares_differ_by(set, move.end, set, word, bids, rivals, move.bid)
  }
}

proof fn none_scores_more(search: Search, set: BidSet, word: Int, free: Int) {
  require search.leads_to(set, word, free)
  decreases search.moves.size - word
  claim set.share(search.bids, search.rivals, word) <= most(search.moves, word, free)

  if word < search.moves.size {
    set_takes_a_step(search, set, word, free)
    if search.move_of(set, word) is some(move) {
      none_scores_more(search, set, move.end, without(free, move.rival))
    } else {
      none_scores_more(search, set, word + 1, free)
    }
  }
}

spec fn Search.is_marked(self, is_reached: [Bool], word: Int, free: Int) -> Bool {
  is_reached.get(word * (@all_free + 1) + free) == true
}

spec fn Search.is_move_followed(
  self,
  is_reached: [Bool],
  is_taken: [Bool],
  word: Int,
  free: Int,
  move: Move,
) -> Bool {
  if loses_nothing(@moves, word, free, move) {
    is_taken.get(move.bid) == true and @is_marked(is_reached, move.end, without(free, move.rival))
  }
}

// Each step from this point that loses no score has been taken.
spec fn Search.is_followed(
  self,
  is_reached: [Bool],
  is_taken: [Bool],
  word: Int,
  free: Int,
) -> Bool {
  0 <= word < @moves.size
    and (if most(@moves, word + 1, free) == most(@moves, word, free) {
      @is_marked(is_reached, word + 1, free)
    })
    and every move in @moves[word] { @is_move_followed(is_reached, is_taken, word, free, move) }
}

// That's so of each point before this one that has been reached.
spec fn Search.has_followed(
  self,
  is_reached: [Bool],
  is_taken: [Bool],
  word: Int,
  free: Int,
) -> Bool {
  every w in 0..=word {
    every f in 0..=@all_free {
      if (w < word or f < free) and @is_marked(is_reached, w, f) {
        @is_followed(is_reached, is_taken, w, f)
      }
    }
  }
}

// No mark is lost, and none is added before `first`.
spec fn only_gains(was: [Bool], now: [Bool], first: Int) -> Bool {
  was.size == now.size and every at in 0..was.size {
    if was[at] or at < first { now[at] == was[at] }
  }
}

// A set that scores the most from a point that was reached has only bids that were taken.
proof fn best_path_is_taken(
  search: Search,
  set: BidSet,
  is_reached: [Bool],
  is_taken: [Bool],
  word: Int,
  free: Int,
) {
  require search.has_followed(is_reached, is_taken, search.moves.size, 0)
  require search.leads_to(set, word, free) and search.is_marked(is_reached, word, free)
  require set.share(search.bids, search.rivals, word) >= most(search.moves, word, free)
  decreases search.moves.size - word
  claim every at, bid in search.bids {
    if set.has(at) and search.rivals.has(bid.attribute) and bid.words.start >= word {
      is_taken.get(at) == true
    }
  }

  if word < search.moves.size {
    set_takes_a_step(search, set, word, free)
    prove search.is_followed(is_reached, is_taken, word, free)
    if search.move_of(set, word) is some(move) {
      prove loses_nothing(search.moves, word, free, move)
      best_path_is_taken(search, set, is_reached, is_taken, move.end, without(free, move.rival))
    } else {
      none_scores_more(search, set, word + 1, free)
      best_path_is_taken(search, set, is_reached, is_taken, word + 1, free)
    }
  }
}
