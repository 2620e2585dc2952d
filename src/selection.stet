// Picks the best set of readings: none overlap, no attribute has two, and their scores add up to as
// much as possible. It also finds out what the other sets with that total would do differently.
import ./bidding { Bid, BidSet, has_all_rivals }
import ./rivals { rival_groups }
import ./search { max_rivals, Search }

// The chosen bids make up one best set. A contender is only in other best sets.
pub type Place = chosen | contender | beaten

// `places` has one for each bid. An attribute is `certain` if every best set has a bid of its.
pub data Selection { places: List<Place>, certain: Set<Size> }

pub fn select(bids: [Bid]) -> Selection {
  claim result.is_apart(bids)
  claim every set: BidSet {
    if set.is_best(bids) { result.admits(bids, set) }
  }

  var selection = Selection { places: List.filled(bids.size, Place.beaten), certain: Set() }
  groups = rival_groups(bids)
  for done, rivals in groups {
    invariant every at, bid in bids {
      every later in done..groups.size {
        if groups[later].has(bid.attribute) { selection.places[at] is :beaten }
      }
    }

    invariant every set: BidSet {
      if set.is_best(bids) {
        every earlier in 0..done { selection.keeps_open(bids, groups[earlier], set) }
      }
    }

    selection.settle(bids, rivals)
  }

  selection
}

// Returns the attributes that crowd no others out: whichever of those can have words of their own,
// this one can have some too. A group that's too large to search is left out.
pub fn with_room(bids: [Bid]) -> Set<Size> {
  require bids.all(bid => bid.score == 1)  // So a total counts the attributes that have words.

  var found = Set<Size>()
  for rivals in rival_groups(bids) {
    if rivals.size > max_rivals { continue }
    search = Search.new(bids, rivals)
    for rival, attribute in rivals {
      if search.always_needs(rival) { found.add(attribute) }
    }
  }

  found
}

// Decides the places of one group's bids, and leaves the others alone.
fn Selection.settle(edit self, bids: [Bid], rivals: [Size]) {
  proved require @places.size == bids.size
  proved require every at, bid in bids {
    if rivals.has(bid.attribute) { @places[at] is :beaten }
  }

  proved require has_all_rivals(rivals, bids) and @is_rightly_certain(bids)
  claim @is_rightly_certain(bids)
  claim every set: BidSet {
    if set.is_best(bids) { @keeps_open(bids, rivals, set) }
  }

  claim @places.size == bids.size
  claim every at, bid in bids {
    rivals.has(bid.attribute) or @places[at] == (old @places)[at]
  }

  claim every i, a in bids {
    every j, b in bids {
      if i != j
          and rivals.has(a.attribute)
          and rivals.has(b.attribute)
          and @places[i] is :chosen
          and @places[j] is :chosen {
        not a.words.overlaps(b.words)
      }
    }
  }

  if rivals.size > max_rivals {
    for at, bid in bids {
      if rivals.has(bid.attribute) { @places[at] = :contender }
    }

    return
  }

  search = Search.new(bids, rivals)
  chosen = search.first_best_set()
  prove every set: BidSet {
    if set.is_best(bids) { search.is_topped_by(set) }
  } by {
    bidding.best_for_each_group(bids, rivals, set, BidSet.of(chosen))
  }

  in_best = search.bids_in_any_best_set(bids.size)
  for at, is_in in in_best {
    if is_in { @places[at] = :contender }
  }

  for at in chosen {
    invariant every i, bid in bids {
      if rivals.has(bid.attribute) and @places[i] is :chosen { chosen.has(i) }
    }

    @places[at] = :chosen
  }

  for rival, attribute in rivals {
    invariant @is_rightly_certain(bids)

    if search.needs(rival) { @certain.add(attribute) }
  }
}

// None of the set's bids is beaten, and it has one for each attribute that's certain.
pub spec fn Selection.admits(self, bids: [Bid], set: BidSet) -> Bool {
  (every at, place in @places {
    if set.has(at) { place is not :beaten }
  }) and every attribute in @certain { set.fills(bids, attribute) }
}

// None of the set's bids for these attributes is beaten.
spec fn Selection.keeps_open(self, bids: [Bid], attributes: [Size], set: BidSet) -> Bool {
  @places.size == bids.size and every at, bid in bids {
    if set.has(at) and attributes.has(bid.attribute) { @places[at] is not :beaten }
  }
}

// An attribute is only certain if every best set fills it.
spec fn Selection.is_rightly_certain(self, bids: [Bid]) -> Bool {
  every set: BidSet {
    if set.is_best(bids) {
      every attribute in @certain { set.fills(bids, attribute) }
    }
  }
}

// No two chosen bids share a word.
pub spec fn Selection.is_apart(self, bids: [Bid]) -> Bool {
  @places.size == bids.size and every i, a in bids {
    every j, b in bids {
      if i != j and @places[i] is :chosen and @places[j] is :chosen {
        not a.words.overlaps(b.words)
      }
    }
  }
}

// What makes a bid worse to cite, from the most important reason to the least.
data CitingRank {
  is_disputed: Bool,   // Another attribute could use one of its words.
  is_contender: Bool,  // It isn't chosen.
  is_taken: Bool,      // Another attribute's chosen bid has one of its words.
  position: Size,
}

CitingRank is Ordered

// Returns the positions of the bids that aren't beaten, in the order in which they're best cited.
pub fn Selection.in_citing_order(self, bids: [Bid]) -> List<Size> {
  proved require @places.size == bids.size
  claim every at in result { at < bids.size and @places[at] is not :beaten }
  claim every at, place in @places { place is :beaten or result.has(at) }
  claim every j, later in result {
    if @places[later] is :chosen {
      every i in 0..j { @may_cite(bids, result[i]) }
    }
  }

  (wanted_by, given_to) = @uses_of_words(bids)
  var ranked = List<CitingRank>()
  for at, bid in bids {
    invariant every i in 0..at {
      @places[i] is :beaten or any rank in ranked { rank.position == i }
    }

    invariant every rank in ranked {
      rank.position < bids.size
        and @places[rank.position] is not :beaten
        and rank.is_contender == (@places[rank.position] is not :chosen)
        and (rank.is_disputed or @is_undisputed(bids, rank.position))
    }

    if @places[at] is :beaten { continue }
    is_taken = any word in bid.words.start..bid.words.end {
      given_to.get(word) is some(it) and it != bid.attribute
    }

    ranked.push(CitingRank {
      is_disputed: @is_disputed(bids, wanted_by, at),
      is_contender: @places[at] is not :chosen,
      is_taken,
      position: at,
    })
  }

  ranked.sorted().map(it => it.position)
}

// Returns which attributes have an unbeaten bid for each word, and which has a chosen one.
fn Selection.uses_of_words(self, bids: [Bid]) -> (Map<Int, Set<Size>>, Map<Int, Size>) {
  proved require @places.size == bids.size
  claim every at, bid in bids {
    @places[at] is :beaten or is_noted(result.0, bid, bid.words.end)
  }

  var wanted_by = Map<Int, Set<Size>>(), given_to = Map<Int, Size>()
  for at, bid in bids {
    invariant every i in 0..at {
      @places[i] is :beaten or is_noted(wanted_by, bids[i], bids[i].words.end)
    }

    if @places[at] is :beaten { continue }
    for word in bid.words.start..bid.words.end {
      invariant every i in 0..at {
        @places[i] is :beaten or is_noted(wanted_by, bids[i], bids[i].words.end)
      }

      invariant is_noted(wanted_by, bid, word)

      wanted_by.get_or_insert(word, Set()).add(bid.attribute)
      if @places[at] is :chosen { given_to[word] = bid.attribute }
    }
  }

  (wanted_by, given_to)
}

fn Selection.is_disputed(self, bids: [Bid], wanted_by: Map<Int, Set<Size>>, at: Size) -> Bool {
  proved require at < @places.size == bids.size and @places[at] is not :beaten
  proved require every i, bid in bids {
    @places[i] is :beaten or is_noted(wanted_by, bid, bid.words.end)
  }

  claim result or @is_undisputed(bids, at)

  Bid { attribute, words, .. } = bids[at]
  for word in words.start..words.end {
    invariant every i, other in bids {
      if @places[i] is not :beaten
          and max(other.words.start, words.start) < min(other.words.end, word) {
        other.attribute == attribute
      }
    }

    if wanted_by[word].size > 1 { return true }
  }

  false
}

// The bid's attribute is noted under each of its words before `end`.
spec fn is_noted(wanted_by: Map<Int, Set<Size>>, bid: Bid, end: Int) -> Bool {
  every word in bid.words.start..end { wanted_by.get(word) is some(set) and set.has(bid.attribute) }
}

// No other attribute has an unbeaten bid for any of this one's words.
spec fn Selection.is_undisputed(self, bids: [Bid], at: Int) -> Bool {
  @places.size == bids.size and bids.get(at) is some(bid) and every i, other in bids {
    if @places[i] is not :beaten and other.words.overlaps(bid.words) {
      other.attribute == bid.attribute
    }
  }
}

// Bids like this never overlap, unless they're for the same attribute.
pub spec fn Selection.may_cite(self, bids: [Bid], at: Int) -> Bool {
  @places.get(at) == :chosen or (@places.get(at) == :contender and @is_undisputed(bids, at))
}
