// What an attribute offers for some of a title's words.
import ./words { Span }

pub type Score = Int where 1 <= it <= 1_000_000
pub data Bid { attribute: Size, words: Span, score: Score }

// A set of bids, by their positions. It may have any size.
pub spec data BidSet { positions: List<Int> }

pub spec fn BidSet.of(positions: [Size]) -> BidSet {
  BidSet { positions: positions.map(at => Int(at)) }
}

pub spec fn BidSet.has(self, at: Int) -> Bool { @positions.has(at) }

// No attribute has two bids in it, and no two share a word.
pub spec fn BidSet.is_allowed(self, bids: [Bid]) -> Bool {
  every i, a in bids {
    every j, b in bids {
      if i != j and @has(i) and @has(j) {
        a.attribute != b.attribute and not a.words.overlaps(b.words)
      }
    }
  }
}

// It's allowed, and no allowed set scores more.
pub spec fn BidSet.is_best(self, bids: [Bid]) -> Bool {
  opaque
  @is_allowed(bids) and every other: BidSet {
    if other.is_allowed(bids) { other.score(bids) <= @score(bids) }
  }
}

spec fn BidSet.score(self, bids: [Bid]) -> Int {
  range_list(0, bids.size).sum(at => @points(bids, at))
}

spec fn BidSet.points(self, bids: [Bid], at: Int) -> Int {
  if bids.get(at) is some(bid) and @has(at) { bid.score } else { 0 }
}

pub spec fn BidSet.fills(self, bids: [Bid], attribute: Int) -> Bool {
  any at, bid in bids { @has(at) and bid.attribute == attribute }
}

// What these attributes score in it, from the word `first` on.
pub spec fn BidSet.share(self, bids: [Bid], attributes: [Size], first: Int) -> Int {
  range_list(0, bids.size).sum(at => @worth(bids, attributes, first, at))
}

pub spec fn BidSet.worth(self, bids: [Bid], attributes: [Size], first: Int, at: Int) -> Int {
  bid = bids.get(at) else return 0
  if @has(at) and attributes.has(bid.attribute) and bid.words.start >= first {
    bid.score
  } else {
    0
  }
}

// No attribute outside the group bids for a word that one inside it does.
pub spec fn has_all_rivals(group: [Size], bids: [Bid]) -> Bool {
  every a in bids {
    every b in bids {
      if group.has(a.attribute) and a.words.overlaps(b.words) { group.has(b.attribute) }
    }
  }
}

// A best set is also best for each group, or it would gain by swapping in the group's better bids.
pub proof fn best_for_each_group(bids: [Bid], group: [Size], best: BidSet, other: BidSet) {
  require has_all_rivals(group, bids) and best.is_best(bids) and other.is_allowed(bids)
  claim best.is_allowed(bids) and best.share(bids, group, 0) >= other.share(bids, group, 0)

  spec all = range_list(0, bids.size)
  spec swapped = BidSet {
    positions: all.filter(at => if bids.get(at) is some(bid) and group.has(bid.attribute) {
      other.has(at)
    } else {
      best.has(at)
    }),
  }

  // The swap leaves an allowed set, which can't beat the best.
  prove swapped.is_allowed(bids) and swapped.score(bids) <= best.score(bids)
  prove every at in all {
    swapped.points(bids, at) + best.worth(bids, group, 0, at)
      == best.points(bids, at) + other.worth(bids, group, 0, at)
  }

  prove swapped.score(bids) + best.share(bids, group, 0)
    == best.score(bids) + other.share(bids, group, 0)
}

// So that the claims about best sets aren't empty: of two equal bids for one attribute, each is
// one.
pub proof fn equal_bids_are_both_best(bids: [Bid], at: Int) {
  require bids.size == 2 and 0 <= at < 2
  require bids[0].attribute == bids[1].attribute and bids[0].score == bids[1].score
  claim BidSet { positions: [at] }.is_best(bids)
}
