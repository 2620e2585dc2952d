// What an attribute offers for some of a title's words.
import ./words { Span }

pub type Score = Int where 1 <= it <= 1_000_000
pub data Bid { attribute: Size, words: Span, score: Score }

// A set of bids, by their positions. It may have any size.
pub spec data BidSet { positions: List<Int> }

pub spec fn BidSet.of(positions: [Size]) -> BidSet {
  BidSet { positions: positions.map(at => Int(at)) }
}

pub spec fn BidSet.has(self, at: Int) -> Bool { @positions.has(at) }

// No attribute has two bids in it, and no two share a word.
pub spec fn BidSet.is_allowed(self, bids: [Bid]) -> Bool {
  every i, a in bids {
    every j, b in bids {
      if i != j and @has(i) and @has(j) {
        a.attribute != b.attribute and not a.words.overlaps(b.words)
      }
    }
  }
}

pub spec fn BidSet.fills(self, bids: [Bid], attribute: Int) -> Bool {
  any at, bid in bids { @has(at) and bid.attribute == attribute }
}

// What these attributes score in it, from the word `first` on.
pub spec fn BidSet.share(self, bids: [Bid], attributes: [Size], first: Int) -> Int {
  range_list(0, bids.size).sum(at => @worth(bids, attributes, first, at))
}

pub spec fn BidSet.worth(self, bids: [Bid], attributes: [Size], first: Int, at: Int) -> Int {
  bid = bids.get(at) else return 0
  if @has(at) and attributes.has(bid.attribute) and bid.words.start >= first {
    bid.score
  } else {
    0
  }
}
