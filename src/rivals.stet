// Finds which attributes compete for the same words.
import ./bidding { Bid, has_all_rivals }

// Groups the attributes so that bids of different groups never overlap. Each group can then be
// searched by itself, and most have only one attribute.
pub fn rival_groups(bids: [Bid]) -> List<List<Size>> {
  claim every group in result { has_all_rivals(group, bids) }
  claim every j in 0..result.size {
    every i in 0..j {
      every attribute in result[i] { not result[j].has(attribute) }
    }
  }

  claim every bid in bids {
    any group in result { group.has(bid.attribute) }
  }

  group_of = name_groups(bids)
  var groups = Map<Size, List<Size>>()
  for attribute, group in group_of {
    invariant every name, members in groups {
      every member in members { group_of.get(member) == name }
    }

    invariant every member, name in group_of {
      _rest.has(member) or (groups.get(name) is some(members) and members.has(member))
    }

    groups.get_or_insert(group, []).push(attribute)
  }

  groups.values()
}

// Returns each attribute's group, which is named after one of its members.
fn name_groups(bids: [Bid]) -> Map<Size, Size> {
  claim every bid in bids { result.has(bid.attribute) }
  claim every a in bids {
    every b in bids {
      if a.words.overlaps(b.words) { result.get(a.attribute) == result.get(b.attribute) }
    }
  }

  var group_of = Map<Size, Size>(), first_bidder = Map<Int, Size>()
  for done, bid in bids {
    invariant every _, bidder in first_bidder { group_of.has(bidder) }
    invariant every i in 0..done { group_of.has(bids[i].attribute) }
    invariant every i in 0..done {
      every it in bids[i].words.start..bids[i].words.end {
        is_joined(group_of, first_bidder, bids[i].attribute, it)
      }
    }

    _ = group_of.get_or_insert(bid.attribute, bid.attribute)
    for word in bid.words.start..bid.words.end {
      invariant every _, bidder in first_bidder { group_of.has(bidder) }
      invariant every i in 0..=done { group_of.has(bids[i].attribute) }
      invariant every i in 0..done {
        every it in bids[i].words.start..bids[i].words.end {
          is_joined(group_of, first_bidder, bids[i].attribute, it)
        }
      }

      invariant every it in bid.words.start..word {
        is_joined(group_of, first_bidder, bid.attribute, it)
      }

      kept = group_of[first_bidder.get_or_insert(word, bid.attribute)]
      merged = group_of[bid.attribute]
      if merged != kept { rename_group(edit group_of, merged, kept) }
    }
  }

  prove every a in bids {
    every b in bids {
      if a.words.overlaps(b.words) {
        is_joined(group_of, first_bidder, a.attribute, max(a.words.start, b.words.start))
          and is_joined(group_of, first_bidder, b.attribute, max(a.words.start, b.words.start))
      }
    }
  }

  group_of
}

// The attribute is in the same group as the first that bid for the word.
spec fn is_joined(
  group_of: Map<Size, Size>,
  first_bidder: Map<Int, Size>,
  attribute: Size,
  word: Int,
) -> Bool {
  first_bidder.get(word) is some(first) and group_of.get(first) == group_of.get(attribute)
}

fn rename_group(edit group_of: Map<Size, Size>, from: Size, to: Size) {
  claim every attribute: Size {
    group_of.get(attribute)
      == if (old group_of).get(attribute) == from {
        some(to)
      } else {
        (old group_of).get(attribute)
      }
  }

  for _, edit group in group_of {
    if group == from { group = to }
  }
}
