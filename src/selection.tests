import random
import ./bidding { Score }
import ./words { Span }

fn bid(attribute: Size, start: Size, end: Size, score: Score = 1) -> Bid {
  Bid { attribute, words: Span { start, end }, score }
}

test "an attribute gives up a word that another needs, if it has another of its own" {
  selection = select([bid(0, 0, 1), bid(0, 1, 2), bid(1, 0, 1)])
  expect selection.places == [:beaten, :chosen, :chosen]
  expect selection.certain == Set.of([0, 1])
}

test "two attributes with the same claim to a word are both uncertain" {
  selection = select([bid(0, 0, 1), bid(1, 0, 1)])
  expect selection.places == [:chosen, :contender] and selection.certain.is_empty()
}

test "up to ten rivals are searched, and more are left open without holding up the rest" {
  rivals = each(10, 11)
  var bids: List<Bid> = [bid(50, 1, 2), bid(0, 0, 1, score: 2)]
  for attribute in 1..rivals { bids.push(bid(attribute, 0, 1)) }

  selection = select(bids)
  expect selection.places[0] == :chosen
  if rivals == 10 {
    expect selection.places[1] == :chosen and selection.places[2..] == List.filled(9, Place.beaten)
    expect selection.certain == Set.of([0, 50])
  } else {
    expect selection.places[1..] == List.filled(11, Place.contender)
    expect selection.certain == Set.of([50])
  }
}

// The model: every allowed set of bids, as their positions.
fn allowed_sets(bids: [Bid]) -> List<List<Size>> {
  var sets: List<List<Size>> = [[]]
  for at, next in bids {
    for set in copy sets {
      fits = set.all(other => {
        bids[other].attribute != next.attribute
          and (bids[other].words.end <= next.words.start
            or next.words.end <= bids[other].words.start)
      })

      if fits { sets.push(set + [at]) }
    }
  }

  sets
}

// The bids are drawn evenly from few words, attributes and scores, so that they often clash and
// tie.
test "the search agrees with trying every set" (seed: u64) {
  var rng = random.new(seed)
  for _ in 0..20 {
    bids = List.filled_by(rng.below(13), _ => {
      start = rng.below(9)
      bid(rng.below(5), start, start + 1 + rng.below(3), 1 + rng.below(3))
    })

    sets = allowed_sets(bids)
    top = sets.map(set => set.sum(at => Int(bids[at].score))).max()
    best = sets.filter(set => set.sum(at => Int(bids[at].score)) == top)

    selection = select(bids)
    var chosen = List<Size>()
    for at, place in selection.places {
      expect (place != :beaten) == best.any(set => set.has(at))
      if place == :chosen { chosen.push(at) }
    }

    expect best.has(chosen)
    for attribute in 0..5 {
      expect selection.certain.has(attribute)
        == best.all(set => set.any(at => bids[at].attribute == attribute))
    }
  }
}

test "an attribute only has room if the others can't use up its words" {
  expect with_room([bid(0, 0, 1), bid(1, 0, 1), bid(2, 1, 2)]) == Set.of([2])

  both_words = [0, 1, 2].flat_map(attribute => List.filled_by(2, at => bid(attribute, at, at + 1)))
  expect with_room(both_words[..4]) == Set.of([0, 1])
  expect with_room(both_words).is_empty()
}

test "no attribute has room among more than ten rivals" {
  (rivals, expected) = each((10, 10), (11, 0))
  var bids = List<Bid>()
  for at in 0..rivals { bids += [bid(at, 0, 1), bid(at, at + 1, at + 2)] }
  expect with_room(bids).size == expected
}

test "an attribute has room just if it can join any others that fit together" (seed: u64) {
  var rng = random.new(seed)
  for _ in 0..20 {
    bids = List.filled_by(rng.below(11), _ => {
      start = rng.below(9)
      bid(rng.below(5), start, start + 1 + rng.below(3))
    })

    fitting = Set.of(allowed_sets(bids).map(set => set.map(at => bids[at].attribute).sorted()))
    found = with_room(bids)
    for attribute in 0..5 {
      expect found.has(attribute) == fitting.all(
        others => others.has(attribute) or fitting.has((others + [attribute]).sorted())
      )
    }
  }
}
