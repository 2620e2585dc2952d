// Picks the best set of readings: none overlap, no attribute has two, and their scores add up to as
// much as possible. It also finds out what the other sets with that total would do differently.
import ./words { Span }

// The search is exact, and its work doubles with each attribute that competes for the same words.
// If more than this many do, none of their readings is picked, and all are left to the seller.
pub const max_rivals = 10

pub type Score = Int where 1 <= it <= 1_000_000
pub data Bid { attribute: Size, words: Span, score: Score }

// The chosen bids make up one best set. A contender is only in other best sets.
pub type Place = chosen | contender | beaten

// `places` has one for each bid. An attribute is `certain` if every best set has a bid of its.
pub data Selection { places: List<Place>, certain: Set<Size> }

pub fn select(bids: [Bid]) -> Selection {
  claim result.is_apart(bids)

  var selection = Selection { places: List.filled(bids.size, Place.beaten), certain: Set() }
  groups = rival_groups(bids)
  for done, rivals in groups {
    invariant selection.is_apart(bids)
    invariant every at, bid in bids {
      every later in done..groups.size {
        if groups[later].has(bid.attribute) { selection.places[at] is :beaten }
      }
    }

    selection.settle(bids, rivals)
  }

  selection
}

// Decides the places of one group's bids, and leaves the others alone.
fn Selection.settle(edit self, bids: [Bid], rivals: [Size]) {
  proved require @places.size == bids.size
  proved require every at, bid in bids {
    if rivals.has(bid.attribute) { @places[at] is :beaten }
  }

  claim @places.size == bids.size
  claim every at, bid in bids {
    rivals.has(bid.attribute) or @places[at] == (old @places)[at]
  }

  claim every i, a in bids {
    every j, b in bids {
      if i != j
          and rivals.has(a.attribute)
          and rivals.has(b.attribute)
          and @places[i] is :chosen
          and @places[j] is :chosen {
        not a.words.overlaps(b.words)
      }
    }
  }

  if rivals.size > max_rivals {
    for at, bid in bids {
      if rivals.has(bid.attribute) { @places[at] = :contender }
    }

    return
  }

  search = Search.new(bids, rivals)
  for at in search.bids_in_any_best_set() { @places[at] = :contender }
  chosen = search.first_best_set()
  for at in chosen {
    invariant every i, bid in bids {
      if rivals.has(bid.attribute) and @places[i] is :chosen { chosen.has(i) }
    }

    @places[at] = :chosen
  }

  for bit, attribute in rivals {
    if search.needs(1 << bit) { @certain.add(attribute) }
  }
}

// No two chosen bids share a word.
pub spec fn Selection.is_apart(self, bids: [Bid]) -> Bool {
  @places.size == bids.size and every i, a in bids {
    every j, b in bids {
      if i != j and @places[i] is :chosen and @places[j] is :chosen {
        not a.words.overlaps(b.words)
      }
    }
  }
}

// Returns the positions of the bids that aren't beaten, in the order in which they're best cited.
// First come those whose words no other attribute could use, then the chosen ones, and then those
// that are clear of other attributes' chosen bids.
pub fn Selection.in_citing_order(self, bids: [Bid]) -> List<Size> {
  proved require @places.size == bids.size
  claim every at in result { at < bids.size and @places[at] is not :beaten }
  claim every at, place in @places { place is :beaten or result.has(at) }
  claim every j, later in result {
    if @places[later] is :chosen {
      every i in 0..j { @may_cite(bids, result[i]) }
    }
  }

  (wanted_by, given_to) = @uses_of_words(bids)
  var ranked = List<(Bool, Bool, Bool, Size)>()
  for at, bid in bids {
    invariant every i in 0..at {
      @places[i] is :beaten or any rank in ranked { rank.3 == i }
    }

    invariant every rank in ranked {
      rank.3 < bids.size
        and @places[rank.3] is not :beaten
        and rank.1 == (@places[rank.3] is not :chosen)
        and (rank.0 or @is_undisputed(bids, rank.3))
    }

    if @places[at] is :beaten { continue }
    is_taken = any word in bid.words.start..bid.words.end {
      given_to.get(word) is some(it) and it != bid.attribute
    }

    ranked.push((@is_disputed(bids, wanted_by, at), @places[at] is not :chosen, is_taken, at))
  }

  ranked.sorted().map(it => it.3)
}

// Returns which attributes have an unbeaten bid for each word, and which has a chosen one.
fn Selection.uses_of_words(self, bids: [Bid]) -> (Map<Int, Set<Size>>, Map<Int, Size>) {
  proved require @places.size == bids.size
  claim every at, bid in bids {
    @places[at] is :beaten or is_noted(result.0, bid, bid.words.end)
  }

  var wanted_by = Map<Int, Set<Size>>(), given_to = Map<Int, Size>()
  for at, bid in bids {
    invariant every i in 0..at {
      @places[i] is :beaten or is_noted(wanted_by, bids[i], bids[i].words.end)
    }

    if @places[at] is :beaten { continue }
    for word in bid.words.start..bid.words.end {
      invariant every i in 0..at {
        @places[i] is :beaten or is_noted(wanted_by, bids[i], bids[i].words.end)
      }

      invariant is_noted(wanted_by, bid, word)

      wanted_by.get_or_insert(word, Set()).add(bid.attribute)
      if @places[at] is :chosen { given_to[word] = bid.attribute }
    }
  }

  (wanted_by, given_to)
}

fn Selection.is_disputed(self, bids: [Bid], wanted_by: Map<Int, Set<Size>>, at: Size) -> Bool {
  proved require at < @places.size == bids.size and @places[at] is not :beaten
  proved require every i, bid in bids {
    @places[i] is :beaten or is_noted(wanted_by, bid, bid.words.end)
  }

  claim result or @is_undisputed(bids, at)

  Bid { attribute, words, .. } = bids[at]
  for word in words.start..words.end {
    invariant every i, other in bids {
      if @places[i] is not :beaten
          and max(other.words.start, words.start) < min(other.words.end, word) {
        other.attribute == attribute
      }
    }

    if wanted_by[word].size > 1 { return true }
    prove every i, other in bids {
      if @places[i] is not :beaten and other.words.start <= word < other.words.end {
        wanted_by[word].has(other.attribute)
      }
    }

    prove wanted_by[word].has(attribute)
    prove every other: Size {
      if wanted_by[word].has(other) { other == attribute }
    }
  }

  false
}

// The bid's attribute is noted under each of its words before `end`.
spec fn is_noted(wanted_by: Map<Int, Set<Size>>, bid: Bid, end: Int) -> Bool {
  every word in bid.words.start..end { wanted_by.get(word) is some(set) and set.has(bid.attribute) }
}

// No other attribute has an unbeaten bid for any of this one's words.
spec fn Selection.is_undisputed(self, bids: [Bid], at: Int) -> Bool {
  @places.size == bids.size and bids.get(at) is some(bid) and every i, other in bids {
    if @places[i] is not :beaten and other.words.overlaps(bid.words) {
      other.attribute == bid.attribute
    }
  }
}

// Bids like this never overlap, unless they're for the same attribute.
pub spec fn Selection.may_cite(self, bids: [Bid], at: Int) -> Bool {
  @places.get(at) == :chosen or (@places.get(at) == :contender and @is_undisputed(bids, at))
}

// Groups the attributes so that bids of different groups never overlap. Each group can then be
// searched by itself, and most have only one attribute.
fn rival_groups(bids: [Bid]) -> List<List<Size>> {
  claim every group in result { has_all_rivals(group, bids) }
  claim every j in 0..result.size {
    every i in 0..j {
      every attribute in result[i] { not result[j].has(attribute) }
    }
  }

  claim every bid in bids {
    any group in result { group.has(bid.attribute) }
  }

  group_of = name_groups(bids)
  var groups = Map<Size, List<Size>>()
  for attribute, group in group_of {
    invariant every name, members in groups {
      every member in members { group_of.get(member) == name }
    }

    invariant every member, name in group_of {
      _rest.has(member) or (groups.get(name) is some(members) and members.has(member))
    }

    groups.get_or_insert(group, []).push(attribute)
  }

  groups.values()
}

spec fn has_all_rivals(group: [Size], bids: [Bid]) -> Bool {
  every a in bids {
    every b in bids {
      if group.has(a.attribute) and a.words.overlaps(b.words) { group.has(b.attribute) }
    }
  }
}

// Returns each attribute's group, which is named after one of its members.
fn name_groups(bids: [Bid]) -> Map<Size, Size> {
  claim every bid in bids { result.has(bid.attribute) }
  claim every a in bids {
    every b in bids {
      if a.words.overlaps(b.words) { result.get(a.attribute) == result.get(b.attribute) }
    }
  }

  var group_of = Map<Size, Size>(), first_bidder = Map<Int, Size>()
  for done, bid in bids {
    invariant every _, bidder in first_bidder { group_of.has(bidder) }
    invariant every i in 0..done { group_of.has(bids[i].attribute) }
    invariant every i in 0..done {
      every it in bids[i].words.start..bids[i].words.end {
        is_joined(group_of, first_bidder, bids[i].attribute, it)
      }
    }

    _ = group_of.get_or_insert(bid.attribute, bid.attribute)
    for word in bid.words.start..bid.words.end {
      invariant every _, bidder in first_bidder { group_of.has(bidder) }
      invariant every i in 0..=done { group_of.has(bids[i].attribute) }
      invariant every i in 0..done {
        every it in bids[i].words.start..bids[i].words.end {
          is_joined(group_of, first_bidder, bids[i].attribute, it)
        }
      }

      invariant every it in bid.words.start..word {
        is_joined(group_of, first_bidder, bid.attribute, it)
      }

      kept = group_of[first_bidder.get_or_insert(word, bid.attribute)]
      merged = group_of[bid.attribute]
      if merged != kept { rename_group(edit group_of, merged, kept) }
    }
  }

  prove every a in bids {
    every b in bids {
      if a.words.overlaps(b.words) {
        is_joined(group_of, first_bidder, a.attribute, max(a.words.start, b.words.start))
          and is_joined(group_of, first_bidder, b.attribute, max(a.words.start, b.words.start))
      }
    }
  }

  group_of
}

// The attribute is in the same group as the first that bid for the word.
spec fn is_joined(
  group_of: Map<Size, Size>,
  first_bidder: Map<Int, Size>,
  attribute: Size,
  word: Int,
) -> Bool {
  first_bidder.get(word) is some(first) and group_of.get(first) == group_of.get(attribute)
}

fn rename_group(edit group_of: Map<Size, Size>, from: Size, to: Size) {
  claim every attribute: Size {
    group_of.get(attribute)
      == if (old group_of).get(attribute) == from {
        some(to)
      } else {
        (old group_of).get(attribute)
      }
  }

  for _, edit group in group_of {
    if group == from { group = to }
  }
}

// A point in the search. The words before `word` are dealt with, and `free` has a bit for each
// attribute that's still without a reading.
data Point { word: Int, free: Int }

// Taking the bid at position `bid`, which fills the attribute with this `bit`.
data Move { bid: Size, bit: Int, end: Int, score: Int }

// `moves` has those that start at each word, and `totals` the most that can still be scored from
// each point.
type Search {
  moves: List<List<Move>>,
  all_free: Int,
  totals: List<Int>,
  bids: ProofOnly<List<Bid>>,
  rivals: ProofOnly<List<Size>>,
}
  claim are_bids(@moves, @bids, @rivals)

// Each move takes one of the rivals' bids.
spec fn are_bids(moves: [List<Move>], bids: [Bid], rivals: [Size]) -> Bool {
  every word in 0..moves.size {
    every move in moves[word] {
      bids.get(move.bid) is some(bid)
        and rivals.has(bid.attribute)
        and bid.words.start == word
        and bid.words.end == move.end
    }
  }
}

fn Search.new(bids: [Bid], rivals: [Size]) -> Search {
  claim result.bids == bids and result.rivals == rivals

  var moves = List<List<Move>>()
  for at, bid in bids {
    invariant are_bids(moves, bids, rivals)

    rival = rivals.find(bid.attribute) else continue
    moves.grow_to(bid.words.end, [])
    moves[bid.words.start].push(Move {
      bid: at,
      bit: 1 << rival,
      end: bid.words.end,
      score: bid.score,
    })
  }

  subsets = 1 << rivals.size
  var totals = List.filled((moves.size + 1) * subsets, 0)
  for word in reverse 0..moves.size {
    for free in 0..subsets {
      var total = totals[(word + 1) * subsets + free]
      for move in moves[word] {
        if (free & move.bit) != 0 {
          total = max(total, move.score + totals[move.end * subsets + (free ^ move.bit)])
        }
      }

      totals[word * subsets + free] = total
    }
  }

  Search {
    moves,
    all_free: subsets - 1,
    totals,
    bids: proof_only(bids),
    rivals: proof_only(rivals),
  }
}

fn Search.start(self) -> Point { Point { word: 0, free: @all_free } }

fn Search.place_of(self, point: Point) -> Int { point.word * (@all_free + 1) + point.free }

fn Search.total(self, point: Point) -> Int { @totals[@place_of(point)] }

fn Point.after(self, move: Move) -> Point { Point { word: move.end, free: @free ^ move.bit } }

fn Point.skipped(self) -> Point { Point { word: @word + 1, free: @free } }

fn Search.is_best(self, point: Point, move: Move) -> Bool {
  (point.free & move.bit) != 0 and move.score + @total(point.after(move)) == @total(point)
}

// Returns whether every set without the attribute that has this bit is worse than the best.
fn Search.needs(self, bit: Int) -> Bool {
  @total(Point { word: 0, free: @all_free ^ bit }) < @total(@start())
}

fn Search.first_best_set(self) -> List<Size> {
  claim every at in result { at < @bids.size and @rivals.has(@bids[at].attribute) }
  claim every i in result {
    every j in result { i == j or not @bids[i].words.overlaps(@bids[j].words) }
  }

  var taken = List<Size>(), point = @start()
  while point.word < @moves.size {
    invariant every at in taken {
      at < @bids.size and @rivals.has(@bids[at].attribute) and @bids[at].words.end <= point.word
    }

    invariant every i in taken {
      every j in taken { i == j or not @bids[i].words.overlaps(@bids[j].words) }
    }

    if @moves[point.word].first_where(move => @is_best(point, move)) is some(move) {
      taken.push(move.bid)
      point = point.after(move)
    } else {
      point = point.skipped()
    }
  }

  taken
}

// Follows every path that loses no score.
fn Search.bids_in_any_best_set(self) -> List<Size> {
  claim every at in result { at < @bids.size and @rivals.has(@bids[at].attribute) }

  var taken = List<Size>(), is_reached = List.filled(@totals.size, false)
  is_reached[@place_of(@start())] = true
  for word, moves in @moves {
    var is_taken = List.filled(moves.size, false)
    for free in 0..=@all_free {
      point = Point { word, free }
      if not is_reached[@place_of(point)] { continue }
      if @total(point.skipped()) == @total(point) { is_reached[@place_of(point.skipped())] = true }
      for at, move in moves {
        if not @is_best(point, move) { continue }
        is_reached[@place_of(point.after(move))] = true
        if not replace(edit is_taken[at], true) { taken.push(move.bid) }
      }
    }
  }

  taken
}
