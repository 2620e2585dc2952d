// Picks the best set of readings: none overlap, no attribute has two, and their scores add up to as
// much as possible. It also finds out what the other sets with that total would do differently.
import ./words { Span }

// The search is exact, and its work doubles with each attribute that competes for the same words.
// If more than this many do, none of their readings is picked, and all are left to the seller.
pub const max_rivals = 10

pub type Score = Int where 1 <= it <= 1_000_000
pub data Bid { attribute: Size, words: Span, score: Score }

// The chosen bids make up one best set. A contender is only in other best sets.
pub type Place = chosen | contender | beaten

// `places` has one for each bid. An attribute is `certain` if every best set has a bid of its.
pub data Selection { places: List<Place>, certain: Set<Size> }

pub fn select(bids: [Bid]) -> Selection {
  var selection = Selection { places: List.filled(bids.size, Place.beaten), certain: Set() }
  for rivals in rival_groups(bids) {
    if rivals.size > max_rivals {
      for at, bid in bids {
        if rivals.has(bid.attribute) { selection.places[at] = :contender }
      }

      continue
    }

    search = Search.new(bids, rivals)
    for at in search.bids_in_any_best_set() { selection.places[at] = :contender }
    for at in search.first_best_set() { selection.places[at] = :chosen }
    for bit, attribute in rivals {
      if search.needs(1 << bit) { selection.certain.add(attribute) }
    }
  }

  selection
}

// Returns the positions of the bids that aren't beaten, in the order in which they're best cited.
// First come those whose words no other attribute could use, then the chosen ones, and then those
// that are clear of other attributes' chosen bids.
pub fn Selection.in_citing_order(self, bids: [Bid]) -> List<Size> {
  var unbeaten = List<Size>(), wanted_by = Map<Int, Set<Size>>(), given_to = Map<Int, Size>()
  for at, bid in bids {
    if @places[at] is :beaten { continue }
    unbeaten.push(at)
    for word in bid.words.start..bid.words.end {
      wanted_by.get_or_insert(word, Set()).add(bid.attribute)
      if @places[at] is :chosen { given_to[word] = bid.attribute }
    }
  }

  var ranked = List<(Bool, Bool, Bool, Size)>()
  for at in unbeaten {
    Bid { attribute, words, .. } = bids[at]
    is_disputed = any word in words.start..words.end { wanted_by[word].size > 1 }
    is_taken = any word in words.start..words.end {
      given_to.get(word) is some(it) and it != attribute
    }

    ranked.push((is_disputed, @places[at] is not :chosen, is_taken, at))
  }

  ranked.sorted().map(it => it.3)
}

// Groups the attributes so that bids of different groups never overlap. Each group can then be
// searched by itself, and most have only one attribute.
fn rival_groups(bids: [Bid]) -> List<List<Size>> {
  var group_of = Map<Size, Size>(), first_bidder = Map<Int, Size>()
  for bid in bids {
    _ = group_of.get_or_insert(bid.attribute, bid.attribute)
    for word in bid.words.start..bid.words.end {
      kept = group_of[first_bidder.get_or_insert(word, bid.attribute)]
      merged = group_of[bid.attribute]
      if merged == kept { continue }
      for attribute in group_of.keys() {
        if group_of[attribute] == merged { group_of[attribute] = kept }
      }
    }
  }

  var groups = Map<Size, List<Size>>()
  for attribute, group in group_of { groups.get_or_insert(group, []).push(attribute) }
  groups.values()
}

// A point in the search. The words before `word` are dealt with, and `free` has a bit for each
// attribute that's still without a reading.
data Point { word: Int, free: Int }

// Taking the bid at position `bid`, which fills the attribute with this `bit`.
data Move { bid: Size, bit: Int, end: Int, score: Int }

// `moves` has those that start at each word, and `totals` the most that can still be scored from
// each point.
type Search { moves: List<List<Move>>, all_free: Int, totals: List<Int> }

fn Search.new(bids: [Bid], rivals: [Size]) -> Search {
  var moves = List<List<Move>>()
  for at, bid in bids {
    rival = rivals.find(bid.attribute) else continue
    moves.grow_to(bid.words.end, [])
    moves[bid.words.start].push(Move {
      bid: at,
      bit: 1 << rival,
      end: bid.words.end,
      score: bid.score,
    })
  }

  subsets = 1 << rivals.size
  var totals = List.filled((moves.size + 1) * subsets, 0)
  for word in reverse 0..moves.size {
    for free in 0..subsets {
      var total = totals[(word + 1) * subsets + free]
      for move in moves[word] {
        if (free & move.bit) != 0 {
          total = max(total, move.score + totals[move.end * subsets + (free ^ move.bit)])
        }
      }

      totals[word * subsets + free] = total
    }
  }

  Search { moves, all_free: subsets - 1, totals }
}

fn Search.start(self) -> Point { Point { word: 0, free: @all_free } }

fn Search.place_of(self, point: Point) -> Int { point.word * (@all_free + 1) + point.free }

fn Search.total(self, point: Point) -> Int { @totals[@place_of(point)] }

fn Point.after(self, move: Move) -> Point { Point { word: move.end, free: @free ^ move.bit } }

fn Point.skipped(self) -> Point { Point { word: @word + 1, free: @free } }

fn Search.is_best(self, point: Point, move: Move) -> Bool {
  (point.free & move.bit) != 0 and move.score + @total(point.after(move)) == @total(point)
}

// Returns whether every set without the attribute that has this bit is worse than the best.
fn Search.needs(self, bit: Int) -> Bool {
  @total(Point { word: 0, free: @all_free ^ bit }) < @total(@start())
}

fn Search.first_best_set(self) -> List<Size> {
  var taken = List<Size>(), point = @start()
  while point.word < @moves.size {
    if @moves[point.word].first_where(move => @is_best(point, move)) is some(move) {
      taken.push(move.bid)
      point = point.after(move)
    } else {
      point = point.skipped()
    }
  }

  taken
}

// Follows every path that loses no score.
fn Search.bids_in_any_best_set(self) -> List<Size> {
  var taken = List<Size>(), is_reached = List.filled(@totals.size, false)
  is_reached[@place_of(@start())] = true
  for word, moves in @moves {
    var is_taken = List.filled(moves.size, false)
    for free in 0..=@all_free {
      point = Point { word, free }
      if not is_reached[@place_of(point)] { continue }
      if @total(point.skipped()) == @total(point) { is_reached[@place_of(point.skipped())] = true }
      for at, move in moves {
        if not @is_best(point, move) { continue }
        is_reached[@place_of(point.after(move))] = true
        if not replace(edit is_taken[at], true) { taken.push(move.bid) }
      }
    }
  }

  taken
}
