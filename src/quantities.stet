// Finds the amounts in a title, such as "1,5 lt", "3'lü", "x6" or "ikili".
import ./amounts { Amount }
import ./definition { Factor }
import ./endings { EndingMatcher, no_endings }
import ./phrasebook { Match, Phrasebook }
import ./spellings { Spelling }
import ./values { Value }
import ./words { Span, Word }

// Values are given in `unit`. `after_number` and `before_number` say how many of those another unit
// is, and `named` has the phrases that are an amount by themselves.
pub data QuantityMatcher {
  unit: Text,
  after_number: Phrasebook<Factor>,
  before_number: Phrasebook<Factor>,
  named: Phrasebook<Value>,
  min: Amount,
  max: Amount,
  whole: Bool,
  bare: Bool,
}

// Returns none if the attribute doesn't allow that much.
pub fn QuantityMatcher.value_of(self, count: Amount, factor: Factor) -> Value? {
  amount = try Amount.of(try count.mul(factor, :half_even))
  if not (@min <= amount <= @max) or (@whole and amount.round(0, :down) != amount) { return none }
  Value { text: amounts.text(amount), unit: @unit }
}

// Returns each amount that doesn't begin inside a code, from left to right.
pub fn QuantityMatcher.matches(self, title: [Word], endings: EndingMatcher) -> List<Match<Value>> {
  claim every it in result { @is_found(title, endings, it) }

  unit_spans = @unit_spans_after_numbers(title, endings)
  var found = List<Match<Value>>(), follows_unit = List.filled(title.size + 1, false)
  for start, first in title {
    invariant every it in found { @is_found(title, endings, it) }

    if first.is_glued { continue }

    // A number's unit is no amount by itself, or "1/2 düzine" would be a whole dozen.
    found += @named.matches_at(title, start, endings)
      .filter(it => not unit_spans.any(span => span.contains(it.words)))
    found += @amounts_from_number(title, start, endings, follows_unit[start])
    for unit in @before_number.matches_at(title, start, no_endings) {
      invariant every it in found { @is_found(title, endings, it) }

      follows_unit[unit.words.end] = true
      found += @amounts_from_unit(title, unit)
    }
  }

  found
}

// Returns where a unit follows a number, whether or not that number gives an amount.
fn QuantityMatcher.unit_spans_after_numbers(
  self,
  title: [Word],
  endings: EndingMatcher,
) -> List<Span> {
  var spans = List<Span>()
  for start in 0..title.size {
    if not words.follows_number(title, start) { continue }
    for unit in take @after_number.matches_at(title, start, endings) {
      if unit.to_end_of_code(title, endings) is some(whole) { spans.push_unique(whole.words) }
    }
  }

  spans
}

// Returns the amounts whose number is the word `start`, with a unit after it or with none at all.
fn QuantityMatcher.amounts_from_number(
  self,
  title: [Word],
  start: Size,
  endings: EndingMatcher,
  follows_unit: Bool,
) -> List<Match<Value>> {
  claim every it in result { @is_found(title, endings, it) }

  var found = List<Match<Value>>()
  for count in counts_at(title, start) {
    units = @after_number.matches_at(title, start + 1, endings)
    for unit in units {
      meaning = @value_of(count, unit.meaning) else continue
      span = Span { start, end: unit.words.end }
      found.push(Match {
        meaning,
        words: span,
        ending_size: unit.ending_size,
        spelling: unit.spelling,
      })
    }

    // An exact ending isn't taken for a loosely spelled unit, so its number is still bare.
    is_bare = @bare
      and not follows_unit
      and units.all(it => it.spelling is not :exact and is_exact_ending(title[start + 1], endings))
    if is_bare and @value_of(count, 1) is some(meaning) {
      span = Span { start, end: start + 1 }
      found.push(Match { meaning, words: span, ending_size: 0, spelling: :exact })
    }
  }

  found
}

// Returns the amounts that this unit makes with the number after it.
fn QuantityMatcher.amounts_from_unit(
  self,
  title: [Word],
  unit: Match<Factor>,
) -> List<Match<Value>> {
  span = Span { start: unit.words.start, end: unit.words.end + 1 }
  counts_at(title, unit.words.end).filter_map(count => {
    meaning = try @value_of(count, unit.meaning)
    Match { meaning, words: span, ending_size: 0, spelling: unit.spelling }
  })
}

pub spec fn QuantityMatcher.is_found(
  self,
  title: [Word],
  endings: EndingMatcher,
  found: Match<Value>,
) -> Bool {
  Span { start, end } = found.words
  end <= title.size
    and @says(title[start..end], endings, found.meaning, found.spelling)
    and (found.ending_size > 0
      or @says(title[start..end], no_endings, found.meaning, found.spelling))
}

// These words are a named amount, a number and a unit, or a bare number, that come to this value.
pub spec fn QuantityMatcher.says(
  self,
  cited: [Word],
  endings: EndingMatcher,
  value: Value,
  spelling: Spelling,
) -> Bool {
  first = cited.first() else return false
  last = cited[cited.size - 1]
  @named.says(cited, endings, value, spelling)
    or (@bare and cited.size == 1 and @comes_to(first, 1, value))
    or any factor: Factor {
      (@after_number.says(cited[1..], endings, factor, spelling)
          and @comes_to(first, factor, value))
        or (@before_number.says(cited[..cited.size - 1], no_endings, factor, spelling)
          and @comes_to(last, factor, value))
    }
}

spec fn QuantityMatcher.comes_to(self, number: Word, factor: Factor, value: Value) -> Bool {
  number.kind is :number
    and any count in amounts.readings(number.text) { @value_of(count, factor) == value }
}

fn is_exact_ending(word: Word, endings: EndingMatcher) -> Bool {
  word.is_glued and endings.texts.has(word.text)
}

fn counts_at(title: [Word], at: Int) -> List<Amount> {
  if title.get(at) is some(word) and word.kind is :number {
    amounts.readings(word.text)
  } else {
    []
  }
}
