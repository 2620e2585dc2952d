// Turns a title into a field for each attribute.
import ./answers { Answer }
import ./bidding { BidSet }
import ./contest { Contest, Outcome, Reading }
import ./evidence { Evidence }
import ./matcher { AttributeMatcher, Candidate, Matcher }
import ./values { Value }
import ./words { Span, Word }

pub type Title = Text where 1 <= it.char_count() <= 500

// A tie has just one option if the question is whether those words belong to this attribute at all,
// if its number is doubtful, or if it's a guess. A confirmed value has no evidence if it can't be
// read from the title.
pub type Field = empty | filled(Reading) | tied(List<Reading>) | confirmed(Answer, Evidence?)

// Returns the fields by attribute, in the definition's order. After them come the confirmed values
// of attributes that it no longer has.
pub fn extract(
  matcher: Matcher,
  title: Title,
  confirmed: Map<Text, Answer> = Map(),
) -> Map<Text, Field> {
  claim never panics
  claim every key, answer in confirmed {
    result.get(key) is some(:confirmed(shown, _)) and shown == answer
  }

  claim every _, field in result { field.cites_exactly(title.char_list()) }

  // Each attribute has a field, and its values are what the words that they cite say. Any other
  // field is a confirmed value that cites nothing.
  claim every it in matcher.attributes {
    result.get(it.key) is some(field) and field.is_read_by(it, words.split(title))
  }

  claim every key, field in result {
    (any it in matcher.attributes { it.key == key }) or field is :confirmed(_, none)
  }

  // No field is read from just a part of a name that a nearby word cancels.
  claim every _, field in result {
    field.splits_no_canceled_name(matcher.candidates(words.split(title)), words.split(title))
  }

  // An amount with a doubtful number is never filled in.
  claim every _, field in result { field.fills_no_doubtful_amount(words.split(title)) }

  // Nor is a guess, which is the only spelling that may have one I for the other.
  claim every _, field in result { field.fills_no_guess() }

  // No character supports two fields.
  claim every a, first in result {
    every b, second in result { a == b or are_apart(first.support(), second.support()) }
  }

  // A field is only confirmed by the seller, and any other takes no side between the best sets.
  claim every key, field in result { (field is :confirmed(_, _)) == confirmed.has(key) }
  spec competition = Contest.new(matcher, title, confirmed)
  claim every set: BidSet {
    if set.is_best(competition.bids) {
      every at, it in matcher.attributes {
        result.get(it.key) is some(field) and field.is_open_to(set, competition, at)
      }
    }
  }

  // So code that needs the outcomes too can tell what's shown, without reading the title again.
  claim every at, it in matcher.attributes {
    result.get(it.key) == of_outcome(competition.outcomes()[at])
  }

  by_key(matcher, read_fields(matcher, title, confirmed), confirmed)
}

// Returns a field for each attribute.
fn read_fields(matcher: Matcher, title: Title, confirmed: Map<Text, Answer>) -> List<Field> {
  claim result.size == matcher.attributes.size
  claim every at, field in result {
    if confirmed.get(matcher.attributes[at].key) is some(answer) {
      field is :confirmed(shown, _) and shown == answer
    }
  }

  claim every field in result { field.cites_exactly(title.char_list()) }
  claim every at, field in result { field.is_read_by(matcher.attributes[at], words.split(title)) }
  claim every field in result {
    field.splits_no_canceled_name(matcher.candidates(words.split(title)), words.split(title))
  }

  claim every field in result { field.fills_no_doubtful_amount(words.split(title)) }
  claim every field in result { field.fills_no_guess() }
  claim every i, first in result {
    every j, second in result { i == j or are_apart(first.support(), second.support()) }
  }

  claim every at, field in result {
    if field is :confirmed(_, _) { confirmed.has(matcher.attributes[at].key) }
  }

  spec competition = Contest.new(matcher, title, confirmed)
  claim every set: BidSet {
    if set.is_best(competition.bids) {
      every at, field in result { field.is_open_to(set, competition, at) }
    }
  }

  claim every at, outcome in competition.outcomes() { result[at] == of_outcome(outcome) }

  outcomes = Contest.new(matcher, title, confirmed).outcomes()
  var fields = List<Field>()
  for at, outcome in outcomes {
    invariant fields.size == at
    invariant every i, field in fields {
      field.support() is none or field.support() == outcomes[i].chosen?.evidence.span
    }

    fields.push(of_outcome(outcome))
  }

  fields
}

// `fields` has one for each attribute.
fn by_key(matcher: Matcher, fields: [Field], confirmed: Map<Text, Answer>) -> Map<Text, Field> {
  require fields.size == matcher.attributes.size
  claim every at, it in matcher.attributes { result.get(it.key) == fields[at] }
  claim every key, answer in confirmed {
    (any it in matcher.attributes { it.key == key })
      or result.get(key) == Field.confirmed(answer, none)
  }

  claim every key, field in result {
    (field is :confirmed(_, none) and confirmed.has(key))
      or any at, it in matcher.attributes { it.key == key and field == fields[at] }
  }

  var keyed = Map<Text, Field>()
  for at, attribute in matcher.attributes {
    invariant every i in 0..at { keyed.get(matcher.attributes[i].key) == fields[i] }
    invariant every key, field in keyed {
      any i, it in matcher.attributes { it.key == key and field == fields[i] }
    }

    keyed[attribute.key] = fields[at]
  }

  for key, answer in confirmed {
    if not keyed.has(key) { keyed[key] = :confirmed(answer, none) }
  }

  keyed
}

pub fn of_outcome(outcome: Outcome) -> Field {
  answer = outcome.answer else return unconfirmed(outcome)
  :confirmed(answer, outcome.chosen?.evidence)
}

// A field is filled only if every best set gives it the same value, and none needs the seller.
fn unconfirmed(outcome: Outcome) -> Field {
  claim (result is :filled(_))
    == (outcome.is_certain
      and outcome.chosen is some(chosen)
      and not outcome.best.is_empty()
      and every it in outcome.best { it.value == chosen.value and not it.needs_seller() })
  claim if result is :filled(reading) { outcome.chosen == reading }
  claim result is not :confirmed(_, _)
  claim (result is :empty) == outcome.best.is_empty()
  claim if result is :tied(options) {
    (every it in outcome.best {
      any option in options { option.value == it.value }
    }) and (every option in options { outcome.best.has(option) })
  }

  if outcome.best.is_empty() { return :empty }
  if outcome.is_certain
      and outcome.chosen is some(chosen)
      and outcome.best.all(it => it.value == chosen.value and not it.needs_seller()) {
    return :filled(chosen)
  }

  // One loosely spelled word may stand for thousands of values.
  var options = List<Reading>(), seen = Set<Value>()
  for reading in outcome.best {
    if seen.has(reading.value) { continue }
    seen.add(reading.value)
    options.push(reading)
  }

  :tied(options)
}

// The characters that support a field's value. A tie has no value yet.
spec fn Field.support(self) -> Span? {
  match self {
    :filled(reading) => reading.evidence.span
    :confirmed(_, cited) => cited?.span
    :empty | :tied(_) => none
  }
}

spec fn are_apart(first: Span?, second: Span?) -> Bool {
  if first is some(a) and second is some(b) { a.end <= b.start or b.end <= a.start }
}

spec fn Field.cites_exactly(self, title: [Char]) -> Bool {
  match self {
    :empty | :confirmed(_, none) => true
    :filled(reading) => reading.evidence.is_exact(title)
    :tied(options) => every option in options { option.evidence.is_exact(title) }
    :confirmed(_, some(cited)) => cited.is_exact(title)
  }
}

spec fn Field.splits_no_canceled_name(self, found: [Candidate], split: [Word]) -> Bool {
  every name in found {
    if name.standing is :canceled and name.value.unit is none {
      match self {
        :empty | :confirmed(_, none) => true
        :filled(it) => not it.evidence.is_part_of(name.words, split)
        :tied(options) => every it in options { not it.evidence.is_part_of(name.words, split) }
        :confirmed(_, some(cited)) => not cited.is_part_of(name.words, split)
      }
    }
  }
}

spec fn Field.fills_no_doubtful_amount(self, split: [Word]) -> Bool {
  if self is :filled(it) and it.value.unit is not none {
    every word in split {
      not (word.is_doubtful and word.chars.overlaps(it.evidence.span))
    }
  }
}

spec fn Field.fills_no_guess(self) -> Bool {
  if self is :filled(it) { it.evidence.spelling is not :guess }
}

// A filled field has the value that this set gives the attribute, and a tie offers it. A field is
// only empty if the set gives it none, and isn't filled if the set's reading is doubtful or a
// guess.
spec fn Field.is_open_to(self, set: BidSet, competition: Contest, attribute: Int) -> Bool {
  (if self is :filled(_) { set.fills(competition.bids, attribute) })
    and every at, it in competition.candidates {
      if set.has(at) and it.attribute == attribute {
        match self {
          :empty => false
          :filled(reading) => reading.value == it.value
            and not it.is_doubtful(competition.split)
            and it.spelling is not :guess
          :tied(options) => any option in options { option.value == it.value }
          :confirmed(_, _) => true
        }
      }
    }
}

// A confirmed value may have another spelling or unit than the one that was read.
spec fn Field.is_read_by(self, attribute: AttributeMatcher, split: [Word]) -> Bool {
  match self {
    :empty | :confirmed(_, none) => true
    :filled(it) => is_read(it.value, it.evidence, attribute, split)
    :tied(options) => every it in options { is_read(it.value, it.evidence, attribute, split) }
    :confirmed(answer, some(cited)) => any value: Value {
      answer.agrees(attribute, value) and is_read(value, cited, attribute, split)
    }
  }
}

// The evidence covers some whole words, and the attribute reads the value from just those.
spec fn is_read(value: Value, cited: Evidence, attribute: AttributeMatcher, split: [Word]) -> Bool {
  opaque
  any span: Span {
    cited.covers(span, split)
      and attribute.reads(split[span.start..span.end], value, cited.spelling)
  }
}
