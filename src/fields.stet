// Turns a title into a field for each attribute.
import ./definition { max_attributes }
import ./evidence { Evidence }
import ./matcher { Candidate, Matcher }
import ./nearby { Standing }
import ./selection { Bid, Score, Selection }
import ./values { Answer, Value }
import ./words { Span, Word }

pub type Title = Text where 1 <= it.char_count() <= 500

pub data Reading { value: Value, evidence: Evidence }

// A tie has just one option if the question is whether those words belong to this attribute at all.
// A confirmed value has no evidence if it can't be read from the title.
pub type Field = empty | filled(Reading) | tied(List<Reading>) | confirmed(Answer, Evidence?)

// Returns the fields by attribute, in the definition's order. After them come the confirmed values
// of attributes that it no longer has.
pub fn extract(
  matcher: Matcher,
  title: Title,
  confirmed: Map<Text, Answer> = Map(),
) -> Map<Text, Field> {
  claim every key, answer in confirmed {
    result.get(key) is some(:confirmed(shown, _)) and shown == answer
  }

  claim every _, field in result { field.cites_exactly(title.char_list()) }

  // No character supports two fields.
  claim every a, first in result {
    every b, second in result { a == b or are_apart(first.support(), second.support()) }
  }

  outcomes = contest(matcher, title, matcher.attributes.map(it => confirmed.get(it.key)))

  var fields = Map<Text, Field>()
  for at, attribute in matcher.attributes {
    invariant every _, field in fields { field.cites_exactly(title.char_list()) }
    invariant every key, field in fields {
      field.support() is none or any i, it in matcher.attributes {
        it.key == key and field.support() == outcomes[i].support()
      }
    }

    fields[attribute.key] = outcomes[at].field()
  }

  for key, answer in confirmed {
    invariant every name, field in fields {
      field.support() is none or any i, it in matcher.attributes {
        it.key == name and field.support() == outcomes[i].support()
      }
    }

    at = matcher.attributes.find_where(it => it.key == key)
    cited = if at is some(position) { outcomes[position].chosen?.evidence } else { none }
    fields[key] = :confirmed(answer, cited)
  }

  fields
}

// How one attribute's readings did. `best` has each that's in some best set, and the attribute is
// certain if every best set has one. All attributes' `chosen` values come from the same set, and
// their evidence doesn't overlap.
data Outcome { best: List<Reading> = [], chosen: Reading? = none, is_certain: Bool }

// `answers` and the result have an item for each attribute.
fn contest(matcher: Matcher, title: Title, answers: [Answer?]) -> List<Outcome> {
  claim result.size == answers.size
  claim every outcome in result { outcome.cites_exactly(title.char_list()) }
  claim every i, first in result {
    every j, second in result { i == j or are_apart(first.support(), second.support()) }
  }

  chars = title.char_list()
  split = words.split(title)

  // A phrase that the seller has ruled out still hides those inside it. Otherwise, correcting the
  // brand of "H&M" would fill in the size M.
  candidates = longest(matcher.candidates(split).filter(it => it.standing is not :canceled))
    .filter(it => answers[it.attribute]?.agrees_with(it.value) else true)
  bids = candidates.map(it => {
    is_confirmed = answers[it.attribute] is not none
    Bid { attribute: it.attribute, words: it.words, score: score(it.standing, is_confirmed) }
  })

  hand_out(answers.size, chars, split, candidates, bids, selection.select(bids))
}

// Gives each attribute its unbeaten candidates, with their evidence.
fn hand_out(
  attribute_count: Size,
  chars: [Char],
  split: [Word],
  candidates: [Candidate],
  bids: [Bid],
  picked: Selection,
) -> List<Outcome> {
  proved require picked.places.size == bids.size == candidates.size
  claim result.size == attribute_count
  claim every outcome in result { outcome.cites_exactly(chars) }
  claim every attribute, outcome in result {
    if outcome.chosen is some(reading) {
      any at, it in candidates {
        it.attribute == attribute and picked.may_cite(bids, at) and reading.shows(it, split)
      }
    }
  }

  var outcomes =
    List.filled_by(attribute_count, at => Outcome { is_certain: picked.certain.has(at) })
  order = picked.in_citing_order(bids)
  for done, at in order {
    invariant every outcome in outcomes { outcome.cites_exactly(chars) }
    invariant every attribute, outcome in outcomes {
      every reading in outcome.best {
        any i in 0..done {
          candidates[order[i]].attribute == attribute and reading.shows(candidates[order[i]], split)
        }
      }
    }

    invariant every attribute, outcome in outcomes {
      if outcome.chosen is some(reading) {
        any i, it in candidates {
          it.attribute == attribute and picked.may_cite(bids, i) and reading.shows(it, split)
        }
      }
    }

    candidate = candidates[at]
    edit outcome = outcomes[candidate.attribute]
    cited = evidence.cite(chars, chars_of(split, candidate.words))
    outcome.best.push(Reading { value: candidate.value, evidence: cited })
    if picked.places[at] is :chosen {
      outcome.chosen = outcome.best.first_where(it => it.value == candidate.value)
    }
  }

  outcomes
}

// The reading has the candidate's value, and cites from its first word to its last.
spec fn Reading.shows(self, candidate: Candidate, split: [Word]) -> Bool {
  @value == candidate.value
    and candidate.words.end <= split.size
    and @evidence.span.start == split[candidate.words.start].chars.start
    and @evidence.span.end == split[candidate.words.end - 1].chars.end
}

spec fn Outcome.support(self) -> Span? { @chosen?.evidence.span }

// Every reading fills one field, so each counts the same. One that a nearby word confirms counts
// for more than two others, and one that the seller has confirmed for more than all of the rest.
fn score(standing: Standing, is_confirmed: Bool) -> Score {
  (if standing is :favored { 3 } else { 1 }) + (if is_confirmed { 3 * max_attributes } else { 0 })
}

// Leaves out each phrase that's inside a longer one, as "Mavi" is in "Açık Mavi", and "Pamuk" with
// its ending is in "Pamuklu". Length isn't part of the score, or "S M 2XL" wouldn't be a tie.
fn longest(candidates: [Candidate]) -> List<Candidate> {
  // `furthest` has the end of the longest phrase that starts at or before each word.
  var least_ending = Map<Span, Size>(), furthest = List<Size>()
  for it in candidates {
    least_ending[it.words] = min(it.ending_size, least_ending.get(it.words) else it.ending_size)
    furthest.grow_to(it.words.start + 1, 0)
    furthest[it.words.start] = max(furthest[it.words.start], it.words.end)
  }

  for word in 1..furthest.size { furthest[word] = max(furthest[word], furthest[word - 1]) }

  candidates.filter(it => {
    Span { start, end } = it.words
    furthest[start] == end
      and (start == 0 or furthest[start - 1] < end)
      and it.ending_size == least_ending[it.words]
  })
}

fn chars_of(split: [Word], span: Span) -> Span {
  Span { start: split[span.start].chars.start, end: split[span.end - 1].chars.end }
}

// A field is filled only if every best set gives it the same value.
fn Outcome.field(self) -> Field {
  claim (result is :filled(_))
    == (@is_certain
      and @chosen is some(chosen)
      and not @best.is_empty()
      and every it in @best { it.value == chosen.value })
  claim if result is :filled(reading) { @chosen == reading }
  claim (result is :empty) == @best.is_empty()
  claim if result is :tied(options) {
    (every it in @best {
      any option in options { option.value == it.value }
    }) and (every option in options { @best.has(option) })
  }

  if @best.is_empty() { return :empty }
  if @is_certain and @chosen is some(chosen) and @best.all(it => it.value == chosen.value) {
    return :filled(chosen)
  }

  var options = List<Reading>()
  for reading in @best {
    if not options.any(it => it.value == reading.value) { options.push(reading) }
  }

  :tied(options)
}

// The characters that support a field's value. A tie has no value yet.
spec fn Field.support(self) -> Span? {
  match self {
    :filled(reading) => reading.evidence.span
    :confirmed(_, cited) => cited?.span
    :empty | :tied(_) => none
  }
}

spec fn are_apart(first: Span?, second: Span?) -> Bool {
  if first is some(a) and second is some(b) { a.end <= b.start or b.end <= a.start }
}

spec fn Field.cites_exactly(self, title: [Char]) -> Bool {
  match self {
    :empty | :confirmed(_, none) => true
    :filled(reading) => reading.evidence.is_exact(title)
    :tied(options) => every option in options { option.evidence.is_exact(title) }
    :confirmed(_, some(cited)) => cited.is_exact(title)
  }
}

spec fn Outcome.cites_exactly(self, title: [Char]) -> Bool {
  (every reading in @best { reading.evidence.is_exact(title) })
    and (if @chosen is some(reading) { reading.evidence.is_exact(title) })
}
