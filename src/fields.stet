// Turns a title into a field for each attribute.
import ./evidence { Evidence }
import ./matcher { Candidate, Matcher }
import ./selection { Bid, Place, Score }
import ./values { Value }
import ./words { Span, Word }

pub type Title = Text where 1 <= it.char_count() <= 500

pub data Reading { value: Value, evidence: Evidence }

// A tie has just one option if the question is whether those words belong to this attribute at all.
pub type Field = empty | filled(Reading) | tied(List<Reading>)

// Returns the fields by attribute, in the definition's order.
pub fn extract(matcher: Matcher, title: Title) -> Map<Text, Field> {
  chars = title.char_list()
  split = words.split(title)
  candidates = longest(matcher.candidates(split).filter(it => it.standing is not :canceled))
  picked = selection.select(candidates.map(it => {
    Bid { attribute: it.attribute, words: it.words, score: score(it) }
  }))

  // Each attribute's readings that are in some best set, with the chosen one first.
  var best = List.filled(matcher.attributes.size, List<Reading>())
  for place in [Place.chosen, Place.contender] {
    for at, candidate in candidates {
      if picked.places[at] != place { continue }
      cited = evidence.cite(chars, chars_of(split, candidate.words))
      best[candidate.attribute].push(Reading { value: candidate.value, evidence: cited })
    }
  }

  var fields = Map<Text, Field>()
  for at, attribute in matcher.attributes {
    fields[attribute.key] = decide(best[at], picked.certain.has(at))
  }

  if not are_apart(fields.values()) { panic("two fields cite the same characters") }
  fields
}

// Every reading fills one field, so each counts the same. One that a nearby word confirms counts
// for more than two others.
fn score(candidate: Candidate) -> Score {
  if candidate.standing is :favored { 3 } else { 1 }
}

// Leaves out each phrase that's inside a longer one, as "Mavi" is in "Açık Mavi", and "Pamuk" with
// its ending is in "Pamuklu". Length isn't part of the score, or "S M 2XL" wouldn't be a tie.
fn longest(candidates: [Candidate]) -> List<Candidate> {
  // `furthest` has the end of the longest phrase that starts at or before each word.
  var least_ending = Map<Span, Size>(), furthest = List<Size>()
  for it in candidates {
    least_ending[it.words] = min(it.ending_size, least_ending.get(it.words) else it.ending_size)
    furthest.grow_to(it.words.start + 1, 0)
    furthest[it.words.start] = max(furthest[it.words.start], it.words.end)
  }

  for word in 1..furthest.size { furthest[word] = max(furthest[word], furthest[word - 1]) }

  candidates.filter(it => {
    Span { start, end } = it.words
    furthest[start] == end
      and (start == 0 or furthest[start - 1] < end)
      and it.ending_size == least_ending[it.words]
  })
}

fn chars_of(split: [Word], span: Span) -> Span {
  Span { start: split[span.start].chars.start, end: split[span.end - 1].chars.end }
}

// A field is filled only if every best set gives it the same value.
fn decide(best: [Reading], is_certain: Bool) -> Field {
  first = best.first() else return :empty
  if is_certain and best.all(it => it.value == first.value) { return :filled(first) }

  var options = List<Reading>()
  for reading in best {
    if not options.any(it => it.value == reading.value) { options.push(reading) }
  }

  :tied(options)
}

// The characters that support a field's value. A tie has no value yet.
pub fn Field.support(self) -> Span? {
  match self {
    :filled(reading) => reading.evidence.span
    :empty | :tied(_) => none
  }
}

fn are_apart(fields: [Field]) -> Bool {
  for i, field in fields {
    span = field.support() else continue
    for j in 0..i {
      if fields[j].support() is some(other) and span.overlaps(other) { return false }
    }
  }

  true
}
