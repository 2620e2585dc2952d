// Weeds out the candidates that don't get to compete for a title's words.
import ./matcher { Candidate }
import ./values { Value }
import ./words { Span }

pub fn survivors(found: [Candidate]) -> List<Candidate> {
  claim every it in result { found.has(it) and stands(it, found) }
  claim every it in found {
    if stands(it, found) and not result.has(it) {
      any other in found {
        stands(other, found) and (hides(other, it) or settles(other, it))
      }
    }
  }

  without_needless_guesses(without_hidden(without_ruled_out(found)))
}

// Leaves out what the nearby words rule out. In "iPhone 13 Pro uyumlu", the word that cancels the
// whole phrase may not reach "iPhone 13", which has to go too. Another attribute may still read
// part of a canceled amount, as the size does in "42 L beden", but not of a name such as "H&M".
fn without_ruled_out(found: [Candidate]) -> List<Candidate> {
  claim every it in result { found.has(it) and stands(it, found) }
  claim every it in found {
    if stands(it, found) { result.has(it) }
  }

  var canceled = Map<Size, List<Span>>()
  for done, it in found {
    invariant every i in 0..done {
      if found[i].standing is :canceled {
        canceled.get(found[i].attribute) is some(spans) and spans.has(found[i].words)
      }
    }

    invariant every attribute, spans in canceled {
      every span in spans {
        any other in found {
          other.standing is :canceled and other.attribute == attribute and other.words == span
        }
      }
    }

    if it.standing is :canceled {
      canceled.get_or_insert(it.attribute, []).push_unique(it.words)
    }
  }

  names = longest_canceled_names(found)
  found.filter(it => {
    it.standing is :plain | :favored
      and not (canceled.get(it.attribute) is some(spans)
        and spans.any(span => span.contains(it.words)))
      and not names.any((_, name) => name.contains(it.words) and name != it.words)
  })
}

// Returns the longest that starts at each word, since a title can have very many inside those.
fn longest_canceled_names(found: [Candidate]) -> Map<Size, Span> {
  claim every _, name in result {
    any it in found { it.is_canceled_name() and it.words == name }
  }

  claim every it in found {
    if it.is_canceled_name() {
      result.get(it.words.start) is some(name) and name.contains(it.words)
    }
  }

  var names = Map<Size, Span>()
  for it in found {
    if not it.is_canceled_name() { continue }
    if names.get(it.words.start) is some(name) and name.contains(it.words) { continue }
    names[it.words.start] = it.words
  }

  names
}

// Leaves out each phrase that's inside a longer one, as "Mavi" is in "Açık Mavi", and each whose
// words have a closer reading, as "Pamuklu" is closer than "Pamuk" with an ending. Length isn't
// part of the score, or "S M 2XL" wouldn't be a tie.
fn without_hidden(take candidates: List<Candidate>) -> List<Candidate> {
  claim every it in result { (old candidates).has(it) }
  claim every it in old candidates {
    result.has(it) or any other in old candidates { hides(other, it) }
  }

  // `closest` has the least distance of any reading of each span, and `furthest` the end of the
  // longest phrase that starts at or before each word.
  var closest = Map<Span, (Bool, Size)>(), furthest = List<Size>()
  for done, it in candidates {
    invariant every i in 0..done {
      furthest.get(candidates[i].words.start) is some(end) and end >= candidates[i].words.end
    }

    invariant every i in 0..done {
      closest.get(candidates[i].words) is some(least) and least <= distance(candidates[i])
    }

    invariant every span, least in closest {
      any other in candidates { other.words == span and distance(other) == least }
    }

    if not (closest.get(it.words) is some(least) and least <= distance(it)) {
      closest[it.words] = distance(it)
    }

    furthest.grow_to(it.words.start + 1, 0)
    furthest[it.words.start] = max(furthest[it.words.start], it.words.end)
  }

  for word in 1..furthest.size {
    invariant every it in candidates {
      furthest.get(it.words.start) is some(end) and end >= it.words.end
    }

    invariant every at, end in furthest {
      end == 0 or any other in candidates { other.words.start <= at and other.words.end == end }
    }

    furthest[word] = max(furthest[word], furthest[word - 1])
  }

  candidates.retain(it => {
    Span { start, end } = it.words
    furthest[start] == end
      and (start == 0 or furthest[start - 1] < end)
      and distance(it) == closest[it.words]
  })

  candidates
}

// How far a reading is from its words. Exact ones are closest, and then those with a shorter
// ending.
fn distance(candidate: Candidate) -> (Bool, Size) {
  (candidate.spelling is not :exact, candidate.ending_size)
}

// Leaves out each guess at a value that its attribute also reads without one, as in "Nike NIKE".
fn without_needless_guesses(take candidates: List<Candidate>) -> List<Candidate> {
  claim every it in result { (old candidates).has(it) }
  claim every it in old candidates {
    result.has(it) or any other in old candidates { settles(other, it) }
  }

  if not candidates.any(it => it.spelling is :guess) { return candidates }

  var known = Set<(Size, Value)>()
  for it in candidates {
    invariant every key in known {
      any other in candidates {
        other.spelling is not :guess and other.attribute == key.0 and other.value == key.1
      }
    }

    if it.spelling is not :guess { known.add((it.attribute, it.value)) }
  }

  candidates.retain(it => it.spelling is not :guess or not known.has((it.attribute, it.value)))
  candidates
}

// It isn't ignored or canceled, and nor is it part of a canceled phrase of the same attribute, or
// just a part of any attribute's canceled name.
pub spec fn stands(candidate: Candidate, found: [Candidate]) -> Bool {
  candidate.standing is :plain | :favored and every other in found {
    if (other.standing is :canceled and other.attribute == candidate.attribute)
        or (other.is_canceled_name() and other.words != candidate.words) {
      candidate.words.start < other.words.start or other.words.end < candidate.words.end
    }
  }
}

// The one has all of the other's words, and more. Or it has the same words, and is exact where the
// other is loose. If both are exact or both are loose, it has a shorter ending.
pub spec fn hides(one: Candidate, other: Candidate) -> Bool {
  (is_exact, other_is_exact) = (one.spelling is :exact, other.spelling is :exact)
  one.words.start <= other.words.start
    and other.words.end <= one.words.end
    and (one.words != other.words
      or (is_exact and not other_is_exact)
      or (is_exact == other_is_exact and one.ending_size < other.ending_size))
}

// The other is a guess at what the one gives the same attribute without guessing.
pub spec fn settles(one: Candidate, other: Candidate) -> Bool {
  one.attribute == other.attribute
    and one.value == other.value
    and one.spelling is not :guess
    and other.spelling is :guess
}
