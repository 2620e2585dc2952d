// Lets the readings of a title compete, and cites the characters of those that aren't beaten.
import ./answers { Answer }
import ./bidding { Bid, BidSet, Score }
import ./definition { max_attributes }
import ./evidence { Evidence }
import ./matcher { Candidate, Matcher }
import ./nearby { Standing }
import ./selection { Selection }
import ./values { Value }
import ./weeding { hides, settles, stands }
import ./words { Span, Word }

pub data Reading { value: Value, evidence: Evidence, is_doubtful: Bool }

pub fn Reading.is_guess(self) -> Bool { @evidence.spelling is :guess }

// Returns whether only the seller can say that this was meant.
pub fn Reading.needs_seller(self) -> Bool { @is_doubtful or @is_guess() }

// A title's characters and words, the candidates that compete for them, and the bid of each.
// `answers` has what the seller has confirmed, if anything, for each attribute.
pub type Contest {
  pub readonly chars: List<Char>,
  pub readonly split: List<Word>,
  pub readonly answers: List<Answer?>,
  pub readonly candidates: List<Candidate>,
  pub readonly bids: List<Bid>,
}
  claim words.are_in_order(@split)
  claim every it in @candidates { it.words.end <= @split.size }
  claim @bids.size == @candidates.size
  claim every at, it in @candidates {
    @bids[at].attribute == it.attribute and @bids[at].words == it.words
  }

pub fn Contest.new(matcher: Matcher, title: Str, confirmed: Map<Text, Answer>) -> Contest {
  claim result.answers.size == matcher.attributes.size
  claim every at, it in matcher.attributes { result.answers[at] == confirmed.get(it.key) }
  claim result.chars == title.char_list() and result.split == words.split(title)
  claim every it in result.candidates { matcher.finds(it, result.split) }
  claim every it in result.candidates {
    if result.answers[it.attribute] is some(answer) {
      answer.agrees(matcher.attributes[it.attribute], it.value)
    }
  }

  // Where a nearby word cancels a phrase, its attribute reads nothing from within those words. If
  // it's a name, no attribute reads just a part of it.
  spec found = matcher.candidates(words.split(title))
  claim every it in result.candidates { found.has(it) and stands(it, found) }

  // One that stands is only left out if another hides it or makes its guess needless, or if the
  // seller has ruled it out.
  claim every it in found {
    if stands(it, found) {
      result.candidates.has(it)
        or (any other in found {
          stands(other, found) and (hides(other, it) or settles(other, it))
        })
        or (result.answers.get(it.attribute) is some(some(answer))
          and not answer.agrees(matcher.attributes[it.attribute], it.value))
    }
  }

  // Only the nearby words and the seller's answers make one count for more than another.
  claim every at, it in result.candidates {
    result.bids[at].score == score(it.standing, result.answers[it.attribute] is not none)
  }

  split = words.split(title)
  answers: List<Answer?> = matcher.attributes.map(it => confirmed.get(it.key))
  survivors = weeding.survivors(matcher.candidates(split))

  // A phrase that the seller has ruled out still hides those inside it. Otherwise, correcting the
  // brand of "H&M" would fill in the size M.
  candidates = survivors.filter(it => {
    answer = answers[it.attribute] else return true
    answer.agrees(matcher.attributes[it.attribute], it.value)
  })

  bids = candidates.map(it => {
    is_confirmed = answers[it.attribute] is not none
    Bid { attribute: it.attribute, words: it.words, score: score(it.standing, is_confirmed) }
  })

  Contest { chars: title.char_list(), split, answers, candidates, bids }
}

// How one attribute's readings did. `best` has each that's in some best set, and the attribute is
// certain if every best set has one. All attributes' `chosen` values come from the same set, and
// their evidence doesn't overlap. `answer` is the seller's, and `spans` says which words the
// readings in `best` are on.
pub data Outcome {
  answer: Answer?,
  best: List<Reading> = [],
  spans: List<Span> = [],
  chosen: Reading? = none,
  is_certain: Bool,
}

// Returns an outcome for each attribute.
pub fn Contest.outcomes(self) -> List<Outcome> {
  claim result.size == @answers.size
  claim every attribute, outcome in result { outcome.answer == @answers[attribute] }
  claim every attribute, outcome in result {
    (every reading in outcome.best { @has(attribute, reading) })
      and if outcome.chosen is some(reading) { outcome.best.has(reading) }
  }

  claim every i, first in result {
    every j, second in result {
      if i != j and first.chosen is some(a) and second.chosen is some(b) {
        not a.evidence.span.overlaps(b.evidence.span)
      }
    }
  }

  claim every set: BidSet {
    if set.is_best(@bids) {
      every attribute, outcome in result { @is_open_to(set, attribute, outcome) }
    }
  }

  @hand_out(selection.select(@bids))
}

// Gives each attribute its unbeaten candidates, with their evidence.
fn Contest.hand_out(self, picked: Selection) -> List<Outcome> {
  proved require picked.places.size == @bids.size
  claim result.size == @answers.size
  claim every attribute, outcome in result { outcome.answer == @answers[attribute] }
  claim every attribute, outcome in result {
    every reading in outcome.best { @has(attribute, reading) }
  }

  claim every attribute, outcome in result {
    if outcome.chosen is some(reading) {
      any at in 0..@bids.size {
        picked.may_cite(@bids, at) and @is_reading(at, attribute, reading)
      }
    }
  }

  claim every outcome in result {
    if outcome.chosen is some(reading) { outcome.best.has(reading) }
  }

  claim every attribute, outcome in result { outcome.is_certain == picked.certain.has(attribute) }
  claim every at, it in @candidates {
    picked.places[at] is :beaten
      or (result.get(it.attribute) is some(outcome) and outcome.offers(it, @split))
  }

  var outcomes = List.filled_by(@answers.size, at => {
    Outcome { answer: @answers[at], is_certain: picked.certain.has(at) }
  })

  order = picked.in_citing_order(@bids)
  for done, at in order {
    invariant every attribute, outcome in outcomes {
      every reading in outcome.best {
        any i in 0..done { @is_reading(order[i], attribute, reading) }
      }
    }

    // This is why no two fields' citations overlap.
    invariant every attribute, outcome in outcomes {
      if outcome.chosen is some(reading) {
        any i in 0..@bids.size {
          picked.may_cite(@bids, i) and @is_reading(i, attribute, reading)
        }
      }
    }

    invariant every i in 0..done {
      outcomes.get(@candidates[order[i]].attribute) is some(outcome)
        and outcome.offers(@candidates[order[i]], @split)
    }

    candidate = @candidates[at]
    edit outcome = outcomes[candidate.attribute]
    cited = evidence.cite(@chars, chars_of(@split, candidate.words), candidate.spelling)
    is_doubtful = candidate.is_doubtful(@split)
    outcome.best.push(Reading { value: candidate.value, evidence: cited, is_doubtful })
    if outcome.spans.last() != candidate.words { outcome.spans.push(candidate.words) }
    if picked.places[at] is :chosen {
      outcome.chosen = outcome.best.first_where(it => it.value == candidate.value)
    }
  }

  outcomes
}

pub spec fn Outcome.offers(self, candidate: Candidate, split: [Word]) -> Bool {
  any it in @best {
    it.value == candidate.value
      and it.evidence.spelling == candidate.spelling
      and it.is_doubtful == candidate.is_doubtful(split)
  }
}

// The outcome has whatever value the set gives the attribute, and isn't certain if it gives none.
pub spec fn Contest.is_open_to(self, set: BidSet, attribute: Int, outcome: Outcome) -> Bool {
  (if outcome.is_certain { set.fills(@bids, attribute) }) and every at, it in @candidates {
    if set.has(at) and it.attribute == attribute { outcome.offers(it, @split) }
  }
}

pub spec fn Contest.has(self, attribute: Int, reading: Reading) -> Bool {
  any at in 0..@candidates.size { @is_reading(at, attribute, reading) }
}

// The reading has the attribute, the value and the characters of the candidate at this position.
pub spec fn Contest.is_reading(self, at: Int, attribute: Int, reading: Reading) -> Bool {
  @candidates.get(at) is some(candidate)
    and candidate.attribute == attribute
    and candidate.value == reading.value
    and candidate.spelling == reading.evidence.spelling
    and candidate.is_doubtful(@split) == reading.is_doubtful
    and reading.evidence.covers(candidate.words, @split)
    and reading.evidence.is_exact(@chars)
}

// Every reading fills one field, so each counts the same. One that a nearby word confirms counts
// for more than two others, and one that the seller has confirmed for more than all of the rest.
fn score(standing: Standing, is_confirmed: Bool) -> Score {
  (if standing is :favored { 3 } else { 1 }) + (if is_confirmed { 3 * max_attributes } else { 0 })
}

fn chars_of(split: [Word], span: Span) -> Span {
  Span { start: split[span.start].chars.start, end: split[span.end - 1].chars.end }
}
