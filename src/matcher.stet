// Finds every phrase of a title that could be read as an attribute's value. The part in
// loading.stet makes the matchers.
part loading

import ./endings { EndingMatcher, no_endings }
import ./nearby { CueMatcher, Standing }
import ./phrasebook { Match, Phrasebook }
import ./quantities { QuantityMatcher }
import ./spellings { Spelling }
import ./values { Value }
import ./words { Span, Word }

// A definition that has been checked, with its phrases ready to look up.
pub type Matcher { pub readonly attributes: List<AttributeMatcher> }
  claim every j in 0..@attributes.size {
    every i in 0..j { @attributes[i].key != @attributes[j].key }
  }

pub type AttributeMatcher {
  pub readonly key: Text,
  pub readonly values: ValueMatcher,
  endings: EndingMatcher,
  cues: List<CueMatcher>,
  only_if_confirmed: Bool,
}

pub type ValueMatcher = names(Phrasebook<Value>) | amounts(QuantityMatcher)

// One way to read some of a title. `attribute` is a position in the definition, and `words` counts
// the title's words.
pub data Candidate {
  attribute: Size,
  value: Value,
  words: Span,
  ending_size: Size,
  spelling: Spelling,
  standing: Standing,
}

pub fn Candidate.is_canceled_name(self) -> Bool {
  @standing is :canceled and not @value.is_amount()
}

// Returns whether it's an amount with a doubtful number. A name is never in doubt.
pub fn Candidate.is_doubtful(self, title: [Word]) -> Bool {
  @value.is_amount() and title[@words.start..@words.end].any(word => word.is_doubtful)
}

pub fn Matcher.attribute(self, key: Str) -> read AttributeMatcher? {
  @attributes.first_where(it => it.key == key)
}

pub fn Matcher.candidates(self, title: [Word]) -> List<Candidate> {
  claim every it in result { @finds(it, title) }

  var found = List<Candidate>()
  for attribute, matcher in @attributes {
    invariant every it in found { @finds(it, title) }

    sightings = nearby.sightings(matcher.cues, title)
    for phrase in take matcher.matches(title) {
      invariant every it in found { @finds(it, title) }

      spec before = phrase
      Match { meaning, words: span, ending_size, spelling } =
        take phrase.to_end_of_code(title, matcher.endings) else continue
      spec cited = title[span.start..span.end]
      proof if span != before.words {
        reads_glued_ending(matcher, cited, meaning, before.spelling, spelling)
      }

      prove matcher.reads(cited, meaning, spelling)
      standing = nearby.standing(span, sightings, matcher.only_if_confirmed)
      found.push(Candidate {
        attribute,
        value: meaning,
        words: span,
        ending_size,
        spelling,
        standing,
      })
    }
  }

  found
}

// Returns each of its names or amounts that doesn't begin inside a code, from left to right.
fn AttributeMatcher.matches(self, title: [Word]) -> List<Match<Value>> {
  claim every it in result {
    it.words.end <= title.size
      and @says(title[it.words.start..it.words.end], @endings, it.meaning, it.spelling)
      and (it.ending_size > 0
        or @says(title[it.words.start..it.words.end], no_endings, it.meaning, it.spelling))
  }

  match @values {
    :amounts(quantity) => quantity.matches(title, @endings)
    :names(names) => {
      var found = List<Match<Value>>()
      for start, first in title {
        if first.is_glued { continue }
        for it in take names.matches_at(title, start, @endings) { found.push(it) }
      }

      found
    }
  }
}

// The candidate's value is what its words say.
pub spec fn Matcher.finds(self, candidate: Candidate, title: [Word]) -> Bool {
  Span { start, end } = candidate.words
  end <= title.size
    and @attributes.get(candidate.attribute) is some(attribute)
    and attribute.reads(title[start..end], candidate.value, candidate.spelling)
}

// These words are one of the attribute's phrases or amounts in this spelling, and mean this value.
// They may have one ending, which may be a word of its own.
pub spec fn AttributeMatcher.reads(self, cited: [Word], value: Value, spelling: Spelling) -> Bool {
  opaque
  last = cited.last() else return false
  @says(cited, @endings, value, spelling)
    or (@endings.has(last.text, spelling) and any closer: Spelling {
      closer.distance <= spelling.distance
        and @says(cited[..cited.size - 1], no_endings, value, closer)
    })
}

// A phrase may be spelled more closely than the ending that's glued to it.
proof fn reads_glued_ending(
  matcher: AttributeMatcher,
  cited: [Word],
  value: Value,
  closer: Spelling,
  spelling: Spelling,
) {
  require cited.size > 0 and closer.distance <= spelling.distance
  require matcher.says(cited[..cited.size - 1], no_endings, value, closer)
  require matcher.endings.has(cited[cited.size - 1].text, spelling)
  claim matcher.reads(cited, value, spelling)
}

spec fn AttributeMatcher.says(
  self,
  cited: [Word],
  endings: EndingMatcher,
  value: Value,
  spelling: Spelling,
) -> Bool {
  match @values {
    :names(names) => names.says(cited, endings, value, spelling)
    :amounts(quantity) => quantity.says(cited, endings, value, spelling)
  }
}
