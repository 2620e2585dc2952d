// The endings that may follow an attribute's phrases.
import ./spellings { Spelling }
import ./words { Word }

pub type EndingMatcher {
  is_loose: Bool,
  pub readonly texts: List<Text> = [],
  pub readonly plain_forms: List<Text> = [],
}

pub const no_endings = EndingMatcher { is_loose: false }

pub fn EndingMatcher.new(is_loose: Bool) -> EndingMatcher { EndingMatcher { is_loose } }

pub fn EndingMatcher.add(edit self, ending: Word) {
  @texts.push_unique(ending.text)
  @plain_forms.push_unique(ending.plain)
}

// Returns the closest spelling by which this is one of the endings, or none if it isn't one.
pub fn EndingMatcher.spelling_of(self, typed: Str) -> Spelling? {
  claim every it: Spelling {
    if result is some(closest) and closest.distance <= it.distance { @has(typed, it) }
  }

  if @texts.has(typed) { return :exact }
  if not @is_loose { return none }
  @texts.filter_map(ending => Spelling.of(typed, ending)).min_by(it => it.distance)
}

pub spec fn EndingMatcher.has(self, typed: Str, spelling: Spelling) -> Bool {
  any ending in @texts { spelling.allows(typed, ending) }
}
