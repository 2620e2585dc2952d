// The endings that may follow an attribute's phrases.
import ./spellings { Spelling }
import ./words { Word }

pub type EndingMatcher {
  is_loose: Bool,
  pub readonly texts: List<Text> = [],
  // What a search may take off a phrase's form: nothing, or the form of an ending.
  pub readonly forms: List<Text> = [""],
}

pub const no_endings = EndingMatcher { is_loose: false }

pub fn EndingMatcher.new(is_loose: Bool) -> EndingMatcher { EndingMatcher { is_loose } }

pub fn EndingMatcher.add(edit self, ending: Word) {
  @texts.push_unique(ending.text)
  @forms.push_unique(ending.form(@is_loose))
}

// Returns the closest spelling by which this is one of the endings, or none if it isn't one.
pub fn EndingMatcher.spelling_of(self, typed: Str) -> Spelling? {
  claim every it: Spelling {
    if result is some(closest) and closest.distance <= it.distance { @has(typed, it) }
  }

  if @texts.has(typed) { return :exact }
  if not @is_loose { return none }
  @texts.filter_map(ending => Spelling.of(typed, ending)).min_by(it => it.distance)
}

// The same, for what a word has left after a phrase, which may be nothing.
pub fn EndingMatcher.spelling_of_leftover(self, typed: Str) -> Spelling? {
  if typed.is_empty() { :exact } else { @spelling_of(typed) }
}

// This runs for every word and ending, and the last byte rules most of them out sooner.
pub fn without_ending(form: Str, ending: Str) -> Str? {
  if ending.bytes.last() is some(last) and form.bytes.last() != last { return none }
  form.strip_suffix(ending)
}

pub spec fn EndingMatcher.has(self, typed: Str, spelling: Spelling) -> Bool {
  any ending in @texts { spelling.allows(typed, ending) }
}
