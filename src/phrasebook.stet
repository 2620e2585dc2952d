// Looks up phrases of one or more words in a title.
import ./endings { EndingMatcher, no_endings }
import ./punctuation
import ./spellings { Spelling }
import ./wordings { Wording, spelled }
import ./words { Span, Word }

// `lookalikes` has, by plain form, the phrases that may be typed with another key than their own.
// Those are the ones with a range, and in a loose book, which finds loose spellings, all of them.
// `openings` has the first words of each longer phrase, so that a search knows when to stop. A
// lookalike's are in plain form too.
pub type Phrasebook<T> {
  is_loose: Bool,
  meanings: Map<Text, T> = Map(),
  lookalikes: Map<Text, List<Wording>> = Map(),
  openings: Set<Text> = Set(),
}
  claim every _, phrases in @lookalikes {
    every phrase in phrases { @meanings.has(phrase.key) }
  }

pub type Refusal = no_word | other_meaning

// A phrase that's been found in a title. `ending_size` is how many bytes of its last word were an
// ending, and `spelling` covers both the phrase and the ending.
pub data Match<T> { meaning: T, words: Span, ending_size: Size, spelling: Spelling }

// A phrase can't stop partway through a code, as "M" would in "M31", so this returns none if it
// does. But what's glued to it may be an ending, as in "Forever 21'in", which is then taken in.
pub fn Match.to_end_of_code<T>(take self, title: [Word], endings: EndingMatcher) -> Match<T>? {
  Span { start, end } = @words
  if not is_glued(title, end) { return self }

  ending = title[end].text
  if @ending_size > 0 or is_glued(title, end + 1) { return none }
  spelling = @spelling.joined_with(try endings.spelling_of(ending))
  Match { ..self, words: Span { start, end: end + 1 }, ending_size: ending.size, spelling }
}

fn is_glued(title: [Word], at: Int) -> Bool { title.get(at) is some(word) and word.is_glued }

pub fn Phrasebook.new<T>(is_loose: Bool) -> Phrasebook<T> { Phrasebook { is_loose } }

pub fn Phrasebook.add<T: Equal + Copy + Owned>(edit self, phrase: Str, meaning: T) {
  split = words.split(phrase)
  if split.is_empty() { fail Refusal.no_word }

  wording = Wording.of(split)
  if @meanings.get(wording.key) is some(earlier) {
    if earlier != meaning { fail Refusal.other_meaning }
    if not wording.has_range() { return }  // "3 - 6" matches more than an earlier "3 6" does.
  }

  @meanings[wording.key] = meaning
  is_lookalike = @is_loose or wording.has_range()
  form = if is_lookalike { plain_form(split) } else { copy wording.key }
  if is_lookalike { @lookalikes.get_or_insert(form, []).push(wording) }
  parts = form.split(' ').list()
  for size in 1..parts.size { @openings.add(parts[..size].join(" ")) }
}

// The phrase has to be spelled exactly, even in a loose book.
pub fn Phrasebook.meaning_of<T: Copy>(self, phrase: Str) -> T? {
  @meanings.get(words.key_of(phrase))
}

// Returns the meanings of the phrases that have exactly these words, if each dash is a space.
pub fn Phrasebook.meanings_ignoring_dashes<T: Key + Copy>(self, phrase: Str) -> Set<T> {
  key = punctuation.with_spaces_for_dashes(words.key_of(phrase))
  var found = Set<T>()
  if @meanings.get(key) is some(meaning) { found.add(meaning) }
  phrases = @lookalikes.get(plain_form(words.split(phrase))) else return found
  for it in phrases {
    if punctuation.with_spaces_for_dashes(it.key) == key { found.add(@meanings[it.key]) }
  }

  found
}

// Returns each phrase that begins at the word `start`. Its last word may have one of the endings.
pub fn Phrasebook.matches_at<T: Key + Copy>(
  self,
  title: [Word],
  start: Size,
  endings: EndingMatcher,
) -> List<Match<T>> {
  claim every it in result { @is_found(title, endings, it) and it.words.start == start }
  claim @is_loose or every it in result { it.spelling is :exact }

  if @is_loose { return @lookalike_matches_at(title, start, endings) }
  exact = @exact_matches_at(title, start, endings)
  if @lookalikes.is_empty() { return exact }

  // Both searches may find a range that's typed just as it was defined.
  ranges = @lookalike_matches_at(title, start, endings)
  ranges + exact.filter(it => not ranges.has(it))
}

fn Phrasebook.exact_matches_at<T: Copy>(
  self,
  title: [Word],
  start: Size,
  endings: EndingMatcher,
) -> List<Match<T>> {
  claim every it in result { @is_found(title, endings, it) and it.words.start == start }
  claim every it in result { it.spelling is :exact }

  var found = List<Match<T>>(), key = ""
  for at in start..title.size {
    invariant every it in found { @is_found(title, endings, it) and it.words.start == start }
    invariant if at > start { key.bytes == spelled(title[start..at]) + " " } else { key == "" }

    key += title[at].text
    cited = Span { start, end: at + 1 }
    if @meanings.get(key) is some(meaning) {
      found.push(Match { meaning, words: cited, ending_size: 0, spelling: :exact })
    }

    for ending in endings.texts {
      if key.strip_suffix(ending) is some(stem) and @meanings.get(stem) is some(meaning) {
        found.push(Match { meaning, words: cited, ending_size: ending.size, spelling: :exact })
      }
    }

    if not @openings.has(key) { break }
    key += " "
  }

  found
}

// This finds the exact spellings too.
fn Phrasebook.lookalike_matches_at<T: Key + Copy>(
  self,
  title: [Word],
  start: Size,
  endings: EndingMatcher,
) -> List<Match<T>> {
  claim every it in result { @is_found(title, endings, it) and it.words.start == start }
  claim @is_loose or every it in result { it.spelling is :exact }

  var found = List<Match<T>>(), key = ""
  for at in start..title.size {
    key += title[at].plain
    cited = Span { start, end: at + 1 }
    found += @lookalike_matches(key, title, cited, endings)
    for ending in endings.plain_forms {
      if key.strip_suffix(ending) is some(stem) {
        found += @lookalike_matches(stem, title, cited, endings)
      }
    }

    if not @openings.has(key) { break }
    key += " "
  }

  found
}

// Of the phrases with this plain form, returns those that the cited words spell. Any letters that
// are left over have to be an ending.
fn Phrasebook.lookalike_matches<T: Key + Copy>(
  self,
  plain: Str,
  title: [Word],
  cited: Span,
  endings: EndingMatcher,
) -> List<Match<T>> {
  proved require cited.end <= title.size
  claim every it in result { @is_found(title, endings, it) and it.words == cited }
  claim @is_loose or every it in result { it.spelling is :exact }

  phrases = @lookalikes.get(plain) else return []
  typed = Wording.of(title[cited.start..cited.end])
  has_range = typed.has_range()
  stem = typed.key.first_chars(plain.char_count())
  ending = typed.key[stem.size..]
  prove typed.key.bytes == stem.bytes + ending.bytes
  ending_spelling: Spelling = if ending.is_empty() {
    :exact
  } else {
    endings.spelling_of(ending) else return []
  }

  // Thousands of synonyms may look alike, and they'd all make the same few matches.
  var found = Set<Match<T>>()
  for phrase in phrases {
    invariant every it in found { @is_found(title, endings, it) and it.words == cited }

    stem_spelling = if has_range {
      Spelling.of(stem, phrase.with_dashes_of(typed))
    } else {
      Spelling.of(stem, phrase.key)
    }

    spelling = (stem_spelling else continue).joined_with(ending_spelling)
    if not @is_loose and spelling is not :exact { continue }
    meaning = @meanings[phrase.key]
    found.add(Match { meaning, words: cited, ending_size: ending.size, spelling })
  }

  found.keys()
}

fn plain_form(cited: [Word]) -> Text { cited.map(word => word.plain).join(" ") }

pub spec fn Phrasebook.is_found<T: Copy>(
  self,
  title: [Word],
  endings: EndingMatcher,
  found: Match<T>,
) -> Bool {
  Span { start, end } = found.words
  end <= title.size
    and @says(title[start..end], endings, found.meaning, found.spelling)
    and (found.ending_size > 0
      or @says(title[start..end], no_endings, found.meaning, found.spelling))
}

// In this spelling, these words, and no more or fewer, are a phrase with this meaning. It may have
// an ending, and other dashes between its numbers.
pub spec fn Phrasebook.says<T: Copy>(
  self,
  cited: [Word],
  endings: EndingMatcher,
  meaning: T,
  spelling: Spelling,
) -> Bool {
  any stem: Text {
    any ending: Text {
      spelled(cited) == stem.bytes + ending.bytes
        and (ending.is_empty() or endings.has(ending, spelling))
        and any key, it in @meanings {
          identical(it, meaning)
            and (spelling.allows(stem, key) or @allows_other_dashes(spelling, stem, key, cited))
        }
    }
  }
}

// The stem spells the phrase with this key, once that has its dashes as the cited words do.
spec fn Phrasebook.allows_other_dashes<T>(
  self,
  spelling: Spelling,
  stem: Str,
  key: Str,
  cited: [Word],
) -> Bool {
  opaque
  any _, phrases in @lookalikes {
    any phrase in phrases {
      phrase.key == key and any text: Text {
        phrase.may_become(text, Wording.of(cited)) and spelling.allows(stem, text)
      }
    }
  }
}
