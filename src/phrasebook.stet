// Looks up phrases of one or more words in a title.
import ./endings { EndingMatcher, no_endings }
import ./spellings { Spelling }
import ./words { Span, Word }

// A loose book also finds loose spellings, so it has its phrases by plain form in `lookalikes`.
// `openings` has the first words of each longer phrase, so that a search knows when to stop. In a
// loose book, those are in plain form too.
pub type Phrasebook<T> {
  is_loose: Bool,
  meanings: Map<Text, T> = Map(),
  lookalikes: Map<Text, List<Text>> = Map(),
  openings: Set<Text> = Set(),
  most_words: Size = 0,
}
  claim every _, phrases in @lookalikes {
    every phrase in phrases { @meanings.has(phrase) }
  }

pub type Refusal = no_word | other_meaning

// `end` is the position after the phrase's last word, and `ending_size` is how many bytes of that
// word were an ending. `spelling` covers both the phrase and the ending.
pub data Match<T> { meaning: T, end: Size, ending_size: Size, spelling: Spelling }

pub fn Phrasebook.new<T>(is_loose: Bool) -> Phrasebook<T> { Phrasebook { is_loose } }

pub fn Phrasebook.add<T: Equal + Copy + Owned>(edit self, phrase: Str, meaning: T) {
  split = words.split(phrase)
  if split.is_empty() { fail Refusal.no_word }

  key = joined(split)
  if @meanings.get(key) is some(earlier) {
    if earlier != meaning { fail Refusal.other_meaning }
    return
  }

  parts = split.map(word => if @is_loose { word.plain } else { word.text })
  if @is_loose { @lookalikes.get_or_insert(parts.join(" "), []).push(key) }
  @meanings[key] = meaning
  for size in 1..parts.size { @openings.add(parts[..size].join(" ")) }
  @most_words = max(@most_words, parts.size)
}

// The phrase has to be spelled exactly, even in a loose book.
pub fn Phrasebook.meaning_of<T: Copy>(self, phrase: Str) -> T? {
  @meanings.get(words.key_of(phrase))
}

// Returns each phrase that begins at the word `start`. Its last word may have one of the endings.
pub fn Phrasebook.matches_at<T: Key + Copy>(
  self,
  title: [Word],
  start: Size,
  endings: EndingMatcher,
) -> List<Match<T>> {
  claim every it in result { @is_found(title, start, endings, it) }

  if @is_loose {
    @loose_matches_at(title, start, endings)
  } else {
    @exact_matches_at(title, start, endings)
  }
}

fn Phrasebook.exact_matches_at<T: Copy>(
  self,
  title: [Word],
  start: Size,
  endings: EndingMatcher,
) -> List<Match<T>> {
  claim every it in result { @is_found(title, start, endings, it) }

  var found = List<Match<T>>(), key = ""
  for at in start..title.size {
    invariant every it in found { @is_found(title, start, endings, it) }
    invariant if at > start { key.bytes == spelled(title[start..at]) + " " } else { key == "" }

    key += title[at].text
    if @meanings.get(key) is some(meaning) {
      found.push(Match { meaning, end: at + 1, ending_size: 0, spelling: :exact })
    }

    for ending in endings.texts {
      if key.strip_suffix(ending) is some(stem) and @meanings.get(stem) is some(meaning) {
        found.push(Match { meaning, end: at + 1, ending_size: ending.size, spelling: :exact })
      }
    }

    if not @openings.has(key) { break }
    key += " "
  }

  found
}

// This finds the exact spellings too.
fn Phrasebook.loose_matches_at<T: Key + Copy>(
  self,
  title: [Word],
  start: Size,
  endings: EndingMatcher,
) -> List<Match<T>> {
  claim every it in result { @is_found(title, start, endings, it) }

  var found = List<Match<T>>(), key = ""
  for at in start..title.size {
    key += title[at].plain
    cited = Span { start, end: at + 1 }
    found += @lookalike_matches(key, title, cited, endings)
    for ending in endings.plain_forms {
      if key.strip_suffix(ending) is some(stem) {
        found += @lookalike_matches(stem, title, cited, endings)
      }
    }

    if not @openings.has(key) { break }
    key += " "
  }

  found
}

// Of the phrases with this plain form, returns those that the cited words spell. Any letters that
// are left over have to be an ending.
fn Phrasebook.lookalike_matches<T: Key + Copy>(
  self,
  plain: Str,
  title: [Word],
  cited: Span,
  endings: EndingMatcher,
) -> List<Match<T>> {
  proved require cited.end <= title.size
  claim every it in result { @is_found(title, cited.start, endings, it) }

  phrases = @lookalikes.get(plain) else return []
  typed = joined(title[cited.start..cited.end])
  stem = typed.first_chars(plain.char_count())
  ending = typed[stem.size..]
  prove typed.bytes == stem.bytes + ending.bytes
  ending_spelling: Spelling = if ending.is_empty() {
    :exact
  } else {
    endings.spelling_of(ending) else return []
  }

  // Thousands of synonyms may look alike, and they'd all make the same few matches.
  var found = Set<Match<T>>()
  for phrase in phrases {
    invariant every it in found { @is_found(title, cited.start, endings, it) }

    spelling = (Spelling.of(stem, phrase) else continue).joined_with(ending_spelling)
    meaning = @meanings[phrase]
    found.add(Match { meaning, end: cited.end, ending_size: ending.size, spelling })
  }

  found.keys()
}

// Returns whether a phrase comes right before the word at `at`, and doesn't begin inside a code.
pub fn Phrasebook.has_phrase_before<T>(self, title: [Word], at: Size) -> Bool {
  var key = ""
  for _, word in reverse title[..at].last_items(@most_words) {
    key = if key.is_empty() { word.text } else { "{word.text} {key}" }
    if not word.is_glued and @has_phrase(key) { return true }
  }

  false
}

fn Phrasebook.has_phrase<T>(self, typed: Str) -> Bool {
  if not @is_loose { return @meanings.has(typed) }
  @lookalikes.get(spellings.plain_form(typed)) is some(phrases)
    and phrases.any(phrase => Spelling.of(typed, phrase) is not none)
}

fn joined(cited: [Word]) -> Text {
  claim result.bytes == spelled(cited)

  var key = ""
  for at, word in cited {
    if at > 0 { key += " " }
    key += word.text
  }

  key
}

pub spec fn Phrasebook.is_found<T: Copy>(
  self,
  title: [Word],
  start: Int,
  endings: EndingMatcher,
  found: Match<T>,
) -> Bool {
  0 <= start < found.end <= title.size
    and @says(title[start..found.end], endings, found.meaning, found.spelling)
    and (found.ending_size > 0
      or @says(title[start..found.end], no_endings, found.meaning, found.spelling))
}

// In this spelling, these words, and no more or fewer, are a phrase with this meaning. It may have
// an ending.
pub spec fn Phrasebook.says<T: Copy>(
  self,
  cited: [Word],
  endings: EndingMatcher,
  meaning: T,
  spelling: Spelling,
) -> Bool {
  any stem: Text {
    any ending: Text {
      spelled(cited) == stem.bytes + ending.bytes
        and (ending.is_empty() or endings.has(ending, spelling))
        and any phrase, it in @meanings { identical(it, meaning) and spelling.allows(stem, phrase) }
    }
  }
}

spec fn spelled(cited: [Word]) -> [u8] {
  last = cited.last() else return []
  if cited.size == 1 {
    last.text.bytes
  } else {
    spelled(cited[..cited.size - 1]) + " " + last.text.bytes
  }
}
