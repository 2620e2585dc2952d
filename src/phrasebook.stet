// Looks up phrases of one or more words in a title.
//
// A phrase is *flexible* if it can be typed in more than one way, as one with a range can, and any
// in a loose book. Otherwise it's *fixed*. Both are looked up by their form (see `Word.form`),
// which is the same however they're typed. A fixed phrase's form is just its key.
import ./endings { EndingMatcher, no_endings, without_ending }
import ./spellings { Spelling }
import ./wordings { Wording, spelled }
import ./words { Span, Word }

pub type Phrasebook<T> {
  is_loose: Bool,
  // Every phrase, by its key.
  meanings: Map<Text, T> = Map(),
  // The flexible phrases, by their form.
  flexible: Map<Text, List<Wording>> = Map(),
  // The form of each longer phrase's first words, so that a search knows when to stop.
  openings: Set<Text> = Set(),
}
  claim every _, phrases in @flexible {
    every phrase in phrases { @meanings.has(phrase.key) }
  }

pub type Refusal = no_word | other_meaning

// A phrase that's been found in a title. `ending_size` is how many bytes of its last word were an
// ending, and `spelling` covers both the phrase and the ending.
pub data Match<T> { words: Span, meaning: T, ending_size: Size, spelling: Spelling }

pub fn Phrasebook.new<T>(is_loose: Bool) -> Phrasebook<T> { Phrasebook { is_loose } }

pub fn Phrasebook.add<T: Equal + Copy + Owned>(edit self, phrase: Str, meaning: T) {
  split = words.split(phrase)
  if split.is_empty() { fail Refusal.no_word }

  wording = Wording.of(split)
  if @meanings.get(wording.key) is some(earlier) {
    if earlier != meaning { fail Refusal.other_meaning }
    if not wording.has_range() { return }  // "3 - 6" matches more than an earlier "3 6" does.
  }

  @meanings[wording.key] = meaning
  form = words.form_of(split, @is_loose)
  for at, byte in form.bytes {
    if byte == ' ' { @openings.add(form[..at]) }
  }

  if @is_loose or wording.has_range() { @flexible.get_or_insert(form, []).push(wording) }
}

// The phrase has to be spelled exactly, even in a loose book.
pub fn Phrasebook.meaning_of<T: Copy>(self, phrase: Str) -> T? {
  @meanings.get(wordings.key_of(phrase))
}

// Returns the meanings of the phrases that have this one's form, with exactly its letters.
pub fn Phrasebook.meanings_with_form_of<T: Key + Copy>(self, phrase: [Word]) -> Set<T> {
  strict_form = words.form_of(phrase, is_loose: false)
  var found = Set<T>()
  if @meanings.get(strict_form) is some(meaning) { found.add(meaning) }
  phrases = @flexible.get(words.form_of(phrase, @is_loose)) else return found
  for it in phrases {
    if it.strict_form() == strict_form { found.add(@meanings[it.key]) }
  }

  found
}

// Returns each phrase that begins at the word `start`. Its last word may have one of the endings.
pub fn Phrasebook.matches_at<T: Key + Copy>(
  self,
  title: [Word],
  start: Size,
  endings: EndingMatcher,
) -> List<Match<T>> {
  claim every it in result { @is_found(title, endings, it) and it.words.start == start }
  claim @is_loose or every it in result { it.spelling is :exact }

  // This takes in one word at a time, for as long as some phrase begins that way. `joined` builds
  // the form of the words so far, which is looked up as it is and without each ending.
  var found = List<Match<T>>(), joined = "", may_be_fixed = not @is_loose
  for at in start..title.size {
    invariant if may_be_fixed { not @is_loose }
    invariant if at == start { joined == "" }
    invariant if at > start and may_be_fixed { joined.bytes == spelled(title[start..at]) + " " }

    word = title[at]
    if at > start { joined += word.form(@is_loose) }
    form: Str = if at > start { joined } else { word.form(@is_loose) }

    // "3-6" has the form of the fixed phrase "3 6", but doesn't spell it.
    if word.has_dash() { may_be_fixed = false }

    cited = Span { start, end: at + 1 }
    for ending in endings.forms {
      stem = without_ending(form, ending) else continue
      if @flexible.has(stem) { found += @flexible_matches(stem, title, cited, endings) }

      // A synonym with a range may have made the same match.
      if may_be_fixed and @fixed_match(stem, ending, cited, endings) is some(fixed) {
        found.push_unique(fixed)
      }
    }

    if not @openings.has(form) { break }

    // Most searches have ended by now, so the first word isn't copied any earlier.
    if at == start { joined += word.form(@is_loose) }
    joined += " "
  }

  found
}

// Returns the phrase with this key, if there's one and the ending is spelled exactly.
inline fn Phrasebook.fixed_match<T: Copy>(
  self,
  key: Str,
  ending: Str,
  cited: Span,
  endings: EndingMatcher,
) -> Match<T>? {
  meaning = try @meanings.get(key)
  if endings.spelling_of_leftover(ending) != :exact { return none }
  Match { words: cited, meaning, ending_size: ending.size, spelling: :exact }
}

// Of the flexible phrases with this form, returns those that the cited words spell. Any letters
// that are left over have to be an ending.
fn Phrasebook.flexible_matches<T: Key + Copy>(
  self,
  form: Str,
  title: [Word],
  cited: Span,
  endings: EndingMatcher,
) -> List<Match<T>> {
  proved require cited.end <= title.size
  claim every it in result { @is_found(title, endings, it) and it.words == cited }
  claim @is_loose or every it in result { it.spelling is :exact }

  phrases = @flexible.get(form) else return []
  typed = Wording.of(title[cited.start..cited.end])
  has_range = typed.has_range()
  stem = typed.key.first_chars(form.char_count())
  ending = typed.key[stem.size..]
  prove typed.key.bytes == stem.bytes + ending.bytes
  ending_spelling = endings.spelling_of_leftover(ending) else return []

  // Thousands of synonyms may look alike, and they'd all make the same few matches.
  var found = Set<Match<T>>()
  for phrase in phrases {
    invariant every it in found { @is_found(title, endings, it) and it.words == cited }

    // If no range was typed, no dash can differ, so the phrase needn't be copied to change one.
    stem_spelling = if has_range {
      Spelling.of(stem, phrase.with_dashes_of(typed))
    } else {
      Spelling.of(stem, phrase.key)
    }

    spelling = (stem_spelling else continue).joined_with(ending_spelling)
    if not @is_loose and spelling is not :exact { continue }
    meaning = @meanings[phrase.key]
    found.add(Match { words: cited, meaning, ending_size: ending.size, spelling })
  }

  found.keys()
}

// A phrase can't stop partway through a code, as "M" would in "M31", so this returns none if it
// does. But what's glued to it may be an ending, as in "Forever 21'in", which is then taken in.
pub fn Match.to_end_of_code<T>(take self, title: [Word], endings: EndingMatcher) -> Match<T>? {
  Span { start, end } = @words
  if not is_glued(title, end) { return self }

  ending = title[end].text
  if @ending_size > 0 or is_glued(title, end + 1) { return none }
  spelling = @spelling.joined_with(try endings.spelling_of(ending))
  Match { ..self, words: Span { start, end: end + 1 }, ending_size: ending.size, spelling }
}

fn is_glued(title: [Word], at: Int) -> Bool { title.get(at) is some(word) and word.is_glued }

pub spec fn Phrasebook.is_found<T: Copy>(
  self,
  title: [Word],
  endings: EndingMatcher,
  found: Match<T>,
) -> Bool {
  Span { start, end } = found.words
  end <= title.size
    and @says(title[start..end], endings, found.meaning, found.spelling)
    and (found.ending_size > 0
      or @says(title[start..end], no_endings, found.meaning, found.spelling))
}

// In this spelling, these words, and no more or fewer, are a phrase with this meaning. It may have
// an ending, and other dashes between its numbers.
pub spec fn Phrasebook.says<T: Copy>(
  self,
  cited: [Word],
  endings: EndingMatcher,
  meaning: T,
  spelling: Spelling,
) -> Bool {
  any stem: Text {
    any ending: Text {
      spelled(cited) == stem.bytes + ending.bytes
        and (ending.is_empty() or endings.has(ending, spelling))
        and any key, it in @meanings {
          identical(it, meaning)
            and (spelling.allows(stem, key) or @allows_other_dashes(spelling, stem, key, cited))
        }
    }
  }
}

// The stem spells the phrase with this key, once that has its dashes as the cited words do.
spec fn Phrasebook.allows_other_dashes<T>(
  self,
  spelling: Spelling,
  stem: Str,
  key: Str,
  cited: [Word],
) -> Bool {
  opaque
  any _, phrases in @flexible {
    any phrase in phrases {
      phrase.key == key and any text: Text {
        phrase.may_become(text, Wording.of(cited)) and spelling.allows(stem, text)
      }
    }
  }
}
