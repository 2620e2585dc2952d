// Looks up phrases of one or more words in a title.
import ./words { Word }

// `openings` has the first words of each longer phrase, so that a search knows when to stop.
pub type Phrasebook<T> {
  meanings: Map<Text, T> = Map(),
  openings: Set<Text> = Set(),
  most_words: Size = 0,
}

pub type Refusal = no_word | other_meaning

// `end` is the position after the phrase's last word, and `ending_size` is how many bytes of that
// word were an ending.
pub data Match<T> { meaning: T, end: Size, ending_size: Size }

pub fn Phrasebook.new<T>() -> Phrasebook<T> { Phrasebook {} }

pub fn Phrasebook.add<T: Equal + Copy + Owned>(edit self, phrase: Str, meaning: T) {
  parts = words.split(phrase).map(word => word.text)
  if parts.is_empty() { fail Refusal.no_word }
  if @meanings.get_or_insert(parts.join(" "), meaning) != meaning { fail Refusal.other_meaning }
  for size in 1..parts.size { @openings.add(parts[..size].join(" ")) }
  @most_words = max(@most_words, parts.size)
}

pub fn Phrasebook.meaning_of<T: Copy>(self, phrase: Str) -> T? {
  @meanings.get(words.key_of(phrase))
}

// Returns each phrase that begins at the word `start`. Its last word may have one of the endings.
pub fn Phrasebook.matches_at<T: Copy>(
  self,
  title: [Word],
  start: Size,
  endings: [Text],
) -> List<Match<T>> {
  claim every it in result {
    start < it.end <= title.size
      and @says(title[start..it.end], endings, it.meaning)
      and (it.ending_size > 0 or @says(title[start..it.end], [], it.meaning))
  }

  var found = List<Match<T>>(), key = ""
  for at in start..title.size {
    invariant every it in found {
      start < it.end <= title.size
        and @says(title[start..it.end], endings, it.meaning)
        and (it.ending_size > 0 or @says(title[start..it.end], [], it.meaning))
    }

    invariant if at > start { key.bytes == spelled(title[start..at]) + " " } else { key == "" }

    key += title[at].text
    if @meanings.get(key) is some(meaning) {
      found.push(Match { meaning, end: at + 1, ending_size: 0 })
    }

    for ending in endings {
      if key.strip_suffix(ending) is some(stem) and @meanings.get(stem) is some(meaning) {
        found.push(Match { meaning, end: at + 1, ending_size: ending.size })
      }
    }

    if not @openings.has(key) { break }
    key += " "
  }

  found
}

// Returns whether a phrase comes right before the word at `at`, and doesn't begin inside a code.
pub fn Phrasebook.has_phrase_before<T>(self, title: [Word], at: Size) -> Bool {
  var key = ""
  for _, word in reverse title[..at].last_items(@most_words) {
    key = if key.is_empty() { word.text } else { "{word.text} {key}" }
    if not word.is_glued and @meanings.has(key) { return true }
  }

  false
}

// These words, and no more or fewer, are a phrase with this meaning. It may have an ending.
pub spec fn Phrasebook.says<T: Copy>(self, cited: [Word], endings: [Text], meaning: T) -> Bool {
  any phrase, it in @meanings {
    identical(it, meaning)
      and (spelled(cited) == phrase.bytes
        or any ending in endings { spelled(cited) == phrase.bytes + ending.bytes })
  }
}

spec fn spelled(cited: [Word]) -> [u8] {
  last = cited.last() else return []
  if cited.size == 1 {
    last.text.bytes
  } else {
    spelled(cited[..cited.size - 1]) + " " + last.text.bytes
  }
}
