// A run of words as it's compared with another, in which any dash between two numbers matches any
// other.
import ./punctuation { is_dash }
import ./words { Word }

// `key` is the words with a space between each two. "3 - 6" has the key of "3 6", so
// `spaced_dashes` says which of its characters are spaces that were typed as such a dash.
pub type Wording { pub readonly key: Text, spaced_dashes: List<Size> }

pub fn Wording.of(cited: [Word]) -> Wording {
  claim result.key.bytes == spelled(cited)

  var key = "", spaced_dashes = List<Size>()
  for at, word in cited {
    if at > 0 {
      if word.follows_dash { spaced_dashes.push(key.char_count()) }
      key += " "
    }

    key += word.text
  }

  Wording { key, spaced_dashes }
}

// A key has one meaning in a phrasebook. But phrases that share one needn't match the same titles:
// "3 - 6" matches "3-6", and "3 6" doesn't.
pub fn key_of(phrase: Str) -> Text { Wording.of(words.split(phrase)).key }

pub fn Wording.has_range(self) -> Bool { not @spaced_dashes.is_empty() or @key.chars.any(is_dash) }

// The form that its words have if letters aren't loose.
pub fn Wording.strict_form(self) -> Text { punctuation.with_spaces_for_dashes(@key) }

// Returns the key, with each dash that both have written as it is in `typed`.
pub fn Wording.with_dashes_of(self, typed: Wording) -> Text {
  claim @may_become(result, typed)

  (own, given) = (@key.char_list(), typed.key.char_list())
  Text.from_chars(List.filled_by(own.size, at => {
    is_shared = at < given.size and @is_dash_at(at, own[at]) and typed.is_dash_at(at, given[at])
    if is_shared { given[at] } else { own[at] }
  }))
}

fn Wording.is_dash_at(self, at: Size, c: Char) -> Bool {
  if c == ' ' { @spaced_dashes.has(at) } else { is_dash(c) }
}

// The text only differs from the key by having a dash of `typed` in place of one of its own.
pub spec fn Wording.may_become(self, text: Str, typed: Wording) -> Bool {
  (own, changed) = (@key.char_list(), text.char_list())
  own.size == changed.size and every at, c in own {
    changed[at] == c or (@is_dash_at(at, c) and typed.is_dash_at(at, changed[at]))
  }
}

pub spec fn spelled(cited: [Word]) -> [u8] {
  last = cited.last() else return []
  if cited.size == 1 {
    last.text.bytes
  } else {
    spelled(cited[..cited.size - 1]) + " " + last.text.bytes
  }
}
