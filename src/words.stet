// Splits a title, or a phrase of a definition, into the words that are compared.
import unicode
import ./spellings
import ./turkish

// The positions from `start` up to but not including `end`.
pub data Span { start: Size, end: Size } where start < end

pub fn Span.overlaps(self, other: Span) -> Bool { @start < other.end and other.start < @end }

pub fn Span.contains(self, other: Span) -> Bool { @start <= other.start and other.end <= @end }

pub type Kind = letters | number | symbol

// `text` is folded, and `chars` counts the code points of the text that was split. A word is glued
// if it continues the one before it with no space, as "ml" does in "500ml" and "lü" in "3'lü".
// A number is doubtful if it may be only a piece of what the seller meant, as in "1 / 2" or ".5".
// `plain` is the text without Turkish letters, and with a space for each dash. `follows_dash` marks
// the second number of "3 - 6", which is two words where "3-6" is one.
pub data Word {
  text: Text,
  plain: Text,
  kind: Kind,
  chars: Span,
  is_glued: Bool,
  follows_dash: Bool,
  is_doubtful: Bool = false,
}

pub fn split(text: Str) -> List<Word> {
  claim every word in result { word.is_written_in(text.char_list()) }
  claim are_in_order(result)

  chars = text.char_list()
  var words = List<Word>(), start = 0
  while start < chars.size {
    invariant every word in words { word.is_written_in(chars) and word.chars.end <= start }

    kind = kind_of(chars[start]) else {
      start += 1
      continue
    }

    end = end_of_word(chars, start, kind)
    folded = turkish.fold(Text.from_chars(chars[start..end].filter(c => not is_apostrophe(c))))
    words.push(Word {
      plain: if kind is :number { without_dashes(folded) } else { spellings.plain_form(folded) },
      text: folded,
      kind,
      chars: Span { start, end },
      is_glued: words.last() is some(last)
        and continues(last, chars[last.chars.end..start], chars[start]),
      follows_dash: words.last() is some(last)
        and is_range(last, chars[last.chars.end..start], chars[start]),
    })

    start = end
  }

  unglue_times_signs(edit words)
  mark_doubtful_numbers(edit words, chars)
  words
}

// The word is its characters in Turkish lower case, without their apostrophes.
pub spec fn Word.is_written_in(self, chars: [Char]) -> Bool {
  @chars.end <= chars.size
    and @text == turkish.fold(
      Text.from_chars(chars[@chars.start..@chars.end].filter(c => not is_apostrophe(c)))
    )
}

pub spec fn are_in_order(words: [Word]) -> Bool {
  every j in 0..words.size {
    every i in 0..j { words[i].chars.end <= words[j].chars.start }
  }
}

// Two phrases are the same if they have the same key.
pub fn key_of(phrase: Str) -> Text { split(phrase).map(word => word.text).join(" ") }

// Returns the marks that a key leaves out, before each word and after the last. They tell "B-" from
// "B". Spaces, apostrophes, an abbreviation's dot and a dash that joins two words don't count.
pub fn marks_of(phrase: Str) -> List<Text> {
  chars = phrase.char_list()
  var marks = List<Text>(), start = 0
  for word in split(phrase) {
    marks.push(
      marks_in(chars[start..word.chars.start], follows_word: start > 0, precedes_word: true)
    )
    start = word.chars.end
  }

  marks + [marks_in(chars[start..], follows_word: start > 0, precedes_word: false)]
}

fn marks_in(gap: [Char], follows_word: Bool, precedes_word: Bool) -> Text {
  is_lone_dash = match gap {
    [c] | [' ', c, ' '] => is_dash(c)
    else => false
  }

  if is_lone_dash and follows_word and precedes_word { return "" }
  rest = if follows_word and gap.first() == '.' { gap[1..] } else { gap }
  Text.from_chars(rest.filter(c => not c.is_space() and not is_apostrophe(c)))
}

// Returns the phrase with a space for each dash that's alone between two numbers.
pub fn without_range_dashes(phrase: Str) -> Text {
  var chars = phrase.char_list(), last_end = 0
  if not chars.any(is_dash) { return phrase }

  for word in split(phrase) {
    start = if word.follows_dash { last_end } else { word.chars.start }
    for edit c in chars[start..word.chars.end] {
      if is_dash(c) { c = ' ' }
    }

    last_end = word.chars.end
  }

  Text.from_chars(chars)
}

// Returns none for what only separates words. A symbol is a word of its own, so that "A++" isn't
// "A+", "%" can be a unit, and a phrase isn't read across a comma.
fn kind_of(c: Char) -> Kind? {
  if is_apostrophe(c) { return none }
  if c.is_digit() { return :number }
  if unicode.is_letter(c) { return :letters }
  if c is '%' | '+' | '"' | '”' | '\u{2033}' | '°' | '*' | '×' | ',' | ';' | '|' { return :symbol }
  if is_number_sign(c) { :symbol } else { none }
}

fn is_apostrophe(c: Char) -> Bool { c is '\'' | '’' | '‘' | 'ʼ' | '`' | '´' }

fn is_slash(c: Char) -> Bool { c is '/' | '\\' | '\u{2044}' | '\u{2215}' | '\u{ff0f}' }

// Tildes and minus signs count too, since they're typed in place of one.
pub fn is_dash(c: Char) -> Bool {
  unicode.category(c) is :dash_punctuation
    or c is '~' | '\u{2053}' | '\u{207b}' | '\u{208b}' | '\u{2212}'
}

pub fn without_dashes(text: Str) -> Text {
  Text.from_chars(text.chars.map(c => if is_dash(c) { ' ' } else { c }))
}

// Such as ½ or ².
fn is_number_sign(c: Char) -> Bool { unicode.category(c) is :other_number }

fn end_of_word(chars: [Char], start: Size, kind: Kind) -> Size {
  var end = start + 1
  while end < chars.size {
    if is_part_of(kind, chars[end]) {
      end += 1
    } else if joins(kind, chars[end])
        and chars.get(end + 1) is some(next)
        and kind_of(next) == kind {
      end += 2
    } else {
      break
    }
  }

  end
}

fn is_part_of(kind: Kind, c: Char) -> Bool {
  match kind {
    :letters => kind_of(c) == :letters
      or c is '²' | '³'
      or unicode.category(c) is :nonspacing_mark | :spacing_mark
    :number => c.is_digit()
    :symbol => false
  }
}

// What may stand inside a word. Otherwise "Levi's" would have the size S in it, and "1/2 lt" would
// have two liters.
fn joins(kind: Kind, c: Char) -> Bool {
  match kind {
    :letters => is_apostrophe(c)
    :number => c is '.' | ',' or is_slash(c) or is_dash(c)
    :symbol => false
  }
}

fn continues(last: Word, gap: [Char], next: Char) -> Bool {
  if is_number_sign(next) { return last.kind == :number and gap.is_empty() }
  last.kind != :symbol and kind_of(next) != :symbol and gap.all(is_apostrophe)
}

fn is_range(last: Word, gap: [Char], next: Char) -> Bool {
  (next.is_digit() or is_number_sign(next))
    and last.is_number()
    and lone_mark(gap) is some(mark)
    and is_dash(mark)
}

// Returns the gap's one mark, if the rest of it is spaces.
fn lone_mark(gap: [Char]) -> Char? {
  if gap.filter(c => not c.is_space()) is [mark] { mark } else { none }
}

// "6x200ml" is read as "6 x 200ml", and not as one code such as "M31". But an x that only
// touches the number before it ends a code, as in "Honor 8X 64 GB".
fn unglue_times_signs(edit words: List<Word>) {
  claim words.size == old words.size
  claim every at, word in old words { words[at] == Word { ..word, is_glued: words[at].is_glued } }

  for at in 1..words.size - 1 {
    if words[at].text == "x"
        and words[at - 1].kind == :number
        and words[at + 1].kind == :number
        and words[at + 1].is_glued {
      words[at].is_glued = false
      words[at + 1].is_glued = false
    }
  }
}

fn mark_doubtful_numbers(edit words: List<Word>, chars: [Char]) {
  proved require are_in_order(words) and every word in words { word.chars.end <= chars.size }
  claim words.size == old words.size
  claim every at, word in old words {
    words[at] == Word { ..word, is_doubtful: words[at].is_doubtful }
  }

  for at in 0..words.size {
    words[at].is_doubtful = words[at].has_leading_point(chars)
      or may_begin_range_or_fraction(words, at - 1, chars)
      or may_begin_range_or_fraction(words, at, chars)
  }
}

fn Word.has_leading_point(self, chars: [Char]) -> Bool {
  start = @chars.start
  @is_number()
    and chars.get(start - 1) is some('.' | ',')
    and (start == 1 or chars[start - 2].is_space())
}

// Returns whether the word at `at` and the next are numbers as in "3 - 4" or "1 / 2".
fn may_begin_range_or_fraction(words: [Word], at: Int, chars: [Char]) -> Bool {
  first = words.get(at) else return false
  second = words.get(at + 1) else return false
  first.is_number()
    and second.is_number()
    and not first.ends_code(words[..at])
    and lone_mark(chars[first.chars.end..second.chars.start]) is some(mark)
    and (is_dash(mark) or is_slash(mark))
}

// Returns whether the word before `at` is a number that doesn't end a code.
pub fn follows_number(words: [Word], at: Size) -> Bool {
  words.get(at - 1) is some(last) and last.is_number() and not last.ends_code(words[..at - 1])
}

fn Word.is_number(self) -> Bool {
  @kind is :number or (@kind is :symbol and @text.chars.any(is_number_sign))
}

// Returns whether this number ends a code, as in "S21" or "CO₂".
fn Word.ends_code(self, earlier: [Word]) -> Bool {
  if @kind is :number { return @is_glued }
  earlier.last() is some(last)
    and last.chars.end == @chars.start
    and (last.kind is :letters or last.is_glued)
}
