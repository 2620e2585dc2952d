// Splits a title, or a phrase of a definition, into the words that are compared.
import unicode
import ./punctuation { is_apostrophe, is_dash, is_slash, with_spaces_for_dashes }
import ./spellings
import ./turkish

// The positions from `start` up to but not including `end`.
pub data Span { start: Size, end: Size } where start < end

pub fn Span.overlaps(self, other: Span) -> Bool { @start < other.end and other.start < @end }

pub fn Span.contains(self, other: Span) -> Bool { @start <= other.start and other.end <= @end }

pub type Kind = letters | number | symbol

// `text` is folded, and `chars` counts the code points of the text that was split. A word is glued
// if it continues the one before it with no space, as "ml" does in "500ml" and "lü" in "3'lü".
// A number is doubtful if it may be only a piece of what the seller meant, as in "1 / 2" or ".5".
// `plain` is the text without Turkish letters, and with a space for each dash. `follows_dash` marks
// the second number of "3 - 6", which is two words where "3-6" is one.
pub data Word {
  text: Text,
  plain: Text,
  kind: Kind,
  chars: Span,
  is_glued: Bool,
  follows_dash: Bool = false,
  is_doubtful: Bool = false,
}

// A word's form is the same for every way in which it may be typed. It has a space for each dash,
// and if letters are loose, no Turkish ones.
pub fn Word.form(self, is_loose: Bool) -> Str {
  if is_loose or @kind is :number { @plain } else { @text }
}

pub fn Word.has_dash(self) -> Bool { @kind is :number and @plain != @text }

pub fn form_of(phrase: [Word], is_loose: Bool) -> Text {
  phrase.map(word => word.form(is_loose)).join(" ")
}

pub fn split(text: Str) -> List<Word> {
  claim every word in result { word.is_written_in(text.char_list()) }
  claim are_in_order(result)

  chars = text.char_list()
  var words = List<Word>(), start = 0
  while start < chars.size {
    invariant every word in words { word.is_written_in(chars) and word.chars.end <= start }

    kind = kind_of(chars[start]) else {
      start += 1
      continue
    }

    end = end_of_word(chars, start, kind)
    folded = turkish.fold(Text.from_chars(chars[start..end].filter(c => not is_apostrophe(c))))
    words.push(Word {
      plain: if kind is :number {
        with_spaces_for_dashes(folded)
      } else {
        spellings.plain_form(folded)
      },
      text: folded,
      kind,
      chars: Span { start, end },
      is_glued: words.last() is some(last)
        and continues(last, chars[last.chars.end..start], chars[start]),
    })

    start = end
  }

  unglue_times_signs(edit words)
  note_marks_beside_numbers(edit words, chars)
  words
}

// The word is its characters in Turkish lower case, without their apostrophes.
pub spec fn Word.is_written_in(self, chars: [Char]) -> Bool {
  @chars.end <= chars.size
    and @text == turkish.fold(
      Text.from_chars(chars[@chars.start..@chars.end].filter(c => not is_apostrophe(c)))
    )
}

pub spec fn are_in_order(words: [Word]) -> Bool {
  every j in 0..words.size {
    every i in 0..j { words[i].chars.end <= words[j].chars.start }
  }
}

// Returns none for what only separates words. A symbol is a word of its own, so that "A++" isn't
// "A+", "%" can be a unit, and a phrase isn't read across a comma.
fn kind_of(c: Char) -> Kind? {
  if is_apostrophe(c) { return none }
  if c.is_digit() { return :number }
  if unicode.is_letter(c) { return :letters }
  if c is '%' | '+' | '"' | '”' | '\u{2033}' | '°' | '*' | '×' | ',' | ';' | '|' { return :symbol }
  if is_number_sign(c) { :symbol } else { none }
}

// Such as ½ or ².
fn is_number_sign(c: Char) -> Bool { unicode.category(c) is :other_number }

fn end_of_word(chars: [Char], start: Size, kind: Kind) -> Size {
  var end = start + 1
  while end < chars.size {
    if is_part_of(kind, chars[end]) {
      end += 1
    } else if joins(kind, chars[end])
        and chars.get(end + 1) is some(next)
        and kind_of(next) == kind {
      end += 2
    } else {
      break
    }
  }

  end
}

fn is_part_of(kind: Kind, c: Char) -> Bool {
  match kind {
    :letters => kind_of(c) == :letters
      or c is '²' | '³'
      or unicode.category(c) is :nonspacing_mark | :spacing_mark
    :number => c.is_digit()
    :symbol => false
  }
}

// What may stand inside a word. Otherwise "Levi's" would have the size S in it, and "1/2 lt" would
// have two liters.
fn joins(kind: Kind, c: Char) -> Bool {
  match kind {
    :letters => is_apostrophe(c)
    :number => c is '.' | ',' or is_slash(c) or is_dash(c)
    :symbol => false
  }
}

fn continues(last: Word, gap: [Char], next: Char) -> Bool {
  if is_number_sign(next) { return last.kind == :number and gap.is_empty() }
  last.kind != :symbol and kind_of(next) != :symbol and gap.all(is_apostrophe)
}

// "6x200ml" is read as "6 x 200ml", and not as one code such as "M31". But an x that only
// touches the number before it ends a code, as in "Honor 8X 64 GB".
fn unglue_times_signs(edit words: List<Word>) {
  claim words.size == old words.size
  claim every at, word in old words { words[at] == Word { ..word, is_glued: words[at].is_glued } }

  for at in 1..words.size - 1 {
    if words[at].text == "x"
        and words[at - 1].kind == :number
        and words[at + 1].kind == :number
        and words[at + 1].is_glued {
      words[at].is_glued = false
      words[at + 1].is_glued = false
    }
  }
}

// Sets `follows_dash` and `is_doubtful`.
fn note_marks_beside_numbers(edit words: List<Word>, chars: [Char]) {
  proved require are_in_order(words) and every word in words { word.chars.end <= chars.size }
  claim words.size == old words.size
  claim every at, word in old words {
    words[at]
      == Word { ..word, follows_dash: words[at].follows_dash, is_doubtful: words[at].is_doubtful }
  }

  for at in 0..words.size {
    words[at].is_doubtful = words[at].has_leading_point(chars)
    mark = mark_between_numbers(words, at, chars) else continue
    words[at].follows_dash = is_dash(mark)

    // A dash after a code may still be part of a name, as in "S21 - 5G". But a code can't begin a
    // range or a fraction of amounts, so there's no doubt about "S21 - 128 GB".
    if (is_dash(mark) or is_slash(mark)) and follows_number(words, at) {
      words[at - 1].is_doubtful = true
      words[at].is_doubtful = true
    }
  }
}

fn Word.has_leading_point(self, chars: [Char]) -> Bool {
  start = @chars.start
  @is_number()
    and chars.get(start - 1) is some('.' | ',')
    and (start == 1 or chars[start - 2].is_space())
}

// If the word at `at` and the one before it are numbers with only spaces and one mark between them,
// returns that mark.
fn mark_between_numbers(words: [Word], at: Size, chars: [Char]) -> Char? {
  (first, second) = (try words.get(at - 1), words[at])
  if not (first.is_number() and second.is_number()) { return none }
  marks = chars[first.chars.end..second.chars.start].filter(c => not c.is_space())
  if marks is [mark] { mark } else { none }
}

// Returns whether the word before `at` is a number that doesn't end a code.
pub fn follows_number(words: [Word], at: Size) -> Bool {
  words.get(at - 1) is some(last) and last.is_number() and not last.ends_code(words[..at - 1])
}

fn Word.is_number(self) -> Bool {
  @kind is :number or (@kind is :symbol and @text.chars.any(is_number_sign))
}

// Returns whether this number ends a code, as in "S21" or "CO₂".
fn Word.ends_code(self, earlier: [Word]) -> Bool {
  if @kind is :number { return @is_glued }
  earlier.last() is some(last)
    and last.chars.end == @chars.start
    and (last.kind is :letters or last.is_glued)
}
