import random

// Each phrase means itself.
fn book_of(phrases: [Text], is_loose: Bool) -> Phrasebook<Text> {
  var book = Phrasebook<Text>.new(is_loose)
  for phrase in phrases { book.add(phrase, phrase) }
  book
}

fn endings_of(texts: [Text], is_loose: Bool) -> EndingMatcher {
  var endings = EndingMatcher.new(is_loose)
  for text in texts { endings.add(words.split(text)[0]) }
  endings
}

test "a loose book finds every phrase that the words may stand for" {
  book = book_of(["Açık", "Acık", "Açik", "Acik Mavı", "Açık Mavi", "Acik Mâvi"], is_loose: true)
  found = book.matches_at(words.split("Acık mavilı"), 0, endings_of(["li"], is_loose: true))
  expect found.map(it => "{it.meaning}: {it.spelling.name}")
    == ["Açık: loose", "Acık: exact", "Açik: guess", "Acik Mavı: guess", "Açık Mavi: guess"]
}

// With so few letters, many words look alike.
pub fn some_words(edit rng: random.Rng, most_words: Int, most_letters: Int) -> Text {
  letters = ["ı", "i", "u", "ü"]
  List
    .filled_by(1 + rng.below(most_words), _ => {
      List.filled_by(1 + rng.below(most_letters), _ => letters[rng.below(letters.size)]).join("")
    })
    .join(" ")
}

// The model: the closest spelling of each phrase with an ending of each length, by trying them all.
pub fn spelled_by(
  typed: Str,
  phrases: [Text],
  endings: [Text],
  is_loose: Bool,
) -> List<(Text, Spelling)> {
  Set.of(phrases).filter_map(phrase => {
    wholes: List<Text> = endings.map(ending => "{phrase}{ending}") + [phrase]
    closest = try wholes.filter_map(it => Spelling.of(typed, it)).min_by(it => it.distance)
    if is_loose or closest is :exact { some((copy phrase, closest)) } else { none }
  })
}

test "a book finds just what trying every phrase and ending would" (seed: u64, is_loose: Bool) {
  var rng = random.new(seed)
  phrases = List.filled_by(12, _ => some_words(edit rng, 3, 2))
  endings = List.filled_by(4, _ => some_words(edit rng, 1, 2))
  title = words.split(some_words(edit rng, 12, 3))
  book = book_of(phrases, is_loose)
  for end in 1..=title.size {
    for start in 0..end {
      typed = title[start..end].map(it => it.text).join(" ")
      expected = spelled_by(typed, phrases, endings, is_loose)
      found = book.matches_at(title, start, endings_of(endings, is_loose))
        .filter(it => it.words.end == end)
      expect found.size == expected.size
      for (meaning, spelling) in expected {
        ending_size = Text.from_chars(typed.char_list()[meaning.char_count()..]).size
        expect found.has(Match { meaning, words: Span { start, end }, ending_size, spelling })
      }
    }
  }
}
