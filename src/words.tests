// Shows the words, with a ~ before each that's glued.
fn shown(text: Str) -> Text {
  split(text).map(word => if word.is_glued { "~{word.text}" } else { word.text }).join(" ")
}

test "case, spacing and most punctuation don't count" {
  expect shown("  AÇIK-Mavi/(İpek)!! ❤️Şal") == "açık mavi ipek şal"
  expect key_of("H&M") == key_of("h & m")
  expect split(" -!? ").is_empty()
}

test "digits and letters that touch are glued words" {
  expect shown("500ml 3'lü 2XL M31 500 ml") == "500 ~ml 3 ~lü 2 ~xl m ~31 500 ml"
  expect shown("6x200ml X5") == "6 x 200 ~ml x ~5"
}

test "an apostrophe doesn't split letters" {
  expect shown("Levi's L’Oréal 'Nike'") == "levis loréal nike"
}

test "a number keeps what's between its digits" {
  expect shown("1,5 1.000 1/2 3-4 5. 6, 7") == "1,5 1.000 1/2 3-4 5 6 , 7"
}

test "a symbol is a word of its own" { expect shown(`A++ %100 55"`) == `a + + % 100 55 "` }

test "a power or a fraction isn't dropped" { expect shown("5 M² 1½ lt") == "5 m² 1 ~½ lt" }

test "positions count the code points that were typed" {
  spans = split("🔥İ I\u{307}z ş").map(word => (word.chars.start, word.chars.end))
  expect spans == [(1, 2), (3, 6), (7, 8)]
}

test "words are in order, and each is what its characters say" (text: Text) {
  chars = text.char_list()
  var done = 0
  for word in split(text) {
    expect done <= word.chars.start
    expect key_of(Text.from_chars(chars[word.chars.start..word.chars.end])) == word.text
    done = word.chars.end
  }
}
