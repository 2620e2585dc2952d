import ./helpers { read, shown, shown_in_full }
import ./samples { numbered_goods }
import ./wordings { key_of }

// Shows the words, with a ~ before each that's glued.
fn split_up(text: Str) -> Text {
  split(text).map(word => if word.is_glued { "~{word.text}" } else { word.text }).join(" ")
}

test "case, spacing and most punctuation don't count" {
  expect split_up("  AÇIK-Mavi/(İpek)!! ❤️Şal") == "açık mavi ipek şal"
  expect key_of("H&M") == key_of("h & m")
  expect split(" -!? ").is_empty()
}

test "digits and letters that touch are glued words" {
  expect split_up("500ml 3'lü 2XL M31 500 ml") == "500 ~ml 3 ~lü 2 ~xl m ~31 500 ml"
  expect split_up("6x200ml X5") == "6 x 200 ~ml x ~5"
}

test "a code that ends in a letter is split in the same way whatever comes after a gap" {
  (lead, gap) = (each("8", "A8", "1,5", "3-4", "2x8"), each(" ", " (", "-", "/", "🔥", ", "))
  for letter in "ABCÇDEFGĞHIİJKLMNOÖPQRSŞTUÜVWXYZx".chars {
    code = split("{lead}{letter}")
    for rest in ["64", "64GB", "6,5", "2x3", "½", "Siyah"] {
      whole = split("{lead}{letter}{gap}{rest}")
      expect whole[..code.size] == code and not whole[code.size].is_glued
    }
  }
}

test "an x between numbers that doesn't end a code is a word of its own" {
  expect split_up(each("6x200", "6 x200", "6 x 200", "6X200")) == "6 x 200"
}

test "an apostrophe doesn't split letters" {
  expect split_up("Levi's L’Oréal 'Nike'") == "levis loréal nike"
}

test "a number keeps what's between its digits" {
  expect split_up("1,5 1.000 1/2 3-4 5. 6, 7") == "1,5 1.000 1/2 3-4 5 6 , 7"
}

test "a symbol is a word of its own" { expect split_up(`A++ %100 55"`) == `a + + % 100 55 "` }

test "a power or a fraction isn't dropped" { expect split_up("5 M² 1½ lt") == "5 m² 1 ~½ lt" }

fn doubtful(text: Str) -> Text {
  split(text).filter(it => it.is_doubtful).map(it => it.text).join(" ")
}

test "two numbers are doubtful if only spaces and one dash or slash are between them" {
  mark = each("-", "–", "—", "−", "~", "/", "\\", "\u{2044}", "\u{2215}", "\u{ff0f}")
  gap = each(" {mark} ", "{mark} ", " {mark}", "\u{a0}{mark}\t  ")
  expect doubtful("No 4{gap}1,5lt 6") == "4 1,5" and doubtful("1{gap}2{gap}3") == "1 2 3"
  expect doubtful("S21{gap}128 GB") == "" and doubtful("S21{gap}128{gap}256") == "128 256"
  expect doubtful("6x200{gap}250 ml") == "200 250" and doubtful("39-42{gap}3") == "39-42 3"
  expect doubtful("1½{gap}2 lt") == "½ 2" and doubtful("½{gap}1 lt") == "½ 1"
  expect doubtful("CO₂{gap}5 lt, A1½{gap}2, 5 m²{gap}3, 500ml{gap}6") == ""
}

test "no other gap makes two numbers doubtful" {
  gap = each(
    " ",
    " -- ",
    " - / ",
    " - - ",
    ", ",
    " -, ",
    ". - ",
    " - (",
    " : ",
    " - 🔥",
    " - a ",
    " + ",
  )
  expect doubtful("3{gap}4") == ""
}

test "a number is doubtful after a dot or a comma that follows a space or begins the title" {
  mark = each(".", ",")
  for lead in ["", " ", "Su ", "1 ", "Su\u{a0}"] { expect doubtful("{lead}{mark}5 lt 6") == "5" }
  for lead in ["Su", "Su .", "Su ,", "(", "1"] { expect doubtful("{lead}{mark}5 lt") == "" }
  expect doubtful("Su {mark} 5 {mark}lt") == ""
}

test "positions count the code points that were typed" {
  spans = split("🔥İ I\u{307}z ş").map(word => (word.chars.start, word.chars.end))
  expect spans == [(1, 2), (3, 6), (7, 8)]
}

test "words are in order, and each is what its characters say" (text: Text) {
  chars = text.char_list()
  var done = 0
  for word in split(text) {
    expect done <= word.chars.start
    expect key_of(Text.from_chars(chars[word.chars.start..word.chars.end])) == word.text
    done = word.chars.end
  }
}

test "a model that ends in X isn't read as another when a number comes next" {
  expect shown_in_full(read(numbered_goods, "Honor 8X 64 GB")) == "storage=64 at 9-14 exact"
  expect shown(read(numbered_goods, each("Honor 8X (2018) Kılıf", "Honor 8X Siyah"))) == ""
  expect shown(read(numbered_goods, "Redmi Note 4X 32GB")) == "model=Redmi Note 4X storage=32"
}
