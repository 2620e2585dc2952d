// Turkish casing, in which I is the capital of ı, and İ is the capital of i.
import unicode

const dot_above = '\u{307}'

// Returns the form in which words are compared: lower case, with each accented letter as one
// character however it was typed.
pub fn fold(word: Str) -> Text {
  var folded = ""
  for letter in unicode.nfc(word).chars {
    // Software that doesn't know Turkish lowers İ to an i with a second dot.
    if letter == dot_above and folded.ends_with("i") { continue }
    folded.push_char(lower(letter))
  }

  folded
}

fn lower(letter: Char) -> Char {
  claim if letter is 'I' | 'ı' { result == 'ı' }
  claim if letter is 'İ' | 'i' { result == 'i' }

  match letter {
    'I' | 'ı' => 'ı'
    'İ' | 'i' => 'i'
    else => unicode.lower_char(letter)
  }
}

test "dotted and dotless I stay apart" {
  expect fold("KIRMIZI") == "kırmızı"
  expect fold("İPEK") == "ipek"
  expect fold("IŞIK") == fold("Işık")
  expect fold("KIR") != fold("KİR")
  expect fold("NIKE") != fold("Nike")
}

test "a letter is the same whether its mark was typed with it or after it" {
  expect fold("I\u{307}PEK") == "ipek"
  expect fold("i\u{307}pek") == "ipek"
  expect fold("YES\u{327}I\u{307}L") == "yeşil"
  expect fold("ÇĞÖŞÜ") == "çğöşü"
}
