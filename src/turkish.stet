// Turkish casing, in which I is the capital of ı, and İ is the capital of i.
import unicode

const dot_above = '\u{307}'

// Returns the form in which words are compared: lower case, with each accented letter as one
// character however it was typed.
pub fn fold(word: Str) -> Text {
  claim result.char_list() == lowered(unicode.nfc(word).char_list())

  // No I gains or loses its dot, and none is added or dropped.
  claim dots(result.char_list()) == dots(unicode.nfc(word).char_list())

  letters = unicode.nfc(word).char_list()
  var folded = "", follows_i = false
  for at, letter in letters {
    invariant folded.char_list() == lowered(letters[..at])
    invariant follows_i == (lowered(letters[..at]).last() == 'i')
    invariant dots(lowered(letters[..at])) == dots(letters[..at])

    // Software that doesn't know Turkish lowers İ to an i with a second dot.
    if letter == dot_above and follows_i { continue }
    small = lower(letter)
    folded.push_char(small)
    follows_i = small == 'i'
  }

  folded
}

fn lower(letter: Char) -> Char {
  claim (result == 'ı') == is_dotless_i(letter) and (result == 'i') == is_dotted_i(letter)
  claim result is not 'I' | 'İ'
  claim if not is_i(letter) { result == unicode.lower_char(letter) }

  proof if not is_i(letter) { only_an_i_lowers_to_one(letter) }
  match letter {
    'I' | 'ı' => 'ı'
    'İ' | 'i' => 'i'
    else => unicode.lower_char(letter)
  }
}

// The prover tries each letter, and only takes so many at a time.
proof fn only_an_i_lowers_to_one(letter: Char) {
  require letter is not 'I' | 'ı' | 'İ' | 'i'
  claim unicode.lower_char(letter) is not 'I' | 'ı' | 'İ' | 'i'

  spec small = unicode.lower_char(letter)
  prove if Int(letter) < 0x1000 { small is not 'I' | 'ı' | 'İ' | 'i' }
  prove if 0x1000 <= Int(letter) < 0x1_0000 { small is not 'I' | 'ı' | 'İ' | 'i' }
  prove if 0x1_0000 <= Int(letter) < 0x2_0000 { small is not 'I' | 'ı' | 'İ' | 'i' }
  prove if 0x2_0000 <= Int(letter) { small is not 'I' | 'ı' | 'İ' | 'i' }
}

spec fn is_dotless_i(letter: Char) -> Bool { letter is 'I' | 'ı' }

spec fn is_dotted_i(letter: Char) -> Bool { letter is 'İ' | 'i' }

spec fn is_i(letter: Char) -> Bool { is_dotless_i(letter) or is_dotted_i(letter) }

// For each I of either kind, whether it has a dot.
spec fn dots(letters: [Char]) -> [Bool] { letters.filter(is_i).map(is_dotted_i) }

spec fn lowered(letters: [Char]) -> [Char] {
  last = letters.last() else return []
  before = lowered(letters[..letters.size - 1])
  if last == dot_above and before.last() == 'i' { before } else { before + [lower(last)] }
}

// Two words never match if one has a dotted I where the other has a dotless one.
pub proof fn dots_are_never_confused(a: Str, b: Str) {
  claim if fold(a) == fold(b) {
    dots(unicode.nfc(a).char_list()) == dots(unicode.nfc(b).char_list())
  }
}

// Two words match if they only differ in having I for ı, or İ for i.
pub proof fn capitals_match(a: Str, b: Str) {
  require differ_in_case_of_i(unicode.nfc(a).char_list(), unicode.nfc(b).char_list())
  claim fold(a) == fold(b)

  lower_alike(unicode.nfc(a).char_list(), unicode.nfc(b).char_list())
  utf8_back(fold(a), fold(b))
}

spec fn differ_in_case_of_i(a: [Char], b: [Char]) -> Bool {
  a.size == b.size and every at in 0..a.size {
    a[at] == b[at]
      or (is_dotless_i(a[at]) and is_dotless_i(b[at]))
      or (is_dotted_i(a[at]) and is_dotted_i(b[at]))
  }
}

proof fn lower_alike(a: [Char], b: [Char]) {
  require differ_in_case_of_i(a, b)
  claim lowered(a) == lowered(b)

  if a.size > 0 { lower_alike(a[..a.size - 1], b[..b.size - 1]) }
}

test "dotted and dotless I stay apart" {
  expect fold("KIRMIZI") == "kırmızı"
  expect fold("İPEK") == "ipek"
  expect fold("IŞIK") == fold("Işık")
  expect fold("KIR") != fold("KİR")
  expect fold("NIKE") != fold("Nike")
}

test "a letter is the same whether its mark was typed with it or after it" {
  expect fold("I\u{307}PEK") == "ipek"
  expect fold("i\u{307}pek") == "ipek"
  expect fold("YES\u{327}I\u{307}L") == "yeşil"
  expect fold("ÇĞÖŞÜ") == "çğöşü"
}

test "only an i loses a second dot" {
  expect fold("İ\u{307}\u{307}z") == "iz"
  expect fold("ı\u{307}") == "ı\u{307}" and fold("iq\u{307}") == "iq\u{307}"
}
