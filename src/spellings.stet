// Compares what a seller typed, perhaps without Turkish letters, with what a manager defined. Every
// text here has already been folded to Turkish lower case.

// How far a title is from the definition. A loose spelling leaves the marks off some of ç, ğ, ö, ş
// and ü. A guess may do that too, and has one I for the other.
pub table Spelling | distance: Int {
  exact            | 0
  loose            | 1
  guess            | 2
}

// The spelling of a whole, given those of its two parts.
pub fn Spelling.joined_with(self, other: Spelling) -> Spelling {
  if @distance < other.distance { other } else { self }
}

// Returns the closest spelling by which `typed` may stand for `defined`, or none if it can't.
pub fn Spelling.of(typed: Str, defined: Str) -> Spelling? {
  claim every it: Spelling {
    it.allows(typed, defined) == (result is some(closest) and closest.distance <= it.distance)
  }

  if typed == defined { return :exact }
  (given, wanted) = (typed.char_list(), defined.char_list())
  if given.size != wanted.size { return none }

  var spelling = Spelling.loose
  for at, letter in wanted {
    if given[at] == letter or given[at] == unmarked(letter) { continue }
    if (given[at], letter) is not ('ı', 'i') | ('i', 'ı') { return none }
    spelling = :guess
  }

  spelling
}

// Returns the text without Turkish letters. A phrase and all of its spellings have the same plain
// form, so that's what they're looked up by.
pub fn plain_form(text: Str) -> Text {
  var plain = ""
  for letter in text.chars {
    plain.push_char(if letter == 'ı' { 'i' } else { unmarked(letter) })
  }

  plain
}

fn unmarked(letter: Char) -> Char {
  match letter {
    'ç' => 'c'
    'ğ' => 'g'
    'ö' => 'o'
    'ş' => 's'
    'ü' => 'u'
    else => letter
  }
}

// `typed` is no further than this from `defined`.
pub spec fn Spelling.allows(self, typed: Str, defined: Str) -> Bool {
  (given, wanted) = (typed.char_list(), defined.char_list())
  typed == defined
    or (self is not :exact and given.size == wanted.size and every at, letter in wanted {
      given[at] == letter
        or (given[at], letter) is ('c', 'ç') | ('g', 'ğ') | ('o', 'ö') | ('s', 'ş') | ('u', 'ü')
        or (self is :guess and given[at] is 'ı' | 'i' and letter is 'ı' | 'i')
    })
}

// Unless it's a guess, a spelling has each I just where the definition has that same I.
pub proof fn only_a_guess_changes_an_i(spelling: Spelling, typed: Str, defined: Str) {
  require spelling is not :guess and spelling.allows(typed, defined)
  claim typed.char_list().size == defined.char_list().size
  claim every at, letter in defined.char_list() {
    if letter is 'ı' | 'i' or typed.char_list()[at] is 'ı' | 'i' { typed.char_list()[at] == letter }
  }
}

test "a mark may be left off but not added, and the other I is a guess" {
  expect Spelling.of("gümüş", "gümüş") == :exact
  expect Spelling.of("gümus", "gümüş") == :loose and Spelling.of("cgosu", "çğöşü") == :loose
  expect Spelling.of("nıke", "nike") == :guess and Spelling.of("acik", "açık") == :guess
  expect Spelling.of("isik", "işık") == :guess and Spelling.of("ısık", "işık") == :guess
  expect Spelling.of("şiyah", "siyah") is none and Spelling.of("sıyaş", "siyas") is none
}

test "other accents count, and so does length" {
  (typed, defined) =
    each(("kagıt", "kâğıt"), ("milli", "millî"), ("loreal", "loréal"), ("yun", "yünü"))
  expect Spelling.of(typed, defined) is none and Spelling.of(defined, typed) is none
}

test "two letters have the same plain form just if one may stand for the other" {
  letters = "cçgğoösşuüıiîaâ 1".char_list()
  for a in letters {
    for b in letters {
      is_related = (Spelling.of("{a}", "{b}") else Spelling.of("{b}", "{a}")) is not none
      expect (plain_form("{a}") == plain_form("{b}")) == is_related
    }
  }
}
