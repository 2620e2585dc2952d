// Phrases with a range, whose dash a title may type in another way.
import json
import ./definition { Attribute, Cue, Definition, NamedAmount, Phrase, Quantity, Term, Unit }
import ./helpers { found, matcher_for, offered, read, shown, shown_in_full }
import ./matcher { Candidate }
import ./samples { baby, bottles, every_dash, numbered_goods, spacings_of }
import ./spellings { Spelling }

test "a name that's a range is read with any dash, spaced or not" {
  expect shown_in_full(read(numbered_goods, "Zıbın 3 - 6 Ay")) == "age=3-6 Ay at 6-14 exact"
  expect shown_in_full(read(numbered_goods, "Zıbın 3–6 Ay")) == "age=3-6 Ay at 6-12 exact"
  expect shown_in_full(read(numbered_goods, "Zıbın 3- 6 Ay")) == "age=3-6 Ay at 6-13 exact"
  expect shown_in_full(read(numbered_goods, "Zıbın 6-9 Ay")) == "age=6 - 9 Ay at 6-12 exact"
  expect shown_in_full(read(numbered_goods, "Çorap 39 - 42 - 3 adet"))
    == "size=39-42 pack?3 at 6-13 exact, 16-22 exact"
}

test "a slash or a space isn't a range's dash, and no phrase begins inside a range" {
  expect shown(read(numbered_goods, each("Çorap 39 42", "Çorap 39 / 42"))) == "size?39|42"
  expect shown(read(numbered_goods, each("Zıbın 1-6 Ay", "Zıbın 3/6 Ay"))) == ""
  expect shown(read(numbered_goods, "Çorap 39-42 - 3 adet")) == "size=39-42 pack?3"
}

test "a dash with a space beside it also separates words, in a title or in a name" {
  expect shown(read(numbered_goods, "Zıbın 1 - 6 Ay")) == "age=6 Ay"
  expect shown(read(numbered_goods, each("Zıbın 6 9 Ay", "Zıbın 6 / 9 Ay"))) == "age=6 - 9 Ay"
}

test "two values that only differ in a range's dash are both read, and tie" {
  twins = numbered_goods.replace("6 - 9 Ay", "3 - 6 Ay")
  expect shown_in_full(read(twins, "Zıbın 3-6 Ay"))
    == "age?3 - 6 Ay|3-6 Ay at 6-12 exact, 6-12 exact"
}

test "a range that's typed with another dash takes an ending, and can be canceled" {
  expect shown_in_full(read(baby, "Zıbın 3 – 6 Aylık")) == "age=3-6 Ay at 6-17 exact"
  expect shown(read(baby, "Zıbın 3 - 6 Ay değil")) == ""
  expect shown_in_full(read(baby, "Zıbın 3 - 6")) == "size=6 at 10-11 exact"
}

test "a dash after a code can be part of a name, but makes no amount doubtful" {
  expect shown_in_full(read(baby, "Kılıf S21 - 5G")) == "model=S21-5G at 6-14 exact"
  expect shown_in_full(read(baby, "Kılıf S21 5G")) == "weight=5 at 10-12 exact"
  expect shown_in_full(read(baby, "Kılıf S21 - 6 kg")) == "weight=6000 at 12-16 exact"
  expect shown_in_full(read(baby, "Kılıf 21 - 6 kg")) == "weight?6000 at 11-15 exact"
}

test "a tie has ranges before a name with no dash, unless its letters are loose" {
  (loose_letters, expected) =
    each((false, "3~6 Ay, 3-6 Ay, 3 6 Ay"), (true, "3 6 Ay, 3~6 Ay, 3-6 Ay"))
  terms = ["3 6 Ay", "3~6 Ay", "3-6 Ay"].map(name => Term { name })
  definition = Definition {
    name: "x",
    attributes: [Attribute { key: "a", values: terms, loose_letters }],
  }

  options = offered(read(json.encode(definition), "3 - 6 Ay")["a"])
  expect options.map(it => it.value.text).join(", ") == expected
}

type PhraseUse = value_name | synonym | named_amount | unit_after | unit_before | nearby_word

// Returns an attribute that uses the phrase in this way, and a title in which it reads one thing if
// `typed` is taken for the phrase, and otherwise nothing.
fn PhraseUse.sample(self, phrase: Phrase, typed: Str) -> (Attribute, Text) {
  var attribute = Attribute { key: "a", endings: ["lık"] }
  var quantity = Quantity { units: [Unit { name: "g" }] }
  match self {
    :value_name => attribute.values = [Term { name: phrase }]
    :synonym => attribute.values = [Term { name: "a", synonyms: [phrase] }]
    :named_amount => quantity.named = [NamedAmount { amount: 5, phrases: [phrase] }]
    :unit_after => quantity.units.push(Unit { name: phrase })
    :unit_before => quantity.units.push(Unit { name: phrase, before_number: true })
    :nearby_word => {
      attribute.values = [Term { name: "5" }]
      attribute.nearby = [Cue { effect: :confirm, words: [phrase] }]
      attribute.only_if_confirmed = true
    }
  }

  if attribute.values.is_empty() { attribute.quantity = quantity }
  (attribute, if self is :unit_before | :nearby_word { "{typed} 5" } else { "5 {typed}'lık" })
}

fn candidates_of(attribute: Attribute, title: Str) -> List<Candidate> {
  matcher_for(attribute).candidates(words.split(title)).filter(it => it.standing is not :ignored)
}

test "a range in any phrase is found with every dash, however it's spaced" {
  (use, loose_letters) = (each(PhraseUse.all), each(false, true))
  for one in every_dash() {
    for other in spacings_of('-') {
      for (defined, typed) in [(one, other), (other, one)] {
        (attribute, title) = use.sample("1,5{defined}3 Yaş", "1,5{typed}3 YAŞ")
        expect candidates_of(Attribute { ..attribute, loose_letters }, title) is [it]
          and it.spelling is :exact
      }
    }
  }
}

const dashes: List<Text> = ["-", "–", " - ", "− "]
const separators: List<Text> = [" - ", "− ", " ", " / ", "--"]

// The model of what may stand between two numbers, where a phrase has this between them.
fn gaps_match(defined: Str, typed: Str) -> Bool {
  defined == typed
    or (dashes.has(defined) and dashes.has(typed))
    or (separators.has(defined) and separators.has(typed))
}

test "a phrase with several numbers is found just if each gap between them matches" {
  (use, loose_letters) = (each(PhraseUse.all), each(false, true))
  gaps = Set.of(dashes + separators + ["/"]).keys()
  pairs = gaps.flat_map(first => gaps.map(second => (copy first, copy second)))
  for (a, b) in pairs {
    for (c, d) in pairs {
      (attribute, title) = use.sample("No 1{a}2{b}3", "No 1{c}2{d}3")
      expected = if gaps_match(a, c) and gaps_match(b, d) { 1 } else { 0 }
      expect candidates_of(Attribute { ..attribute, loose_letters }, title).size == expected
    }
  }
}

test "a range is found once, whichever other spellings of it are synonyms" {
  spellings = ["3 6 Ay", "3-6 Ay", "3–6 Ay", "3 - 6 Ay"]
  term = Term { name: each(spellings), synonyms: ["3 - 6 Ay"] }
  attribute = Attribute { key: "a", values: [term], loose_letters: each(false, true) }
  expect candidates_of(attribute, each(spellings)).size == 1
}

test "another dash doesn't change how a phrase's letters are compared" {
  (unit, spelling) = each(("Yas", Spelling.loose), ("Yaşlik", Spelling.guess))
  attribute = Attribute { key: "a", values: [Term { name: "3-6 Yaş" }], endings: ["lık"] }
  title = "3{each(dashes)}6 {unit}"
  expect candidates_of(attribute, title) == []
  expect candidates_of(Attribute { ..attribute, loose_letters: true }, title) is [it]
    and it.spelling == spelling
}

test "a number isn't bare after a unit that has a range, with any dash" {
  ranged = bottles.replace("litre olarak hacmi", "0{each(dashes)}1 yaş hacmi")
  expect found(ranged, "0{each(dashes)}1 yaş hacmi 5") == []
  expect found(ranged, "0-1 yas hacmi 5") == ["volume=5 <5>"]
}
