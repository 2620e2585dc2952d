import ./definition { Attribute, Phrase, Term }
import ./helpers { matcher_for, matcher_of }
import ./samples { chars_with, every_dash, loose_goods, spacings_of }

test "values are compared in Turkish casing, and with their units" {
  expect are_same(Value { text: "AÇIK-MAVİ" }, Value { text: "Açık Mavi" })
  expect not are_same(Value { text: "KIR" }, Value { text: "Kir" })
  expect not are_same(Value { text: "1.5", unit: "lt" }, Value { text: "15", unit: "lt" })
  expect not are_same(Value { text: "5", unit: "lt" }, Value { text: "5", unit: "ml" })
}

// What's saved when a seller types this, and the definition has that name.
fn saved_as(typed: Str, name: Phrase) -> Text {
  saved_by(Attribute { key: "a", values: [Term { name }] }, typed)
}

fn saved_by(attribute: Attribute, typed: Str) -> Text {
  value_from_seller(matcher_for(attribute).attributes[0], typed, none).text
}

test "a name that's only cased or spaced in another way gets the definition's spelling" {
  (typed, name) = each(
    (" AÇIK  MAVİ ", "Açık Mavi"),
    ("açık-mavi", "Açık Mavi"),
    ("açık – mavi", "Açık Mavi"),
    ("h & m", "H&M"),
    ("levis", "Levi’s"),
    ("3lü", "3'lü"),
    ("dr oetker", "Dr. Oetker"),
  )
  expect saved_as(typed, name) == name
}

test "no mark that a seller adds to a name or leaves off it is undone" {
  marks = chars_with("Punctuation") + chars_with("Math_Symbol") + chars_with("Currency_Symbol")
  (opening, closing) = each(("", "5 kg"), ("B", ""), ("Lens ", "1.50"), ("B", " Sınıfı"))
  plain = opening + closing
  for mark in marks {
    // Apostrophes don't count, and nor does an abbreviation's dot.
    if "'’‘".contains("{mark}") or (mark == '.' and opening == "B") { continue }
    marked = "{opening}{mark}{closing}"
    expect saved_as(marked, plain) == marked and saved_as(plain, marked) == plain
  }
}

test "between two numbers of an answer, every dash counts as a space, however it's spaced" {
  (opening, closing) =
    each(("3", "6 Ay"), ("1,5", "2,5"), ("No 1-2", "3"), ("S21", "5G"), ("1½", "2"), ("1", "½"))
  for one in every_dash() {
    for other in spacings_of('-') + [" "] {
      (a, b) = ("{opening}{one}{closing}", "{opening}{other}{closing}")
      expect saved_as(a, b) == b and saved_as(b, a) == a
      expect are_same(Value { text: a }, Value { text: b })
    }
  }
}

test "no other gap between two numbers does, nor a dash that touches just one of two other words" {
  (a, b) = each(
    ("3{each("", "/", " / ", "--", " - - ", "-/", ",", ".", "_", " -(")}6", "3{each("-", " ")}6"),
    ("-3-6", "3-6"),
    ("3-6-", "3-6"),
    ("Tshirt", "T-shirt"),
    ("Açık -Mavi", "Açık Mavi"),
    ("3-6 -Ay", "3-6 Ay"),
  )
  expect saved_as(a, b) == a and saved_as(b, a) == b
  expect not are_same(Value { text: a }, Value { text: b })
}

test "an answer that fits several names only takes the spelling of one that's written as it is" {
  names = ["3-6 Ay", "3 - 6 Ay", "3~6 Ay"].map(name => Term { name })
  attribute = Attribute {
    key: "a",
    values: each(names, names.reversed()),
    loose_letters: each(false, true),
  }

  (typed, saved) = each(
    ("3-6 ay", "3-6 Ay"),
    ("3~6 ay", "3~6 Ay"),
    ("3 – 6 ay", "3 - 6 Ay"),
    ("3 6 ay", "3 - 6 Ay"),
    ("3–6 ay", "3–6 ay"),
    ("3- 6 ay", "3- 6 ay"),
  )
  expect saved_by(attribute, typed) == saved
}

test "an answer that fits one name takes its spelling, whatever synonyms or lookalikes there are" {
  terms: List<Term> = [
    Term { name: "Çocuk", synonyms: ["3 6 Yaş"] },
    Term { name: "3-6 Yas" },
    Term { name: "3-6 Yaş", synonyms: ["3–6 Yaş"] },
  ]
  attribute = Attribute { key: "a", values: terms, loose_letters: each(false, true) }
  expect saved_by(attribute, "3 6 Yaş") == "3-6 Yaş"
}

test "loose letters don't apply to a seller's name or unit" {
  matcher = matcher_of(loose_goods)
  (color, pack) = (matcher.attributes[1], matcher.attributes[4])
  expect value_from_seller(color, "yesil", none).text == "yesil"
  expect not Answer.value(Value { text: "yesil" }).agrees(color, Value { text: "Yeşil" })

  dozen = Value { text: "12", unit: "çift" }
  expect Answer.value(Value { text: "1", unit: "düzine" }).agrees(pack, dozen)
  expect not Answer.value(Value { text: "1", unit: "duzine" }).agrees(pack, dozen)
}
