import ./definition { Term }
import ./helpers { found, matcher_of }
import ./samples { chars_with, clothes, every_dash, loose_goods, spacings_of }

test "names and synonyms are found in any Turkish case" {
  expect found(clothes, "NİKE KIRMIZI al")
    == ["brand=Nike <NİKE>", "color=Kırmızı <KIRMIZI>", "color=Kırmızı <al>"]
  expect found(clothes, "NIKE KİRMİZİ kirmizi").is_empty()
}

test "phrases that overlap are all candidates" {
  expect found(clothes, "açık-mavi jeans") == [
    "brand=Mavi <mavi>",
    "brand=Mavi <mavi jeans>",
    "color=Açık Mavi <açık-mavi>",
    "color=Mavi <mavi>",
  ]
}

test "a phrase isn't read across a comma, or inside a word or a code" {
  expect found(clothes, "Forever, 21").is_empty()
  expect found(clothes, "Alarm Samsung M31 5S Men's L'Oréal 90's").is_empty()
  expect found(clothes, "2 xl LEVİS") == ["brand=Levi's <LEVİS>", "size=2XL <2 xl>"]
}

test "only the attribute's own endings are allowed, and they're part of what's covered" {
  expect found(clothes, "Nike'ın KIRMIZILI")
    == ["brand=Nike <Nike'ın>", "color=Kırmızı <KIRMIZILI>"]
  expect found(clothes, "Forever 21'in") == ["brand=Forever 21 <Forever 21'in>"]
  expect found(clothes, "Nike'li Siyahın Siyahlar Siyahlılı Forever 21'de lı").is_empty()
}

test "a phrase takes only one ending" {
  expect found(clothes, "Nike''ın") == ["brand=Nike <Nike''ın>"]
  expect found(clothes, each("Nikeın''in", "5 litrelik''lik")).is_empty()
}

test "loose letters don't apply to a seller's name or unit" {
  matcher = matcher_of(loose_goods)
  (color, pack) = (matcher.attributes[1], matcher.attributes[4])
  expect color.value_from_seller("yesil", none).text == "yesil"
  expect not color.agrees(:value(Value { text: "yesil" }), Value { text: "Yeşil" })

  dozen = Value { text: "12", unit: "çift" }
  expect pack.agrees(:value(Value { text: "1", unit: "düzine" }), dozen)
  expect not pack.agrees(:value(Value { text: "1", unit: "duzine" }), dozen)
}

// What's saved when a seller types this, and the definition has that name.
fn saved_as(typed: Str, name: Phrase) -> Text {
  attribute = Attribute { key: "a", values: [Term { name }] }
  AttributeMatcher.new(attribute, "a").value_from_seller(typed, none).text
}

test "no mark that a seller adds to a name or leaves off it is undone" {
  marks = chars_with("Punctuation") + chars_with("Math_Symbol") + chars_with("Currency_Symbol")
  (opening, closing) = each(("", "5 kg"), ("B", ""), ("Lens ", "1.50"), ("B", " Sınıfı"))
  plain = opening + closing
  for mark in marks {
    // Apostrophes don't count, and nor does an abbreviation's dot.
    if "'’‘".contains("{mark}") or (mark == '.' and opening == "B") { continue }
    marked = "{opening}{mark}{closing}"
    expect saved_as(marked, plain) == marked and saved_as(plain, marked) == plain
  }
}

test "a name that's only cased or spaced in another way gets the definition's spelling" {
  (typed, name) = each(
    (" AÇIK  MAVİ ", "Açık Mavi"),
    ("açık-mavi", "Açık Mavi"),
    ("açık – mavi", "Açık Mavi"),
    ("h & m", "H&M"),
    ("levis", "Levi’s"),
    ("3lü", "3'lü"),
    ("dr oetker", "Dr. Oetker"),
  )
  expect saved_as(typed, name) == name
}

test "between two numbers of an answer, every dash counts as a space, however it's spaced" {
  (opening, closing) =
    each(("3", "6 Ay"), ("1,5", "2,5"), ("No 1-2", "3"), ("S21", "5G"), ("1½", "2"), ("1", "½"))
  for one in every_dash() {
    for other in spacings_of('-') + [" "] {
      (a, b) = ("{opening}{one}{closing}", "{opening}{other}{closing}")
      expect saved_as(a, b) == b and saved_as(b, a) == a
      expect Value { text: a }.is_same(Value { text: b })
    }
  }
}

test "no other gap between two numbers does, nor a dash that touches just one of two other words" {
  (a, b) = each(
    ("3{each("", "/", " / ", "--", " - - ", "-/", ",", ".", "_", " -(")}6", "3{each("-", " ")}6"),
    ("-3-6", "3-6"),
    ("3-6-", "3-6"),
    ("Tshirt", "T-shirt"),
    ("Açık -Mavi", "Açık Mavi"),
    ("3-6 -Ay", "3-6 Ay"),
  )
  expect saved_as(a, b) == a and saved_as(b, a) == b
  expect not Value { text: a }.is_same(Value { text: b })
}

test "an answer that fits several names only takes the spelling of one that's written as it is" {
  names = ["3-6 Ay", "3 - 6 Ay", "3~6 Ay"].map(name => Term { name })
  attribute = Attribute {
    key: "a",
    values: each(names, names.reversed()),
    loose_letters: each(false, true),
  }

  (typed, saved) = each(
    ("3-6 ay", "3-6 Ay"),
    ("3~6 ay", "3~6 Ay"),
    ("3 – 6 ay", "3 - 6 Ay"),
    ("3 6 ay", "3 - 6 Ay"),
    ("3–6 ay", "3–6 ay"),
    ("3- 6 ay", "3- 6 ay"),
  )
  expect AttributeMatcher.new(attribute, "a").value_from_seller(typed, none).text == saved
}

test "an answer that fits one name takes its spelling, whatever synonyms or lookalikes there are" {
  terms: List<Term> = [
    Term { name: "Çocuk", synonyms: ["3 6 Yaş"] },
    Term { name: "3-6 Yas" },
    Term { name: "3-6 Yaş", synonyms: ["3–6 Yaş"] },
  ]
  attribute = Attribute { key: "a", values: terms, loose_letters: each(false, true) }
  expect AttributeMatcher.new(attribute, "a").value_from_seller("3 6 Yaş", none).text == "3-6 Yaş"
}
