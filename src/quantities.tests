// Reading amounts: their units, and numbers that are bare, named or doubtful.
import json
import random
import unicode
import ./definition { Attribute, Definition, Quantity, Unit }
import ./helpers { found, offered, read, shown, shown_in_full }
import ./phrasebook { some_words, spelled_by }
import ./samples { bottles, chars_with, clothes, market, numbered_goods }

test "an amount is converted to the first unit" {
  expect found(clothes, "500ML 1,5 LİTRELİK 250 ml'lik")
    == ["volume=500 <500ML>", "volume=1500 <1,5 LİTRELİK>", "volume=250 <250 ml'lik>"]
  expect found(clothes, "3'lü 2 düzine İKİLİ x6")
    == ["pack=3 <3'lü>", "pack=24 <2 düzine>", "pack=2 <İKİLİ>", "pack=6 <x6>"]
  expect found(clothes, "6x200ml") == ["pack=6 <6x>", "volume=200 <200ml>"]
}

test "an amount has to be one that the attribute allows" {
  expect found(clothes, "0 adet 101 adet 2,5 adet 4 ml 999999999 lt").is_empty()
  expect found(clothes, "100 adet 0,5 düzine 5 ml")
    == ["pack=100 <100 adet>", "pack=6 <0,5 düzine>", "volume=5 <5 ml>"]
  expect found(clothes, "1.500 ml") == ["volume=1500 <1.500 ml>"]
  expect found(clothes, "1.500 lt") == ["volume=1500000 <1.500 lt>", "volume=1500 <1.500 lt>"]
}

test "an x between numbers may still be a times sign" {
  title = each("Süt 6x200ml", "Süt 6x 200ml", "Süt 6 x200ml", "Süt 6 x 200 ml")
  with_x = numbered_goods.replace(`"adet"`, `"adet", "synonyms": ["x"]`)
  expect shown(read(numbered_goods, title)) == "volume=200"
  expect shown(read(with_x, title)) == "volume=200 pack=6"
  expect shown(read(numbered_goods, "Honor 8X64GB")) == "model=Honor 8 storage=64"
}

test "a comma before a final 000 may be the decimal point" {
  expect shown_in_full(read(numbered_goods, "Peynir 1,000 kg"))
    == "weight?1000|1000000 at 7-15 exact, 7-15 exact"
  expect shown_in_full(read(numbered_goods, "Süt 1,000 lt")) == "volume=1000 at 4-12 exact"
  expect shown(read(numbered_goods, "Un 1.000,000 g")) == "weight=1000"
  expect shown(read(numbered_goods, "Un 10.000 g")) == "weight=10000"
  expect shown(read(numbered_goods, "Un 1,000,000 g")) == "weight=1000000"
}

test "part of a code, a fraction or a range isn't an amount" {
  expect found(clothes, "A52 ml 1/2 lt 3-4 adet 500ml2 500, ml 42").is_empty()
}

test "nor is part of a range or a fraction that's written with another mark" {
  expect found(clothes, each("3–4 adet", "3~4 adet", "1\u{2044}2 lt", "1\\2 lt")).is_empty()
}

// Any number is an amount here, and so is half a liter.
const volumes = """
  \{"name": "x", "attributes": [\{"key": "volume", "quantity": \{"bare": true,
    "units": [\{"name": "lt"}], "named": [\{"amount": 0.5, "phrases": ["½ lt"]}]}}]}
  """

test "a fraction's sign is part of the number that it touches" {
  expect found(volumes, "1½ lt").is_empty()
  expect found(volumes, "Süt ½ lt") == ["volume=0.5 <½ lt>"]
}

test "no dash or fraction in Unicode leaves a piece of a number to be read" {
  var numbers = chars_with("Dash").map(dash => "3{dash}4")
  for sign in chars_with("Other_Number") {
    spelled_out = unicode.nfkc("{sign}")
    if spelled_out.contains("\u{2044}") { numbers += ["1{sign}", "{spelled_out}0"] }
  }

  expect numbers.has("3−4") and numbers.has("1¾")
  for number in numbers { expect found(volumes, "{number} lt") == [] }
}

test "a bare number is read only if it has no unit of the attribute's after it" {
  screens = """
    \{"name": "x", "attributes": [\{"key": "screen", "endings": ["lik"], "quantity":
      \{"bare": true, "max": 100, "units": [\{"name": "cm"}, \{"name": "inç", "factor": 2.54}]}}]}
    """
  expect found(screens, "42 55'lik 10 inç 50 inç 4K")
    == ["screen=42 <42>", "screen=55 <55'lik>", "screen=25.4 <10 inç>"]
}

test "nor is a number bare if its unit comes before it" {
  expect found(bottles, "Litre: 5").is_empty()
}

test "a number with a unit is read in that unit or not at all" {
  (liters, lead) = (each(0..7), each("", "Süt ", "A1 "))
  amount = each(
    "{liters} litre",
    "{liters}litre",
    "litre {liters}",
    "litre{liters}",
    "litre olarak hacmi: {liters}",
  )
  expected: List<Text> = if 1 <= liters <= 3 { ["volume={liters * 1000} <{amount}>"] } else { [] }
  expect found(bottles, "{lead}{amount}") == expected
}

test "a number is bare unless a whole unit is right next to it" {
  lead = each("", "litre, ", "litre olarak ", "olarak hacmi ", "litre şişe ", "A1litre ")
  expect found(bottles, "{lead}5") == ["volume=5 <5>"]
}

test "a number is bare just if trying every unit finds none before it" (seed: u64, is_loose: Bool) {
  var rng = random.new(seed)
  phrases = List.filled_by(12, _ => some_words(edit rng, 3, 2))
  quantity = Quantity { bare: true, units: phrases.map(name => Unit { name, before_number: true }) }
  attribute = Attribute { key: "a", quantity, loose_letters: is_loose }
  definition = json.encode(Definition { name: "x", attributes: [attribute] })
  lead = words.split(some_words(edit rng, 12, 3)).map(it => it.text)
  for end in 1..=lead.size {
    has_unit = any start in 0..end {
      not spelled_by(lead[start..end].join(" "), phrases, [], is_loose).is_empty()
    }

    expect found(definition, "{lead[..end].join(" ")} 5").has("a=5 <5>") == not has_unit
  }
}

const packs = """
  \{"name": "x", "attributes": [\{"key": "pack", "loose_letters": true, "endings": ["lik"], "quantity":
    \{"min": 2, "max": 100, "whole": true,
      "units": [\{"name": "adet"}, \{"name": "deste", "factor": 12, "before_number": true},
        \{"name": "düzine", "synonyms": ["büyük koli", "dz12"], "factor": 12}],
      "named": [\{"amount": 12, "phrases":
        ["düzine", "büyük koli", "büyük", "koli", "dz12'lik", "deste", "onikili", "düzine paket"]}]}}]}
  """

// Only the last gives an amount that's allowed.
const counts: List<Text> = [
  "0", "10", "0,3", "1/2", "3-4", "3 - 40", "1½", "½", "007", "1,2,3", "2x10", "9999999999", "2",
]

test "a unit after a number is read with that number or not at all" {
  (count, gap) = (each(counts), each(" ", "", " - ", " ("))
  for unit in ["düzine", "DUZINE", "duzine'lik", "büyük koli", "buyuk kolilık", "dz12'lik"] {
    expected: List<Text> = if count == "2" { ["pack=24"] } else { [] }
    expect found(packs, "Kalem {count}{gap}{unit}").map(it => copy it.cut(' ').0) == expected
  }
}

test "any other named amount is read after a number" {
  phrase = each("onikili", "deste", "koli", "büyük", "düzine paket")
  expect found(packs, "{each(counts)} {phrase}").has("pack=12 <{phrase}>")
}

test "a named amount that's also a unit is read after a code, or any word but a number" {
  lead = each("", "Kalem", "A4", "A3-4", "CO₂", "5 m²", "10,", "10 yeni", "10 düzine", "8X")
  expect found(packs, "{lead} düzine") == ["pack=12 <düzine>"]
}

test "a named amount isn't read from the unit of a number that gives no amount" {
  title = each("Kalem 1/2 düzine", "3-4 düzine", "1½ düzine", "½ duzinelik", "10 düzine")
  expect shown(read(numbered_goods, title)) == ""
  expect shown(read(numbered_goods, "Çorap 39-42 düzine")) == "size=39-42"
}

test "a named amount is read if it follows no number, or isn't a unit" {
  expect shown(read(numbered_goods, "2 düzine")) == "pack=24"
  expect shown(read(numbered_goods, each("Kalem düzine", "Kağıt A4 düzine"))) == "pack=12"
  expect shown(read(numbered_goods, "Çorap 39-42 ikili")) == "size=39-42 pack=2"
}

test "an amount with a doubtful number is a tie, with its usual citation" {
  (title, expected, cited, start) = each(
    ("Su 1 / 2 lt", "volume?2000", "2 lt", 7),
    ("3 - 4 adet", "pack?4", "4 adet", 4),
    ("3 –4 adet", "pack?4", "4 adet", 3),
    ("3- 4 adet", "pack?4", "4 adet", 3),
    ("Su .5 lt", "volume?5000", "5 lt", 4),
    (",5 lt", "volume?5000", "5 lt", 1),
  )
  fields = read(market, title)
  expect shown(fields) == expected
  expect offered(fields["volume"]) + offered(fields["pack"]) is [option]
    and option.evidence.text == cited
    and option.evidence.span == Span { start, end: start + cited.size }
}

test "a doubtful number only ties a field if it's among the best readings" {
  expect shown(read(market, each("2 lt Su 1 / 2 lt", "1 / 2 lt Su 2000 ml"))) == "volume?2000"
  expect shown(read(market, "500 ml Su 1 / 2 lt 6 adet")) == "volume?2000|500 pack=6"
  expect shown(read(market, "500 ml 40 - 42 L beden")) == "size=L volume=500"
  expect shown(read(market, "Su 1 / 2 L")) == "volume?2000"

  favoring = market.replace(`"cancel", "words": ["beden"]`, `"confirm", "words": ["net"]`)
  expect shown(read(favoring, "1 / 2 lt 500 ml net")) == "volume=500"
  expect shown(read(favoring, "500 ml 1 / 2 lt net")) == "volume?2000"
}

test "every kind of amount can be doubtful, but a name can't" {
  definition = """
    \{"name": "x", "attributes": [\{"key": "age", "values": [\{"name": "4 Yaş"}]},
      \{"key": "pack", "quantity": \{"bare": true, "min": 5,
        "units": [\{"name": "adet"}, \{"name": "paket", "before_number": true}],
        "named": [\{"amount": 12, "phrases": ["1 düzine"]}]}}]}
    """
  (title, expected) = each(
    ("6 - 8", "pack?6|8"),
    ("6 / 2", "pack?6"),
    ("paket 6 / 2", "pack?6"),
    ("paket .6", "pack?6"),
    ("2 - 1 düzine", "pack?12"),
    ("3 - 4 yaş", "age=4 Yaş"),
  )
  expect shown(read(definition, title)) == expected
}

test "a mark beside a number doesn't always make it doubtful" {
  expect shown(read(market, "3-4 adet")) == ""
  expect shown(read(market, each("Su,5 lt", "Su...5 lt", "1, 5 lt"))) == "volume=5000"
  expect shown(read(market, "1 500 ml")) == "volume=500"
  expect shown(read(market, "Su 500 ml - 6 adet")) == "volume=500 pack=6"
  expect shown(read(market, "Model S21 - 6 adet")) == "pack=6"
}
