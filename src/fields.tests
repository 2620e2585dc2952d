import json
import random
import ./definition { Definition }
import ./helpers { check_citations, matcher_of, offered, read, shown }
import ./samples { clothes }
import ./wordings

test "a crammed title fills its fields, each with the characters that were typed" {
  fields = read(clothes, "🔥NİKE'IN 3'lü AÇIK  MAVİ Çorap 2xl")
  expect shown(fields) == "brand=Nike color=Açık Mavi size=2XL pack=3"
  expect fields["color"] is :filled(color)
    and color.evidence.text == "AÇIK  MAVİ"
    and color.evidence.span == Span { start: 14, end: 24 }
  expect fields["brand"] is :filled(brand) and brand.evidence.text == "NİKE'IN"
}

test "a word that two attributes could use goes to the one that has no other" {
  expect shown(read(clothes, "Nike Mavi Tişört")) == "brand=Nike color=Mavi"
  expect shown(read(clothes, "Mavi Siyah Tişört")) == "brand=Mavi color=Siyah"
  expect shown(read(clothes, "Mavi Tişört Mavi")) == "brand=Mavi color=Mavi"
  expect shown(read(clothes, "6 x 50 ml")) == "pack=6 volume=50"
}

test "readings that are equally good are tied" {
  expect shown(read(clothes, "Mavi Tişört")) == "brand?Mavi color?Mavi"
  expect shown(read(clothes, "Nike Siyah Beyaz")) == "brand=Nike color?Beyaz|Siyah"
  expect shown(read(clothes, "S M 2XL")) == "size?2XL|M|S"
  expect shown(read(clothes, "1.500 lt")) == "volume?1500|1500000"
}

test "the same value twice isn't a tie" {
  expect shown(read(clothes, "Kırmızı al 0,5 lt 500ml")) == "color=Kırmızı volume=500"
}

test "where a value is written twice, it's cited apart from the other fields' readings" {
  (title, brand_at, color_at) = each(("Mavi Siyah Mavi", 0, 11), ("Mavi Siyah Mavi Jeans", 11, 0))
  fields = read(clothes, title)
  expect fields["brand"] is :filled(brand) and brand.evidence.span.start == brand_at
  expect fields["color"] is :tied(options)
    and options.map(it => it.evidence.span.start).sorted() == [5, color_at].sorted()
}

test "nearby words break a tie, or cancel a reading" {
  expect shown(read(clothes, "Mavi renk Tişört")) == "color=Mavi"
  expect shown(read(clothes, "Siyah logolu Mavi renk")) == "color=Mavi"
  expect shown(read(clothes, "Mavi marka")) == "brand=Mavi"
  expect shown(read(clothes, "Nike uyumlu kayış")) == ""
}

test "the seller's choice settles a tie for the other attribute too" {
  expect shown(read(clothes, "MAVİ Tişört", [("brand", "Mavi")])) == "brand!Mavi<MAVİ>"
  expect shown(read(clothes, "MAVİ Tişört", [("brand", none)])) == "brand! color=Mavi"
  expect shown(read(clothes, "MAVİ Tişört", [("color", "Siyah")])) == "brand=Mavi color!Siyah<>"
}

test "a confirmed value takes its words from any other reading" {
  expect shown(read(clothes, "Mavi renk", [("brand", "mavi")])) == "brand!mavi<Mavi>"
  expect shown(read(clothes, "Mavi", [("brand", "Mavi"), ("color", "Mavi")]))
    == "brand!Mavi<Mavi> color!Mavi<>"
}

test "a correction doesn't break up a longer phrase" {
  expect shown(read(clothes, "H&M", [("brand", "Zara")])) == "brand!Zara<>"
  expect shown(read(clothes, "H&M", [("size", "M")])) == "brand=H&M size!M<>"
}

test "a confirmed value outlasts its attribute" {
  expect shown(read(clothes, "Nike", [("season", "Yaz")])) == "brand=Nike season!Yaz<>"
}

const pieces: List<Text> = [
  "Mavi",
  "MAVİ",
  "MAVI\u{307}",
  "AÇIK",
  "Jeans",
  "Nike'ın",
  "H&M",
  "Siyah",
  "KIRMIZILI",
  "M",
  "L",
  "2XL",
  "6",
  "x",
  "50",
  "1.500",
  "ml",
  "3'lü",
  "renk",
  "marka",
  "uyumlu",
  "beden",
  "🔥",
  "İ",
]

fn messy_title(edit rng: random.Rng) -> Title {
  gaps = [" ", " ", " ", "  ", "-", ", ", "", " - ", " ."]
  List
    .filled_by(1 + rng.below(12), _ => pieces[rng.below(pieces.size)] + gaps[rng.below(gaps.size)])
    .join("")
}

test "in a messy title, each value is what its characters say, and none share any" (seed: u64) {
  var rng = random.new(seed)
  matcher = matcher_of(clothes)
  for _ in 0..20 {
    title = messy_title(edit rng)
    fields = extract(matcher, title)
    check_citations(title, fields)
    for at, attribute in matcher.attributes {
      :filled(reading) = fields[attribute.key] else continue
      split = words.split(reading.evidence.text)
      whole = Span { start: 0, end: split.size }
      expect matcher.candidates(split)
        .any(it => it.attribute == at and it.value == reading.value and it.words == whole)
    }
  }
}

// The claims start from the matcher's phrases, so this looks at the definition's own.
test "each name that's read cites one of the manager's phrases for it" (seed: u64) {
  var rng = random.new(seed)
  (defined, matcher) = (json.decode_strict<Definition>(clothes), matcher_of(clothes))
  for _ in 0..20 {
    fields = extract(matcher, messy_title(edit rng))
    for attribute in defined.attributes.filter(it => it.quantity is none) {
      for reading in offered(fields[attribute.key]) {
        term = attribute.values.first_where(it => it.name == reading.value.text)
          else panic("no such name")
        cited = wordings.key_of(reading.evidence.text)
        expect term.phrases().map(wordings.key_of).any(phrase => {
          cited == phrase or attribute.endings.any(ending => cited == phrase + ending)
        })
      }
    }
  }
}

// The model: every way to give each attribute one of its candidates or none, with the most points.
fn best_sets(candidates: [Candidate]) -> List<List<Candidate>> {
  var sets: List<List<Candidate>> = [[]]
  for next in candidates {
    for set in copy sets {
      fits = set.all(
        it => it.attribute != next.attribute
          and (it.words.end <= next.words.start or next.words.end <= it.words.start)
      )
      if fits { sets.push(set + [next]) }
    }
  }

  top = sets.map(set => points(set)).max()
  sets.filter(set => points(set) == top)
}

fn points(set: [Candidate]) -> Int {
  set.sum(it => if it.standing is :favored { 3 } else { 1 })
}

// The claims would also be met by leaving every field tied, and this wouldn't.
test "a field is only tied if the best sets disagree or are in doubt, and only offers their values" (
  seed: u64,
) {
  var rng = random.new(seed)
  matcher = matcher_of(clothes)
  for _ in 0..20 {
    title = messy_title(edit rng)
    fields = extract(matcher, title)
    competition = Contest.new(matcher, title, Map())
    best = best_sets(competition.candidates)
    for at, attribute in matcher.attributes {
      given = Set.of(best.map(set => set.first_where(it => it.attribute == at)?.value))
      is_doubtful =
        best.any(set => set.any(it => it.attribute == at and it.is_doubtful(competition.split)))
      field = fields[attribute.key]
      expect (field is :tied(_)) == (given.size > 1 or is_doubtful)
      expect offered(field).map(it => it.value.text).sorted()
        == given.filter_map(it => it?.text).sorted()
    }
  }
}

test "when more than ten attributes want a word, none is filled or cites it" {
  attributes = List.filled_by(11, n => "\{\"key\": \"a{n}\", \"values\": [\{\"name\": \"Mavi\"}]}")
  definition = `{"name": "x", "attributes": [` + attributes.join(",") + "]}"
  fields = read(definition, "Mavi", [("a0", "Mavi")])
  expect fields["a0"] is :confirmed(_, none)
  expect fields.count((_, field) => field is :tied(options) and options.size == 1) == 10
}

test "any option can be chosen, and confirming a filled field changes no other" (seed: u64) {
  var rng = random.new(seed)
  matcher = matcher_of(clothes)
  for _ in 0..10 {
    title = messy_title(edit rng)
    before = extract(matcher, title)
    for key, field in before {
      for reading in offered(field) {
        var after = extract(matcher, title, Map.of_pairs([(copy key, Answer.value(reading.value))]))
        check_citations(title, after)
        expect after[key] is :confirmed(:value(value), some(_)) and value == reading.value
        after[key] = field
        if field is :filled(_) { expect after == before }
      }
    }
  }
}

test "any text can be a title" (title: Title) { check_citations(title, read(clothes, title)) }
