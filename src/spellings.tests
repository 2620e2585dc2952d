// Reading titles with `loose_letters`.
import random
import ./answers { Answer }
import ./fields { Title }
import ./helpers { check_citations, found, matcher_of, offered, read, shown, shown_in_full }
import ./samples { loose_goods, strict_goods }
import ./wordings
import ./words

test "a title without Turkish letters fills the attributes that allow that" {
  title = "Ulker yesil yunlu 2 duzine"
  expect shown_in_full(read(loose_goods, title))
    == "brand=Ülker color=Yeşil material=Yün pack=24 at 0-5 loose, 6-11 loose, 12-17 loose, 18-26 loose"
  expect shown_in_full(read(loose_goods, "Gümus")) == "color=Gümüş at 0-5 loose"
  expect shown_in_full(read(loose_goods, "Şiyah")) == ""

  only_color = strict_goods.replace(`"color",`, `"color", "loose_letters": true,`)
  expect shown(read(only_color, title)) == "color=Yeşil"
  expect shown(read(strict_goods, title)) == ""
}

test "a field with a guess among its best readings is tied" {
  expect shown_in_full(read(loose_goods, "NIKE SIYAH 6 CIFT"))
    == "brand?Nike color?Siyah pack?6 at 0-4 guess, 5-10 guess, 11-17 guess"
  expect shown_in_full(read(loose_goods, "kirmizi")) == "color?Kırmızı at 0-7 guess"
  expect shown_in_full(read(loose_goods, "KIRMIZI")) == "color=Kırmızı at 0-7 exact"
  expect shown_in_full(read(loose_goods, "KIRMIZI SIYAH"))
    == "color?Kırmızı|Siyah at 0-7 exact, 8-13 guess"
}

test "a loose reading competes, hides shorter phrases and is doubtful like any other" {
  expect shown_in_full(read(loose_goods, "Nike Acik Mavi"))
    == "brand=Nike color?Açık Mavi at 0-4 exact, 5-14 guess"
  expect shown_in_full(read(loose_goods, "MAVI Açık Mavi"))
    == "brand?Mavi color=Açık Mavi at 0-4 guess, 5-14 exact"
  expect shown_in_full(read(loose_goods, "1 - 2 duzine")) == "pack?24 at 4-12 loose"
}

test "a loosely spelled nearby word counts, and makes no reading loose" {
  expect shown_in_full(read(loose_goods, "Nike tarzi Corap")) == ""
  expect shown_in_full(read(loose_goods, "MAVİ RENKLI")) == "color=Mavi at 0-4 exact"
  expect shown_in_full(read(loose_goods, "SIYAH yesil RENKLI")) == "color=Yeşil at 6-11 loose"
  expect shown(read(strict_goods, "Nike tarzi Corap")) == "brand=Nike"
}

const loose_lengths = """
  \{"name": "x", "attributes": [\{"key": "length", "loose_letters": true, "endings": ["lik", "lük"],
    "quantity": \{"bare": true, "max": 100, "named": [\{"amount": 20, "phrases": ["bir karış"]}],
      "units": [\{"name": "cm", "synonyms": ["lık"]}, \{"name": "inç", "factor": 2.54},
        \{"name": "inç ölçüsü", "factor": 2.54, "before_number": true}]}}]}
  """

test "loose letters cover units on either side, named amounts and endings" {
  (title, amount, spelling) = each(
    ("10 inc", "25.4", "loose"),
    ("10 INC", "25.4", "guess"),
    ("10 inç'luk", "25.4", "loose"),
    ("10 inc'lık", "25.4", "guess"),
    ("inc olcusu 10", "25.4", "loose"),
    ("INC OLCUSU 10'lük", "25.4", "guess"),
    ("bir karıs", "20", "loose"),
    ("bir karis", "20", "guess"),
    ("3'luk", "3", "loose"),
  )
  expect found(loose_lengths, title) == ["length={amount} <{title}> {spelling}"]
}

test "a number isn't bare beside a loosely spelled unit, unless that's exactly an ending" {
  expect found(loose_lengths, each("50 inc", "50 INC", "inc olcusu 50", "INC OLCUSU 50")) == []
  expect found(loose_lengths, "5'lik") == ["length=5 <5'lik> guess", "length=5 <5'lik>"]
  expect found(loose_lengths, "5 lik") == ["length=5 <5 lik> guess"]
}

// Some of the sample's phrases, in which a letter may have lost or gained its mark.
fn mistyped_title(edit rng: random.Rng) -> Title {
  phrases =
    "nike,mavi,ülker,açık mavi,siyah,yeşil,gümüş,cam,çamlü,kıl,killü,yünlü,tarzı,renkli".split(',')
      .list()
  pairs = "çcşsüuıi".char_list()
  title = List.filled_by(1 + rng.below(6), _ => phrases[rng.below(phrases.size)]).join(" ")
  Text.from_chars(title.char_list().map(letter => {
    if pairs.find(letter) is some(at) and rng.below(3) == 0 { pairs[at ^ 1] } else { letter }
  }))
}

fn the_is_of(text: Str) -> List<Char> { text.char_list().filter(letter => letter is 'ı' | 'i') }

test "in a mistyped title, no filled value has the wrong I, and citations are exact and apart" (
  seed: u64,
) {
  var rng = random.new(seed)
  matcher = matcher_of(loose_goods)
  for _ in 0..20 {
    title = mistyped_title(edit rng)
    before = fields.extract(matcher, title)
    check_citations(title, before)
    for key, field in before {
      for reading in offered(field) {
        (typed, name) = (reading.evidence.text, wordings.key_of(reading.value.text))
        expect (reading.evidence.spelling is :exact) == (typed.trim_suffix("lü") == name)
        expect reading.is_guess() == (the_is_of(typed) != the_is_of(name))
        if field is :filled(_) { expect the_is_of(typed) == the_is_of(name) }

        after =
          fields.extract(matcher, title, Map.of_pairs([(copy key, Answer.value(reading.value))]))
        check_citations(title, after)
        expect after[key] is :confirmed(_, some(_))
      }
    }
  }
}

test "without the option, a mistyped word is read like any unknown one" (seed: u64) {
  var rng = random.new(seed)
  matcher = matcher_of(strict_goods)
  known = words.split(strict_goods).map(word => word.text)
  for _ in 0..20 {
    title = mistyped_title(edit rng)
    blanked = words.split(title).map(word => {
      if known.has(word.text.trim_suffix("lü")) {
        word.text
      } else {
        "q".repeat(word.text.char_count())
      }
    })

    expect fields.extract(matcher, title) == fields.extract(matcher, blanked.join(" "))
  }
}
