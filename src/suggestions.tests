import random
import ./definition { Attribute, Cue, Definition, Term }
import ./helpers { matcher_of }
import ./samples { clothes, loose_goods }

// Each item lists one attribute's names, with commas between. The keys are a0, a1 and so on, and
// "ok" confirms the phrase before it for a0.
fn matcher_with(names: [Text]) -> Matcher {
  attributes = List.filled_by(names.size, at => Attribute {
    key: "a{at}",
    values: names[at].split(',').map(name => Term { name }),
    nearby: if at == 0 { [Cue { effect: :confirm, words: ["ok"], side: :after }] } else { [] },
  })

  Matcher.new(Definition { name: "x", attributes })
}

fn accepted(matcher: Matcher, title: Title, answers: [(Text, Text)] = []) -> Text {
  confirmed = Map.of(answers, ((key, text)) => (copy key, Answer.value(Value { text })))
  to_accept(matcher, title, confirmed).map((key, value) => "{key}={value.text}").join(" ")
}

test "filled fields and ties with one option are accepted, and no others" {
  matcher = matcher_of(loose_goods)
  expect accepted(matcher, "NIKE yesil 3 - 4 çift") == "brand=Nike color=Yeşil pack=4"
  expect accepted(matcher, "Nike KIRMIZI SIYAH") == "brand=Nike"
  expect accepted(matcher, "Nike Siyah", [("color", each("Siyah", "Gri"))]) == "brand=Nike"
  expect accepted(matcher, "Çorap") == ""
}

test "suggestions that need the same words are all left, and the rest are accepted" {
  expect accepted(matcher_of(clothes), "MAVİ Çorap 3lü") == "pack=3"
  expect accepted(matcher_of(loose_goods), "MAVI 6 CIFT") == "pack=6"
  expect accepted(matcher_with(["a b", "b c", "d"]), "a b c d") == "a2=d"
  expect accepted(matcher_with(List.filled(11, "a") + ["b"]), "a b") == "a11=b"
}

test "a word that's written twice is enough for two attributes, but not for three" {
  expect accepted(matcher_of(loose_goods), "MAVI MAVI") == "brand=Mavi color=Mavi"

  three = matcher_with(["a", "a", "a"])
  expect accepted(three, "a a") == ""
  expect accepted(three, "a a", [("a0", "a")]) == ""
  expect accepted(three, "a a", [("a0", "b")]) == "a1=a a2=a"
  expect accepted(three, "a ok a ok") == "a0=a"
}

test "a suggestion takes its words from a tie with several options, which is left for now" {
  matcher = matcher_with(["a", "a,b c", "c d,e", "e,b c"])
  expect accepted(matcher, "a b c d e") == "a0=a"
  expect accepted(matcher, "a b c d e", [("a0", "a")]) == "a1=b c"
}

// These often overlap, and several attributes often have the same one.
fn tangled_names(edit rng: random.Rng) -> List<Text> {
  phrases = ["a", "b", "c", "d", "a b", "b c", "c a"]
  List.filled_by(2 + rng.below(5), _ => {
    List.filled_by(1 + rng.below(2), _ => phrases[rng.below(phrases.size)]).join(",")
  })
}

fn tangled_title(edit rng: random.Rng) -> Title {
  List.filled_by(1 + rng.below(6), _ => ["a", "b", "c", "d", "ok"][rng.below(5)]).join(" ")
}

// Citations are proved to be apart, so a value that's cited has words of its own. The second round
// starts with confirmed values.
test "each accepted value gets words of its own, and no filled field is left" (seed: u64) {
  var rng = random.new(seed)
  for _ in 0..20 {
    (matcher, title) = (matcher_with(tangled_names(edit rng)), tangled_title(edit rng))
    var confirmed = Map<Text, Answer>()
    for _ in 0..2 {
      before = fields.extract(matcher, title, confirmed)
      for key, value in to_accept(matcher, title, confirmed) { confirmed[key] = :value(value) }
      for key, field in fields.extract(matcher, title, confirmed) {
        if confirmed.has(key) or before[key] is :filled(_) {
          expect field is :confirmed(_, some(_))
        }
      }
    }
  }
}

test "no tie is settled by the order of the attributes" (seed: u64) {
  var rng = random.new(seed)
  for _ in 0..20 {
    (names, title) = (tangled_names(edit rng), tangled_title(edit rng).replace("ok", "e"))
    (forward, backward) = (
      to_accept(matcher_with(names), title, Map()),
      to_accept(matcher_with(names.reversed()), title, Map()),
    )
    for at in 0..names.size {
      expect forward.get("a{at}") == backward.get("a{names.size - 1 - at}")
    }
  }
}
