// Which phrases a nearby word confirms or cancels.
import ./helpers { found }
import ./samples { clothes }

test "a nearby word counts only on its side, within its reach, and for its attribute" {
  expect found(clothes, "Mavi RENK") == ["brand=Mavi <Mavi>", "color=Mavi <Mavi> favored"]
  expect found(clothes, "renk Siyah düz renk") == ["color=Siyah <Siyah>"]
  expect found(clothes, "Marka: Nike") == ["brand=Nike <Nike> favored"]
  expect found(clothes, "Nike marka") == ["brand=Nike <Nike> favored"]
  expect found(clothes, "marka yeni Nike, marka") == ["brand=Nike <Nike>"]
  expect found(clothes, "Nike Air ile aynı") == ["brand=Nike <Nike> canceled"]
  expect found(clothes, "uyumlu Nike Air Max uyumlu") == ["brand=Nike <Nike>"]
}

test "a word that cancels beats one that confirms" {
  expect found(clothes, "marka Nike uyumlu") == ["brand=Nike <Nike> canceled"]
}

test "an attribute can need a confirming word, which can't be part of the phrase itself" {
  sizes = """
    \{"name": "x", "attributes": [\{"key": "size", "only_if_confirmed": true,
      "values": [\{"name": "L"}, \{"name": "Tek Beden"}],
      "nearby": [\{"effect": "confirm", "words": ["beden"]}]}]}
    """
  expect found(sizes, "L beden") == ["size=L <L> favored"]
  expect found(sizes, "L koltuk") == ["size=L <L> ignored"]
  expect found(sizes, "tek beden") == ["size=Tek Beden <tek beden> ignored"]
}
