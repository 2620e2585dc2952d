// Which phrases are ruled out or hidden before any compete.
import ./helpers { read, shown, shown_in_full }
import ./samples { clothes, loose_goods, market }

test "a longer phrase beats those inside it, unless it's canceled" {
  expect shown(read(clothes, "Mavi Jeans H&M")) == "brand?H&M|Mavi"
  expect shown(read(clothes, "Siyah Açık Mavi")) == "color?Açık Mavi|Siyah"
  expect shown(read(clothes, "42 L")) == "volume=42000"
  expect shown(read(clothes, "42 L beden")) == "size=L"
}

test "a canceled phrase doesn't come back as a shorter one of the same attribute" {
  expect shown(read(clothes, "Siyah Mavi Jeans ile uyumlu")) == "color=Siyah"

  phones = """
    \{"name": "x", "attributes": [\{"key": "model",
      "values": [\{"name": "iPhone 13"}, \{"name": "iPhone 13 Pro"}],
      "nearby": [\{"effect": "cancel", "words": ["uyumlu"], "side": "after"}]}]}
    """
  expect shown(read(phones, "iPhone 13 Pro uyumlu kılıf")) == ""
  expect shown(read(phones, "iPhone 13 Pro uyumlu kılıflı iPhone 13")) == "model=iPhone 13"
}

test "a canceled name hides the shorter phrases of other attributes" {
  expect shown(read(market, "H&M tarzı Elbise")) == ""
  expect shown(read(market, "Mavi Jeans tarzı Siyah")) == "color=Siyah"

  fields = read(market, "H&M tarzı Elbise L")
  expect shown(fields) == "size=L"
  expect fields["size"] is :filled(size) and size.evidence.span == Span { start: 17, end: 18 }
}

test "another attribute may read all of a canceled name, or part of a canceled amount" {
  expect shown(read(market, "Mavi tarzı Elbise")) == "color=Mavi"
  expect shown(read(market, "42 L beden")) == "size=L"
}

test "a phrase is hidden just if it's inside a longer name that's canceled" {
  name = `"values": [{"name": "b c"}, {"name": "b c d"}]`
  amount = `"quantity": {"units": [{"name": "g"}], "named": [{"amount": 1, "phrases": ["b c d"]}]}`
  (longer, cue, start) = (each(name, amount), each("tarzı", "elbise"), each(0..5))
  end = each(start + 1..=5)
  phrase = ["a", "b", "c", "d", "e"][start..end].join(" ")
  definition = """
    \{"name": "x", "attributes": [\{"key": "other", "values": [\{"name": "{phrase}"}]},
      \{"key": "longer", {longer}, "only_if_confirmed": true, "nearby": [
        \{"effect": "confirm", "words": ["marka"]}, \{"effect": "cancel", "words": ["tarzı"], "within": 3}]}]}
    """
  is_hidden = longer == name and cue == "tarzı" and phrase is "b" | "c" | "d" | "b c" | "c d"
  expect shown(read(definition, "a b c d e {cue}")) == if is_hidden { "" } else { "other={phrase}" }
}

test "a confirmed value doesn't cite part of a canceled name" {
  expect shown(read(clothes, "H&M uyumlu", [("size", "M")])) == "size!M<>"
  expect shown(read(clothes, "H&M uyumlu", [("brand", "Zara")])) == "brand!Zara<>"
}

test "a phrase that only lacks a confirming word doesn't cancel those inside it" {
  sizes = """
    \{"name": "x", "attributes": [\{"key": "size", "only_if_confirmed": true,
      "values": [\{"name": "Büyük"}, \{"name": "Büyük Beden"}],
      "nearby": [\{"effect": "confirm", "words": ["beden"]}]}]}
    """
  expect shown(read(sizes, "büyük beden")) == "size=Büyük"
}

test "a whole word beats a shorter one with an ending" {
  fabrics = """
    \{"name": "x", "attributes": [\{"key": "fabric", "endings": ["lu", "tan"],
      "values": [\{"name": "Pamuk"}, \{"name": "Pamuklu"}]}]}
    """
  expect shown(read(fabrics, "pamuklu")) == "fabric=Pamuklu"
  expect shown(read(fabrics, "pamuktan")) == "fabric=Pamuk"
}

test "an exact reading hides every loose one on the same words" {
  expect shown_in_full(read(loose_goods, "Cam Vazo")) == "material=Cam at 0-3 exact"
  expect shown_in_full(read(loose_goods, "Çam")) == "scent=Çam at 0-3 exact"
  expect shown_in_full(read(loose_goods, "KIL")) == "material=Kıl at 0-3 exact"
  expect shown_in_full(read(loose_goods, "KİL")) == "material=Kil at 0-3 exact"
}

test "an exact reading hides none if nearby words rule it out, but does if only the seller has" {
  definition = """
    \{"name": "x", "attributes": [\{"key": "scent", "loose_letters": true, "values": [\{"name": "Çam"}]},
      \{"key": "material", "values": [\{"name": "Cam"}], "only_if_confirmed": true, "nearby": [
        \{"effect": "confirm", "words": ["vazo"]}, \{"effect": "cancel", "words": ["kokulu"]}]}]}
    """
  expect shown(read(definition, "Cam vazo")) == "material=Cam"
  expect shown(read(definition, each("Cam", "vazo Cam kokulu"))) == "scent=Çam"
  expect shown(read(definition, "Cam vazo", [("material", none)])) == "material!"
}

test "being exact comes before having the shorter ending, but not being a guess doesn't" {
  fabrics = """
    \{"name": "x", "attributes": [\{"key": "fabric", "loose_letters": true, "endings": ["lu", "lı"],
      "values": [\{"name": "Yün"}, \{"name": "Yünlü"}, \{"name": "Çizgi"}, \{"name": "Çizgili"}]}]}
    """
  expect shown(read(fabrics, "yünlu")) == "fabric=Yün"
  expect shown(read(fabrics, "yunlu")) == "fabric=Yünlü"
  expect shown(read(fabrics, "cizgilı")) == "fabric?Çizgili"
}

test "a guess is dropped if its attribute has the same value without one, after all hiding" {
  expect shown_in_full(read(loose_goods, "Nike NIKE Corap")) == "brand=Nike at 0-4 exact"
  expect shown_in_full(read(loose_goods, "YESIL yesil")) == "color=Yeşil at 6-11 loose"
  expect shown_in_full(read(loose_goods, "12 CIFT 1 duzine")) == "pack=12 at 8-16 loose"
  expect shown_in_full(read(loose_goods, "SIYAH renkli Siyah Gümüş"))
    == "color?Gümüş|Siyah at 13-18 exact, 19-24 exact"
  expect shown_in_full(read(loose_goods, "NIKE Nike tarzı")) == "brand?Nike at 0-4 guess"
  expect shown_in_full(read(loose_goods, "MAVI renkli Açık Mavi")) == "color?Mavi at 0-4 guess"
}
