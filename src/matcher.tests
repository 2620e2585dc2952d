import ./helpers { found }
import ./samples { clothes }

test "names and synonyms are found in any Turkish case" {
  expect found(clothes, "NİKE KIRMIZI al")
    == ["brand=Nike <NİKE>", "color=Kırmızı <KIRMIZI>", "color=Kırmızı <al>"]
  expect found(clothes, "NIKE KİRMİZİ kirmizi").is_empty()
}

test "phrases that overlap are all candidates" {
  expect found(clothes, "açık-mavi jeans") == [
    "brand=Mavi <mavi>",
    "brand=Mavi <mavi jeans>",
    "color=Açık Mavi <açık-mavi>",
    "color=Mavi <mavi>",
  ]
}

test "a phrase isn't read across a comma, or inside a word or a code" {
  expect found(clothes, "Forever, 21").is_empty()
  expect found(clothes, "Alarm Samsung M31 5S Men's L'Oréal 90's").is_empty()
  expect found(clothes, "2 xl LEVİS") == ["brand=Levi's <LEVİS>", "size=2XL <2 xl>"]
}

test "only the attribute's own endings are allowed, and they're part of what's covered" {
  expect found(clothes, "Nike'ın KIRMIZILI")
    == ["brand=Nike <Nike'ın>", "color=Kırmızı <KIRMIZILI>"]
  expect found(clothes, "Forever 21'in") == ["brand=Forever 21 <Forever 21'in>"]
  expect found(clothes, "Nike'li Siyahın Siyahlar Siyahlılı Forever 21'de lı").is_empty()
}

test "a phrase takes only one ending" {
  expect found(clothes, "Nike''ın") == ["brand=Nike <Nike''ın>"]
  expect found(clothes, each("Nikeın''in", "5 litrelik''lik")).is_empty()
}
