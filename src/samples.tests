// Definitions and characters that several files' tests share.
import unicode

pub const clothes = """
  \{"name": "Giyim", "attributes": [
    \{"key": "brand", "endings": ["ın", "in"], "values": [
      \{"name": "Mavi", "synonyms": ["Mavi Jeans"]}, \{"name": "Nike"}, \{"name": "H&M"},
      \{"name": "Levi's"}, \{"name": "Forever 21"}],
      "nearby": [
        \{"effect": "confirm", "words": ["marka"]},
        \{"effect": "cancel", "words": ["uyumlu", "ile aynı"], "side": "after", "within": 2}]},
    \{"key": "color", "endings": ["lı", "li"], "values": [
      \{"name": "Siyah"}, \{"name": "Beyaz"}, \{"name": "Kırmızı", "synonyms": ["al"]},
      \{"name": "Mavi"}, \{"name": "Açık Mavi"}],
      "nearby": [\{"effect": "confirm", "words": ["renk"], "side": "after"}]},
    \{"key": "size", "values": [\{"name": "S"}, \{"name": "M"}, \{"name": "L"}, \{"name": "2XL"}]},
    \{"key": "pack", "quantity": \{"min": 1, "max": 100, "whole": true,
      "units": [\{"name": "adet", "synonyms": ["li", "lı", "lu", "lü", "x"]},
        \{"name": "düzine", "factor": 12}, \{"name": "x", "before_number": true}],
      "named": [\{"amount": 2, "phrases": ["ikili"]}]}},
    \{"key": "volume", "endings": ["lik"], "quantity": \{"min": 5,
      "units": [\{"name": "ml"}, \{"name": "lt", "synonyms": ["l", "litre"], "factor": 1000}]},
      "nearby": [\{"effect": "cancel", "words": ["beden"], "side": "after"}]}
  ]}
  """

pub const market = """
  \{"name": "Pazar", "attributes": [
    \{"key": "brand", "values": [\{"name": "H&M"}, \{"name": "Mavi"}, \{"name": "Mavi Jeans"}],
      "nearby": [\{"effect": "cancel", "words": ["tarzı"], "side": "after"}]},
    \{"key": "color", "values": [\{"name": "Mavi"}, \{"name": "Siyah"}]},
    \{"key": "size", "values": [\{"name": "S"}, \{"name": "M"}, \{"name": "L"}, \{"name": "XL"}]},
    \{"key": "volume",
      "quantity": \{"units": [\{"name": "ml"}, \{"name": "lt", "synonyms": ["l"], "factor": 1000}]},
      "nearby": [\{"effect": "cancel", "words": ["beden"], "side": "after"}]},
    \{"key": "pack", "quantity": \{"whole": true, "units": [\{"name": "adet"}]}}
  ]}
  """

pub const loose_goods = """
  \{"name": "Çarşı", "attributes": [
    \{"key": "brand", "loose_letters": true,
      "values": [\{"name": "Nike"}, \{"name": "Mavi"}, \{"name": "Ülker"}],
      "nearby": [\{"effect": "cancel", "words": ["tarzı"], "side": "after"}]},
    \{"key": "color", "loose_letters": true, "values": [
      \{"name": "Mavi"}, \{"name": "Açık Mavi"}, \{"name": "Siyah"}, \{"name": "Kırmızı"},
      \{"name": "Yeşil"}, \{"name": "Gümüş"}],
      "nearby": [\{"effect": "confirm", "words": ["renkli"], "side": "after"}]},
    \{"key": "material", "loose_letters": true, "endings": ["lü"],
      "values": [\{"name": "Cam"}, \{"name": "Kıl"}, \{"name": "Kil"}, \{"name": "Yün"}]},
    \{"key": "scent", "loose_letters": true, "values": [\{"name": "Çam"}]},
    \{"key": "pack", "loose_letters": true,
      "quantity": \{"whole": true, "units": [\{"name": "çift"}, \{"name": "düzine", "factor": 12}]}}
  ]}
  """

pub const strict_goods = loose_goods.replace(`"loose_letters": true,`, "")

pub const numbered_goods = """
  \{"name": "Karma", "attributes": [
    \{"key": "age",
      "values": [\{"name": "3-6 Ay"}, \{"name": "6 - 9 Ay"}, \{"name": "3 Ay"}, \{"name": "6 Ay"}]},
    \{"key": "size", "values": [\{"name": "39-42"}, \{"name": "39"}, \{"name": "42"}]},
    \{"key": "model",
      "values": [\{"name": "Honor 8"}, \{"name": "Redmi Note 4"}, \{"name": "Redmi Note 4X"}]},
    \{"key": "storage", "quantity": \{"units": [\{"name": "GB"}]}},
    \{"key": "weight", "quantity": \{"units": [\{"name": "g"}, \{"name": "kg", "factor": 1000}]}},
    \{"key": "volume",
      "quantity": \{"max": 20000, "units": [\{"name": "ml"}, \{"name": "lt", "factor": 1000}]}},
    \{"key": "pack", "endings": ["lik"], "loose_letters": true, "quantity": \{"max": 100, "whole": true,
      "units": [\{"name": "adet"}, \{"name": "düzine", "factor": 12}],
      "named": [\{"amount": 12, "phrases": ["düzine"]}, \{"amount": 2, "phrases": ["ikili"]}]}}
  ]}
  """

pub const socks = """
  \{"name": "Çorap", "attributes": [
    \{"key": "brand", "loose_letters": true, "values": [\{"name": "Nike"}, \{"name": "Ülker"}]},
    \{"key": "color", "loose_letters": true,
      "values": [\{"name": "Siyah"}, \{"name": "Kırmızı"}, \{"name": "Yeşil"}]},
    \{"key": "material", "loose_letters": true, "values": [\{"name": "Yün"}]},
    \{"key": "pack", "loose_letters": true, "quantity": \{"whole": true, "units": [\{"name": "çift"}]}}
  ]}
  """

pub const baby = """
  \{"name": "Bebek", "attributes": [
    \{"key": "age", "values": [\{"name": "3-6 Ay"}], "endings": ["lık"], "loose_letters": true,
      "nearby": [\{"effect": "cancel", "words": ["değil"], "side": "after"}]},
    \{"key": "size", "values": [\{"name": "6"}]},
    \{"key": "model", "values": [\{"name": "S21-5G"}]},
    \{"key": "weight", "quantity": \{"units": [\{"name": "g"}, \{"name": "kg", "factor": 1000}]}},
    \{"key": "pack", "quantity": \{"units": [\{"name": "paket", "before_number": true}]}}
  ]}
  """

// A liter may be named on either side of its number.
pub const bottles = """
  \{"name": "x", "attributes": [\{"key": "volume", "quantity":
    \{"bare": true, "min": 2, "max": 3000, "units": [\{"name": "ml"}, \{"name": "litre", "factor": 1000},
      \{"name": "litre", "synonyms": ["litre olarak hacmi"], "factor": 1000, "before_number": true}]}}]}
  """

pub fn chars_with(property: Str) -> List<Char> {
  ranges = unicode.property_ranges(property) else panic("no such property")
  var chars = List<Char>()
  for range in ranges.chunks(2) {
    for code in range[0]..=range[1] { chars.push(Char.of(u32(code)) else panic("not a character")) }
  }

  chars
}

pub fn spacings_of(mark: Char) -> List<Text> {
  ["{mark}", " {mark}", "{mark} ", " {mark} ", "\u{a0}{mark}\t "]
}

pub fn every_dash() -> List<Text> { (chars_with("Dash") + ['~']).flat_map(spacings_of) }
