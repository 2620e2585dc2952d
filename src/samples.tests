// A definition that several files' tests share.
pub const clothes = """
  \{"name": "Giyim", "attributes": [
    \{"key": "brand", "endings": ["ın", "in"], "values": [
      \{"name": "Mavi", "synonyms": ["Mavi Jeans"]}, \{"name": "Nike"}, \{"name": "H&M"},
      \{"name": "Levi's"}, \{"name": "Forever 21"}],
      "nearby": [
        \{"effect": "confirm", "words": ["marka"]},
        \{"effect": "cancel", "words": ["uyumlu", "ile aynı"], "side": "after", "within": 2}]},
    \{"key": "color", "endings": ["lı", "li"], "values": [
      \{"name": "Siyah"}, \{"name": "Beyaz"}, \{"name": "Kırmızı", "synonyms": ["al"]},
      \{"name": "Mavi"}, \{"name": "Açık Mavi"}],
      "nearby": [\{"effect": "confirm", "words": ["renk"], "side": "after"}]},
    \{"key": "size", "values": [\{"name": "S"}, \{"name": "M"}, \{"name": "L"}, \{"name": "2XL"}]}
  ]}
  """
