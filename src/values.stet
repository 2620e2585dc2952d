import ./words

// What an attribute is filled with: a name, or an amount and its unit.
pub data Value { text: Text, unit: Text? = none }

pub fn Value.is_amount(self) -> Bool { @unit is not none }

// Case and spacing don't count, since a seller may have typed a name before a manager defined it.
// A dash between two numbers counts as a space.
pub fn Value.is_same(self, other: Value) -> Bool {
  self == other or @without_range_dashes().is_written_like(other.without_range_dashes())
}

// This is stricter than `is_same`, and tells "3-6" from "3 - 6".
pub fn Value.is_written_like(self, other: Value) -> Bool {
  words.key_of(@text) == words.key_of(other.text)
    and words.marks_of(@text) == words.marks_of(other.text)
    and @unit.map(words.key_of) == other.unit.map(words.key_of)
}

fn Value.without_range_dashes(self) -> Value {
  Value { text: words.without_range_dashes(@text), unit: @unit.map(words.without_range_dashes) }
}

// What a seller has confirmed about an attribute.
pub type Answer = value(Value) | no_value

pub fn Answer.is_same(self, other: Answer) -> Bool {
  match other {
    :value(value) => self is :value(own) and own.is_same(value)
    :no_value => self is :no_value
  }
}

test "values are compared in Turkish casing, and with their units" {
  expect Value { text: "AÇIK-MAVİ" }.is_same(Value { text: "Açık Mavi" })
  expect not Value { text: "KIR" }.is_same(Value { text: "Kir" })
  expect not Value { text: "1.5", unit: "lt" }.is_same(Value { text: "15", unit: "lt" })
  expect not Value { text: "5", unit: "lt" }.is_same(Value { text: "5", unit: "ml" })
}
