// Reads a seller's answer, and says when it's the same as a value or as another answer.
import error
import unicode
import ./amounts { Amount, Number }
import ./matcher { AttributeMatcher }
import ./phrasebook { Phrasebook }
import ./punctuation { is_apostrophe, is_dash }
import ./quantities { QuantityMatcher }
import ./values { Value }
import ./words

// What a seller has confirmed about an attribute.
pub type Answer = value(Value) | no_value

// Returns the value that a seller means by this, or fails with a 400.
pub fn value_from_seller(attribute: AttributeMatcher, text: Str, unit: Text?) -> Value {
  match attribute.values {
    :names(names) => name_from_seller(names, text, unit)
    :amounts(quantity) => amount_from_seller(quantity, text, unit)
  }
}

// A name needn't be in the definition, and one that is gets its spelling from there. A synonym
// isn't replaced, or a seller couldn't correct "Kırmızı" to "Bordo".
fn name_from_seller(names: Phrasebook<Value>, text: Str, unit: Text?) -> Value {
  split = words.split(text)
  error.check(unit is none, "can't have a unit", code: "bad_value")
  error.check(not split.is_empty(), "has no word in it", code: "bad_value")
  typed = Value { text: unicode.trim(text) }
  fitting = names.meanings_with_form_of(split).keys().filter(name => are_same(name, typed))
  if fitting is [name] { return name }

  // A definition may have both "3-6 Ay" and "3 - 6 Ay", and the seller may choose either.
  as_typed = what_counts(typed.text, :as_typed)
  fitting.first_where(name => what_counts(name.text, :as_typed) == as_typed) else typed
}

// The amount has to be written as a field shows it, so that "1.500" can't be misread. The unit is
// needed because a manager may have changed it since the seller looked.
fn amount_from_seller(quantity: QuantityMatcher, text: Str, unit: Text?) -> Value {
  error.check(unit == quantity.unit, "needs the attribute's first unit", code: "bad_value")
  amount = plain_amount(text)
    else fail error.bad_request("must be written like 1500 or 1.5", code: "bad_value")
  quantity.value_of(amount, 1)
    else fail error.bad_request("isn't an allowed amount", code: "bad_value")
}

fn plain_amount(text: Str) -> Amount? {
  amount = try Amount.of(try Number.read(text))
  if amounts.text(amount) == text { amount } else { none }
}

pub fn Answer.is_same(self, other: Answer) -> Bool {
  match other {
    :value(value) => self is :value(own) and are_same(own, value)
    :no_value => self is :no_value
  }
}

// Returns whether a value that the attribute read is the one that the seller confirmed. They may
// have done that when another unit came first.
pub fn Answer.agrees(self, attribute: AttributeMatcher, value: Value) -> Bool {
  :value(own) = self else return false
  are_same(own, value)
    or (attribute.values is :amounts(quantity) and in_first_unit(quantity, own) == value)
}

// Returns none if the attribute doesn't know the amount's unit, or doesn't allow that much.
fn in_first_unit(quantity: QuantityMatcher, amount: Value) -> Value? {
  unit = try amount.unit
  factor = try (quantity.after_number.meaning_of(unit) else quantity.before_number.meaning_of(unit))
  quantity.value_of(try plain_amount(amount.text), factor)
}

// Case and spacing don't count, since a seller may have typed a name before a manager defined it.
fn are_same(a: Value, b: Value) -> Bool {
  a == b
    or (what_counts(a.text, :as_spaces) == what_counts(b.text, :as_spaces)
      and a.unit.map(form_of_unit) == b.unit.map(form_of_unit))
}

fn form_of_unit(unit: Str) -> Text { words.form_of(words.split(unit), is_loose: false) }

// How a dash between two numbers is taken. `as_typed` is stricter, and tells "3-6" from "3 - 6".
type RangeDashes = as_spaces | as_typed

// Returns the text's folded words, and the marks around them that count. Those tell "B-" from "B".
fn what_counts(text: Str, range_dashes: RangeDashes) -> Text {
  chars = text.char_list()
  var counted = "", start = 0
  for word in words.split(text) {
    if not (word.follows_dash and range_dashes is :as_spaces) {
      gap = chars[start..word.chars.start]
      counted += marks_that_count(gap, follows_word: start > 0, precedes_word: true)
    }

    counted += if range_dashes is :as_spaces { word.form(is_loose: false) } else { word.text }
    counted += " "
    start = word.chars.end
  }

  counted + marks_that_count(chars[start..], follows_word: start > 0, precedes_word: false)
}

// Spaces, apostrophes, an abbreviation's dot and a dash that joins two words don't count.
fn marks_that_count(gap: [Char], follows_word: Bool, precedes_word: Bool) -> Text {
  is_lone_dash = match gap {
    [c] | [' ', c, ' '] => is_dash(c)
    else => false
  }

  if is_lone_dash and follows_word and precedes_word { return "" }
  rest = if follows_word and gap.first() == '.' { gap[1..] } else { gap }
  Text.from_chars(rest.filter(c => not c.is_space() and not is_apostrophe(c)))
}
