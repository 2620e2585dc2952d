// Checks a definition, and makes a matcher from it.
part of matcher

import error
import ./definition { Attribute, Definition, Factor, Phrase, Quantity, Term }

// Fails with a 400 that says where the definition is flawed.
pub fn Matcher.new(definition: Definition) -> Matcher {
  var attributes = List<AttributeMatcher>()
  for at, attribute in definition.attributes {
    field = "attributes[{at}]"
    if attributes.any(earlier => earlier.key == attribute.key) {
      fail flaw("{field}.key", "is used by an earlier attribute")
    }

    attributes.push(AttributeMatcher.new(attribute, field))
  }

  Matcher { attributes }
}

fn AttributeMatcher.new(attribute: Attribute, field: Str) -> AttributeMatcher {
  if attribute.values.is_empty() == (attribute.quantity is none) {
    fail flaw(field, "needs either values or a quantity")
  }

  if attribute.only_if_confirmed
      and not attribute.nearby.any(cue => cue.effect is :confirm and not cue.words.is_empty()) {
    fail flaw("{field}.only_if_confirmed", "needs a nearby word that confirms")
  }

  is_loose = attribute.loose_letters
  values: ValueMatcher = match attribute.quantity {
    some(quantity) => :amounts(quantity_matcher(quantity, is_loose, "{field}.quantity"))
    none => :names(book_of_names(attribute.values, is_loose, "{field}.values"))
  }

  var endings = EndingMatcher.new(is_loose)
  for at, ending in attribute.endings {
    parts = words.split(ending)
    if parts.size != 1 or parts[0].kind != :letters {
      fail flaw("{field}.endings[{at}]", "must be only letters")
    }

    endings.add(parts[0])
  }

  var cues = List<CueMatcher>()
  for at, cue in attribute.nearby {
    var phrases = Phrasebook<()>.new(is_loose)
    add_all(edit phrases, cue.words, (), "{field}.nearby[{at}]")
    cues.push(CueMatcher { effect: cue.effect, side: cue.side, within: cue.within, phrases })
  }

  AttributeMatcher {
    key: attribute.key,
    values,
    endings,
    cues,
    only_if_confirmed: attribute.only_if_confirmed,
  }
}

fn book_of_names(terms: [Term], is_loose: Bool, field: Str) -> Phrasebook<Value> {
  var names = Phrasebook<Value>.new(is_loose)
  for at, term in terms {
    add_all(edit names, term.phrases(), Value { text: term.name }, "{field}[{at}]")
  }

  names
}

fn quantity_matcher(quantity: Quantity, is_loose: Bool, field: Str) -> QuantityMatcher {
  Quantity { units, named, min, max, whole, bare } = quantity
  first = units.first() else fail flaw("{field}.units", "can't be empty")
  if first.factor != 1 { fail flaw("{field}.units[0].factor", "must be 1") }
  if min > max { fail flaw("{field}.min", "can't be over max") }

  var after_number = Phrasebook<Factor>.new(is_loose)
  var before_number = Phrasebook<Factor>.new(is_loose)
  for at, unit in units {
    edit book = if unit.before_number { before_number } else { after_number }
    add_all(edit book, unit.phrases(), unit.factor, "{field}.units[{at}]")
  }

  var matcher = QuantityMatcher {
    unit: first.name,
    after_number,
    before_number,
    named: Phrasebook<Value>.new(is_loose),
    min,
    max,
    whole,
    bare,
  }

  for at, entry in named {
    value = matcher.value_of(entry.amount, 1)
      else fail flaw("{field}.named[{at}].amount", "isn't allowed by min, max and whole")
    add_all(edit matcher.named, entry.phrases, value, "{field}.named[{at}]")
  }

  matcher
}

fn add_all<T: Equal + Copy + Owned>(
  edit book: Phrasebook<T>,
  phrases: [Phrase],
  meaning: T,
  field: Str,
) {
  for phrase in phrases {
    book.add(phrase, meaning) catch refusal {
      fail match refusal {
        :no_word => flaw(field, "has a phrase with no word in it")
        :other_meaning => flaw(field, "has a phrase that already means something else")
      }
    }
  }
}

fn flaw(field: Str, take reason: error.Sentence) -> error.Error {
  error.with_field(error.bad_request(reason, code: "bad_definition"), field)
}
