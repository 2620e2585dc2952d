// A category's definition, as managers write it and as it's stored.
import json { Json }
import ./amounts { Amount }

pub type Name = Text where 1 <= it.char_count() <= 80

// A category's id, or an attribute's key.
pub type Slug = Text where is_slug(it), "must be 1 to 60 of a-z, 0-9, _ and -"

fn is_slug(text: Str) -> Bool {
  1 <= text.size <= 60 and text.bytes.all(byte => byte is 'a'..='z' | '0'..='9' | '_' | '-')
}

pub type Phrase = Text where 1 <= it.char_count() <= 80

pub const max_attributes = 100

pub type Attributes = List<Attribute> where it.size <= max_attributes
pub type Cues = List<Cue> where it.size <= 20
pub type Endings = List<Phrase> where it.size <= 200

pub data Definition is Json { name: Name, attributes: Attributes }

// A definition may list tens of thousands of brands.
pub const max_definition_bytes = 2_000_000

// Returns whether it still fits in a request as the service writes it.
pub fn Definition.can_be_sent_back(self) -> Bool { json.encode(self).size <= max_definition_bytes }

// An attribute has either `values` or a `quantity`.
pub data Attribute {
  key: Slug,
  values: List<Term> = [],
  quantity: Quantity? = none,
  endings: Endings = [],  // One may follow any phrase, as in "kırmızılı" or "Nike'ın".
  nearby: Cues = [],
  only_if_confirmed: Bool = false,  // A phrase is ignored unless a nearby word confirms it.
  loose_letters: Bool = false,      // A title may spell its phrases without Turkish letters.
}

// The name and each synonym are read as the name.
pub data Term { name: Phrase, synonyms: List<Phrase> = [] }

pub fn Term.phrases(self) -> List<Phrase> { [@name] + @synonyms }

// Amounts are given in the first unit, and so are `min`, `max` and the named ones.
pub data Quantity {
  units: List<Unit>,
  named: List<NamedAmount> = [],
  min: Amount = 0,
  max: Amount = 1_000_000_000,
  whole: Bool = false,  // Only whole amounts are read.
  bare: Bool = false,   // A number with no unit is read too.
}

// `factor` is how many of the first unit make one of these.
pub data Unit {
  name: Phrase,
  synonyms: List<Phrase> = [],
  factor: Factor = 1,
  before_number: Bool = false,
}

pub type Factor = Amount where it > 0

pub fn Unit.phrases(self) -> List<Phrase> { [@name] + @synonyms }

// Phrases that stand for an amount by themselves, such as "ikili" or "yarım litre".
pub data NamedAmount { amount: Amount, phrases: List<Phrase> }

// Words that confirm or cancel a reading. They have to be on the given side of it, and `within`
// that many words, where 1 is right next to it.
pub data Cue { effect: Effect, words: List<Phrase>, side: Side = :either, within: Reach = 1 }

pub type Effect = confirm | cancel
pub type Side = before | after | either
pub type Reach = Int where 1 <= it <= 1_000

// Defaults are left out, or a definition would be shown much larger than it was sent.
Attribute is Json { omits_defaults = true }
Term is Json { omits_defaults = true }
Quantity is Json { omits_defaults = true }
Unit is Json { omits_defaults = true }
Cue is Json { omits_defaults = true }
