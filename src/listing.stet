// A listing, and the ways in which it can change.
import server/store
import ./answers { Answer }
import ./fields { Title }
import ./matcher { Matcher }
import ./suggestions

// Only what the seller has said is stored. The other fields are read from the title each time, by
// the category's current definition, so no reading is ever saved over a confirmed value.
pub type Listing {
  pub readonly category: Text,
  pub title: Title,
  pub readonly confirmed: Map<Text, Answer> = Map(),
}

pub Listing is store.Row

pub fn Listing.new(category: Str, title: Title) -> Listing { Listing { category, title } }

// Returns false if the attribute already has another answer.
pub fn Listing.confirm(edit self, attribute: Str, answer: Answer) -> Bool {
  claim every key, earlier in old @confirmed { @confirmed.get(key) == earlier }
  claim if not (old @confirmed).has(attribute) { result and @confirmed.get(attribute) == answer }
  claim if (old @confirmed).get(attribute) is some(earlier) { result == earlier.is_same(answer) }

  if @confirmed.get(attribute) is some(earlier) { return earlier.is_same(answer) }
  @confirmed[attribute] = answer
  true
}

// Confirms the suggestions that it has now, and none that only appear as a result.
pub fn Listing.accept(edit self, matcher: Matcher) {
  claim @title == old @title and @category == old @category
  claim every key, earlier in old @confirmed { @confirmed.get(key) == earlier }

  spec shown = fields.extract(matcher, old @title, old @confirmed)
  claim every key, answer in @confirmed {
    (old @confirmed).has(key)
      or (answer is :value(value)
        and shown.get(key) is some(field)
        and suggestions.offers_only(field, value))
  }

  claim every key, field in shown {
    if field is :filled(reading) { @confirmed.get(key) == Answer.value(reading.value) }
  }

  accepted = suggestions.to_accept(matcher, @title, @confirmed)
  for attribute, value in accepted { @confirmed[attribute] = :value(value) }
}

// Returns false if the attribute has no answer.
pub fn Listing.withdraw(edit self, attribute: Str) -> Bool {
  @confirmed.swap_remove(attribute) is not none
}
