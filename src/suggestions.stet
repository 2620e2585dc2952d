// Decides what's confirmed when a seller accepts a listing's suggestions.
import ./answers { Answer }
import ./bidding { Bid }
import ./contest { Contest, Outcome }
import ./fields { Field, Title }
import ./matcher { Matcher }
import ./selection
import ./values { Value }

// Returns the values by attribute. It leaves out suggestions that need each other's words, as the
// brand and the color of "Mavi Çorap" do, since only the seller can choose between those.
pub fn to_accept(matcher: Matcher, title: Title, confirmed: Map<Text, Answer>) -> Map<Text, Value> {
  spec shown = fields.extract(matcher, title, confirmed)
  claim every key, value in result { shown.get(key) is some(field) and offers_only(field, value) }
  claim every key, _ in result { not confirmed.has(key) }
  claim every key, field in shown {
    if field is :filled(reading) { result.get(key) == reading.value }
  }

  outcomes = Contest.new(matcher, title, confirmed).outcomes()
  suggested = outcomes.map(it => suggestion(fields.of_outcome(it)))
  with_room = selection.with_room(bids_after_accepting(outcomes, suggested))

  var accepted = Map<Text, Value>()
  for at, attribute in matcher.attributes {
    invariant every i in 0..at {
      if outcomes[i].is_certain and suggested[i] is some(it) {
        accepted.get(matcher.attributes[i].key) == it
      }
    }

    if suggested[at] is some(value) and (outcomes[at].is_certain or with_room.has(at)) {
      accepted[attribute.key] = value
    }
  }

  accepted
}

fn suggestion(field: Field) -> Value? {
  match field {
    :filled(reading) | :tied([reading]) => reading.value
    :empty | :tied(_) | :confirmed(_, _) => none
  }
}

pub spec fn offers_only(field: Field, value: Value) -> Bool {
  (field is :filled(it) and it.value == value)
    or (field is :tied(options) and options.size == 1 and options[0].value == value)
}

// What the confirmed values would want if every suggestion joined them. Each list has an item for
// each attribute.
fn bids_after_accepting(outcomes: [Outcome], suggested: [Value?]) -> List<Bid> {
  var bids = List<Bid>()
  for attribute, outcome in outcomes {
    if outcome.answer is none and suggested[attribute] is none { continue }
    bids += outcome.spans.map(span => Bid { attribute, words: span, score: 1 })
  }

  bids
}
