// Counts how sellers answered the guesses in their titles, so that a manager can tell which of them
// deserve to become synonyms.
import ./answers { Answer }
import ./fields { Field }
import ./matcher { AttributeMatcher }
import ./turkish

// `text` is the citation in Turkish lower case. Guesses are sorted by these fields, in this order.
data Guess { attribute: Text, text: Text, value: Text }
Guess is Ordered

data Answers { accepted: Size = 0, refused: Size = 0 }

pub type GuessCounts { answers: Map<Guess, Answers> = Map() }

pub fn GuessCounts.new() -> GuessCounts { GuessCounts {} }

// `field` is what the title gives without the seller's answer, so it has any guesses as options.
pub fn GuessCounts.add(edit self, attribute: AttributeMatcher, field: Field, answer: Answer) {
  :tied(options) = field else return
  for option in options {
    if not option.is_guess() or option.value.is_amount() { continue }

    text = turkish.fold(option.evidence.text)
    guess = Guess { attribute: attribute.key, text, value: option.value.text }
    edit counts = @answers.get_or_insert(guess, Answers {})
    if answer.agrees(attribute, option.value) { counts.accepted += 1 } else { counts.refused += 1 }
  }
}

pub data GuessEntry { attribute: Text, text: Text, value: Text, accepted: Int, refused: Int }

const max_entries = 100

pub fn GuessCounts.most_accepted(self) -> List<GuessEntry> {
  // There may be hundreds of thousands, so only the best so far are copied.
  var best = List<(Int, Guess)>()
  for guess, counts in @answers {
    rank = (-counts.accepted, copy guess)
    best.insert(best.partition_point(it => it < rank), rank)
    best.truncate(max_entries)
  }

  best.map(((_, guess)) => {
    Guess { attribute, text, value } = guess
    Answers { accepted, refused } = @answers[guess]
    GuessEntry { attribute, text, value, accepted, refused }
  })
}
