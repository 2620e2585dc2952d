// Compares two definitions by how well each reads the listings that sellers have confirmed.
import json { Json }
import ./answers { Answer }
import ./fields { Field }
import ./guesses { GuessCounts, GuessEntry }
import ./listing { Listing }
import ./matcher { Matcher }
import ./views { FieldView }

// A wrong value is worse than none, since a seller may not notice it.
table Verdict | merit: Int {
  wrong       | 0
  missed      | 1
  tied        | 2
  right       | 3
}

// A tie counts as `tied` only if the seller's answer was one of the choices.
fn judge(matcher: Matcher, read: Map<Text, Field>, key: Str, answer: Answer) -> Verdict {
  if_empty: Verdict = if answer is :no_value { :right } else { :missed }
  attribute = matcher.attribute(key) else return if_empty
  match read[key] {
    :filled(reading) => if answer.agrees(attribute, reading.value) { :right } else { :wrong }
    :empty => if_empty
    :tied(options) => {
      is_offered = answer is :no_value or options.any(it => answer.agrees(attribute, it.value))
      if is_offered { :tied } else { :missed }
    }
    :confirmed(_, _) => panic("a trial reads titles without their answers")
  }
}

data Tally { right: Int = 0, tied: Int = 0, missed: Int = 0, wrong: Int = 0 }

fn Tally.add(edit self, verdict: Verdict) {
  match verdict {
    :right => @right += 1
    :tied => @tied += 1
    :missed => @missed += 1
    :wrong => @wrong += 1
  }
}

data Tallies { current: Tally = Tally {}, proposed: Tally = Tally {} }
data Judged { verdict: Verdict, field: FieldView }

data Example {
  listing: Text,
  title: Text,
  attribute: Text,
  confirmed: FieldView,
  current: Judged,
  proposed: Judged,
}

const max_examples = 100

// `count` has every answer whose verdict moved this way, and `examples` has the first of them.
data Changes { count: Int = 0, examples: List<Example> = [] }

pub data Report is Json {
  listings: Int = 0,
  attributes: Map<Text, Tallies> = Map(),
  worse: Changes = Changes {},
  better: Changes = Changes {},
  guesses: List<GuessEntry> = [],
}

// Each listing comes with its id.
pub fn compare(current: Matcher, proposed: Matcher, listings: [(Text, Listing)]) -> Report {
  var report = Report { listings: listings.size }, guessed = GuessCounts.new()
  for (id, listing) in listings {
    // The answers are held back, or both definitions would always be right.
    (before, after) =
      (fields.extract(current, listing.title), fields.extract(proposed, listing.title))
    for attribute, answer in listing.confirmed {
      was = judge(current, before, attribute, answer)
      now = judge(proposed, after, attribute, answer)
      if proposed.attribute(attribute) is some(defined) {
        guessed.add(defined, after[attribute], answer)
      }

      edit tallies = report.attributes.get_or_insert(attribute, Tallies {})
      tallies.current.add(was)
      tallies.proposed.add(now)
      if was == now { continue }

      edit changes = if now.merit < was.merit { report.worse } else { report.better }
      changes.count += 1
      if changes.examples.size == max_examples { continue }
      old_field = before.get(attribute) else Field.empty
      new_field = after.get(attribute) else Field.empty
      changes.examples.push(Example {
        listing: id,
        title: listing.title,
        attribute,
        confirmed: views.of_field(:confirmed(answer, none)),
        current: Judged { verdict: was, field: views.of_field(old_field) },
        proposed: Judged { verdict: now, field: views.of_field(new_field) },
      })
    }
  }

  report.guesses = guessed.most_accepted()
  report
}
