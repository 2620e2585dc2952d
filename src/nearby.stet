// Nearby words, which confirm or cancel a reading.
import ./definition { Effect, Reach, Side }
import ./endings { no_endings }
import ./phrasebook { Phrasebook }
import ./words { Span, Word }

// What the nearby words make of a reading. One that they confirm is called favored, since a
// confirmed value is one that the seller has confirmed. An ignored one needed a confirming word,
// and has none.
pub type Standing = plain | favored | ignored | canceled

pub data CueMatcher { effect: Effect, side: Side, within: Reach, phrases: Phrasebook<()> }

// A place in the title where one of a cue's phrases stands.
pub data Sighting { effect: Effect, side: Side, within: Reach, words: Span }

pub fn sightings(cues: [CueMatcher], title: [Word]) -> List<Sighting> {
  var found = List<Sighting>()
  for cue in cues {
    for start in 0..title.size {
      for phrase in cue.phrases.matches_at(title, start, no_endings) {
        found.push(Sighting {
          effect: cue.effect,
          side: cue.side,
          within: cue.within,
          words: phrase.words,
        })
      }
    }
  }

  found
}

pub fn standing(reading: Span, seen: [Sighting], only_if_confirmed: Bool) -> Standing {
  if seen.any(it => it.effect is :cancel and it.reaches(reading)) { return :canceled }
  if seen.any(it => it.effect is :confirm and it.reaches(reading)) { return :favored }
  if only_if_confirmed { :ignored } else { :plain }
}

fn Sighting.reaches(self, reading: Span) -> Bool {
  is_before = 0 <= reading.start - @words.end < @within
  is_after = 0 <= @words.start - reading.end < @within
  match @side {
    :before => is_before
    :after => is_after
    :either => is_before or is_after
  }
}
