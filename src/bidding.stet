// What an attribute offers for some of a title's words.
import ./words { Span }

pub type Score = Int where 1 <= it <= 1_000_000
pub data Bid { attribute: Size, words: Span, score: Score }
