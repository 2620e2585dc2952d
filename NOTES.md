# Notes

## Rules that must always hold

1. No part of my title supports two different attributes.
2. Every value that's read from my title cites the exact characters that it came from, even if
   it's read loosely.
3. I and ı are one letter, İ and i are another, and one only stands for the other in a guess or in a
   loosely spelled nearby word. No value is filled in for me from words in which one I was taken for
   the other.
4. A value that I confirmed is never overwritten, whatever happens to the title or the definition.
   It only goes when I withdraw it, or delete the listing or my account.
5. When two readings are equally good, the choice is left to me.
6. No other seller can see or change my listings.
7. Only managers change definitions, and testing a change alters nothing.
8. No field is read from just a part of a name that a nearby word cancels.
9. An amount with a doubtful number is never filled in for me.
10. The last admin's account can't be deleted.
11. With a join code set, nobody gets an account without it, apart from the admin in the settings.
    The code is never logged, saved or shown.
12. Accepting saves only values that my listing was showing, each with the spelling and unit that it
    showed, and changes no listing but the one that I name.
13. A name that's a range is found whichever dash I type, and however I space it.
14. A named amount is never read from the unit of the number before it.

## Other rules

Words
- Without `loose_letters`, accents count, so "yesil" isn't "yeşil".
- A changed stem, such as "pamuğu", has to be a synonym.
- "NIKE" isn't "Nike", since Turkish casing makes it "nıke". It's only filled if it's a synonym.
- Spaces, most emoji and most punctuation only separate words. `% + " ” ″ ° * × , ; |` and signs such
  as ½ are words of their own. So a phrase isn't read across a comma, and in `"Nike" tarzı`, "tarzı"
  is two words from Nike.
- An invisible character, such as a soft hyphen or a zero-width joiner, splits a word. So do ′ and
  digits other than 0 to 9.
- But a combining mark clings to the letters before it, even an invisible one such as the U+FE0F that
  a stripped emoji leaves, and makes them another word. "ℹ️" is a letter, so "ℹ️Nike" isn't Nike
  either. "1️⃣" is the number 1.
- An apostrophe between letters is ignored: "Levi's" is "Levis", and has no size S in it.
- A phrase doesn't begin or end inside a code such as "M31". An x between numbers splits one, unless
  it touches just the number before it. Then it ends that code, as in "Honor 8X 64 GB".
- An ending is cited with its phrase. Nearby words take no endings, and count even inside a code.
- One phrase can't mean two values of the same attribute.

Dashes and slashes between numbers
- A *dash* is any that Unicode calls one, which takes in minus signs, or `~`. A *slash* is one of
  `/ \ ⁄ ∕ ／`. Rarer ones, such as `⧸ ＼ ⁃ ～`, only separate words.
- With no space, one of either makes its numbers one word, as in "3-6" or "1/2". No phrase begins or
  ends inside that word, and it's no amount.
- With a space, as in "3 - 6" or "1 / 2", they're two words, and both numbers are doubtful, unless the
  first ends a code, as in "S21 - 128 GB". A sign such as ½ counts as a number, so "1½ - 2 lt" is a tie.
  A unit that touches its number makes a code, so "x6 - 8" has no doubtful number, but "x 6 - 8" has two.
- In any phrase of a definition, one dash between two numbers matches any dash in a title, however
  either is spaced, and even after a code. That makes no reading loose.
- A slash or a space isn't a dash, so "3 6" doesn't match `3-6`, nor "3-6" `3 6`. But since a spaced
  dash separates words, "6 9" and "6 / 9" match `6 - 9`, and "6 - 9" matches `6 9`.
- `3-6 Ay`, `3–6 Ay` and `3 - 6 Ay` may be different values, which are then all read, and tie.
  `3 - 6 Ay`, `3- 6 Ay` and `3 6 Ay` are one phrase, so they may not.
- In a seller's answer, one dash between two numbers counts as a space, however it's spaced. So
  "3 6 Ay" and "3- 6 Ay" are `3-6 Ay`, but "3/6 Ay" and "36 Ay" aren't. If that makes an answer the
  same as several names, it takes the one that it would fit without this rule, or else is saved as typed.

Amounts
- A comma or a dot may be the decimal point. "1.500" is a tie between 1500 and 1.5, unless the
  attribute allows only one of them. "1,000" and "10,000" go the same way, but "10.000" is always ten
  thousand.
- No amount is read from "1½", "38,39,40" or "007". A minus sign isn't read.
- A number beside a loosely spelled unit isn't bare, unless that word is attached to it and is
  exactly one of the attribute's endings. That goes for a guessed unit too, even if the guessed amount
  isn't allowed. So with a `max` of 100 cm, "50 INC" is empty like "50 inç", and isn't 50 cm.
- Apart from the dashes and slashes above, a number is only doubtful if a dot or a comma is directly
  before it, and that mark follows a space or begins the title, as in "Su .5 lt".
- An amount with a doubtful number, even a `named` one, is scored and cited like any other, but a
  field with one among its best readings is tied. A name from `values` is never doubtful.
- A `named` amount isn't read right after a number if its words also spell one of its attribute's
  units that follow numbers, even loosely or with an ending. Nor is one read from a part of such a
  unit, as "koli" would be in "1/2 büyük koli". The number needn't give an amount, so "Çorap 39-42
  düzine" has no pack. A sign such as ½ counts as a number, but the end of a code such as "A4" doesn't.
- An amount is rounded to six places when it's converted.

Choosing readings
- An attribute has one value. "Siyah Beyaz" is a tie, unless that phrase is a value of its own.
- Nearby words are context: they support nothing, and aren't cited. So in "Mavi Jean", "Jean" can
  confirm the brand Mavi and also be read as the product type.
- A nearby word that cancels beats one that confirms.
- Canceling a phrase also cancels the same attribute's phrases inside it.
- A canceled phrase from `values` hides every attribute's shorter phrases inside it, so "H&M tarzı"
  has no size. Another attribute may still read exactly its words, or a phrase that partly overlaps.
- A canceled amount, even a `named` one, leaves its words to other attributes, so "42 L beden" has
  the size L. A phrase that only lacks its confirming word hides nothing.
- A phrase inside a longer one that isn't canceled is ignored, whichever attributes they're for.
  That holds even if the longer one loses, so correcting the brand of "H&M" doesn't fill the size M.
- In a best set, a reading is worth 1, or 3 if a nearby word confirms it. A seller's confirmed value
  gets its words first.
- A tie's options support nothing yet, so they may share characters with other fields' readings.
  A tie has one option if the doubt is only about its number, about an I, or whether the words belong
  to that attribute.
- If more than ten attributes compete for overlapping words in a title, all of their readings are
  left as ties, and their confirmed values cite nothing.

Loose letters
- A title may leave a letter's mark off, but not add one, and other accents count. A reading is loose,
  or a guess, if either its phrase or its ending is. It's then scored and canceled, and hides shorter
  phrases, like any other, and a confirmed value may cite it.
- A loosely spelled nearby word counts like an exact one, even with the other I, and makes no reading
  loose.
- An exact reading hides every loose one on the same words, whichever attributes they're for, unless
  nearby words rule the exact one out. Only then is the ending with fewer letters preferred.
- After all hiding, a guess is dropped if its attribute still has a reading of the same value that
  isn't a guess. That holds even if a nearby word confirms only the guess.

Listings and answers
- Fields that aren't confirmed follow the current title and definition at once.
- A seller withdraws a confirmed value before changing it. Sending another value over it is refused.
- A confirmed value keeps its spelling and its unit, and cites the title only while it can be read
  from there. If its attribute is removed, it can still be withdrawn, but not sent again.
- If the first unit changes, a confirmed amount is compared by its old unit's `factor`, in listings
  and in trials. So that unit has to stay in the definition, and 1500 ml is then 1.5 lt. They have to
  agree to six places, which a rounded factor may prevent. Sending 1.5 lt over 1500 ml is refused.
- An answer is the same as a name or another answer if they have the same words, and only differ in
  case, spaces, apostrophes, a dot after a word, or a dash between two words that has one space on
  both sides or on neither. So "B-" isn't `B`, "Tshirt" isn't `T-shirt`, "US Polo" isn't `U.S. Polo`,
  and "Açık -Mavi" isn't `Açık Mavi`. It's never read loosely, so "yesil" isn't `Yeşil`.
- An answer that's the same as a name takes its spelling. Any other name is saved as typed, even if
  the definition lacks it or has it as a synonym. So a trial calls the reading Nike wrong for a seller
  who typed "NIKE", as it does for a confirmed value that a manager renames.
- A seller's amount has to be allowed, in the first unit, and written as fields show it ("1.5").
- If one answer in a request is refused, none is saved.

Accepting
- It goes by the listing as it reads just before the request. That may differ from what the seller
  last fetched, if the title or the definition changed. A body is ignored, so it can't narrow that.
- A suggestion may take its words from a tie with several options, as if the seller had confirmed it
  by name. That tie loses the option, and stays unconfirmed even if just one is left.
- A suggestion that every best set has is always accepted. Any other is left if it would crowd out
  another suggestion or a confirmed value. That is, some of those could each have a best reading on
  words of its own, but not together with this one. So of three attributes that all suggest Mavi for
  "Mavi Mavi", none is accepted.
- If more than ten suggestions and confirmed values compete for overlapping words, none of those
  suggestions is accepted.

Trials
- Titles are read without the seller's answers, and only confirmed fields are judged. Managers see
  those titles, and a deleted account's may still be among them for a moment.
- From best to worst, a verdict is `right`, `tied` (the answer was a choice), `missed` or `wrong`
  (another value was filled in). A worse verdict doesn't stop a definition from being published.
- A report's `guesses` come from the options of its listings' confirmed fields, as the proposed
  definition reads them. Each guess at a name from `values` is accepted if the seller confirmed that
  value, and otherwise refused. A tie offers a value once, so a listing counts once for it.
- Guesses are grouped by attribute, citation in Turkish lower case, and value. The citation keeps its
  ending, spaces and marks, and its accents are composed. Those that are accepted equally often are
  sorted by those three, by code point.

Accounts
- Every manager may change and test every category.
- The last admin's `DELETE /me` gets its 409 before any password is asked for.
