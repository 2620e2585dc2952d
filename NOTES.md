# Notes

## Rules that must always hold

1. No part of my title supports two different attributes.
2. Every value that's read from my title cites the exact characters that it came from, even if
   it's read loosely.
3. I and ı are one letter, İ and i are another, and one only stands for the other in a guess or in a
   loosely spelled nearby word. No value is filled in for me from words in which one I was taken for
   the other.
4. A value that I confirmed is never overwritten, whatever happens to the title or the definition.
   It only goes when I withdraw it, or delete the listing or my account.
5. When two readings are equally good, the choice is left to me.
6. No other seller can see or change my listings.
7. Only managers change definitions, and testing a change alters nothing.
8. No field is read from just a part of a name that a nearby word cancels.
9. An amount with a doubtful number is never filled in for me.
10. The last admin's account can't be deleted.
11. With a join code set, nobody gets an account without it, apart from the admin in the settings.
12. The join code is never logged, saved or shown.
13. A definition without `loose_letters` reads every title as if there were no such option.
14. Accepting saves only values that my listing was showing, each with the spelling and unit that it
    showed.
15. Accepting changes no listing but the one that I name.
16. A name that's a range is found whichever dash I type, and however I space it.
17. A named amount is never read from the unit of the number before it.

## Other rules

Words
- Without `loose_letters`, accents count, so "yesil" isn't "yeşil".
- A changed stem, such as "pamuğu", has to be a synonym.
- "NIKE" isn't "Nike", since Turkish casing makes it "nıke". It's only filled if it's a synonym.
- Spaces, most emoji and most punctuation only separate words. `% + " ” ″ ° * × , ; |` and signs such
  as ½ are words of their own. So a phrase isn't read across a comma, and in `"Nike" tarzı`, "tarzı"
  is two words from Nike.
- An invisible character, such as a soft hyphen or a zero-width joiner, splits a word. So do ′ and
  digits other than 0 to 9.
- But a combining mark clings to the letters before it, even an invisible one such as the U+FE0F that
  a stripped emoji leaves, and makes them another word. "ℹ️" is a letter, so "ℹ️Nike" isn't Nike
  either. "1️⃣" is the number 1.
- A *dash* is any that Unicode calls one, which takes in minus signs, or `~`. A *slash* is one of
  `/ \ ⁄ ∕ ／`. Rarer ones, such as `⧸ ＼ ⁃ ～`, only separate words, so "1⧸2 lt" fills two liters.
- An apostrophe between letters is ignored: "Levi's" is "Levis", and has no size S in it.
- A phrase doesn't begin or end inside a code such as "M31". An x between numbers splits one, unless
  it touches just the number before it. Then it ends that code, as in "Honor 8X 64 GB".
- An ending is cited with its phrase. Nearby words take no endings, and count even inside a code.
- One phrase can't mean two values of the same attribute.

Ranges
- Where any phrase of a definition has one dash between two numbers, any dash matches it, with or
  without spaces, in the phrase or in the title. That makes no reading loose.
- A slash or a space isn't a dash, so "3 6" doesn't match `3-6`, nor "3-6" `3 6`. But a dash with a
  space beside it also separates words, so "6 9" and "6 / 9" match `6 - 9`, and "6 - 9" matches `6 9`.
- "3-6" is one word, so no phrase begins or ends inside it. "3 - 6" is two.
- `3-6 Ay`, `3–6 Ay` and `3 - 6 Ay` may be different values, which are then all read, and tie.
  `3 - 6 Ay`, `3- 6 Ay` and `3 6 Ay` are one phrase, so they may not.

Amounts
- A comma or a dot may be the decimal point. "1.500" is a tie between 1500 and 1.5, unless the
  attribute allows only one of them. "1,000" and "10,000" go the same way, but "10.000" is always ten
  thousand.
- No amount is read from "1/2", "1½", "3-4", "38,39,40" or "007", with any one dash or slash. But
  "3--4 adet" fills 4. A minus sign isn't read.
- A number isn't bare before a code that begins like one of its attribute's units. So with the unit
  m, "Vida 40 M8" is empty.
- A number is doubtful in just two cases. It's either of two numbers with only spaces and one dash or
  slash between them, as in "3 - 4", unless the first ends a code, as in "S21 - 128 GB". Or a dot or
  comma is directly before it, and that mark follows a space or begins the title, as in "Su .5 lt".
- A sign such as ½ counts as a number there, so "1½ - 2 lt" is a tie. A unit that touches the number
  after it makes a code, so neither number in "x6 - 8" is doubtful, though both are in "x 6 - 8".
- An amount with a doubtful number, even a `named` one, is read, scored and cited like any other. But
  a field with one among its best readings is tied. Names from `values` aren't affected.
- A `named` amount isn't read right after a number if its words also spell one of its attribute's
  units that follow numbers, even loosely or with an ending. Nor is one read from a part of such a
  unit, as "koli" would be in "1/2 büyük koli". The number needn't give an amount. A sign such as ½
  counts as one, but a number that ends a code, as in "A4 düzine", doesn't.
- An amount is at most a billion, and is rounded to six places when it's converted.

Choosing readings
- An attribute has one value. "Siyah Beyaz" is a tie, unless that phrase is a value of its own.
- Nearby words are context: they support nothing, and aren't cited. So in "Mavi Jean", "Jean" can
  confirm the brand Mavi and also be read as the product type.
- A nearby word that cancels beats one that confirms.
- Canceling a phrase also cancels the same attribute's phrases inside it.
- A canceled phrase from `values` hides every attribute's shorter phrases inside it, so "H&M tarzı"
  has no size. Another attribute may still read exactly its words, or a phrase that partly overlaps.
- A canceled amount, even a `named` one, leaves its words to other attributes, so "42 L beden" has
  the size L. A phrase that only lacks its confirming word hides nothing.
- A phrase inside a longer one that isn't canceled is ignored, whichever attributes they're for.
  That holds even if the longer one loses, so correcting the brand of "H&M" doesn't fill the size M.
- The best set gives each attribute at most one reading, and has the most points. A reading is
  worth 1, or 3 if a nearby word confirms it. A seller's confirmed value gets its words first.
- A tie's options support nothing yet, so they may share characters with other fields' readings.
  A tie has one option if the doubt is only about its number, about an I, or whether the words belong
  to that attribute.
- If more than ten attributes compete for overlapping words in a title, all of their readings are
  left as ties, and their confirmed values cite nothing.

Loose letters
- `loose_letters` covers its attribute's names, synonyms, units, named amounts, endings and nearby
  words. It doesn't change which definitions are valid, so "Kıl" and "Kil" may be two values.
- After Turkish casing, the title may have c, g, o, s or u for the definition's ç, ğ, ö, ş or ü, but
  not the reverse, and either I for the other. Other accents count. A reading that needs any of this,
  in its phrase or its ending, is *loose*. One that needs the other I is also a *guess*.
- A loosely spelled nearby word counts like an exact one, even with the other I, and makes no reading
  loose.
- A loose reading is scored, is canceled, and hides shorter phrases like any other.
- An exact reading hides every loose one on the same words, whichever attributes they're for, unless
  nearby words rule the exact one out. Only then is the ending with fewer letters preferred.
- After all hiding, a guess is dropped if its attribute still has a reading of the same value that
  isn't a guess. That holds even if a nearby word confirms only the guess.
- A field with a guess among its best readings is tied. A confirmed value may cite a guess.
- A number beside a loosely spelled unit isn't bare, unless that word is attached to it and is
  exactly one of the attribute's endings. That goes for a guessed unit too, even if the guessed amount
  isn't allowed. So with a `max` of 100 cm, "50 INC" is empty like "50 inç", and isn't 50 cm.
- There's no limit on values that look alike. README.md says when they get a title refused.
- A seller's answer is never read loosely, so "yesil" isn't "Yeşil".

Listings
- Fields that aren't confirmed follow the current title and definition at once. A listing's category
  can't be changed, and a category can't be deleted.
- A seller withdraws a confirmed value before changing it. Sending another value over it is refused.
- A confirmed value keeps its unit, and stays even if its attribute is removed. It cites the title
  only while it can be read from there.
- If the first unit changes, a confirmed amount is compared by its old unit's `factor`, in listings
  and in trials. So that unit has to stay in the definition, and 1500 ml is then 1.5 lt. They have to
  agree to six places, which a rounded factor may prevent. Sending 1.5 lt over 1500 ml is refused.
- A seller may confirm a name that the definition doesn't have.
- A confirmed synonym is kept as it was typed, and isn't its name. So a trial calls the reading Nike
  wrong for a seller who typed "NIKE", as it does for a confirmed value that a manager renames.
- An answer is the same as a name or another answer if they have the same words, and only differ in
  case, spaces, apostrophes, a dot after a word, or a dash between two words that has one space on
  both sides or on neither. So "B-" isn't `B`, "Tshirt" isn't `T-shirt`, "US Polo" isn't `U.S. Polo`,
  and "Açık -Mavi" isn't `Açık Mavi`.
- There, one dash of any kind between two numbers counts as a space, however it's spaced. So "3 6 Ay"
  and "3- 6 Ay" are `3-6 Ay`, but "3/6 Ay" and "36 Ay" aren't.
- An answer that's the same as just one name takes its spelling. Of several, it takes the one that
  it would fit without the rule above, and is otherwise saved as typed. A saved answer keeps its
  spelling.
- A seller's amount has to be allowed, in the first unit, and written as fields show it ("1.5").
- If one answer in a request is refused, none is saved.

Accepting
- A *suggestion* is a filled field or a tie with one option, as the listing reads just before the
  request. That may differ from what the seller last fetched, if the title or the definition changed.
- Suggestions that need the same words stay tied, as the brand and the color of "MAVİ Çorap" do. The
  listing's other suggestions are accepted.
- A suggestion may take its words from a tie with several options, as if the seller had confirmed it
  by name. That tie loses the option, and stays unconfirmed even if just one is left.
- A suggestion that every best set has is always accepted. Any other is left if it would crowd out
  another suggestion or a confirmed value. That is, some of those could each have a best reading on
  words of its own, but not together with this one. So of three attributes that all suggest Mavi for
  "Mavi Mavi", none is accepted.
- If more than ten suggestions and confirmed values compete for overlapping words, none of those
  suggestions is accepted.
- A body is ignored, so it can't narrow what's accepted.

Trials
- A listing is used once it has any confirmed value, and managers then see its title. Titles are
  read without the seller's answers, and only confirmed fields are judged.
- From best to worst, a verdict is `right`, `tied` (the answer was a choice), `missed` or `wrong`
  (another value was filled in). A worse verdict doesn't stop a definition from being published.
- A report covers up to 10,000 listings, and shows the first 100 worse and 100 better answers. If it
  takes over 30 seconds it fails, and the manager has to ask for a lower `limit`. It also fails if
  either definition makes one of its titles too costly to read.
- A deleted account's listings may still be in trials for a moment.
- A report's `guesses` come from the options of its listings' confirmed fields, as the proposed
  definition reads them. Each guess at a name from `values` is accepted if the seller confirmed that
  value, and otherwise refused. A tie offers a value once, so a listing counts once for it.
- Guesses are grouped by attribute, citation in Turkish lower case, and value. The citation keeps its
  ending, spaces and marks, and its accents are composed. The first 100 are shown, by most accepted
  and then by those three, by code point.

Accounts
- Every manager may change and test every category.
- The last admin's `DELETE /me` gets its 409 before any password is asked for.
- A `Join-Code` header that's sent twice is wrong. Without `JOIN_CODE`, the header is ignored.
- Wrong join codes aren't limited, and each gets 403.

Sizes
- A title has up to 500 characters and a phrase 80. A seller has up to 10,000 listings.
- A definition has up to 100 attributes, each with 200 endings and 20 `nearby` entries. It has up to
  2 MB both as it's sent and as it's shown, which is without its defaults.
