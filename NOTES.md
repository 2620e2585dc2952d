# Notes

## Open questions

- **Does a nearby word "support" an attribute?** Here it doesn't: only the phrase that a value is
  read from does, and only that is cited. So in "Mavi Jean", "Jean" can confirm the brand Mavi and
  also be read as the product type.
- **Should "NIKE" match "Nike"?** Turkish casing makes it "nıke", so it doesn't. A manager has to
  list "NIKE" as a synonym.
- **May a seller change their own confirmed value?** Only by withdrawing it first. Sending another
  value over it is refused.
- **Can an attribute have several values?** No. "Siyah Beyaz" is a tie, unless a manager defines
  that phrase as a value of its own.
- **Is a manager tied to some categories?** No. Every manager may change and test every category.

## Rules that must always hold

1. No part of my title supports two different attributes.
2. Every value that's read from my title cites the exact characters that it came from.
3. I and ı are one letter, İ and i are another, and the two are never confused.
4. A value that I confirmed is never overwritten, whatever happens to the title or the definition.
5. When two readings are equally good, the choice is left to me.
6. No other seller can see or change my listings.
7. Only managers change definitions, and testing a change alters nothing.
