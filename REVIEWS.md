# Reviews

## 2027-01-07, at 21ab89e

Three bugs were seen, all in how text is compared, and none in accepting. Nothing acknowledged was
lost in a crash, and nobody reached another seller's listing.

### Bugs, worst first

1. **A name that's a range is misread if the title has spaces around its dash.**
   - Input: an attribute with the values `0-3 Ay`, `3-6 Ay`, `3 Ay` and `6 Ay`, and the title
     "Zıbın 3 - 6 Ay".
   - Right: `3-6 Ay`, or at least a tie that offers it. NOTES.md says that spaces and most punctuation
     only separate words, and that a phrase inside a longer one is ignored. "Açık - Mavi" is read as
     `Açık Mavi`, and "S - M" as `S/M`. NOTES.md does say that doubt doesn't affect names, but not
     that the longer name is missed.
   - Seen: it's `filled` with `6 Ay`, with no warning, and accepting confirms that. With the sizes
     `39-42`, `39` and `42`, "Çorap 39 - 42" is a tie between 39 and 42 that doesn't offer `39-42`.
     "Zıbın 3–6 Ay", with an en dash, is empty.
2. **An answer that only differs from a name in spaces or a dash can be saved as another value.**
   - Input: the same attribute, the title "Zıbın 3-6 Ay", and the answer `{"value": "3 - 6 Ay"}`.
   - Right: `3-6 Ay` is confirmed, and cites the title. NOTES.md says that an answer takes a name's
     spelling "if they only differ in case, spaces, apostrophes, a dot after a word or a dash that
     joins two".
   - Seen: `3 - 6 Ay` is saved and cites nothing. Sending `3-6 Ay` then gets 409 `already_confirmed`,
     and a trial counts the correct reading as `wrong`. The same goes for "39–42" (`39-42`), "Tshirt"
     (`T-shirt`), "LCWaikiki" (`LC Waikiki`), "US Polo Assn" (`U.S. Polo Assn.`) and "Açık -Mavi"
     (`Açık Mavi`). For some of these, it may be NOTES.md that promises too much.
3. **Minor: one emoji, and some invisible characters, hide the word that they touch.**
   - Input: the brand `Nike`, and the title "ℹ️Nike" (U+2139 U+FE0F), or "Nike Çorap" with U+FE0F right
     after the e, as is left when an emoji is stripped.
   - Right: Nike, as for "✔️Nike". NOTES.md says that emoji and invisible characters separate words.
   - Seen: the brand is empty.

### For the owner to decide

These follow README.md, NOTES.md or the library, but could hurt a user. Each was seen.

- **Some wrong amounts are filled with no doubt.** "Su 1 500 ml" is 500 ml, even with a no-break space.
  "1, 5 lt" and "Su (.5 lt)" are five liters, "-18°C" is 18 °C, and "3+1 adet" is 1 adet.
- **A phrase is put together across a dash or a bracket.** With the units m and m2,
  "Kablo 5 m - 2 Yıl Garanti" fills the area with 5 m2, and leaves the length empty.
- **A split word can fill a size.** "Levi′s" and "Siyah" with a soft hyphen after the S both fill the
  size S, and "H&amp;M" (with the entity typed out) fills M.
- **Accepting confirms what a seller may not have meant or seen.** "Su 1 / 2 lt" becomes 2000 ml. After
  a manager mistyped a factor, accepting "Su 2 lt" saved 200 ml, which stayed once it was mended.
- **Accepting can settle part of a tie** (the second open question). If Mavi is a brand, and Mavi and
  Siyah are both colors and sole colors, accepting "Mavi Siyah Terlik" confirms the brand. The two
  other ties then no longer offer Mavi.
- **Changing the first unit can make right answers wrong.** "27 inç" was confirmed as 68.58 cm. With inç
  put first and cm at 0.393701, it cites nothing and a trial calls it `wrong`, as a factor has only
  six places.
- **One seller can make trials fail.** With ten attributes that read bare numbers, 2,000 confirmed titles
  of 250 numbers each made a trial get 504, and 400 of them took 22 s. In a category with 30,000
  lookalikes, one confirmed title made a trial get 507, though the proposed definition had none.
- **Without `JOIN_CODE`, a stranger can take much memory.** One new account took about 350 MB in 35 s.
- **A deleted account's listings stay in trials for a moment.** A trial sent right after `DELETE /me`
  still covered them, and one sent two seconds later didn't.

### What else was tried

- 8,000 random titles under 500 random definitions, against a brute-force model of NOTES.md, before and
  after accepting. They had names, endings, nearby words, loose letters and earlier answers, but no
  amounts. Every field agreed, and every accepted value cited the title.
- About 130 titles by hand, for casing, codes, amounts and odd characters, and malformed requests.
- A stranger, another seller and an admin on each route for one listing, a repeated `Idempotency-Key`,
  the join code, and the last admin.
- 300 races of two acceptances, an answer and a new title, and three kills while busy.
- A log that was cut short (the server starts with what's left, and logs it), a damaged one (it refuses
  to start), and a second server on the same data (refused).
- 10,000 listings with 100 accepted values each, through paging, a trial, a restart and deleting the
  account. With 40 categories of 60,000 brands each, a restart took 5 s.
