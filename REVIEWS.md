# Reviews

## 2027-01-07, at 21ab89e

Three bugs were seen, all in how text is compared, and none in accepting. Nothing acknowledged was
lost in a crash, and nobody reached another seller's listing.

### Bugs, worst first

1. **A name that's a range is misread if the title has spaces around its dash.**
   - Input: an attribute with the values `0-3 Ay`, `3-6 Ay`, `3 Ay` and `6 Ay`, and the title
     "Zıbın 3 - 6 Ay".
   - Right: `3-6 Ay`, or at least a tie that offers it. NOTES.md says that spaces and most punctuation
     only separate words, and that a phrase inside a longer one is ignored. "Açık - Mavi" is read as
     `Açık Mavi`, and "S - M" as `S/M`. NOTES.md does say that doubt doesn't affect names, but not
     that the longer name is missed.
   - Seen: it's `filled` with `6 Ay`, with no warning, and accepting confirms that. With the sizes
     `39-42`, `39` and `42`, "Çorap 39 - 42" is a tie between 39 and 42 that doesn't offer `39-42`.
     "Zıbın 3–6 Ay", with an en dash, is empty.
2. **An answer that only differs from a name in spaces or a dash can be saved as another value.**
   - Input: the same attribute, the title "Zıbın 3-6 Ay", and the answer `{"value": "3 - 6 Ay"}`.
   - Right: `3-6 Ay` is confirmed, and cites the title. NOTES.md says that an answer takes a name's
     spelling "if they only differ in case, spaces, apostrophes, a dot after a word or a dash that
     joins two".
   - Seen: `3 - 6 Ay` is saved and cites nothing. Sending `3-6 Ay` then gets 409 `already_confirmed`,
     and a trial counts the correct reading as `wrong`. The same goes for "39–42" (`39-42`), "Tshirt"
     (`T-shirt`), "LCWaikiki" (`LC Waikiki`), "US Polo Assn" (`U.S. Polo Assn.`) and "Açık -Mavi"
     (`Açık Mavi`). For some of these, it may be NOTES.md that promises too much.
3. **Minor: one emoji, and some invisible characters, hide the word that they touch.**
   - Input: the brand `Nike`, and the title "ℹ️Nike" (U+2139 U+FE0F), or "Nike Çorap" with U+FE0F right
     after the e, as is left when an emoji is stripped.
   - Right: Nike, as for "✔️Nike". NOTES.md says that emoji and invisible characters separate words.
   - Seen: the brand is empty.

### For the owner to decide

These follow README.md, NOTES.md or the library, but could hurt a user. Each was seen.

- **Some wrong amounts are filled with no doubt.** "Su 1 500 ml" is 500 ml, even with a no-break space.
  "1, 5 lt" and "Su (.5 lt)" are five liters, "-18°C" is 18 °C, and "3+1 adet" is 1 adet.
- **A phrase is put together across a dash or a bracket.** With the units m and m2,
  "Kablo 5 m - 2 Yıl Garanti" fills the area with 5 m2, and leaves the length empty.
- **A split word can fill a size.** "Levi′s" and "Siyah" with a soft hyphen after the S both fill the
  size S, and "H&amp;M" (with the entity typed out) fills M.
- **Accepting confirms what a seller may not have meant or seen.** "Su 1 / 2 lt" becomes 2000 ml. After
  a manager mistyped a factor, accepting "Su 2 lt" saved 200 ml, which stayed once it was mended.
- **Accepting can settle part of a tie** (the second open question). If Mavi is a brand, and Mavi and
  Siyah are both colors and sole colors, accepting "Mavi Siyah Terlik" confirms the brand. The two
  other ties then no longer offer Mavi.
- **Changing the first unit can make right answers wrong.** "27 inç" was confirmed as 68.58 cm. With inç
  put first and cm at 0.393701, it cites nothing and a trial calls it `wrong`, as a factor has only
  six places.
- **One seller can make trials fail.** With ten attributes that read bare numbers, 2,000 confirmed titles
  of 250 numbers each made a trial get 504, and 400 of them took 22 s. In a category with 30,000
  lookalikes, one confirmed title made a trial get 507, though the proposed definition had none.
- **Without `JOIN_CODE`, a stranger can take much memory.** One new account took about 350 MB in 35 s.
- **A deleted account's listings stay in trials for a moment.** A trial sent right after `DELETE /me`
  still covered them, and one sent two seconds later didn't.

### What else was tried

- 8,000 random titles under 500 random definitions, against a brute-force model of NOTES.md, before and
  after accepting. They had names, endings, nearby words, loose letters and earlier answers, but no
  amounts. Every field agreed, and every accepted value cited the title.
- About 130 titles by hand, for casing, codes, amounts and odd characters, and malformed requests.
- A stranger, another seller and an admin on each route for one listing, a repeated `Idempotency-Key`,
  the join code, and the last admin.
- 300 races of two acceptances, an answer and a new title, and three kills while busy.
- A log that was cut short (the server starts with what's left, and logs it), a damaged one (it refuses
  to start), and a second server on the same data (refused).
- 10,000 listings with 100 accepted values each, through paging, a trial, a restart and deleting the
  account. With 40 categories of 60,000 brands each, a restart took 5 s.

## 2027-01-07, a second review, at e9e889e

This one looked at amounts, codes, trials and stored data. Four more bugs were seen, all in reading
titles with numbers. The code hasn't changed since the review above, so its three still stand.

### Bugs, worst first

1. **A model that ends in X is read as another model when a number comes next.**
   - Input: `model` with the values `Honor 8` and `Redmi Note 4`, a quantity in GB, and the title
     "Honor 8X 64 GB".
   - Right: no model, as for "Honor 8X Siyah" and "Honor 8A 64 GB". NOTES.md says that a phrase doesn't
     end inside a code. It also says that an x between numbers splits one, but this X ends its code,
     and the 64 belongs to the next phrase.
   - Seen: the model is `filled` with `Honor 8`, with no warning, and accepting confirms that.
     "Honor 8X (2018) Kılıf" is filled the same, and "Redmi Note 4X 32GB" with `Redmi Note 4`.
2. **A named amount is filled though the number before it says otherwise.**
   - Input: a quantity in adet, with the unit düzine at a factor of 12, and "düzine" also `named` as 12.
     The title is "Kalem 1/2 düzine".
   - Right: empty, or at least a tie. It says half a dozen, and NOTES.md reads no amount from a
     fraction, so that a piece of one isn't filled. It doesn't say what a named amount does there.
   - Seen: it's `filled` with 12 adet, and accepting confirms that. "3-4 düzine" and "1½ düzine" fill 12
     too. With a `max` of 100, so does "10 düzine", though "2 düzine" is 24.
3. **Minor: a bare number is lost before a code that begins like a unit.**
   - Input: a `bare` quantity with the units cm and m, and the title "Kablo 150 M31" or "Vida 40 M8".
   - Right: 150 cm and 40 cm, as "Kablo 150 A31" gives 150 cm. A phrase doesn't end inside a code such as
     "M31", so the number has no unit, and README.md says that it's then read.
   - Seen: the field is empty.
4. **Minor: some rare slashes and dashes leave a piece of a number to be filled.**
   - Input: "1⧸2 lt" (U+29F8), "1＼2 lt" (U+FF3C), "3⁃4 adet" (U+2043) or "3～4 adet" (U+FF5E).
   - Right: empty. NOTES.md says that no amount is read from these "with any kind of dash or slash".
   - Seen: they're `filled` with two liters, and with 4 adet.

### For the owner to decide

These follow README.md, NOTES.md or the library, but could hurt a user. Each was seen.

- **More wrong amounts are filled with no doubt.** "Peynir 1,000 kg", as a Turkish scale prints one kilo,
  is a ton, though "1,250 kg" is a tie. "3--4 adet" is 4. With "½ lt" named, "1 ½ lt" is 500 ml.
- **Ordinary text can look like a value.** "%40 İndirim" fills a bare shoe size with 40. With `"` as a
  unit, `Kılıf "iPhone 13"` has a 13 inch screen. "Galaxy S21 + Kılıf" fills `Galaxy S21+`, and not
  `Galaxy S21`. Of `A Rh+` and `A Rh-`, "A Rh Pozitif" fills `A Rh-`.
- **A closing double quote keeps a nearby word from canceling.** `"Nike" tarzı` and `“Nike” tarzı` fill
  the brand, since the quote counts as a word. `'Nike' tarzı` and `(Nike) tarzı` don't.
- **A trial can call a harmless change wrong.** When the sizes `41` and `42` become a bare quantity,
  reading 42 is `wrong` for a seller who confirmed 42.
- **After the first unit changes, the same amount can't be sent again.** Over a confirmed 1500 ml,
  1.5 lt gets 409 "already has another confirmed value", and 1500 ml gets 400.
- **An admin whose password has leaked can't be shut out by another.** A new `ADMIN_PASSWORD` is ignored,
  no route changes a password, and a second admin gets 409 `is_admin` for demoting the first. All that's
  left is to log in as that admin, and delete the account.
- **One title that's too costly to read fails its seller's whole page.** After a manager published
  32,767 lookalikes, one earlier listing made `GET /listings` get 507, which doesn't say which it was.
- **A damaged cursor silently starts again.** `from=zz`, or a cursor without its last character, gets
  the first page. So a client that adds up a trial's batches could count listings twice.
- **An answer may have control characters.** "S" with a NUL, a line break and U+202E after it was saved
  and shown as it was sent.

### What else was tried

- 8,000 random titles with amounts, against a brute-force model of NOTES.md. They had units on either
  side, factors, limits, bare, named and doubtful numbers, endings and nearby words, but no loose
  letters. Each was checked as listed, after random answers, and after another of the 800 definitions
  was published. Every field agreed, and so did the counts of 400 trials, added up over their batches.
- About 100 titles by hand, odd numbers and repeated or unknown members in JSON, and broken text.
- Data saved by the program at 92bb189, which opened with the same listing.
- A manager's token after a demotion, another seller's cursor, a cursor across a restart, and a
  withdrawal that was repeated with its `Idempotency-Key` after a new answer (the answer stayed).
- Three kills right after `DELETE /me`, each with 1,500 listings. None was left after the restart.
- A data folder that's reached through a link (it works), and one replaced while in use (a write gets 503).
- Ten 2 MB definitions of different shapes. Nine were published in at most 1.2 s. One that had only
  80-symbol phrases and loose letters got 413 `over_memory`.
- Publishing a large definition 40 times (memory stayed low), and adding categories until memory ran
  short. Sellers could still write then, and a restart took under 2 s.
- One seller accepting a hard title on 32 connections. Another's writes each took under a second.
