# Attributes From Listing Titles

Sellers on a Turkish marketplace cram a product's brand, size, color and pack count into its title.
This HTTP service turns such a title into a listing with a field for each of those attributes.

Managers define each category's attributes, and the phrases that signal them. The service fills a
listing's fields from its title, and cites the characters behind each value. Sellers confirm or
correct the fields, and managers test a changed definition against what the sellers confirmed.
NOTES.md has the rules that must always hold, and the finer ones that this page leaves out.

## Running it

Build the server, and start it with a name and a password for its first admin:

    stet build
    ADMIN_NAME=boss ADMIN_PASSWORD='a long password' tmp/main

It listens on `HOST` and `PORT` (127.0.0.1:8080), and keeps its data in the folder `DATA` (data/).
In another shell, define a category, and then list something as a seller:

    token() { sed 's/.*"token":"\([^"]*\)".*/\1/'; }
    api=127.0.0.1:8080
    boss=$(curl -s $api/login --json '{"name": "boss", "password": "a long password"}' | token)
    ann=$(curl -s $api/join --json '{"name": "ann", "password": "another password"}' | token)

    socks='{"name": "Çorap", "attributes": [
      {"key": "brand", "values": [{"name": "Mavi"}, {"name": "Nike", "synonyms": ["NIKE"]}],
       "nearby": [{"effect": "cancel", "words": ["model", "tarzı"], "side": "after"}]},
      {"key": "color", "values": [{"name": "Mavi"}, {"name": "Kırmızı"}], "endings": ["lı", "li"]},
      {"key": "pack", "quantity": {"min": 1, "whole": true, "units": [
        {"name": "çift", "synonyms": ["li", "lı", "lu", "lü"]}, {"name": "düzine", "factor": 12}]}}]}'
    curl -s -X PUT $api/categories/corap --oauth2-bearer $boss --json "$socks"

    id=$(curl -s $api/listings --oauth2-bearer $ann \
      --json '{"category": "corap", "title": "MAVİ Çorap 3lü"}' | cut -d'"' -f4)
    curl -s $api/listings/$id --oauth2-bearer $ann

"MAVİ" could be the brand or the color, so both are left to the seller:

    "fields": {
      "brand": {"status": "tied", "options": [{"value": "Mavi", "evidence": {"start": 0, "end": 4, "text": "MAVİ"}}]},
      "color": {"status": "tied", "options": [{"value": "Mavi", "evidence": {"start": 0, "end": 4, "text": "MAVİ"}}]},
      "pack": {"status": "filled", "value": "3", "unit": "çift", "evidence": {"start": 11, "end": 14, "text": "3lü"}}}

A field is `empty`, `filled`, `tied` or `confirmed`. In its evidence, `start` and `end` count Unicode
code points from 0, in the title as it was sent, and `end` isn't included.

The seller chooses the color, and confirms the pack. The manager then runs a *trial* of a definition
without "lü":

    curl -s $api/listings/$id/confirmations --oauth2-bearer $ann \
      --json '{"fields": {"color": {"value": "Mavi"}, "pack": {"value": "3", "unit": "çift"}}}'
    curl -s $api/categories/corap/trials --oauth2-bearer $boss --json "$(echo "$socks" | sed 's/, "lü"//')"

The report shows that the change would lose her pack count, and lists the title under `worse`:

    "pack": {"current": {"right": 1, "tied": 0, "missed": 0, "wrong": 0},
      "proposed": {"right": 0, "tied": 0, "missed": 1, "wrong": 0}}

The examples in the next two sections go on from here, in the same shell.

## Titles without Turkish letters

Give an attribute `"loose_letters": true`, and a title may have c, g, o, s or u for its ç, ğ, ö, ş or
ü. It may have one I for the other too, but that's a *guess*, which only the seller can accept. Here
the manager tries the option on every attribute, after Ann has had to type a color herself:

    id=$(curl -s $api/listings --oauth2-bearer $ann \
      --json '{"category": "corap", "title": "Kirmizi Corap 2 duzine"}' | cut -d'"' -f4)
    curl -s $api/listings/$id/confirmations --oauth2-bearer $ann \
      --json '{"fields": {"color": {"value": "Kırmızı"}}}'

    loose=$(echo "$socks" | sed 's/"key":/"loose_letters": true, &/')
    curl -s $api/categories/corap/trials --oauth2-bearer $boss --json "$loose"

The report has the 100 guesses at a name that sellers accepted most, which may deserve to be synonyms:

    "guesses": [{"attribute": "color", "text": "kirmizi", "value": "Kırmızı", "accepted": 1, "refused": 0}]

Once it's published, evidence says when it's loose:

    curl -s -X PUT "$api/categories/corap?replaces=1" --oauth2-bearer $boss --json "$loose"
    curl -s $api/categories/corap/extractions --oauth2-bearer $ann --json '{"title": "Kirmizi Corap 2 duzine"}'

    "color": {"status": "tied", "options": [
      {"value": "Kırmızı", "evidence": {"start": 0, "end": 7, "text": "Kirmizi", "loose": true}}]},
    "pack": {"status": "filled", "value": "24", "unit": "çift",
      "evidence": {"start": 14, "end": 22, "text": "2 duzine", "loose": true}}

## Accepting a listing's suggestions

A seller who agrees with a listing needn't send back each value. One request, with no body, confirms
its filled fields and its ties with one option, such as a guess. An amount is such a tie too if its
number is *doubtful*, which means that it may be just a piece of a range or a fraction:

    id=$(curl -s $api/listings --oauth2-bearer $ann \
      --json '{"category": "corap", "title": "Kirmizi Corap 3 - 4 çift"}' | cut -d'"' -f4)
    curl -s -X POST $api/listings/$id/acceptance --oauth2-bearer $ann

The reply is the listing, and these are now confirmed values like any other:

    "fields": {
      "brand": {"status": "empty"},
      "color": {"status": "confirmed", "value": "Kırmızı",
        "evidence": {"start": 0, "end": 7, "text": "Kirmizi", "loose": true}},
      "pack": {"status": "confirmed", "value": "4", "unit": "çift",
        "evidence": {"start": 18, "end": 24, "text": "4 çift"}}}

Empty fields and ties with several options stay unconfirmed. So do suggestions that need the same
words, like the brand and the color of "MAVİ Çorap", since one word can't support both. A suggestion
that only appears as a result of accepting takes another request.

## Accounts

Whoever joins is a seller, and an admin can make a seller a manager.

Start the server with `JOIN_CODE`, and `POST /join` needs a `Join-Code` header with exactly that
value, sent once. Otherwise it gets 403 `bad_join_code`. Logging in needs no code, and an empty
`JOIN_CODE` stops the server from starting. Wrong codes aren't limited, so choose a long, random one.
Put no space at either end, since a header can't have one there.

**Without `JOIN_CODE`, the header is ignored, and anyone who can reach the server may join.**

Each start with a new `ADMIN_NAME` adds an admin, and the earlier ones stay. So to replace the last
admin, who can't leave, add another first. The name has to be free, and never used for an admin.

## Routes

| Route | Who | What it does |
|-|-|-|
| `POST /join`, `POST /login` | anyone | Takes `name` and `password`, and returns an `id` and a `token`. Whoever joins is a seller, and needs `Join-Code` if there's a code |
| `POST /logout`, `DELETE /me` | signed in | Ends the session, or deletes the account and its listings. The last admin gets 409 `last_admin` instead |
| `PUT /members/:id/role` | admin | Sets `role` to `manager` or `seller` |
| `GET /categories`, `GET /categories/:id` | signed in | Lists the categories, or shows a definition, without its defaults, and its `version` |
| `PUT /categories/:id?replaces=VERSION` | manager | Publishes a definition. Leave out `replaces` for a new category |
| `POST /categories/:id/trials` | manager | Compares a definition with the current one on the confirmed listings |
| `POST /categories/:id/extractions` | signed in | Reads a `title` without saving it |
| `POST /listings`, `GET /listings` | signed in | Adds a listing from `category` and `title`, or lists the caller's |
| `GET`, `PATCH`, `DELETE /listings/:id` | its seller | Shows it, sets its `title`, or deletes it |
| `POST /listings/:id/confirmations` | its seller | Confirms, chooses or corrects `fields`. A null `value` says that there's none |
| `POST /listings/:id/acceptance` | its seller | Confirms its suggestions, and returns it |
| `DELETE /listings/:id/confirmations/:attribute` | its seller | Withdraws a confirmed value |
| `GET /healthz` | anyone | Says that the server is up |

Lists and trials take `limit`, and `from`, which is the previous reply's `next`.

## Definitions

An attribute has a `key`, and either `values` or a `quantity`.

| Member | Meaning |
|-|-|
| `values` | Each has a `name`, and `synonyms` that are read as that name |
| `quantity.units` | Each has a `name`, `synonyms`, a `factor` that converts it to the first unit, and `before_number` for one such as the x in "x6" |
| `quantity.named` | Each has an `amount`, and `phrases` that mean it, such as "ikili" |
| `quantity.min`, `max`, `whole` | The amounts that are allowed, in the first unit |
| `quantity.bare` | A number with no unit is read too, but not before a code that begins like a unit, as "M8" does like m |
| `endings` | One of these may follow a phrase, with or without an apostrophe |
| `nearby` | Each has an `effect` (`confirm` or `cancel`), its `words`, the `side` that they're on (`before`, `after` or by default `either`), and `within` how many words (1 by default) |
| `only_if_confirmed` | A phrase is ignored unless a nearby word confirms it |
| `loose_letters` | Names, synonyms, units, named amounts, endings and nearby words may be typed without Turkish letters |

## Limits

### Sizes, memory and time

- A title has up to 500 characters, and a phrase up to 80. A seller has up to 10,000 listings.
- A definition has up to 100 attributes, each with 200 endings and 20 `nearby` entries. It has up to
  2 MB, both as it's sent and as it's shown. An amount is at most a billion.
- A page of a list has up to 200 items. A trial covers up to 10,000 listings at a time, and shows the
  first 100 answers that got worse and the first 100 that got better.
- All data is kept in memory too. In a category with 100 attributes one account can take 500 MB, so
  **without `JOIN_CODE`, a few dozen strangers' accounts could stop everyone's writes.**
- A request may use 256 MiB. Past that, a read gets 507, and a write gets 413 `over_memory` and saves
  nothing. A write that runs out of time first gets 422 `over_cpu`. A definition made wholly of
  phrases with 80 symbols may be refused for memory, though it's under 2 MB.
- Any number of values may look alike, as "Kıl" and "Kil" do, but a title runs out of memory at about
  750,000 readings, counting each value that each word could be. So a title of 29 words is read if
  each is a guess at 25,000 values, but not at 30,000. Values that only differ in their ranges' dashes
  look alike too, and with long ones a write may run out of time at 150,000 readings.
- One such title fails its whole page of `GET /listings`, and any trial that covers it, whichever of
  the two definitions makes it too costly.
- A trial fails with 504 after 30 seconds, and the manager then has to ask for a lower `limit`. One
  seller can cause that, with a few thousand confirmed titles that are full of numbers.

### Titles that are misread

These are filled in with no warning, so the seller has to correct them.
- Part of a number may be taken for all of it. "1 500 ml" is 500 ml, "3+1 adet" is 1, "3--4 adet" is 4,
  and "-18°C" is 18. "1, 5 lt" and "Su (.5 lt)" are five liters, and "1⧸2 lt", with its rare slash, is
  two. If "½ lt" is a named amount, "1 ½ lt" is half a liter.
- A phrase is put together across a dash or a bracket. With the units m and m2, "Kablo 5 m - 2 Yıl"
  is read as 5 m2.
- A name may be found in a longer one that the definition lacks. "Zıbın 1 - 6 Ay" fills `6 Ay`, and
  "Honor 8X64GB" fills `Honor 8`, since its X is taken for the x of "6x200ml".
- A word that's split may leave a value behind. "Levi′s", with a prime, fills the size S, and
  `H&amp;M` fills M.
- Ordinary text may look like a value. "%40 İndirim" fills a bare size with 40, and "Galaxy S21 + Kılıf"
  fills `Galaxy S21+`. "A Rh Pozitif" fills `A Rh-`, and if `"` is a unit, `"iPhone 13"` is 13 inches.

### Other limits

- Accepting takes a doubtful amount as it's offered, so "Su 1 / 2 lt" is confirmed as two liters.
- An answer may have control characters, which are saved and shown as they were sent.
- A name is never the same as an amount. So when the sizes `41` and `42` become a bare quantity, a
  trial calls 42 `wrong` for a seller who confirmed 42.
- A damaged `from` isn't refused, and starts again at the first page. A client that adds up a trial's
  batches could then count listings twice.
- No password can be changed, even by a new `ADMIN_PASSWORD`, and one admin can't demote or remove
  another. If an admin's password leaks, log in as that admin and delete the account.
- The server won't start on a damaged log, or on data that another server is using. If the log was
  cut short, it says so and starts with what's left.

## What's proved, and what's tested

A *reading* is a phrase of the title taken as an attribute's value. A *best set* is a choice of readings
that don't overlap, with at most one for each attribute, that no other choice outscores.

These rules about reading a title are proved for every title and definition:
- No two filled or confirmed fields cite the same character, even where a value is written twice.
- Every citation's text is exactly the title's characters from its `start` to its `end`.
- The cited words spell one of the attribute's phrases for that value, or a number and a unit that
  come to it, with at most one ending. The spelling is exact unless the citation is `loose`, and then
  it only differs as "Titles without Turkish letters" allows. Either way, a dash between two numbers
  may be another dash, or be spaced in another way.
- Words are compared in Turkish lower case, without apostrophes. So I matches ı and İ matches i, but
  a dotted I never exactly matches a dotless one.
- A field is filled only if every best set gives it that value. Any value that a best set gives an
  unconfirmed field is filled in or offered.
- A field is never filled if a best set gives it a guess, or an amount with a doubtful number.
- An attribute reads nothing from inside one of its own canceled phrases, and no attribute cites just
  a part of a canceled name.
- A phrase that was found is only kept out of the choice for one of these reasons:
  - Nearby words or the seller's answer rule it out.
  - It's inside a longer phrase.
  - Its words have a closer reading: an exact one before a loose one, and then a shorter ending.
  - It's a guess at a value that its attribute also reads without guessing.
- Reading a title never panics, though it's still under the server's limits on time and memory.

Those rules start from the words and phrases that were found, so a field can still be wrong if a phrase
is missed. These parts are only tested:
- Splitting a title into words, loading a definition, and finding every phrase.
- Which numbers have a dash between them, and that a range is found with every dash and spacing.
- Which phrases nearby words confirm or cancel.
- Working out amounts, and which numbers are bare or doubtful.
- That a named amount isn't read from the unit of the number before it.
- That only attributes with `loose_letters` are read loosely.
- That nothing is called loose, a guess or a tie without need.
- What each reading scores, and that the phrases which should be kept out are.
- Whether a reading is the same as a seller's answer.

These rules about the server are proved, taking its library's sign-in and store on trust:
- No route replaces a confirmed value with another. While its listing exists, only the route for
  withdrawing can drop one, and only the one that the request names.
- Accepting only adds values that the listing showed just before, filled or as a tie's one option,
  with the same spelling and unit. It asks to save no listing but the one that the request names.
  Which ties it takes, and that it leaves those that need the same words, are only tested.
- Outside src/state.stet, only deleting a listing or an account can remove a listing. Deleting a
  listing only asks to remove the one that the request names.
- Only its seller changes a listing, and only a manager or an admin changes a category.
- Only its seller reads a listing, apart from a manager's trial once it has a confirmed value.
- No route removes a category or moves a listing to another, and each change to a category raises
  its version by one.
- No route but `POST /join` makes an account, and only once the join code's check has passed. With a
  code set, just that code passes. Reading the setting and the header, and that the code is never
  logged, saved or shown, are only tested.
- Only `DELETE /me` removes an account. That it keeps the last admin is only tested.

These rules are proved of the functions that do the work. That the routes call them with the right listing
and definition, and save or send what they return, is only tested:
- Confirming a field that has no answer yet gives it that answer. Reading the answer from the request
  is only tested.
- Accepting takes every filled field.
- Publishing a definition replaces the one that titles are read by. Reloading it after a restart is
  only tested.
- A listing's reply has each of its confirmed values unchanged, whatever the title and the definition
  are. Its fields have just the values and citations that were read.
- What a seller gets for `GET /listings/:id`, even a refusal, doesn't depend on anyone else's
  listings. For the other routes, that's only tested.

The compiler checks that a trial saves nothing. A seller's limit of 10,000 listings is checked on
every change.

A trial's counts and guesses are only tested. So are appointing managers, requests that race, and
surviving crashes and a failing disk. The generated access test can't make up a valid definition, so
it notes that it didn't try a trial's `from` and `limit`. A scene in src/scenes/privacy.tests tries
those.

## Changing it

A change has to pass `stet prove --thorough`, and then `stet test --thorough --scripts`. A title is
read by these files in src/, in this order:

| File | What it does |
|-|-|
| words.stet | Splits the title into words |
| matcher.stet | Finds each phrase that could be a value, with phrasebook.stet, quantities.stet and nearby.stet. loading.stet makes its matchers from a definition |
| weeding.stet | Leaves out the phrases that are canceled or hidden |
| contest.stet | Lets the rest compete, by selection.stet, and cites their characters |
| fields.stet | Turns each attribute's outcome into a field |

answers.stet reads and compares what sellers confirm, and suggestions.stet decides what accepting
takes. The routes are in accounts.stet, categories.stet and listings.stet, and the stored data and
its rules are in state.stet.

| A new test of | Goes in | And uses |
|-|-|-|
| One module's rule | The .tests file beside that module. Ranges belong to wordings, and loose letters to spellings | `read` and `shown` from src/helpers.tests for a title's fields, or `found` for its phrases |
| A route | The file for its subject in src/scenes/ | `with_category` and the other steps in src/scenes/steps.tests |
| Starting the server | src/main.tests | `with_server` |
| The largest inputs | test/run.stet | The built server |

The definitions that tests share are in src/samples.tests.
