# Attributes From Listing Titles

An HTTP service that turns Turkish marketplace titles into structured listings. Managers define each
category's attributes and the phrases that signal them. The service fills a listing's fields from
its title, and cites the characters behind each. Sellers confirm or correct the fields, and managers
test a changed definition against what they confirmed. NOTES.md has the finer rules.

## Running it

    stet build
    ADMIN_NAME=boss ADMIN_PASSWORD='a long password' tmp/main

It listens on `HOST` and `PORT` (127.0.0.1:8080), and keeps its data in the folder `DATA` (data/).
In another shell, define a category, and then list something as a seller:

    token() { sed 's/.*"token":"\([^"]*\)".*/\1/'; }
    api=127.0.0.1:8080
    boss=$(curl -s $api/login --json '{"name": "boss", "password": "a long password"}' | token)
    ann=$(curl -s $api/join --json '{"name": "ann", "password": "another password"}' | token)

    socks='{"name": "Çorap", "attributes": [
      {"key": "brand", "values": [{"name": "Mavi"}, {"name": "Nike", "synonyms": ["NIKE"]}],
       "nearby": [{"effect": "cancel", "words": ["model", "tarzı"], "side": "after"}]},
      {"key": "color", "values": [{"name": "Mavi"}, {"name": "Kırmızı"}], "endings": ["lı", "li"]},
      {"key": "pack", "quantity": {"min": 1, "whole": true, "units": [
        {"name": "çift", "synonyms": ["li", "lı", "lu", "lü"]}, {"name": "düzine", "factor": 12}]}}]}'
    curl -s -X PUT $api/categories/corap --oauth2-bearer $boss --json "$socks"

    id=$(curl -s $api/listings --oauth2-bearer $ann \
      --json '{"category": "corap", "title": "MAVİ Çorap 3lü"}' | cut -d'"' -f4)
    curl -s $api/listings/$id --oauth2-bearer $ann

"MAVİ" could be the brand or the color, so both are left to the seller:

    "fields": {
      "brand": {"status": "tied", "options": [{"value": "Mavi", "evidence": {"start": 0, "end": 4, "text": "MAVİ"}}]},
      "color": {"status": "tied", "options": [{"value": "Mavi", "evidence": {"start": 0, "end": 4, "text": "MAVİ"}}]},
      "pack": {"status": "filled", "value": "3", "unit": "çift", "evidence": {"start": 11, "end": 14, "text": "3lü"}}}

The seller chooses, and the manager then learns that dropping "lü" would lose her pack count:

    curl -s $api/listings/$id/confirmations --oauth2-bearer $ann \
      --json '{"fields": {"color": {"value": "Mavi"}, "pack": {"value": "3", "unit": "çift"}}}'
    curl -s $api/categories/corap/trials --oauth2-bearer $boss --json "$(echo "$socks" | sed 's/, "lü"//')"

A field is `empty`, `filled`, `tied` or `confirmed`. `start` and `end` count Unicode code points
from 0, in the title as it was sent, and `end` isn't included.

An amount whose number is doubtful, as in "1 / 2 lt", "3 - 4 adet" or ".5 lt", is `tied` even if it
has just one option. Other spaces in a number aren't noticed: "1 500 ml" is filled as 500 ml, and
"1, 5 lt" as five liters. Nor are rare slashes and dashes, so "1⧸2 lt" is two liters. NOTES.md says
which ones count.

A name such as `3-6 Ay` is found with any dash, spaced or not. But a title can't settle everything:
- "Zıbın 1 - 6 Ay" fills `6 Ay` if no value has that range.
- "Honor 8X64GB" fills `Honor 8`, since its X is taken for the x of "6x200ml". "Honor 8X 64 GB" doesn't.
- "Çorap 39-42 düzine" has no pack where düzine is both a unit and a named amount, since it's taken
  for the unit of 39-42.

## Titles without Turkish letters

Give an attribute `"loose_letters": true`, and a title may have c, g, o, s or u for its ç, ğ, ö, ş or
ü. It may have one I for the other too, but that's a *guess*, which only the seller can accept. Here
the manager tries the option on every attribute, after Ann has had to type a color herself:

    id=$(curl -s $api/listings --oauth2-bearer $ann \
      --json '{"category": "corap", "title": "Kirmizi Corap 2 duzine"}' | cut -d'"' -f4)
    curl -s $api/listings/$id/confirmations --oauth2-bearer $ann \
      --json '{"fields": {"color": {"value": "Kırmızı"}}}'

    loose=$(echo "$socks" | sed 's/"key":/"loose_letters": true, &/')
    curl -s $api/categories/corap/trials --oauth2-bearer $boss --json "$loose"

The report has the 100 guesses at a name that sellers accepted most, which may deserve to be synonyms:

    "guesses": [{"attribute": "color", "text": "kirmizi", "value": "Kırmızı", "accepted": 1, "refused": 0}]

Once it's published, evidence says when it's loose:

    curl -s -X PUT "$api/categories/corap?replaces=1" --oauth2-bearer $boss --json "$loose"
    curl -s $api/categories/corap/extractions --oauth2-bearer $ann --json '{"title": "Kirmizi Corap 2 duzine"}'

    "color": {"status": "tied", "options": [
      {"value": "Kırmızı", "evidence": {"start": 0, "end": 7, "text": "Kirmizi", "loose": true}}]},
    "pack": {"status": "filled", "value": "24", "unit": "çift",
      "evidence": {"start": 14, "end": 22, "text": "2 duzine", "loose": true}}

Any number of values may look alike, as "Kıl" and "Kil" do, but a title is refused if reading it takes
more than a request's 256 MiB. That happens at about 750,000 readings, counting each value that each
word could be. So a title of 29 words is read if each is a guess at 25,000 values, but not at 30,000.
A request that has to read such a title gets 507, or 413 `over_memory` if it's a write, and saves
nothing. Near that size, a write may run out of time first, and get 422 `over_cpu`. Values that only
differ in their ranges' dashes look alike too, with or without `loose_letters`, and with long ones a
write may run out of time at 150,000 readings. One such title fails its whole page of `GET /listings`.

## Accepting a listing's suggestions

A seller who agrees with a listing needn't send back each value. One request, with no body, confirms
its filled fields and its ties with one option, such as a guess or a doubtful amount:

    id=$(curl -s $api/listings --oauth2-bearer $ann \
      --json '{"category": "corap", "title": "Kirmizi Corap 3 - 4 çift"}' | cut -d'"' -f4)
    curl -s -X POST $api/listings/$id/acceptance --oauth2-bearer $ann

The reply is the listing, and these are now confirmed values like any other:

    "fields": {
      "brand": {"status": "empty"},
      "color": {"status": "confirmed", "value": "Kırmızı",
        "evidence": {"start": 0, "end": 7, "text": "Kirmizi", "loose": true}},
      "pack": {"status": "confirmed", "value": "4", "unit": "çift",
        "evidence": {"start": 18, "end": 24, "text": "4 çift"}}}

Empty fields and ties with several options stay unconfirmed. So do suggestions that need the same
words, like the brand and the color of "MAVİ Çorap", since one word can't support both. A suggestion
that only appears as a result of accepting takes another request.

## Who may come and go

Start the server with `JOIN_CODE`, and `POST /join` needs a `Join-Code` header with exactly that
value. Otherwise it gets 403 `bad_join_code`. Logging in needs none, and an empty `JOIN_CODE` stops
the server from starting. Guesses aren't limited, so choose a long, random code. Put no space at
either end, since a header can't have one there.

**Without `JOIN_CODE`, anyone who can reach the server may join, and fill its memory.** In a category
with 100 attributes one account can take 500 MB, so a few dozen could stop everyone's writes.

Each start with a new `ADMIN_NAME` adds an admin, and the earlier ones stay. So to replace the last
admin, who can't leave, add another first. The name has to be free, and never used for an admin.
No password can be changed, and one admin can't demote or remove another.

## Routes

| Route | Who | What it does |
|-|-|-|
| `POST /join`, `POST /login` | anyone | Takes `name` and `password`, and returns an `id` and a `token`. Whoever joins is a seller, and needs `Join-Code` if there's a code |
| `POST /logout`, `DELETE /me` | signed in | Ends the session, or deletes the account and its listings. The last admin gets 409 `last_admin` instead |
| `PUT /members/:id/role` | admin | Sets `role` to `manager` or `seller` |
| `GET /categories`, `GET /categories/:id` | signed in | Lists the categories, or shows a definition, without its defaults, and its `version` |
| `PUT /categories/:id?replaces=VERSION` | manager | Publishes a definition. Leave out `replaces` for a new category |
| `POST /categories/:id/trials` | manager | Compares a definition with the current one on the confirmed listings |
| `POST /categories/:id/extractions` | signed in | Reads a `title` without saving it |
| `POST /listings`, `GET /listings` | signed in | Adds a listing from `category` and `title`, or lists the caller's |
| `GET`, `PATCH`, `DELETE /listings/:id` | its seller | Shows it, sets its `title`, or deletes it |
| `POST /listings/:id/confirmations` | its seller | Confirms, chooses or corrects `fields`. A null `value` says that there's none |
| `POST /listings/:id/acceptance` | its seller | Confirms its suggestions, and returns it |
| `DELETE /listings/:id/confirmations/:attribute` | its seller | Withdraws a confirmed value |
| `GET /healthz` | anyone | Says that the server is up |

Lists and trials take `limit`, and `from`, which is the previous reply's `next`.

## Definitions

An attribute has a `key`, and either `values` or a `quantity`.

| Member | Meaning |
|-|-|
| `values` | Each has a `name`, and `synonyms` that are read as that name |
| `quantity.units` | Each has a `name`, `synonyms`, a `factor` that converts it to the first unit, and `before_number` for one such as the x in "x6" |
| `quantity.named` | Each has an `amount`, and `phrases` that mean it, such as "ikili" |
| `quantity.min`, `max`, `whole` | The amounts that are allowed, in the first unit |
| `quantity.bare` | A number with no unit is read too, but not before a code that begins like a unit, as "M8" does like m |
| `endings` | One of these may follow a phrase, with or without an apostrophe |
| `nearby` | Each has an `effect` (`confirm` or `cancel`), its `words`, the `side` that they're on (`before`, `after` or by default `either`), and `within` how many words (1 by default) |
| `only_if_confirmed` | A phrase is ignored unless a nearby word confirms it |
| `loose_letters` | Names, synonyms, units, named amounts, endings and nearby words may be typed without Turkish letters |

## What's proved, and what's tested

A *reading* is a phrase of the title taken as an attribute's value. A *best set* is a choice of readings
that don't overlap, with at most one for each attribute, that no other choice outscores.

Proved of reading a title, for every title and definition:
- No two filled or confirmed fields cite the same character, even where a value is written twice.
- Every citation's text is exactly the title's characters from its `start` to its `end`.
- The cited words spell one of the attribute's phrases for that value, or a number and a unit that
  come to it, with at most one ending. The spelling is exact unless the citation is `loose`, and then
  it only differs as "Titles without Turkish letters" allows. Either way, a dash between two numbers
  may be another dash, or be spaced in another way.
- Words are compared in Turkish lower case, without apostrophes. So I matches ı and İ matches i, but
  a dotted I never exactly matches a dotless one.
- A field is filled only if every best set gives it that value. Any value that a best set gives an
  unconfirmed field is filled in or offered.
- A field is never filled if a best set gives it a guess, or an amount with a doubtful number.
- An attribute reads nothing from inside one of its own canceled phrases, and no attribute cites just
  a part of a canceled name.
- A phrase that was found is only kept out of the choice for one of these reasons:
  - Nearby words or the seller's answer rule it out.
  - It's inside a longer phrase.
  - Its words have a closer reading: an exact one before a loose one, and then a shorter ending.
  - It's a guess at a value that its attribute also reads without guessing.
- Reading a title never panics, though it's still under the server's limits on time and memory.

Those rules start from the words and phrases that were found, so a field can still be wrong if a phrase
is missed. These parts are only tested:
- Splitting a title into words, loading a definition, and finding every phrase.
- Which numbers have a dash between them, and that a range is found with every dash and spacing.
- Which phrases nearby words confirm or cancel.
- Working out amounts, and which numbers are bare or doubtful.
- That a named amount isn't read from the unit of the number before it.
- That only attributes with `loose_letters` are read loosely.
- That nothing is called loose, a guess or a tie without need.
- What each reading scores, and that the phrases which should be kept out are.
- Whether a reading is the same as a seller's answer.

Proved of the server, taking its library's sign-in and store on trust:
- No route replaces a confirmed value with another. While its listing exists, only the route for
  withdrawing can drop one, and only the one that the request names.
- Accepting only adds values that the listing showed just before, filled or as a tie's one option,
  with the same spelling and unit. It asks to save no listing but the one that the request names.
  Which ties it takes, and that it leaves those that need the same words, are only tested.
- Outside src/state.stet, only deleting a listing or an account can remove a listing. Deleting a
  listing only asks to remove the one that the request names.
- Only its seller changes a listing, and only a manager or an admin changes a category.
- Only its seller reads a listing, apart from a manager's trial once it has a confirmed value.
- No route removes a category or moves a listing to another, and each change to a category raises
  its version by one.
- No route but `POST /join` makes an account, and only once the join code's check has passed. With a
  code set, just that code passes. Reading the setting and the header, and that the code is never
  logged, saved or shown, are only tested.
- Only `DELETE /me` removes an account. That it keeps the last admin is only tested.

These are proved of the functions that do the work. That the routes call them with the right listing
and definition, and save or send what they return, is only tested:
- Confirming a field that has no answer yet gives it that answer. Reading the answer from the request
  is only tested.
- Accepting takes every filled field.
- Publishing a definition replaces the one that titles are read by. Reloading it after a restart is
  only tested.
- A listing's reply has each of its confirmed values unchanged, whatever the title and the definition
  are. Its fields have just the values and citations that were read.
- What a seller gets for `GET /listings/:id`, even a refusal, doesn't depend on anyone else's
  listings. For the other routes, that's only tested.

The compiler checks that a trial saves nothing. A seller's limit of 10,000 listings is checked on
every change.

Also only tested: a trial's counts and guesses; appointing managers; requests that race; and
surviving crashes and a failing disk. The generated access test can't make up a valid
definition, so it notes that it didn't try a trial's `from` and `limit`, and a scene in
src/main.tests tries those. test/run.stet runs the largest inputs through the built server.
