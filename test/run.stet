// Runs the largest inputs through the built server, with real sockets and files. Tests of behavior,
// races and failures are in src/scenes/.
//
// It runs in an empty folder, with the program's path in PROGRAM, a free port in PORT, and its
// address in URL.
import exec
import json { Json }
import settings
import tasks
import web

const password = "a long password"
const most_listings = 10_000
const brand_count = 75_000

// Starts the server, and waits until it says that it's ready.
fn start() -> exec.Child {
  program = settings.program("PROGRAM") else panic("PROGRAM isn't set")
  options = exec.Start {
    output: :pipe,
    error: :inherit,
    settings: [
      exec.EnvVar { name: "ADMIN_NAME", value: "boss" },
      exec.EnvVar { name: "ADMIN_PASSWORD", value: password },
    ],
    overrides: exec.any_environment(),
  }

  :started(server) = exec.start(program, options) else panic("the server didn't start")
  if Exec.stream(server, :output)?.next() is none { panic("the server didn't start") }
  server
}

data Session is Json { token: Text }

fn signed_in(route: Url, name: Str) -> web.Client {
  url = settings.url("URL") else panic("URL isn't set")
  var api = web.Client { site: web.site(url), timeout: 60s }
  login = json.object().put("name", name).put("password", password).finish()
  api.auth = web.bearer_from_secret(api.post_json<Session>(route, login).token, url)
  api
}

fn send(api: web.Client, method: Str, path: Url, body: Str) -> json.Doc {
  api.request(path, web.Request {
    method,
    body: :bytes("application/json", body),
    max_body: 200_000_000,
  }).json()
}

fn timed<E>(name: Literal, step: fn() fails E) {
  began = Clock.monotonic()
  step()
  Console.print("{name}: {Clock.monotonic() - began}")
}

fn definition_of(attributes: [Text]) -> Text {
  `{"name":"x","attributes":[` + attributes.join(",") + "]}"
}

// Almost 2 MB, with 100 attributes.
fn largest_definition() -> Text {
  brands = List.filled_by(brand_count, n => "\{\"name\":\"Işık {n}\"}").join(",")
  var attributes: List<Text> = ["\{\"key\":\"brand\",\"values\":[{brands}]}"]
  for n in 1..100 {
    attributes.push(
      "\{\"key\":\"a{n}\",\"endings\":[\"lı\",\"li\"],\"values\":[\{\"name\":\"renk {n}\"}]}"
    )
  }

  definition_of(attributes)
}

// Ten groups of ten attributes, in which each wants the same numbers. That's the most searching
// that a title can need.
fn tangled_definition() -> Text {
  definition_of(List.filled_by(100, n => {
    "\{\"key\":\"a{n}\",\"quantity\":\{\"units\":[\{\"name\":\"cm\"}],\"bare\":true,\"min\":{n / 10},\"max\":{n / 10}}}"
  }))
}

fn with_loose_letters(definition: Str) -> Text {
  definition.replace(`"key":`, `"loose_letters":true,"key":`)
}

// Every word of this many I's, except the one in which they all have dots.
fn lookalikes(length: Size) -> List<Text> {
  List.filled_by((1 << length) - 1, n => n.to_radix(2, length).replace("0", "ı").replace("1", "i"))
}

// Almost 2 MB, in which one word is a guess at 16,383 values, and another at 32,767 synonyms.
fn lookalike_definition() -> Text {
  values = lookalikes(14).map(name => "\{\"name\":\"{name}\"}").join(",")
  synonyms = json.encode(lookalikes(15))
  cancel = `{"effect":"cancel","words":["tarzı"],"side":"after"}`
  with_loose_letters(definition_of([
    "\{\"key\":\"many\",\"values\":[{values}],\"nearby\":[{cancel}]}",
    "\{\"key\":\"one\",\"values\":[\{\"name\":\"a\",\"synonyms\":{synonyms}}]}",
  ]))
}

fn lookalike_title() -> Text {
  (value, synonym) = ("i".repeat(14), "i".repeat(15))
  "{value} {value} tarzi ".repeat(3) + "{synonym} ".repeat(24)
}

fn read_lookalikes(seller: web.Client) {
  body = json.object().put("title", lookalike_title()).finish()
  reply = send(seller, "POST", "/categories/alike/extractions", body)
  counts = ["many", "one"].map(key => reply.at("fields").at(key).at("options").items().count())
  if counts != [16_383, 1] { panic("a guess is missing") }
}

fn add_listing(seller: web.Client, category: Str, title: Str) -> Text {
  body = json.object().put("category", category).put("title", title).finish()
  send(seller, "POST", "/listings", body).at("id").text()
}

fn list_and_accept(seller: web.Client, category: Str, title: Str, expected: Int) {
  id = add_listing(seller, category, title)
  reply = send(seller, "POST", "/listings/{id}/acceptance", "")
  if reply.at("fields").json().count(`"confirmed"`) != expected {
    panic("the wrong number of suggestions was accepted")
  }
}

fn add_confirmed_listings(seller: web.Client) {
  _ = tasks.map_index(50, lane => {
    for n in lane..most_listings by 50 {
      id = add_listing(
        seller,
        "large",
        "IŞIK {n} Erkek Pamuklu Spor Çorap RENK 7 3'lü Paket 39-42 Yeni Sezon",
      )
      _ = send(
        seller,
        "POST",
        "/listings/{id}/confirmations",
        "\{\"fields\":\{\"brand\":\{\"value\":\"ışık {n}\"}}}",
      )
    }
  })
}

data Category is Json { definition: json.RawJson }
data Page is Json { listings: List<json.RawJson>, next: Text? }

// A page of large listings ends before its limit.
fn count_listings(seller: web.Client) -> Int {
  var count = 0, cursor = ""
  loop {
    page = seller.get_json<Page>("/listings?limit=200&from={cursor}")
    count += page.listings.size
    cursor = page.next else return count
  }
}

fn main() {
  var server = start()
  (boss, ann, bo) =
    (signed_in("/login", "boss"), signed_in("/join", "ann"), signed_in("/join", "bo"))
  large = largest_definition()
  timed("publish the largest definition", () => _ = send(boss, "PUT", "/categories/large", large))
  timed("read it, and send it back", () => {
    shown = ann.get_json<Category>("/categories/large").definition
    _ = send(boss, "PUT", "/categories/large?replaces=1", shown.text())
  })

  timed("add and confirm 10,000 listings", () => add_confirmed_listings(ann))

  _ = send(boss, "PUT", "/categories/tangled", tangled_definition())
  hardest = "0 1 2 3 4 5 6 7 8 9 ".repeat(25)
  for _ in 0..50 { _ = add_listing(bo, "tangled", hardest) }

  timed("list 50 of the hardest titles", () => {
    if count_listings(bo) != 50 { panic("a listing is missing") }
  })

  _ = send(boss, "PUT", "/categories/alike", lookalike_definition())
  timed("read a title whose words look like thousands of phrases", () => read_lookalikes(bo))
  timed("accept it", () => list_and_accept(bo, "alike", lookalike_title(), expected: 1))
  timed("accept the hardest title", () => list_and_accept(bo, "tangled", hardest, expected: 100))

  // Each listing's "IŞIK" is then a guess, at another name than the one that Ann confirmed.
  loose = with_loose_letters(large.replace("Işık", "Işik"))
  timed(
    "publish the largest definition with loose letters",
    () => _ = send(boss, "PUT", "/categories/loose", loose),
  )

  // What follows shows that the definition and the listings are really on the disk.
  _ = exec.stop(server, :kill, 0s)
  server = start()
  timed("test a change on 10,000 listings", () => {
    report = send(boss, "POST", "/categories/large/trials", large.replace("Işık 5\"", "Işık V\""))
    right = report.at("report").at("attributes").at("brand").at("current").at("right").int()
    if right != most_listings or report.at("report").at("worse").at("count").int() != 1 {
      panic("the trial's counts are wrong")
    }
  })

  timed("test loose letters on 10,000 listings", () => {
    reply = send(boss, "POST", "/categories/large/trials", loose)
    missed = reply.at("report").at("attributes").at("brand").at("proposed").at("missed").int()
    guesses = reply.at("report").at("guesses")
    if missed != most_listings
        or guesses.items().map(it => it.at("refused").int()) != List.filled(100, 1)
        or guesses.item(2).at("text").text() != "ışık 10" {
      panic("the trial's guesses are wrong")
    }
  })

  if exec.stop(server, :term, 10s) is not :exited(0) { panic("the server didn't stop cleanly") }
}
