// Runs the largest inputs through the built server, with real sockets and files. Tests of behavior,
// races and failures are in src/main.tests.
//
// It runs in an empty folder, with the program's path in PROGRAM, a free port in PORT, and its
// address in URL.
import exec
import json { Json }
import settings
import tasks
import web

const password = "a long password"
const most_listings = 10_000
const brand_count = 75_000

// Starts the server, and waits until it says that it's ready.
fn start() -> exec.Child {
  program = settings.program("PROGRAM") else panic("PROGRAM isn't set")
  options = exec.Start {
    output: :pipe,
    error: :inherit,
    settings: [
      exec.EnvVar { name: "ADMIN_NAME", value: "boss" },
      exec.EnvVar { name: "ADMIN_PASSWORD", value: password },
    ],
    overrides: exec.any_environment(),
  }

  :started(server) = exec.start(program, options) else panic("the server didn't start")
  if Exec.stream(server, :output)?.next() is none { panic("the server didn't start") }
  server
}

data Session is Json { token: Text }

fn signed_in(route: Url, name: Str) -> web.Client {
  url = settings.url("URL") else panic("URL isn't set")
  var api = web.Client { site: web.site(url), timeout: 60s }
  login = json.object().put("name", name).put("password", password).finish()
  api.auth = web.bearer_from_secret(api.post_json<Session>(route, login).token, url)
  api
}

fn send(api: web.Client, method: Str, path: Url, body: Str) -> json.Doc {
  api.request(path, web.Request {
    method,
    body: :bytes("application/json", body),
    max_body: 200_000_000,
  }).json()
}

fn timed<E>(name: Literal, step: fn() fails E) {
  began = Clock.monotonic()
  step()
  Console.print("{name}: {Clock.monotonic() - began}")
}

fn definition_of(attributes: [Text]) -> Text {
  `{"name":"x","attributes":[` + attributes.join(",") + "]}"
}

// Almost 2 MB, with 100 attributes.
fn largest_definition() -> Text {
  brands = List.filled_by(brand_count, n => "\{\"name\":\"Işık {n}\"}").join(",")
  var attributes: List<Text> = ["\{\"key\":\"brand\",\"values\":[{brands}]}"]
  for n in 1..100 {
    attributes.push(
      "\{\"key\":\"a{n}\",\"endings\":[\"lı\",\"li\"],\"values\":[\{\"name\":\"renk {n}\"}]}"
    )
  }

  definition_of(attributes)
}

// Ten groups of ten attributes, in which each wants the same numbers. That's the most searching
// that a title can need.
fn tangled_definition() -> Text {
  definition_of(List.filled_by(100, n => {
    "\{\"key\":\"a{n}\",\"quantity\":\{\"units\":[\{\"name\":\"cm\"}],\"bare\":true,\"min\":{n / 10},\"max\":{n / 10}}}"
  }))
}

fn add_listing(seller: web.Client, category: Str, title: Str) -> Text {
  body = json.object().put("category", category).put("title", title).finish()
  send(seller, "POST", "/listings", body).at("id").text()
}

fn add_confirmed_listings(seller: web.Client) {
  _ = tasks.map_index(50, lane => {
    for n in lane..most_listings by 50 {
      id = add_listing(
        seller,
        "large",
        "IŞIK {n} Erkek Pamuklu Spor Çorap RENK 7 3'lü Paket 39-42 Yeni Sezon",
      )
      _ = send(
        seller,
        "POST",
        "/listings/{id}/confirmations",
        "\{\"fields\":\{\"brand\":\{\"value\":\"ışık {n}\"}}}",
      )
    }
  })
}

data Category is Json { definition: json.RawJson }
data Page is Json { listings: List<json.RawJson>, next: Text? }

// A page of large listings ends before its limit.
fn count_listings(seller: web.Client) -> Int {
  var count = 0, cursor = ""
  loop {
    page = seller.get_json<Page>("/listings?limit=200&from={cursor}")
    count += page.listings.size
    cursor = page.next else return count
  }
}

fn main() {
  var server = start()
  (boss, ann, bo) =
    (signed_in("/login", "boss"), signed_in("/join", "ann"), signed_in("/join", "bo"))
  large = largest_definition()
  timed("publish the largest definition", () => _ = send(boss, "PUT", "/categories/large", large))
  timed("read it, and send it back", () => {
    shown = ann.get_json<Category>("/categories/large").definition
    _ = send(boss, "PUT", "/categories/large?replaces=1", shown.text())
  })

  timed("add and confirm 10,000 listings", () => add_confirmed_listings(ann))

  _ = send(boss, "PUT", "/categories/tangled", tangled_definition())
  for _ in 0..50 {
    _ = add_listing(bo, "tangled", "0 1 2 3 4 5 6 7 8 9 ".repeat(25))
  }

  timed("list 50 of the hardest titles", () => {
    if count_listings(bo) != 50 { panic("a listing is missing") }
  })

  // What follows shows that the definition and the listings are really on the disk.
  _ = exec.stop(server, :kill, 0s)
  server = start()
  timed("test a change on 10,000 listings", () => {
    report = send(boss, "POST", "/categories/large/trials", large.replace("Işık 5\"", "Işık V\""))
    right = report.at("report").at("attributes").at("brand").at("current").at("right").int()
    if right != most_listings or report.at("report").at("worse").at("count").int() != 1 {
      panic("the trial's counts are wrong")
    }
  })

  if exec.stop(server, :term, 10s) is not :exited(0) { panic("the server didn't stop cleanly") }
}
