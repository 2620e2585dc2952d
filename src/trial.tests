import ./definition { Definition }
import ./fields { Title }
import ./samples { clothes }
import ./values { Value }

fn with_color(title: Title, color: Text?) -> (Text, Listing) {
  var listing = Listing("giyim", title)
  _ = listing.confirm("color", if color is some(text) { :value(Value { text }) } else { :no_value })
  ("id", listing)
}

fn try_out(proposed: Str, listings: [(Text, Listing)]) -> Report {
  matchers = [clothes, proposed].map(it => Matcher.new(json.decode_strict<Definition>(it)))
  compare(matchers[0], matchers[1], listings)
}

test "each answer is judged by what the title alone gives" {
  report = try_out(clothes, [
    with_color("SİYAH", "siyah"),
    with_color("Nike", none),
    with_color("Siyah Beyaz", "Beyaz"),
    with_color("Mavi", none),
    with_color("Siyah Beyaz", "Gri"),
    with_color("Gri", "Gri"),
    with_color("Siyah", "Gri"),
    with_color("Siyah", none),
  ])

  tally = Tally { right: 2, tied: 2, missed: 2, wrong: 2 }
  expect report.attributes == Map.of_pairs([("color", Tallies { current: tally, proposed: tally })])
  expect report.listings == 8 and report.worse.count == 0 and report.better.count == 0
}

test "a change shows what it mends and what it breaks" {
  listings = [with_color("Gri", "Gri"), with_color("Beyaz", "Beyaz"), with_color("Siyah", "Siyah")]
  report = try_out(clothes.replace("Beyaz", "Gri"), listings)
  expect report.better.examples.map(it => (it.title, it.current.verdict, it.proposed.verdict))
    == [("Gri", :missed, :right)]
  expect report.worse.examples.map(it => (it.title, it.current.verdict, it.proposed.verdict))
    == [("Beyaz", :right, :missed)]
}

test "a change to one attribute shows up in another whose words it takes" {
  report = try_out(clothes.replace("Nike", "Siyah"), [with_color("Siyah", "Siyah")])
  expect report.attributes["color"].proposed == Tally { tied: 1 } and report.worse.count == 1
}

test "removing an attribute misses every value, and all are counted though not all are shown" {
  report =
    try_out(`{"name": "x", "attributes": []}`, List.filled(101, with_color("Siyah", "Siyah")))
  expect report.worse.count == 101 and report.worse.examples.size == 100
}
