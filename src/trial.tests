import ./amounts { Number }
import ./definition { Attribute, Definition, Quantity, Unit }
import ./fields { Title }
import ./helpers { matcher_of }
import ./samples { clothes, loose_goods }
import ./values { Value }

fn with_color(title: Title, color: Text?) -> (Text, Listing) {
  var listing = Listing("giyim", title)
  _ = listing.confirm("color", if color is some(text) { :value(Value { text }) } else { :no_value })
  ("id", listing)
}

fn try_out(proposed: Str, listings: [(Text, Listing)]) -> Report {
  compare(matcher_of(clothes), matcher_of(proposed), listings)
}

test "each answer is judged by what the title alone gives" {
  report = try_out(clothes, [
    with_color("SİYAH", "siyah"),
    with_color("Nike", none),
    with_color("Siyah Beyaz", "Beyaz"),
    with_color("Mavi", none),
    with_color("Siyah Beyaz", "Gri"),
    with_color("Gri", "Gri"),
    with_color("Siyah", "Gri"),
    with_color("Siyah", none),
  ])

  tally = Tally { right: 2, tied: 2, missed: 2, wrong: 2 }
  expect report.attributes == Map.of_pairs([("color", Tallies { current: tally, proposed: tally })])
  expect report.listings == 8 and report.worse.count == 0 and report.better.count == 0
}

test "a change shows what it mends and what it breaks" {
  listings = [with_color("Gri", "Gri"), with_color("Beyaz", "Beyaz"), with_color("Siyah", "Siyah")]
  report = try_out(clothes.replace("Beyaz", "Gri"), listings)
  expect report.better.examples.map(it => (it.title, it.current.verdict, it.proposed.verdict))
    == [("Gri", :missed, :right)]
  expect report.worse.examples.map(it => (it.title, it.current.verdict, it.proposed.verdict))
    == [("Beyaz", :right, :missed)]
}

test "a change to one attribute shows up in another whose words it takes" {
  report = try_out(clothes.replace("Nike", "Siyah"), [with_color("Siyah", "Siyah")])
  expect report.attributes["color"].proposed == Tally { tied: 1 } and report.worse.count == 1
}

test "removing an attribute misses every value, and all are counted though not all are shown" {
  report =
    try_out(`{"name": "x", "attributes": []}`, List.filled(101, with_color("Siyah", "Siyah")))
  expect report.worse.count == 101 and report.worse.examples.size == 100
}

fn guesses_in(report: Report) -> List<Text> {
  report.guesses.map(it => "{it.attribute} <{it.text}> {it.value} +{it.accepted} -{it.refused}")
}

test "a guess is accepted by confirming its value, and refused by any other answer" {
  report = try_out(loose_goods, [
    with_color("SIYAH", "siyah"),
    with_color("Sıyah SIYAH", "Siyah"),
    with_color("SIYAH kirmizi yesil", "Kırmızı"),
    with_color("SIYAH", "SIYAH"),
    with_color("SIYAH", none),
    with_color("ACIK-MAVI", "Mavi"),
  ])

  expect guesses_in(report) == [
    "color <sıyah> Siyah +2 -3",
    "color <kirmizi> Kırmızı +1 -0",
    "color <acık-mavı> Açık Mavi +0 -1",
  ]
}

test "only a confirmed field's options count, and only if they're guesses at a name" {
  var socks = Listing("giyim", "6 CIFT")
  _ = socks.confirm("pack", :value(Value { text: "6", unit: "çift" }))
  _ = socks.confirm("season", :no_value)
  titles: List<Title> = ["NIKE yesil gumus", "Siyah SIYAH", "SIYAH yesil renkli"]
  listings = titles.map(title => with_color(title, "Siyah")) + [("id", socks)]
  expect try_out(loose_goods, listings).guesses.is_empty()
}

test "guesses that are accepted equally often are sorted by attribute, text and value" {
  var listing = Listing("giyim", "ÇILEK ZIL kirmızı NIKE")
  for key in ["color", "brand"] { _ = listing.confirm(key, :no_value) }
  proposed =
    loose_goods.replace("Yeşil", "Kırmızi").replace("Siyah", "Zil").replace("Gümüş", "Çilek")
  expect try_out(proposed, [("id", listing)]).guesses.map(it => "{it.text} {it.value}") == [
    "nıke Nike",
    "kirmızı Kırmızi",
    "kirmızı Kırmızı",
    "zıl Zil",
    "çılek Çilek",
  ]
}

test "every guess is counted before the first 100 are picked" {
  titles = List.filled_by(102, n => "ACIK{" ".repeat(n + 1)}MAVI")
  listings = titles.map(title => with_color(title, none)) + [with_color(titles[0], "Açık Mavi")]
  shown = guesses_in(try_out(loose_goods, listings))
  expect shown.size == 100 and shown[0] == "color <acık mavı> Açık Mavi +1 -1"
  expect shown[99] == "color <acık    mavı> Açık Mavi +0 -1"
}

table Length | millimeters: Int {
  mm         | 1
  cm         | 10
  m          | 1000
}

// A width and a height, which are given in the `first` unit and know the others.
fn shelves(first: Length) -> Matcher {
  units = Length.all.sorted_by(it => it != first).map(it => {
    Unit { name: it.name, factor: in_units(it.millimeters, first) }
  })

  attributes = ["width", "height"].map(key => Attribute { key, quantity: Quantity { units } })
  Matcher.new(Definition { name: "Raf", attributes })
}

fn in_units(millimeters: Int, unit: Length) -> Number {
  thousandths = millimeters * 1000 / unit.millimeters
  Number.read("{thousandths / 1000}.{(thousandths % 1000).zero_pad(3)}") else panic("not a number")
}

type Millimeters = Int where 0 <= it <= 1_000_000

test "in any units, a confirmed length agrees with a title just if they're equally long" (
  width: Millimeters,
) {
  (confirmed_in, matcher, excess) = (each(Length.all), shelves(each(Length.all)), each(0, 1))
  var listing = Listing("raf", "Raf {width + excess} mm")
  answer = Value { text: amounts.text(in_units(width, confirmed_in)), unit: confirmed_in.name }
  _ = listing.confirm("width", :value(answer))

  // The title alone could be either length, so at best the answer is one of a tie's choices.
  tally = compare(matcher, matcher, [("id", listing)]).attributes["width"].proposed
  expect tally == if excess == 0 { Tally { tied: 1 } } else { Tally { missed: 1 } }

  read = fields.extract(matcher, listing.title, listing.confirmed)
  expect (read["width"] is :confirmed(_, some(_))) == (excess == 0)
  expect (read["height"] is :empty) == (excess == 0)
}
