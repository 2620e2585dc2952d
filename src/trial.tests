import ./amounts { Number }
import ./definition { Attribute, Definition, Quantity, Unit }
import ./fields { Title }
import ./samples { clothes }
import ./values { Value }

fn with_color(title: Title, color: Text?) -> (Text, Listing) {
  var listing = Listing("giyim", title)
  _ = listing.confirm("color", if color is some(text) { :value(Value { text }) } else { :no_value })
  ("id", listing)
}

fn try_out(proposed: Str, listings: [(Text, Listing)]) -> Report {
  matchers = [clothes, proposed].map(it => Matcher.new(json.decode_strict<Definition>(it)))
  compare(matchers[0], matchers[1], listings)
}

test "each answer is judged by what the title alone gives" {
  report = try_out(clothes, [
    with_color("SİYAH", "siyah"),
    with_color("Nike", none),
    with_color("Siyah Beyaz", "Beyaz"),
    with_color("Mavi", none),
    with_color("Siyah Beyaz", "Gri"),
    with_color("Gri", "Gri"),
    with_color("Siyah", "Gri"),
    with_color("Siyah", none),
  ])

  tally = Tally { right: 2, tied: 2, missed: 2, wrong: 2 }
  expect report.attributes == Map.of_pairs([("color", Tallies { current: tally, proposed: tally })])
  expect report.listings == 8 and report.worse.count == 0 and report.better.count == 0
}

test "a change shows what it mends and what it breaks" {
  listings = [with_color("Gri", "Gri"), with_color("Beyaz", "Beyaz"), with_color("Siyah", "Siyah")]
  report = try_out(clothes.replace("Beyaz", "Gri"), listings)
  expect report.better.examples.map(it => (it.title, it.current.verdict, it.proposed.verdict))
    == [("Gri", :missed, :right)]
  expect report.worse.examples.map(it => (it.title, it.current.verdict, it.proposed.verdict))
    == [("Beyaz", :right, :missed)]
}

test "a change to one attribute shows up in another whose words it takes" {
  report = try_out(clothes.replace("Nike", "Siyah"), [with_color("Siyah", "Siyah")])
  expect report.attributes["color"].proposed == Tally { tied: 1 } and report.worse.count == 1
}

test "removing an attribute misses every value, and all are counted though not all are shown" {
  report =
    try_out(`{"name": "x", "attributes": []}`, List.filled(101, with_color("Siyah", "Siyah")))
  expect report.worse.count == 101 and report.worse.examples.size == 100
}

table Length | millimeters: Int {
  mm         | 1
  cm         | 10
  m          | 1000
}

// A width and a height, which are given in the `first` unit and know the others.
fn shelves(first: Length) -> Matcher {
  units = Length.all.sorted_by(it => it != first).map(it => {
    Unit { name: it.name, factor: in_units(it.millimeters, first) }
  })

  attributes = ["width", "height"].map(key => Attribute { key, quantity: Quantity { units } })
  Matcher.new(Definition { name: "Raf", attributes })
}

fn in_units(millimeters: Int, unit: Length) -> Number {
  thousandths = millimeters * 1000 / unit.millimeters
  Number.read("{thousandths / 1000}.{(thousandths % 1000).zero_pad(3)}") else panic("not a number")
}

type Millimeters = Int where 0 <= it <= 1_000_000

test "in any units, a confirmed length agrees with a title just if they're equally long" (
  width: Millimeters,
) {
  (confirmed_in, matcher, excess) = (each(Length.all), shelves(each(Length.all)), each(0, 1))
  var listing = Listing("raf", "Raf {width + excess} mm")
  answer = Value { text: amounts.text(in_units(width, confirmed_in)), unit: confirmed_in.name }
  _ = listing.confirm("width", :value(answer))

  // The title alone could be either length, so at best the answer is one of a tie's choices.
  tally = compare(matcher, matcher, [("id", listing)]).attributes["width"].proposed
  expect tally == if excess == 0 { Tally { tied: 1 } } else { Tally { missed: 1 } }

  read = fields.extract(matcher, listing.title, listing.confirmed)
  expect (read["width"] is :confirmed(_, some(_))) == (excess == 0)
  expect (read["height"] is :empty) == (excess == 0)
}
