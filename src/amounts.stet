// Numbers as sellers write them in titles.

pub type Number = Decimal(6)
pub type Amount = Number where 0 <= it <= 1_000_000_000

// Returns what the digits could mean. Sellers use both the Turkish and the English marks, so "1,5"
// and "1.5" are the same, and "1.500" has two readings.
pub fn readings(digits: Str) -> List<Amount> {
  var found = List<Amount>()
  if read(digits, thousands: '.', point: ',') is some(amount) { found.push(amount) }
  if read(digits, thousands: ',', point: '.') is some(amount) { found.push_unique(amount) }
  found
}

fn read(digits: Str, thousands: u8, point: u8) -> Amount? {
  require thousands < 128, point < 128

  (grouped, fraction) = digits.cut(point)
  groups = grouped.split(thousands).list()
  whole = groups.join("")
  if whole.size > 1 and whole.starts_with("0") { return none }  // It's a code, such as 007.
  if groups.size > 1 and (groups[0].size > 3 or groups[1..].any(it => it.size != 3)) { return none }

  // Nobody writes ten as 10.000, but a Turkish scale prints it as 10,000.
  if point == '.' and fraction == "000" { return none }

  Amount.of(try Number.read(if fraction is some(places) { "{whole}.{places}" } else { whole }))
}

// The one way in which an amount is written in a field, such as "1500" or "0.5".
pub fn text(amount: Amount) -> Text { amount.text().without_trailing_zeros() }

fn shown(digits: Str) -> Text { readings(digits).map(amount => text(amount)).join(" or ") }

test "either mark can be the decimal point" {
  expect shown("500") == "500" and shown("0") == "0"
  expect shown("1,5") == "1.5" and shown("1.50") == "1.5" and shown("0.750") == "0.75"
  expect shown("1.250,5") == "1250.5" and shown("1,250.5") == "1250.5"
}

test "a mark before three digits may group thousands" {
  expect shown("1.500") == "1500 or 1.5" and shown("1,500") == "1.5 or 1500"
  expect shown("10.000") == "10000" and shown("10,000") == "10 or 10000"
  expect shown("1.000.000") == "1000000" and shown("1234.567") == "1234.567"
}

test "whatever a Turkish scale prints can be read as that amount" {
  (kilos, printed) =
    each((0, "0"), (1, "1"), (10, "10"), (999, "999"), (1234, "1234"), (1234, "1.234"))
  for grams in 0..1000 {
    places = grams.zero_pad(3)
    expect readings("{printed},{places}").any(it => Number.read("{kilos}.{places}") == it)
  }
}

test "codes, lists, ranges, fractions and huge numbers aren't amounts" {
  digits =
    each("007", "38,39,40", "1.2.3", "3-4", "1/2", "8691234567890", "0.0000001", "9".repeat(99))
  expect readings(digits).is_empty()
}
