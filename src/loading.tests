import ./helpers { matcher_of }

// Returns where a definition with these attributes is flawed.
fn flaw_in(attributes: Str) -> Text {
  definition = `{"name": "x", "attributes": [` + attributes + "]}"
  _ = matcher_of(definition) catch error.Error(e) { return error.field_of(e) }
  "nowhere"
}

test "a flawed definition is refused" {
  size = `{"key": "size", "values": [{"name": "S", "synonyms": ["s"]}]}`
  expect flaw_in(size) == "nowhere"
  expect flaw_in("{size}, {size}") == "attributes[1].key"
  expect flaw_in(`{"key": "a"}`) == "attributes[0]"
  expect flaw_in(`{"key": "a", "values": [{"name": "--"}]}`) == "attributes[0].values[0]"
  expect flaw_in(`{"key": "a", "values": [{"name": "I"}, {"name": "ı"}]}`)
    == "attributes[0].values[1]"
  expect flaw_in(`{"key": "a", "values": [{"name": "I"}, {"name": "i"}]}`) == "nowhere"
  expect flaw_in(`{"key": "a", "values": [{"name": "S"}], "endings": ["a b"]}`)
    == "attributes[0].endings[0]"
  expect flaw_in(`{"key": "a", "values": [{"name": "S"}], "only_if_confirmed": true}`)
    == "attributes[0].only_if_confirmed"
}

test "a flawed quantity is refused" {
  (quantity, place) = each(
    (`"units": []`, "units"),
    (`"units": [{"name": "lt", "factor": 1000}]`, "units[0].factor"),
    (`"units": [{"name": "g"}, {"name": "G", "factor": 2}]`, "units[1]"),
    (`"units": [{"name": "g"}], "min": 2, "max": 1`, "min"),
    (
      `"units": [{"name": "g"}], "max": 1, "named": [{"amount": 2, "phrases": []}]`,
      "named[0].amount",
    ),
  )
  expect flaw_in(`{"key": "a", "quantity": {` + quantity + "}}") == "attributes[0].quantity.{place}"
}
