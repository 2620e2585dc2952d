// What tests use to read a title without a server.
import json
import ./answers { Answer }
import ./contest { Reading }
import ./definition { Attribute, Definition }
import ./fields { Field, Title }
import ./matcher { Matcher }
import ./values { Value }
import ./words

pub fn matcher_of(definition: Str) -> Matcher {
  Matcher.new(json.decode_strict<Definition>(definition))
}

pub fn matcher_for(attribute: Attribute) -> Matcher {
  Matcher.new(Definition { name: "x", attributes: [attribute] })
}

// `answers` has the names that the seller has confirmed, by attribute. None says that there's none.
pub fn read(definition: Str, title: Title, answers: [(Text, Text?)] = []) -> Map<Text, Field> {
  var confirmed = Map<Text, Answer>()
  for (key, given) in answers {
    confirmed[key] = if given is some(text) { :value(Value { text }) } else { :no_value }
  }

  fields.extract(matcher_of(definition), title, confirmed)
}

// Shows each field that isn't empty. A tie's options follow a question mark, and a confirmed
// value follows an exclamation mark.
pub fn shown(by_key: Map<Text, Field>) -> Text {
  parts = by_key.filter_map((key, field) => match field {
    :empty => none
    :filled(reading) => some("{key}={reading.value.text}")
    :tied(options) => some("{key}?{options.map(it => it.value.text).sorted().join("|")}")
    :confirmed(:no_value, _) => some("{key}!")
    :confirmed(:value(value), cited) => some("{key}!{value.text}<{cited?.text else ""}>")
  })

  parts.join(" ")
}

// Also shows where each value or option is cited, and how it's spelled there.
pub fn shown_in_full(by_key: Map<Text, Field>) -> Text {
  citations = by_key.values().flat_map(field => offered(field)).map(it => {
    "{it.evidence.span.start}-{it.evidence.span.end} {it.evidence.spelling.name}"
  })

  if citations.is_empty() { shown(by_key) } else { "{shown(by_key)} at {citations.join(", ")}" }
}

pub fn offered(field: Field) -> List<Reading> {
  match field {
    :filled(reading) => List.filled(1, reading)
    :tied(options) => options
    :empty | :confirmed(_, _) => []
  }
}

// Checks that each citation is exact, and that no character supports two fields.
pub fn check_citations(title: Title, fields: Map<Text, Field>) {
  chars = title.char_list()
  var is_used = List.filled(chars.size, false)
  for _, field in fields {
    (cited, is_support) = match field {
      :empty => continue
      :filled(reading) => (List.filled(1, reading.evidence), true)
      :tied(options) => (options.map(it => it.evidence), false)
      :confirmed(_, cited) => (List.filled(1, cited else continue), true)
    }

    for it in cited {
      expect it.text.char_list() == chars[it.span.start..it.span.end]
      if not is_support { continue }
      for at in it.span.start..it.span.end { expect not replace(edit is_used[at], true) }
    }
  }
}

// Shows each candidate, with the characters that it covers.
pub fn found(definition: Str, title: Str) -> List<Text> {
  matcher = matcher_of(definition)
  (chars, split) = (title.char_list(), words.split(title))
  matcher.candidates(split).map(it => {
    typed =
      Text.from_chars(chars[split[it.words.start].chars.start..split[it.words.end - 1].chars.end])
    standing = if it.standing is :plain { "" } else { " {it.standing.name}" }
    spelling = if it.spelling is :exact { "" } else { " {it.spelling.name}" }
    "{matcher.attributes[it.attribute].key}={it.value.text} <{typed}>{spelling}{standing}"
  })
}
