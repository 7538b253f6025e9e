test "a name is read in any case, with or without its final dot" {
  expect parse(" WWW.Acme.example. ").labels == ["example", "acme", "www"]
  expect parse("_dmarc.acme.example").text() == "_dmarc.acme.example"
  expect parse(`\052.acme.example`).is_wildcard()
}

test "a malformed name is refused" {
  expect parse("") fails :empty
  expect parse("a..example") fails :empty_label
  expect parse("web*.example") fails :partial_star
  expect parse("café.example") fails :bad_character
  expect parse("a b.example") fails :bad_character
}

test "the limits on length are exact" {
  label = "a".repeat(63)
  longest = "{label}.{label}.{label}.{"b".repeat(61)}"
  expect parse(longest).text().size == 253
  expect parse("{longest}b") fails :long_name
  expect parse("{label}a.example") fails :long_label
  expect parse_under("a", parse(longest)) fails :long_name
}

test "being within a branch goes by whole parts, and not by spelling" {
  acme = parse("acme.example")
  expect parse("www.acme.example").is_beneath(acme)
  expect acme.is_within(acme) and not acme.is_beneath(acme)
  expect not parse("notacme.example").is_within(acme)
}

test "a zone file writes a name relative to its origin" {
  acme = parse("acme.example")
  expect acme.text_under(acme) == "@"
  expect parse("a.b.acme.example").text_under(acme) == "a.b"
  expect parse("other.example").text_under(acme) == "other.example."
}

test "a moved name keeps the parts that are beneath the branch" {
  (from, to) = (parse("dev.acme.example"), parse("test.eu.acme.example"))
  expect parse("db.dev.acme.example").moved(from, to).text() == "db.test.eu.acme.example"
  expect parse("mydev.acme.example").moved(from, to).text() == "mydev.acme.example"
}
