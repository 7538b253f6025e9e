import ./helpers { named, records_of }

// The example zone of RFC 4592, section 2.2.1.
fn rfc_example() -> Zones {
  Zones(records_of([
    "example example NS ns.example.com",
    "example *.example TXT this is a wildcard",
    "example sub.*.example TXT this is not a wildcard",
    "example host1.example A 192.0.2.1",
    "example _ssh._tcp.host1.example SRV 0 0 22",
    "example _ssh._tcp.host2.example SRV 0 0 22",
    "example subdel.example NS ns.example.com",
  ]))
}

fn values(zones: Zones, text: Str) -> List<Text> {
  look_up(zones, named(text)).records.map(record => record.value.text())
}

test "the wildcard answers for the names that RFC 4592 says it does" {
  text = each("host3.example", "foo.bar.example")
  expect look_up(rfc_example(), named(text)).found == :wildcard(named("*.example"))
  expect values(rfc_example(), text) == ["this is a wildcard"]
}

test "the wildcard doesn't answer for the names that RFC 4592 says it doesn't" {
  zones = rfc_example()
  expect values(zones, "host1.example") == ["192.0.2.1"]
  expect values(zones, "sub.*.example") == ["this is not a wildcard"]
  expect look_up(zones, named("_telnet._tcp.host1.example")).found == :missing
  expect look_up(zones, named("ghost.*.example")).found == :missing
  expect authority(zones, named("host.subdel.example"))
    == :delegated(named("example"), named("subdel.example"))
}

test "a name that only has children exists, so the wildcard doesn't answer for it" {
  lookup = look_up(rfc_example(), named("host2.example"))
  expect lookup.found == :exact and lookup.records.is_empty()
}

test "beneath a delegation, only the child zone answers" {
  zones = Zones(records_of([
    "acme *.acme A 192.0.2.9",
    "acme eu.acme NS ns.other",
    "acme eu.acme A 192.0.2.1",
    "acme shop.eu.acme A 192.0.2.2",
    "acme old.eu.acme A 192.0.2.3",
    "eu.acme shop.eu.acme A 198.51.100.2",
  ]))

  expect values(zones, "shop.eu.acme") == ["198.51.100.2"]
  expect values(zones, each("eu.acme", "old.eu.acme", "new.eu.acme")).is_empty()
}

test "a zone that nothing delegates to doesn't answer" {
  zones = Zones(records_of(["acme a.eu.acme A 192.0.2.1", "eu.acme a.eu.acme A 198.51.100.1"]))
  expect values(zones, "a.eu.acme") == ["192.0.2.1"]
}

test "a name in none of the zones is outside" {
  expect authority(rfc_example(), named("www.example.org")) == :outside
  expect authority(Zones([]), named("example")) == :outside
}
