import ../dns/helpers { named, records_of, rows_of }

fn delegate(lines: [Str], cut: Str, server: Str, hands_over: Bool) -> List<Text> {
  delegation = Delegation { cut: named(cut), servers: [named(server)], hands_over }
  rows_of(delegation.apply(Zones(records_of(lines))))
}

test "a delegation that hands nothing over only adds its NS record" {
  expect delegate(["acme a.eu.acme A 1"], "eu.acme", "ns.other", false)
    == ["acme a.eu.acme A 1", "acme eu.acme NS ns.other"]
}

test "handing over makes a whole zone, and leaves the glue and the DS record in the parent" {
  lines = ["acme www.acme A 1", "acme ns.eu.acme A 2", "acme eu.acme TXT hi", "acme eu.acme DS 3"]
  expect delegate(lines, "eu.acme", "ns.eu.acme", true) == [
    "acme www.acme A 1",
    "eu.acme ns.eu.acme A 2",
    "eu.acme eu.acme TXT hi",
    "acme eu.acme DS 3",
    "acme ns.eu.acme A 2",
    "acme eu.acme NS ns.eu.acme",
    "eu.acme eu.acme NS ns.eu.acme",
    "eu.acme eu.acme SOA ns.eu.acme. hostmaster.eu.acme. 1 7200 900 1209600 300",
  ]
}

test "only a server's address is kept as glue" {
  rows = delegate(["acme ns.eu.acme TXT hi", "acme www.eu.acme A 1"], "eu.acme", "ns.eu.acme", true)
  expect rows.filter(row => row.starts_with("acme ")) == ["acme eu.acme NS ns.eu.acme"]
}

test "delegating again replaces the servers on both sides" {
  lines = ["acme eu.acme NS old.other", "eu.acme eu.acme NS old.other", "eu.acme eu.acme SOA x"]
  expect delegate(lines, "eu.acme", "new.other", false)
    == ["eu.acme eu.acme SOA x", "acme eu.acme NS new.other", "eu.acme eu.acme NS new.other"]
}

test "some names can't be delegated" {
  lines = ["acme www.acme A 1"]
  expect delegate(lines, "acme", "ns.other", true) fails :top_of_domain(_)
  expect delegate(lines, "eu.other", "ns.other", true) fails :outside(_)
  expect delegate(lines, "*.acme", "ns.other", true) fails :wildcard_delegation

  nobody = Delegation { cut: named("eu.acme"), servers: [], hands_over: true }
  expect nobody.apply(Zones(records_of(lines))) fails :no_servers
}

test "taking a branch back returns its records, and keeps the delegations beneath it" {
  zones = Zones(records_of([
    "acme eu.acme NS ns.other",
    "acme eu.acme DS 1",
    "acme old.eu.acme A 2",
    "eu.acme eu.acme SOA x",
    "eu.acme eu.acme NS ns.other",
    "eu.acme de.eu.acme NS ns.de",
  ]))

  expect rows_of(take_back(zones, named("eu.acme")))
    == ["acme de.eu.acme NS ns.de", "acme old.eu.acme A 2"]

  expect take_back(zones, named("old.eu.acme")) fails :not_delegated(_)
}

test "a hidden NS record in a third zone outlasts a delegation of its name, and its taking back" {
  lines = [
    "acme eu.acme NS ns.other",
    "acme de.eu.acme NS stale.other",
    "eu.acme de.eu.acme NS old.other",
  ]
  expect delegate(lines, "de.eu.acme", "new.other", false)
    == [lines[0], lines[1], "eu.acme de.eu.acme NS new.other"]
  expect rows_of(take_back(Zones(records_of(lines)), named("de.eu.acme"))) == [lines[0], lines[1]]
}
