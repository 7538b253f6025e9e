import ../dns/helpers { named, records_of, rows_of }
import ./shorthand { delegate, rows_after }

test "a delegation that hands nothing over only adds its NS record" {
  expect rows_after(["acme a.eu.acme A 1"], delegate("eu.acme", "ns.other"))
    == ["acme a.eu.acme A 1", "acme eu.acme NS ns.other"]
}

test "handing over makes a whole zone, and leaves the glue and the DS record in the parent" {
  lines = ["acme www.acme A 1", "acme ns.eu.acme A 2", "acme eu.acme TXT hi", "acme eu.acme DS 3"]
  expect rows_after(lines, delegate("eu.acme", "ns.eu.acme", hands_over: true)) == [
    "acme www.acme A 1",
    "eu.acme ns.eu.acme A 2",
    "eu.acme eu.acme TXT hi",
    "acme eu.acme DS 3",
    "acme ns.eu.acme A 2",
    "acme eu.acme NS ns.eu.acme",
    "eu.acme eu.acme NS ns.eu.acme",
    "eu.acme eu.acme SOA ns.eu.acme. hostmaster.eu.acme. 1 7200 900 1209600 300",
  ]
}

test "only a server's address is kept as glue" {
  rows = rows_after(
    ["acme ns.eu.acme TXT hi", "acme www.eu.acme A 1"],
    delegate("eu.acme", "ns.eu.acme", hands_over: true),
  )
  expect rows.filter(row => row.starts_with("acme ")) == ["acme eu.acme NS ns.eu.acme"]
}

test "delegating again replaces the servers on both sides" {
  lines = ["acme eu.acme NS old.other", "eu.acme eu.acme NS old.other", "eu.acme eu.acme SOA x"]
  expect rows_after(lines, delegate("eu.acme", "new.other"))
    == ["eu.acme eu.acme SOA x", "acme eu.acme NS new.other", "eu.acme eu.acme NS new.other"]
}

test "some names can't be delegated" {
  lines = ["acme www.acme A 1"]
  expect rows_after(lines, delegate("acme", "ns.other", hands_over: true)) fails :top_of_domain(_)
  expect rows_after(lines, delegate("eu.other", "ns.other", hands_over: true)) fails :outside(_)
  expect rows_after(
    lines,
    delegate("*.acme", "ns.other", hands_over: true),
  ) fails :wildcard_delegation

  nobody = Delegation { cut: named("eu.acme"), servers: [], hands_over: true }
  expect nobody.apply(Zones(records_of(lines))) fails :no_servers
}

test "taking a branch back returns its records, and keeps the delegations beneath it" {
  zones = Zones(records_of([
    "acme eu.acme NS ns.other",
    "acme eu.acme DS 1",
    "acme old.eu.acme A 2",
    "eu.acme eu.acme SOA x",
    "eu.acme eu.acme NS ns.other",
    "eu.acme de.eu.acme NS ns.de",
  ]))

  expect rows_of(take_back(zones, named("eu.acme")))
    == ["acme de.eu.acme NS ns.de", "acme old.eu.acme A 2"]

  expect take_back(zones, named("old.eu.acme")) fails :not_delegated(_)
}

test "a hidden NS record in a third zone outlasts a delegation of its name, and its taking back" {
  lines = [
    "acme eu.acme NS ns.other",
    "acme de.eu.acme NS stale.other",
    "eu.acme de.eu.acme NS old.other",
  ]
  expect rows_after(lines, delegate("de.eu.acme", "new.other"))
    == [lines[0], lines[1], "eu.acme de.eu.acme NS new.other"]
  expect rows_of(take_back(Zones(records_of(lines)), named("de.eu.acme"))) == [lines[0], lines[1]]
}
