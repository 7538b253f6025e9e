import ../plan/generated { zones_of }

const zone = "b.a A 192.0.2.1\nb.a TXT hi\nz CNAME gone\neu NS ns.other.\nx.eu A 192.0.2.2\n* TXT a"

fn outline() -> Map<Text, Node> { nodes(zones_of(zone), findings.findings(zones_of(zone))) }

test "each name has a node, after its parent" {
  expect outline().keys()
    == ["acme", "*.acme", "a.acme", "b.a.acme", "eu.acme", "x.eu.acme", "z.acme"]
  expect outline()["acme"].parent is none and outline()["b.a.acme"].parent == "a.acme"
  expect outline()["a.acme"].shown is none and outline()["b.a.acme"].others == 1
}

test "a branch counts the records and problems in it" {
  expect outline().values().map(node => node.record_count) == [7, 1, 2, 2, 2, 1, 1]
  expect outline().values().map(node => node.problem_count) == [3, 0, 1, 0, 1, 1, 1]
  expect outline()["eu.acme"].is_cut and outline()["x.eu.acme"].region == :foreign
}

test "a search keeps the way to each match" {
  found = matching(zones_of(zone), outline(), each(" X.EU", "192.0.2.2", "hidden"))
  expect found.map(node => node.name.text()) == ["acme", "eu.acme", "x.eu.acme"]
}

test "a search finds a tag in either case" {
  zones = zones_of("eu NS ns.other.\neu DS 1\nus NS ns.other.")
  marked = nodes(zones, [findings.about(zones.records[1], :stale_ds, "")])
  found = matching(zones, marked, each("DS at risk", "ds at risk"))
  expect found.map(node => node.name.text()) == ["acme", "eu.acme"]
}
