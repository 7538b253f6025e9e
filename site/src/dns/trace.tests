import ./helpers { named, records_of }

fn follow(lines: [Str], text: Str, kind: Kind = :a) -> Trace {
  trace(Zones(records_of(lines)), Query { name: named(text), kind })
}

fn Trace.names(self) -> List<Text> { @hops.map(hop => hop.name.text()) }

test "aliases are followed through a wildcard and into a child zone" {
  found = follow(
    [
      "acme www.acme CNAME x.apps.acme",
      "acme *.apps.acme CNAME web.eu.acme",
      "acme eu.acme NS ns.other",
      "eu.acme web.eu.acme A 192.0.2.1",
      "eu.acme web.eu.acme TXT not asked for",
    ],
    "www.acme",
  )

  expect found.names() == ["www.acme", "x.apps.acme", "web.eu.acme"]
  expect found.outcome is :answered(records) and records.map(record => record.id) == [3]
}

test "a missing name is told apart from a name with no record of the kind" {
  lines = ["acme a.b.acme TXT hello"]
  expect follow(lines, each("a.b.acme", "b.acme")).outcome == :no_data
  expect follow(lines, "c.acme").outcome == :no_name
}

test "a question about an alias itself isn't passed on" {
  found = follow(["acme www.acme CNAME gone.acme"], "www.acme", kind: :cname)
  expect found.hops.size == 1 and found.outcome is :answered(_)
}

test "a target that we have no records for is unchecked, and not missing" {
  lines = ["acme a.acme CNAME cdn.other", "acme b.acme CNAME x.eu.acme", "acme eu.acme NS ns.other"]
  expect follow(lines, "a.acme").outcome == :outside
  expect follow(lines, "b.acme").outcome == :delegated(named("acme"), named("eu.acme"))
}

test "a loop is given with the aliases that lead into it" {
  lines = ["acme in.acme CNAME a.acme", "acme a.acme CNAME b.acme", "acme b.acme CNAME a.acme"]
  found = follow(lines, "in.acme")
  expect found.names() == ["in.acme", "a.acme", "b.acme"] and found.outcome == :circle(1)
}

test "a wildcard can loop back to itself" {
  found = follow(["acme *.acme CNAME gone.acme"], "x.acme")
  expect found.names() == ["x.acme", "gone.acme"] and found.outcome == :circle(1)
}

test "a loop of 300 aliases is given in full" {
  lines = List.filled_by(300, i => "acme n{i}.acme CNAME n{(i + 1) % 300}.acme")
  found = follow(lines.map(line => line[..]), "n0.acme")
  expect found.hops.size == 300 and found.outcome == :circle(0)
}
