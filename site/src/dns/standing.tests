import ./helpers { named, records_of }

test "each record's standing is found" {
  records = records_of([
    "acme acme NS ns.other",
    "acme eu.acme NS ns1.eu.acme",
    "acme eu.acme DS 1 2 3 ab",
    "acme ns1.eu.acme A 192.0.2.1",
    "acme eu.acme MX 10 mail",
    "acme ns1.eu.acme TXT not an address",
    "acme deep.eu.acme NS ns2.eu.acme",
    "acme ns2.eu.acme A 192.0.2.2",
    "eu.acme ns1.eu.acme A 192.0.2.1",
    "us.acme www.us.acme A 192.0.2.3",
  ])

  hidden = Standing.hidden(named("eu.acme"))
  expect records.map(record => standing(Zones(records), record))
    == [:answers, :handoff, :handoff, :glue, hidden, hidden, hidden, hidden, :answers, :stranded]
}

test "an address is only glue for a server that its own zone lists" {
  records = records_of([
    "acme ns.eu.acme A 192.0.2.1",
    "acme eu.acme NS ns.other",
    "eu.acme eu.acme NS ns.eu.acme",
  ])
  expect standing(Zones(records), records[0]) == :hidden(named("eu.acme"))
}

test "an address isn't glue for an NS record that's hidden itself" {
  records = records_of([
    "acme host.eu.acme A 192.0.2.1",
    "acme eu.acme NS ns.other",
    "acme us.acme NS ns.other",
    "acme old.us.acme NS host.eu.acme",
  ])
  expect standing(Zones(records), records[0]) == :hidden(named("eu.acme"))
}
