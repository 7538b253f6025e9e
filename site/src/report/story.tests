import ../dns/helpers { named }
import ../plan/generated { zones_of }

fn story(zone: Str, name: Str) -> Story {
  tell(zones_of(zone), Query { name: named(name), kind: :a })
}

test "a wildcard's answer is traced to the wildcard" {
  told = story("* A 192.0.2.1", "a.b.acme")
  expect told.hops[0].source == named("*.acme") and told.ending.detail == "192.0.2.1"
}

test "a wildcard that doesn't answer is explained" {
  zone = "* A 192.0.2.1\nx.a TXT hi\nb TXT hi\nc A 192.0.2.2"
  start = "The wildcard *.acme doesn't answer, since"
  expect story(zone, "a.acme").hops[0].wildcard_note
    == "{start} this name exists, if only because x.a.acme is beneath it."

  expect story(zone, "y.b.acme").hops[0].wildcard_note == "{start} b.acme has records of its own."
  expect story(zone, "b.acme").ending.detail == "b.acme only has TXT."
  expect story(zone, "c.acme").hops[0].wildcard_note is none
}

test "a handoff shows its route, its servers and what it hides" {
  hop = story("eu NS ns.other.\na.eu A 192.0.2.1", "a.eu.acme").hops[0]
  expect hop.route == [named("acme"), named("eu.acme")] and hop.source == named("eu.acme")
  expect hop.used.map(it => it.id) == [0] and hop.hidden.map(it => it.id) == [1]
}

test "a loop names every alias, and the one that it returns to" {
  told = story("in CNAME a\na CNAME b\nb CNAME a", "in.acme")
  expect told.loop_start == 1 and told.ending.detail == "in.acme → a.acme → b.acme → a.acme"
}
