import ../dns/helpers { named }
import ../plan/generated { choice, zones_of }

fn story(zone: Str, name: Str) -> Story {
  tell(zones_of(zone), Query { name: named(name), kind: :a })
}

test "a wildcard's answer is traced to the wildcard" {
  told = story("* A 192.0.2.1", "a.b.acme")
  expect told.hops[0].source == named("*.acme") and told.ending.detail == "192.0.2.1"
}

test "a wildcard that doesn't answer is explained" {
  zone = "* A 192.0.2.1\nx.a TXT hi\nb TXT hi\nc A 192.0.2.2"
  start = "The wildcard *.acme doesn't answer, since"
  expect story(zone, "a.acme").hops[0].wildcard_note
    == "{start} this name exists, if only because x.a.acme is beneath it."

  expect story(zone, "y.b.acme").hops[0].wildcard_note == "{start} b.acme has records of its own."
  expect story(zone, "b.acme").ending.detail == "b.acme only has TXT."
  expect story(zone, "c.acme").hops[0].wildcard_note is none
}

test "a handoff shows its route, its servers and what it hides" {
  hop = story("eu NS ns.other.\na.eu A 192.0.2.1", "a.eu.acme").hops[0]
  expect hop.route == [named("acme"), named("eu.acme")] and hop.source == named("eu.acme")
  expect hop.used.map(it => it.id) == [0] and hop.hidden.map(it => it.id) == [1]
}

test "a loop names every alias, and the one that it returns to" {
  told = story("in CNAME a\na CNAME b\nb CNAME a", "in.acme")
  expect told.loop_start == 1 and told.ending.detail == "in.acme → a.acme → b.acme → a.acme"
}

test "every choice is followed, through a further routed name, and each name is told once" {
  told = story(
    """
      www CNAME api
      api CNAME eu {choice("x")}
      api ALIAS gone {choice("y")}
      api CNAME one {choice("z")}
      eu CNAME one {choice("p")}
      eu CNAME cdn.other. {choice("q")}
      one A 192.0.2.1
      """,
    "www.acme",
  )

  expect told.hops.map(it => (Text(it.name.label()), it.used.size, it.is_last)) == [
    ("www", 1, false), ("api", 3, false), ("eu", 2, false), ("one", 1, true), ("cdn", 0, true),
    ("gone", 0, false),
  ]
  expect told.hops[3].choice_note == "By z, at api.acme, or by p, at eu.acme."
  expect told.ending.lines
    == ["x: 192.0.2.1 or Unchecked: cdn.other", "y: No A record", "z: 192.0.2.1"]
}

test "each loop through a choice is given in full, once" {
  told = story(
    """
      api CNAME a {choice("x")}
      api CNAME in {choice("y")}
      a CNAME b
      b CNAME api {choice("p")}
      b CNAME api {choice("q")}
      in CNAME me
      me CNAME me
      """,
    "api.acme",
  )

  expect told.ending.lines[2..] == [
    "Alias loop: api.acme → a.acme → b.acme → api.acme",
    "Alias loop: api.acme → in.acme → me.acme → me.acme",
    "Alias loop: b.acme → api.acme → a.acme → b.acme",
  ]
}

test "forty routed names in a row, with a million million paths, are traced" {
  lines = List.filled_by(80, i => "n{i / 2} CNAME n{i / 2 + 1} {choice("c{i % 2}")}")
  told = story("{lines.join("\n")}\nn40 A 192.0.2.1", "n0.acme")
  expect told.hops.size == 41 and told.ending.lines == ["c0: 192.0.2.1", "c1: 192.0.2.1"]
}
