import ../dns/helpers { named, records_of, rows_of }
import ./generated { zones_of }
import ./steps { Step }

fn move(lines: [Str], from: Str, to: Str, repoints: Bool = false) -> List<Text> {
  rows_of(Move { from: named(from), to: named(to), repoints }.apply(Zones(records_of(lines))))
}

test "aliases follow a moved branch only if they're asked to" {
  lines = ["acme db.dev.acme A 1", "acme db.acme CNAME db.dev.acme", "acme mydev.acme A 2"]
  expect move(lines, "dev.acme", "test.acme")
    == ["acme db.test.acme A 1", "acme db.acme CNAME db.dev.acme", "acme mydev.acme A 2"]

  expect move(lines, "dev.acme", "test.acme", repoints: true)[1]
    == "acme db.acme CNAME db.test.acme"
}

test "a branch joins the zone that answers at its new place" {
  lines = ["acme shop.acme A 1", "acme eu.acme NS ns.other", "eu.acme eu.acme NS ns.other"]
  expect move(lines, "shop.acme", "shop.eu.acme")[0] == "eu.acme shop.eu.acme A 1"
}

test "a branch that's moved beneath someone else's delegation stays in the parent zone" {
  lines = ["acme shop.acme A 1", "acme eu.acme NS ns.other"]
  expect move(lines, "shop.acme", "shop.eu.acme")[0] == "acme shop.eu.acme A 1"
}

test "a delegation takes its zone with it" {
  lines = ["acme eu.acme NS ns.other", "eu.acme www.eu.acme A 1"]
  expect move(lines, "eu.acme", "emea.acme")
    == ["acme emea.acme NS ns.other", "emea.acme www.emea.acme A 1"]
}

test "a rename in a child zone leaves a stale copy hidden" {
  lines = ["acme eu.acme NS ns.other", "acme a.eu.acme A stale", "eu.acme a.eu.acme A fresh"]
  expect move(lines, "a.eu.acme", "b.eu.acme")[1..]
    == ["acme b.eu.acme A stale", "eu.acme b.eu.acme A fresh"]
}

test "a move that makes no sense is refused" {
  lines = ["acme a.b.acme A 1", "acme x.c.acme A 2", "acme eu.acme NS ns.other"]
  expect move(lines, "z.acme", "y.acme") fails :nothing_there(_)
  expect move(lines, "b.acme", "b.acme") fails :same_place
  expect move(lines, "b.acme", "d.b.acme") fails :into_itself
  expect move(lines, "b.acme", "c.acme") fails :taken(_)
  expect move(lines, "b.acme", "b.other") fails :outside(_)
  expect move(lines, "acme", "other") fails :top_of_domain(_)
  expect move(lines, "eu.acme", "*.acme") fails :wildcard_delegation

  label = "a".repeat(61)
  expect move(lines, "b.acme", "{label}.{label}.{label}.{label}.acme") fails :too_long
}

test "a move that would take a name in an SPF record past 253 characters is refused" {
  label = "a".repeat(60)
  start = "{label}.{label}.{label}.{label}"
  lines: List<Text> = ["acme b.acme A 1", "acme acme TXT \"v=spf1 a:{start}.b.acme.\""]
  expect move(lines, "b.acme", "four.acme", repoints: true)[1]
    == "acme acme TXT \"v=spf1 a:{start}.fo\" \"ur.acme.\""
  expect move(lines, "b.acme", "fives.acme", repoints: true) fails :too_long
  expect move(lines, "b.acme", "fives.acme")[1] == lines[1]

  // A name that was too long already is in nobody's way.
  other: List<Text> = ["acme b.acme A 1", "acme acme TXT \"v=spf1 a:{start}.{label}.acme\""]
  expect move(other, "b.acme", "c.acme", repoints: true)[1] == other[1]
}

test "SPF records that a move makes the same are merged" {
  zones = zones_of("a.b A 192.0.2.1\n@ TXT \"v=spf1 a:B.acme\"\n@ TXT \"v=spf1 a:c.acme\"")
  after =
    Step.move(Move { from: named("b.acme"), to: named("c.acme"), repoints: true }).apply(zones)
  expect rows_of(after.records.filter(it => it.kind == :txt)) == [`acme acme TXT "v=spf1 a:c.acme"`]
}
