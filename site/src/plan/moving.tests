import ../dns/helpers { rows_of }
import ./generated { zones_of }
import ./shorthand { move, rows_after }

test "aliases follow a moved branch only if they're asked to" {
  lines = ["acme db.dev.acme A 1", "acme db.acme CNAME db.dev.acme", "acme mydev.acme A 2"]
  expect rows_after(lines, move("dev.acme", "test.acme", repoints: false))
    == ["acme db.test.acme A 1", "acme db.acme CNAME db.dev.acme", "acme mydev.acme A 2"]

  expect rows_after(lines, move("dev.acme", "test.acme"))[1] == "acme db.acme CNAME db.test.acme"
}

test "a branch joins the zone that answers at its new place" {
  lines = ["acme shop.acme A 1", "acme eu.acme NS ns.other", "eu.acme eu.acme NS ns.other"]
  expect rows_after(lines, move("shop.acme", "shop.eu.acme", repoints: false))[0]
    == "eu.acme shop.eu.acme A 1"
}

test "a branch that's moved beneath someone else's delegation stays in the parent zone" {
  lines = ["acme shop.acme A 1", "acme eu.acme NS ns.other"]
  expect rows_after(lines, move("shop.acme", "shop.eu.acme", repoints: false))[0]
    == "acme shop.eu.acme A 1"
}

test "a delegation takes its zone with it" {
  lines = ["acme eu.acme NS ns.other", "eu.acme www.eu.acme A 1"]
  expect rows_after(lines, move("eu.acme", "emea.acme", repoints: false))
    == ["acme emea.acme NS ns.other", "emea.acme www.emea.acme A 1"]
}

test "a rename in a child zone leaves a stale copy hidden" {
  lines = ["acme eu.acme NS ns.other", "acme a.eu.acme A stale", "eu.acme a.eu.acme A fresh"]
  expect rows_after(lines, move("a.eu.acme", "b.eu.acme", repoints: false))[1..]
    == ["acme b.eu.acme A stale", "eu.acme b.eu.acme A fresh"]
}

test "a move that makes no sense is refused" {
  lines = ["acme a.b.acme A 1", "acme x.c.acme A 2", "acme eu.acme NS ns.other"]
  expect rows_after(lines, move("z.acme", "y.acme", repoints: false)) fails :nothing_there(_)
  expect rows_after(lines, move("b.acme", "b.acme", repoints: false)) fails :same_place
  expect rows_after(lines, move("b.acme", "d.b.acme", repoints: false)) fails :into_itself
  expect rows_after(lines, move("b.acme", "c.acme", repoints: false)) fails :taken(_)
  expect rows_after(lines, move("b.acme", "b.other", repoints: false)) fails :outside(_)
  expect rows_after(lines, move("acme", "other", repoints: false)) fails :top_of_domain(_)
  expect rows_after(lines, move("eu.acme", "*.acme", repoints: false)) fails :wildcard_delegation

  label = "a".repeat(61)
  expect rows_after(
    lines,
    move("b.acme", "{label}.{label}.{label}.{label}.acme", repoints: false),
  ) fails :too_long
}

test "a move that would take a name in an SPF record past 253 characters is refused" {
  label = "a".repeat(60)
  start = "{label}.{label}.{label}.{label}"
  lines: List<Text> = ["acme b.acme A 1", "acme acme TXT \"v=spf1 a:{start}.b.acme.\""]
  expect rows_after(lines, move("b.acme", "four.acme"))[1]
    == "acme acme TXT \"v=spf1 a:{start}.fo\" \"ur.acme.\""
  expect rows_after(lines, move("b.acme", "fives.acme")) fails :too_long
  expect rows_after(lines, move("b.acme", "fives.acme", repoints: false))[1] == lines[1]

  // A name that was too long already is in nobody's way.
  other: List<Text> = ["acme b.acme A 1", "acme acme TXT \"v=spf1 a:{start}.{label}.acme\""]
  expect rows_after(other, move("b.acme", "c.acme"))[1] == other[1]
}

test "SPF records that a move makes the same are merged" {
  zones = zones_of("a.b A 192.0.2.1\n@ TXT \"v=spf1 a:B.acme\"\n@ TXT \"v=spf1 a:c.acme\"")
  after = move("b.acme", "c.acme").apply(zones)
  expect rows_of(after.records.filter(it => it.kind == :txt)) == [`acme acme TXT "v=spf1 a:c.acme"`]
}
