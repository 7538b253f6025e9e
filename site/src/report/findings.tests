import ../dns/model
import ../dns/trace { trace }
import ../plan/generated { Action, choice, zones_after, zones_of }

fn found(text: Str) -> List<Text> {
  findings(zones_of(text)).map(it => "{it.issue.name} {it.query.name.text()}: {it.detail}")
}

test "a healthy zone has no findings" {
  expect found("@ NS ns.other.\n@ MX 1 mail\nmail AAAA ::1\nkey CNAME text\ntext TXT hi").is_empty()
}

test "ordinary records beneath a delegation are hidden, but glue isn't" {
  expect found("eu NS ns.eu\nns.eu A 192.0.2.1\nshop.eu CNAME gone")
    == ["hidden shop.eu.acme: gone.acme. is hidden by the delegation of eu.acme."]
}

test "a zone that nothing delegates to is hidden" {
  expect found("a A 192.0.2.1\neu.acme. SOA ns admin 1 1 1 1 1")
    == ["hidden eu.acme: Nothing delegates to its zone, eu.acme."]
}

test "an alias dangles if its chain ends at a missing or an empty name" {
  expect found("a CNAME b\nb CNAME gone\nc CNAME d\nx.d TXT hi\nm MX 1 x.d") == [
    "dangling a.acme: It leads to gone.acme, which doesn't exist.",
    "dangling b.acme: Its target, gone.acme, doesn't exist.",
    "dangling c.acme: Its target, d.acme, has no records.",
    "dangling m.acme: Its target, x.d.acme, has no address.",
  ]
}

test "a wildcard that masks a dangling alias is reported" {
  expect found("* A 192.0.2.1\na CNAME gone")
    == ["masked a.acme: gone.acme doesn't exist, so *.acme answers instead."]
}

test "a loop is written in full, once for itself and once for each way in" {
  expect found("a CNAME b\nb CNAME c\nc CNAME a\nin CNAME b\nme CNAME me") == [
    "circle a.acme: a.acme → b.acme → c.acme → a.acme",
    "circle in.acme: in.acme → b.acme → c.acme → a.acme → b.acme",
    "circle me.acme: me.acme → me.acme",
  ]
}

test "a second alias at the same name doesn't mask a loop" {
  expect found("a CNAME b\nb CNAME b\nc A 192.0.2.1\nb CNAME c")
    .has("circle b.acme: b.acme → b.acme")
}

test "outside targets are unchecked, and never dangling" {
  expect found("a CNAME x.other.\nb CNAME x.eu\neu NS ns.other.") == [
    "unchecked a.acme: Its target, x.other, is outside your zones.",
    "unchecked b.acme: Its target, x.eu.acme, is up to the servers of eu.acme.",
  ]
}

test "an alias at the top of a zone conflicts with its SOA record" {
  expect findings(zones_of("@ CNAME a\na A 192.0.2.1")).map(it => it.issue) == [:conflict]
}

test "a server inside its own branch needs glue" {
  expect found("eu NS ns.eu")
    == ["no_glue eu.acme: ns.eu.acme is inside the branch, so acme needs its address too."]
  expect found("eu NS ns.eu\nns.eu AAAA 2001:db8::1").is_empty()
}

test "an empty name blocks only the wildcard that's beside it" {
  expect found("*.pr A 192.0.2.1\n_acme.7.pr TXT a\nb.7.pr TXT b\nx._tcp.pr TXT c\nx.y.z TXT d")
    == [
      "blocked 7.pr.acme: It exists because of the names beneath it, so *.pr.acme doesn't answer for it.",
    ]
}

test "findings have ids of their own, and no loop goes unreported" (actions: List<Action>) {
  zones = zones_after(actions)
  all = findings(zones)
  expect Set.of(all.map(finding => finding.id)).size == all.size

  has_loop =
    zones.records.any(it => trace(zones, Query { name: it.name, kind: :a }).outcome is :circle(_))
  expect has_loop == all.any(finding => finding.issue == :circle)
}

test "a target dangles exactly when the slow resolver finds nothing of use there" (
  actions: List<Action>,
) {
  zones = zones_after(actions)
  all = findings(zones)
  for record in zones.records {
    target = record.value.target else continue
    is_dead = match model.resolve(zones.records, target.text()).ending {
      :no_name => true
      :found(records) if record.kind == :cname => records.is_empty()
      :found(records) => not records.any(it => it.kind is :a | :aaaa)
      :back_to(_) | :unchecked => false
    }

    is_in_use = record.kind != :soa and standing(zones, record) is :answers | :handoff
    expect all.any(it => it.issue == :dangling and it.record == record) == (is_dead and is_in_use)
  }
}

test "which records can share a name" {
  (a_alias, aaaa_alias) =
    (`ALIAS x.other. ; route53={"Type":"A"}`, `ALIAS x.other. ; route53={"Type":"AAAA"}`)
  blue_alias = `ALIAS x.other. ; route53={"Type":"A","SetIdentifier":"blue"}`
  (blue, green) = (choice("blue"), choice("green"))
  cases: List<(Text, Text, List<Text>)> = [
    ("ALIAS x.other.", "MX 1 x.other.", []),
    ("ALIAS x.other.", "AAAA ::1", ["conflict ALIAS"]),
    ("ALIAS x.other.", "ALIAS y.other.", ["conflict ALIAS", "conflict ALIAS"]),
    ("ALIAS x.other.", "CNAME x.other.", ["conflict ALIAS", "conflict CNAME"]),
    (a_alias, "AAAA ::1", []),
    (a_alias, aaaa_alias, []),
    (a_alias, "A 192.0.2.1", ["conflict A ALIAS"]),
    (a_alias, "A 192.0.2.1 {green}", ["conflict A ALIAS"]),
    (blue_alias, "A 192.0.2.1 {green}", []),
    (blue_alias, "A 192.0.2.1 {blue}", ["conflict A ALIAS"]),
    ("CNAME x.other. {blue}", "CNAME x.other. {green}", []),
    ("CNAME x.other. {blue}", "CNAME y.other. {blue}", ["conflict CNAME", "conflict CNAME"]),
    ("CNAME x.other. {blue}", "CNAME x.other.", ["conflict CNAME", "conflict CNAME"]),
    ("CNAME x.other. {blue}", "A 192.0.2.1 {green}", ["conflict CNAME"]),
    ("A 192.0.2.1 {blue}", "A 192.0.2.2 {blue}", []),
    ("A 192.0.2.1 {blue}", "A 192.0.2.1", ["unrouted A"]),
    ("A 192.0.2.1 {blue}", "AAAA ::1", []),
  ]

  for (one, other, conflicts) in cases {
    all = findings(zones_of("a {one}\na {other}")).filter(it => it.issue.tag == "conflict")
    expect all.map(it => "{it.issue.name} {it.record?.kind.text() else ""}") == conflicts
  }
}

test "a provider alias dangles if its target has no address that it covers" {
  zone = "six AAAA ::1\ntext TXT hi\n"
  expect found(zone + "a ALIAS six").is_empty()
  expect found(zone + "a ALIAS text") == ["dangling a.acme: Its target, text.acme, has no address."]
  expect found(zone + `a ALIAS six ; route53={"Type":"A"}`)
    == ["dangling a.acme: Its target, six.acme, has no A record."]
}

test "a dangling provider alias's name still exists, but has no address" {
  expect found("a ALIAS gone\nb CNAME a\nm MX 1 a") == [
    "dangling a.acme: Its target, gone.acme, doesn't exist.",
    "dangling m.acme: It leads to gone.acme, which doesn't exist.",
  ]
}

test "a provider alias can be hidden, masked or unchecked, and is never glue" {
  expect found("eu NS ns.eu\nns.eu ALIAS a\na ALIAS x.pr\n*.pr A 192.0.2.1\nb ALIAS x.other.") == [
    "masked a.acme: x.pr.acme doesn't exist, so *.pr.acme answers instead.",
    "unchecked b.acme: Its target, x.other, is outside your zones.",
    "no_glue eu.acme: ns.eu.acme is inside the branch, so acme needs its address too.",
    "hidden ns.eu.acme: a.acme. is hidden by the delegation of eu.acme.",
  ]
}

test "a loop through a provider alias is reported, even if it's only for AAAA" {
  expect found("a ALIAS b{each("", ` ; route53={"Type":"AAAA"}`)}\nb CNAME a")
    == ["circle a.acme: a.acme → b.acme → a.acme"]
}

test "a choice dangles by itself, and an alias for its name only if every choice fails" {
  zone = "www CNAME api\napi CNAME blue {choice("b")}\napi CNAME green {choice("g")}"
  expect found("{zone}\nblue A 192.0.2.1")
    == ["dangling api.acme: The choice “g” dangles. Its target, green.acme, doesn't exist."]
  expect found(zone).map(line => Text(line.cut(':').0))
    == ["dangling api.acme", "dangling api.acme", "dangling www.acme"]
}

test "two loops that share their first record are both reported" {
  expect found("a CNAME b\nb CNAME a {choice("p")}\nb CNAME c {choice("q")}\nc CNAME a") == [
    "circle a.acme: a.acme → b.acme → a.acme",
    "circle b.acme: b.acme → c.acme → a.acme → b.acme",
    "circle c.acme: c.acme → a.acme → b.acme → c.acme",
  ]
}

test "a choice whose target is masked says which it is, and a plain record has none to name" {
  zones = zones_of("* A 192.0.2.1\na CNAME gone {generated.choice("blue")}\nb CNAME gone")
  reason = "gone.acme doesn't exist, so *.acme answers instead."
  expect findings(zones).map(it => it.detail) == ["The choice “blue” dangles. {reason}", reason]
}
