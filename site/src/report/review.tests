import ../dns/helpers { named, records_of }
import ../dns/model
import ../dns/name { Name }
import ../dns/record { Content, Value }
import ../plan/generated { Action, Place, played, zones_of }
import ../plan/shorthand { delegate, line, move }
import ../plan/steps { Step }
import ./reviewing { listed, review_of, verdicts }

test "a move is blamed for the aliases that it breaks, and not for those that were broken" {
  text = "db.dev A 192.0.2.1\nold.dev CNAME gone\ndb CNAME db.dev"
  found = review_of(text, [move("dev.acme", "test.acme", repoints: false)], saved: [
    "db.acme", "db.test.acme",
  ])
  expect listed(found.caused) == ["dangling db.acme"] and found.dangling_count() == 1
  expect listed(found.inherited) == ["dangling old.test.acme"] and found.fixed.is_empty()
  expect verdicts(found.saved) == ["db.acme A broken", "db.test.acme A appears"]
  expect verdicts(found.unsaved) == ["db.dev.acme A broken"] and found.change_count() == 3
}

test "an alias that follows its target keeps its answer" {
  found = review_of("a A 192.0.2.1\nb CNAME a", [move("a.acme", "c.acme")], saved: ["b.acme"])
  expect verdicts(found.saved) == ["b.acme A rerouted"] and found.caused.is_empty()
}

test "a delegation hides records unless they're handed over" {
  text = "a.eu A 192.0.2.1\nb CNAME a.eu"
  left = review_of(text, [delegate("eu.acme", "ns.other")], saved: ["b.acme"])
  expect listed(left.caused) == ["unchecked b.acme", "hidden a.eu.acme"]
    and left.hidden_count() == 1
  expect left.saved[0].after.text(:a) == "Unchecked: a.eu.acme at ns.other"

  handed = review_of(text, [delegate("eu.acme", "ns.other", hands_over: true)], saved: ["b.acme"])
  expect handed.caused.is_empty() and handed.change_count() == 0
}

test "taking back a delegation brings its stale records to life" {
  found = review_of("eu NS ns.other.\na.eu A 192.0.2.1", [:take_back(named("eu.acme"))])
  expect listed(found.caused) == ["revealed a.eu.acme"]
}

test "a new server isn't taken for the one that it replaces" {
  before = delegate("eu.acme", "ns1.eu.acme").apply(zones_of("a A 192.0.2.1"))
  after = delegate("eu.acme", "ns2.eu.acme").apply(before)
  found = review(Survey(before), Survey(after), [])
  expect listed(found.caused) == ["no_glue eu.acme"] and found.inherited.is_empty()
}

test "a new record isn't taken for a made-up one that an earlier step removed" {
  // Nothing delegates to eu, so the SOA record that's made up for it is hidden.
  before = steps.starting_zones(records_of(["acme us.acme NS ns.other", "eu.acme a.eu.acme A 1"]))
  (line, caused): (Str, List<Text>) =
    each(("acme www.acme A 2", []), ("acme www.us.acme A 2", ["hidden www.us.acme"]))
  plan: List<Step> = [:delete_branch(named("eu.acme")), :add(records_of([line])[0].content(), 60)]
  found = review(Survey(before), Survey(steps.play(before, plan).zones), [])
  expect listed(found.caused) == caused and found.inherited.is_empty()
}

test "a new record beneath a name takes that name away from the wildcard" {
  value = Value { before: `"token"` }
  content = Content { zone: named("acme"), name: named("_check.pr7.acme"), kind: :txt, value }
  found = review_of("* A 192.0.2.1", [:add(content, 60)])
  expect listed(found.caused) == ["blocked pr7.acme"]
  expect verdicts(found.unsaved)
    == ["pr7.acme A broken", "*.pr7.acme A broken", "_check.pr7.acme A broken"]
}

test "a name is checked for every kind that it got from a wildcard or an alias" {
  content = Content { zone: named("acme"), name: named("a.acme"), kind: :a, value: Value {} }
  found = review_of("* MX 1 mail.other.\nb CNAME a", [:add(content, 60)])
  expect verdicts(found.unsaved) == ["a.acme MX broken", "*.a.acme MX broken", "b.acme MX broken"]
}

test "deleting an outside alias isn't counted as clearing something up" {
  found = review_of("a.x CNAME cdn.other.\nb.x CNAME gone", [:delete_branch(named("x.acme"))])
  expect listed(found.fixed) == ["dangling b.x.acme"]
}

test "new servers for a branch that was already unchecked are a change" {
  found = review_of("eu NS old.other.", [delegate("eu.acme", "ns.other")])
  expect verdicts(found.unsaved) == ["eu.acme A changed"]
}

test "an alias whose target is left to a wildcard counts as dangling" {
  found = review_of("* A 192.0.2.1\na A 192.0.2.1\nb CNAME a", [:delete_branch(named("a.acme"))])
  expect listed(found.caused) == ["masked b.acme"] and found.dangling_count() == 1
  expect found.change_count() == 0 and not found.is_all_clear()
}

test "a record that stays hidden isn't said to come back, and doesn't spoil the all-clear" {
  found = review_of("eu NS ns.other.\na.eu A 192.0.2.1\na.us A 192.0.2.2", [
    delegate("us.acme", "ns.other", hands_over: true),
  ])
  expect listed(found.inherited) == ["hidden a.eu.acme"] and found.is_all_clear()
}

test "an alias that's left behind at a delegation is said to spoil its zone" {
  found = review_of("shop CNAME shops.other.", [delegate("shop.acme", "ns.other")])
  expect listed(found.caused) == ["hidden shop.acme", "conflict shop.acme"]
}

test "a stale delegation, or a stale address for a server, is said to come back" {
  text = "eu NS ns.other.\nde.eu NS gone.other.\nns.eu A 192.0.2.1"
  expect listed(review_of(text, [:take_back(named("eu.acme"))]).caused)
    == ["revealed de.eu.acme", "revealed ns.eu.acme"]

  inside = delegate("eu.acme", "ns.eu.acme")
  expect listed(review_of(text, [inside]).caused) == ["revealed ns.eu.acme"]
}

test "deleting one of a wildcard's records isn't blamed for the names that already block it" {
  text = "* A 192.0.2.1\n* TXT a\nx.old TXT b"
  found = review_of(text, [:delete(line("* A 192.0.2.1"))])
  expect listed(found.inherited) == ["blocked old.acme"]
  expect found.caused.is_empty() and found.fixed.is_empty()
}

fn blockers(all: [Finding]) -> List<Name> {
  all.filter(it => it.issue == :blocked).map(it => it.query.name)
}

test "a name that blocks a wildcard both today and with the plan is already there" (
  past: List<Action>,
  plan: List<Action>,
) {
  set_time_limit(120s)
  zones = played(zones_of("* A 192.0.2.1\n* TXT a\na.a TXT b\na.b TXT c"), past)
  (before, after) = (Survey(zones), Survey(played(zones, plan)))
  found = review(before, after, [])
  for name in blockers(after.findings) {
    expect blockers(found.caused + found.inherited).count(it => it == name) == 1
    if not blockers(before.findings).has(name) { continue }
    expect blockers(found.inherited).has(name) and not blockers(found.fixed).has(name)
  }
}

test "a target that's edited to a missing name is blamed on the plan, and on nothing else" (
  past: List<Action>,
  target: Place,
) {
  zones =
    played(zones_of("c CNAME gone\nb MX 1 gone\na NS gone\n{each("", "* A 192.0.2.1")}"), past)
  before = Survey(zones)
  for record in zones.records {
    if record.kind == :soa or record.value.target is none { continue }
    var edited = record.content()
    edited.value.target = target.named()
    after = Step.change(record.content(), edited, record.ttl).apply(zones) catch _ { continue }

    is_missing = match model.resolve(after.records, target.text, follows_aliases: false).ending {
      :no_name => true
      :found(records) =>
        records.any(it => it.name != target.named()) and not records.any(it => it.kind == :cname)
      :back_to(_) | :unchecked => false
    }

    if not is_missing or standing(after, record).is_silent() { continue }
    found = review(before, Survey(after), [])
    counts = [found.caused, found.inherited, found.fixed].map(all => {
      all.count(it => it.issue is :dangling | :masked and it.id.record_id == record.id)
    })

    expect counts == [1, 0, 0] and not found.is_all_clear()
  }
}

fn point(alias: Str, from: Str, to: Str) -> Step {
  [was, now] =
    records_of(["acme {alias} CNAME {from}", "acme {alias} CNAME {to}"]) else panic("there are two")
  :change(was.content(), now.content(), 60)
}

test "a missing target is only blamed on a plan that leaves it edited" {
  text = "old CNAME gone.x\napp.x A 192.0.2.1\nz A 192.0.2.2"
  (away, back) =
    (point("old.acme", "gone.x.acme", "b.x.acme"), point("old.acme", "b.x.acme", "gone.x.acme"))
  follow = move("x.acme", "y.acme")
  onto_taken = move("x.acme", "z.acme")
  cases: List<(List<Step>, Bool)> = [
    ([point("old.acme", "gone.x.acme", "gone.x.acme")], false),
    ([away, back], false),
    ([away, back, follow], false),
    ([follow, move("y.acme", "w.acme")], false),
    ([follow, point("old.acme", "gone.y.acme", "gone.x.acme")], false),
    ([away, follow], true),
    (
      [move("x.acme", "y.acme", repoints: false), point("old.acme", "gone.x.acme", "gone.y.acme")],
      true,
    ),
    ([onto_taken, point("old.acme", "gone.x.acme", "gone.z.acme")], true),
  ]

  for (plan, is_blamed) in cases {
    found = review_of(text, plan, skips: plan.count(step => step == onto_taken))
    expect listed(found.caused + found.inherited) == ["dangling old.acme"]
      and found.fixed.is_empty()
    expect found.inherited.is_empty() == is_blamed
  }
}

test "a new priority leaves a missing target already there" {
  found = review_of("@ MX 10 gone", [:change(line("@ MX 10 gone"), line("@ MX 20 gone"), 60)])
  expect listed(found.inherited) == ["dangling acme"] and found.caused.is_empty()
}

test "a repair that's masked by a wildcard isn't also no longer found" {
  text = "old CNAME gone\n*.x A 192.0.2.1"
  found = review_of(text, [point("old.acme", "gone.acme", "typo.x.acme")])
  expect listed(found.caused) == ["masked old.acme"] and found.fixed.is_empty()
}

test "a step's preview has each risk that it adds to the report, and no other" (
  plan: List<Action>,
) {
  set_time_limit(120s)
  text = "a NS a.a\na DS 2371 13 2 1f987cc6\na.a A 192.0.2.100\nb NS x.other.\nb DS 1"
  today = zones_of(text)
  var taken = List<Step>()
  for action in plan.first_items(8) {
    so_far = steps.play(today, taken)
    step = action.step(so_far.zones)
    shown = preview(today, Survey(so_far.zones), so_far.moves, step, []) catch _ { continue }
    earlier = review_of(text, taken).caused
    taken.push(step)
    later = review_of(text, taken).caused.filter(it => it.issue.is_risk())

    expect shown.caused.all(it => later.has(it) or not it.issue.is_risk())
    for risk in later.filter(it => not shown.caused.has(it)) {
      expect earlier.any(it => it.query.name == risk.query.name and it.detail == risk.detail)
    }
  }
}
