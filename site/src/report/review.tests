import ../dns/helpers { named, records_of }
import ../dns/lookup { look_up }
import ../dns/model
import ../dns/name { Name }
import ../dns/record { Content, Kind, Value }
import ../plan/generated { Action, Place, What, choice, played, zones_after, zones_of }
import ../plan/shorthand { delegate, line, move }
import ../plan/steps { Step }
import ./answers { Answer }
import ./reviewing { listed, review_of, verdicts }

test "a move is blamed for the aliases that it breaks, and not for those that were broken" {
  text = "db.dev A 192.0.2.1\nold.dev CNAME gone\ndb CNAME db.dev"
  found = review_of(text, [move("dev.acme", "test.acme", repoints: false)], saved: [
    "db.acme", "db.test.acme",
  ])
  expect listed(found.caused) == ["dangling db.acme"] and found.dangling_count() == 1
  expect listed(found.inherited) == ["dangling old.test.acme"] and found.fixed.is_empty()
  expect verdicts(found.saved) == ["db.acme A broken", "db.test.acme A appears"]
  expect verdicts(found.unsaved) == ["db.dev.acme A broken"] and found.change_count() == 3
}

test "an alias that follows its target keeps its answer" {
  found = review_of("a A 192.0.2.1\nb CNAME a", [move("a.acme", "c.acme")], saved: ["b.acme"])
  expect verdicts(found.saved) == ["b.acme A rerouted"] and found.caused.is_empty()
}

test "a delegation hides records unless they're handed over" {
  text = "a.eu A 192.0.2.1\nb CNAME a.eu"
  left = review_of(text, [delegate("eu.acme", "ns.other")], saved: ["b.acme"])
  expect listed(left.caused) == ["unchecked b.acme", "hidden a.eu.acme"]
    and left.hidden_count() == 1
  expect left.saved[0].after.text(:a) == "Unchecked: a.eu.acme at ns.other"

  handed = review_of(text, [delegate("eu.acme", "ns.other", hands_over: true)], saved: ["b.acme"])
  expect handed.caused.is_empty() and handed.change_count() == 0
}

test "taking back a delegation brings its stale records to life" {
  found = review_of("eu NS ns.other.\na.eu A 192.0.2.1", [:take_back(named("eu.acme"))])
  expect listed(found.caused) == ["revealed a.eu.acme"]
}

test "a new server isn't taken for the one that it replaces" {
  before = delegate("eu.acme", "ns1.eu.acme").apply(zones_of("a A 192.0.2.1"))
  after = delegate("eu.acme", "ns2.eu.acme").apply(before)
  found = review(Survey(before), Survey(after), [])
  expect listed(found.caused) == ["no_glue eu.acme"] and found.inherited.is_empty()
}

test "a new record isn't taken for a made-up one that an earlier step removed" {
  // Nothing delegates to eu, so the SOA record that's made up for it is hidden.
  before = steps.starting_zones(records_of(["acme us.acme NS ns.other", "eu.acme a.eu.acme A 1"]))
  (line, caused): (Str, List<Text>) =
    each(("acme www.acme A 2", []), ("acme www.us.acme A 2", ["hidden www.us.acme"]))
  plan: List<Step> = [:delete_branch(named("eu.acme")), :add(records_of([line])[0].content(), 60)]
  found = review(Survey(before), Survey(steps.play(before, plan).zones), [])
  expect listed(found.caused) == caused and found.inherited.is_empty()
}

test "a new record beneath a name takes that name away from the wildcard" {
  value = Value { before: `"token"` }
  content = Content { zone: named("acme"), name: named("_check.pr7.acme"), kind: :txt, value }
  found = review_of("* A 192.0.2.1", [:add(content, 60)])
  expect listed(found.caused) == ["blocked pr7.acme"]
  expect verdicts(found.unsaved)
    == ["pr7.acme A broken", "*.pr7.acme A broken", "_check.pr7.acme A broken"]
}

// The changes that some more lines make to a zone file.
fn changes_from(text: Str, more: Str) -> List<Text> {
  verdicts(answers.all_changes(zones_of(text), zones_of("{text}\n{more}")))
}

test "the names beneath a new name have a row for each kind that the wildcard gave them" {
  expect changes_from("* A 192.0.2.1\n* TXT a", "eu A 192.0.2.1\neu TXT a")
    == ["*.eu.acme A broken", "*.eu.acme TXT broken"]
  expect changes_from("* CNAME cdn.other.", "eu CNAME cdn.other.") == ["*.eu.acme A broken"]
  expect changes_from("* CNAME gone.lb\nlb A 192.0.2.1", "eu A 192.0.2.1").is_empty()
}

test "a row for the names beneath is only left out if one further up has the same change" {
  expect changes_from("* A 192.0.2.1", "*.eu A 192.0.2.2\ndb.eu A 192.0.2.1")
    == ["eu.acme A broken", "*.db.eu.acme A broken", "*.eu.acme A changed"]
  expect changes_from("* A 192.0.2.1", "eu NS ns.other.\ndb.eu A 192.0.2.1")
    == ["eu.acme A unchecked", "*.eu.acme A unchecked", "db.eu.acme A unchecked"]

  without_wildcard = answers.all_changes(zones_of("* A 192.0.2.1"), zones_of("eu A 192.0.2.1"))
  expect verdicts(without_wildcard) == ["*.acme A broken"]
}

test "there's no row for the names beneath a literal star, or beneath the longest name" {
  expect changes_from("* A 192.0.2.1", "eu A 192.0.2.1\n*.eu A 192.0.2.1").is_empty()

  parent = ["a".repeat(63); 3].join(".")
  for (size, rows) in [(54, 1), (55, 0)] {
    expect changes_from("*.{parent} A 192.0.2.1", "{"b".repeat(size)}.{parent} A 192.0.2.1").size
      == rows
  }
}

test "a name is checked for every kind that it got from a wildcard or an alias" {
  content = Content { zone: named("acme"), name: named("a.acme"), kind: :a, value: Value {} }
  found = review_of("* MX 1 mail.other.\nb CNAME a", [:add(content, 60)])
  expect verdicts(found.unsaved) == ["a.acme MX broken", "*.a.acme MX broken", "b.acme MX broken"]
}

test "deleting an outside alias isn't counted as clearing something up" {
  found = review_of("a.x CNAME cdn.other.\nb.x CNAME gone", [:delete_branch(named("x.acme"))])
  expect listed(found.fixed) == ["dangling b.x.acme"]
}

test "new servers for a branch that was already unchecked are a change" {
  found = review_of("eu NS old.other.", [delegate("eu.acme", "ns.other")])
  expect verdicts(found.unsaved) == ["eu.acme A changed"]
}

test "the order of a delegation's servers isn't a change" {
  (one, other) =
    (zones_of("eu NS a.other.\neu NS b.other."), zones_of("eu NS b.other.\neu NS a.other."))
  expect answers.all_changes(one, other).is_empty()
}

test "an alias whose target is left to a wildcard counts as dangling" {
  found = review_of("* A 192.0.2.1\na A 192.0.2.1\nb CNAME a", [:delete_branch(named("a.acme"))])
  expect listed(found.caused) == ["caught b.acme"] and found.dangling_count() == 1
  expect found.change_count() == 0 and not found.is_all_clear()
}

test "a record that stays hidden isn't said to come back, and doesn't spoil the all-clear" {
  found = review_of("eu NS ns.other.\na.eu A 192.0.2.1\na.us A 192.0.2.2", [
    delegate("us.acme", "ns.other", hands_over: true),
  ])
  expect listed(found.inherited) == ["hidden a.eu.acme"] and found.is_all_clear()
}

test "the order of a name's addresses isn't a change" {
  (one, other) =
    (zones_of("a A 192.0.2.1\na A 192.0.2.2"), zones_of("a A 192.0.2.2\na A 192.0.2.1"))
  expect answers.compare(one, other, Query { name: named("a.acme"), kind: :a }).verdict == :same
}

test "no address stops answering without being reported" (past: List<Action>, plan: List<Action>) {
  (before, after) = (zones_after(past), zones_after(past + plan))
  found = review(Survey(before), Survey(after), [])
  for record in before.records {
    own = look_up(before, record.name).records
    if record.kind != :a or not own.has(record) or own.any(it => it.kind == :cname) { continue }

    query = Query { name: record.name, kind: :a }
    now = answers.answer_of(after, trace.trace(after, query))
    still_answers = now is :values(values) and values.has(record.value.text())
    expect still_answers or found.unsaved.any(change => change.query == query)
  }
}

// Zones that start with a wildcard, and what a plan makes of them.
fn wildcard_zones(past: [Action], plan: [Action]) -> (Zones, Zones) {
  start = [Action.address(:star)] + past
  (zones_after(start), zones_after(start + plan))
}

// Every name over these parts, down to four below the domain. No generated zone has "new".
fn names_beneath(top: Name) -> List<Name> {
  if top.depth() > 4 { return [] }
  children = [top.child("a"), top.child("b"), top.child("new")]
  children + [top.child("*")] + children.flat_map(child => names_beneath(child))
}

fn exists_in_either(before: Zones, after: Zones, name: Name) -> Bool {
  [before.records[..], after.records[..]].any(
    all => all.any(it => it.name.is_within(name) and name.is_within(it.zone))
  )
}

// What happens to a name, in words that leave the name itself out.
fn fate(found: Comparison) -> (Kind, Answer, Text) {
  now: Text = match found.after {
    :delegated(name, servers) if name == found.query.name => "Handed to {servers.join(", ")}"
    else => found.after.text(found.query.kind)
  }

  (found.query.kind, found.before, now)
}

fn stands_for(row: Comparison, found: Comparison) -> Bool {
  row.query.name.is_wildcard()
    and found.query.name.is_beneath(row.query.name.parent())
    and fate(row) == fate(found)
}

// What the slow resolver gives a name, for each kind that it has an answer of. An alias that leads
// to someone else's name counts as an address.
fn slow_answers(zones: Zones, name: Name) -> Map<Kind, List<Text>> {
  slow = model.resolve(zones.records, name.text())
  var values = Map<Kind, List<Text>>()
  match slow.ending {
    :found(records) => for record in records.sorted_by(it => it.value.text()) {
      values.get_or_insert(record.kind, []).push(record.value.text())
    }
    :unchecked if slow.path.size > 1 => values[:a] = ["Ask for {slow.path[slow.path.size - 1]}"]
    else => {}
  }

  values
}

test "no name loses or changes an answer of any kind without a row that covers it" (
  wildcard: What,
  past: List<Action>,
  plan: List<Action>,
) {
  set_time_limit(120s)

  // The alias leads to a name that only the wildcard answers for.
  start = [Action.add(:star, wildcard), :add(:star, :text), :alias(:ab, :c)]
  before = zones_after(each(start[..], [Action.address(:star)], []) + past)
  after = played(before, plan)
  rows = review(Survey(before), Survey(after), []).unsaved
  for name in Set.of(names_beneath(named("acme")) + before.records.map(it => it.name)) {
    now = slow_answers(after, name)
    for kind, was in slow_answers(before, name) {
      if kind is :soa | :ds or now.get(kind) == was { continue }

      found = answers.compare(before, after, Query { name: copy name, kind })
      is_covered =
        not exists_in_either(before, after, name) and rows.any(row => stands_for(row, found))
      expect rows.has(found) or is_covered
    }
  }
}

test "a name that keeps its values has no row" (past: List<Action>, plan: List<Action>) {
  (before, after) = wildcard_zones(past, plan)
  for row in review(Survey(before), Survey(after), []).unsaved {
    :values(values) = row.before else continue
    expect slow_answers(before, row.query.name).get(row.query.kind) == values
    expect slow_answers(after, row.query.name).get(row.query.kind) != values
  }
}

test "no name loses or changes a wildcard's answer without a row that covers it" (
  past: List<Action>,
  plan: List<Action>,
) {
  start: List<Action> = each([], [:add(:star, :text), :alias(:ab, :c)])
  (before, after) = wildcard_zones(start + past, plan)
  rows = review(Survey(before), Survey(after), []).unsaved
  for name in names_beneath(named("acme")) {
    hops = trace.trace(before, Query { name, kind: :a }).hops
    if not hops.any(hop => hop.found is :wildcard(_)) { continue }

    for kind in [Kind.a, :aaaa, :mx, :txt, :ns] {
      found = answers.compare(before, after, Query { name: copy name, kind })
      if found.before.is_failure() or found.before == found.after { continue }

      // An unchecked answer is the same for every kind, and is listed once, as an address.
      if found.before.is_unchecked() and kind != :a { continue }

      is_covered =
        not exists_in_either(before, after, name) and rows.any(row => stands_for(row, found))
      expect rows.has(found) or is_covered
    }
  }
}

test "a row for names that don't exist is true of them, and says something new" (
  past: List<Action>,
  plan: List<Action>,
) {
  (before, after) = wildcard_zones(past, plan)
  rows = review(Survey(before), Survey(after), []).unsaved
  expect Set.of(rows.map(row => row.query)).size == rows.size
  for row in rows.filter(it => not exists_in_either(before, after, it.query.name)) {
    top = row.query.name.parent()
    expect exists_in_either(before, after, top) and not top.labels.has("*")

    beneath = Query { name: top.child("new").child("a"), kind: row.query.kind }
    found = answers.compare(before, after, beneath)
    expect look_up(before, beneath.name).found is :wildcard(_) and found.before != found.after
    expect rows.filter(other => stands_for(other, found)) == [row]
  }
}

test "an alias that's left behind at a delegation is said to spoil its zone" {
  found = review_of("shop CNAME shops.other.", [delegate("shop.acme", "ns.other")])
  expect listed(found.caused) == ["hidden shop.acme", "conflict shop.acme"]
}

test "a stale delegation, or a stale address for a server, is said to come back" {
  text = "eu NS ns.other.\nde.eu NS gone.other.\nns.eu A 192.0.2.1"
  expect listed(review_of(text, [:take_back(named("eu.acme"))]).caused)
    == ["revealed de.eu.acme", "revealed ns.eu.acme"]

  inside = delegate("eu.acme", "ns.eu.acme")
  expect listed(review_of(text, [inside]).caused) == ["revealed ns.eu.acme"]
}

test "deleting one of a wildcard's records isn't blamed for the names that already block it" {
  text = "* A 192.0.2.1\n* TXT a\nx.old TXT b"
  found = review_of(text, [:delete(line("* A 192.0.2.1"))])
  expect listed(found.inherited) == ["blocked old.acme"]
  expect found.caused.is_empty() and found.fixed.is_empty()
}

fn blockers(all: [Finding]) -> List<Name> {
  all.filter(it => it.issue == :blocked).map(it => it.query.name)
}

test "a name that blocks a wildcard both today and with the plan is already there" (
  past: List<Action>,
  plan: List<Action>,
) {
  set_time_limit(120s)
  zones = played(zones_of("* A 192.0.2.1\n* TXT a\na.a TXT b\na.b TXT c"), past)
  (before, after) = (Survey(zones), Survey(played(zones, plan)))
  found = review(before, after, [])
  for name in blockers(after.findings) {
    expect blockers(found.caused + found.inherited).count(it => it == name) == 1
    if not blockers(before.findings).has(name) { continue }
    expect blockers(found.inherited).has(name) and not blockers(found.fixed).has(name)
  }
}

test "a target that's edited to a missing name is blamed on the plan, and on nothing else" (
  past: List<Action>,
  target: Place,
) {
  zones =
    played(zones_of("c CNAME gone\nb MX 1 gone\na NS gone\n{each("", "* A 192.0.2.1")}"), past)
  before = Survey(zones)
  for record in zones.records {
    if record.kind == :soa or record.value.target is none { continue }
    var edited = record.content()
    edited.value.target = target.named()
    after = Step.change(record.content(), edited, record.ttl).apply(zones) catch _ { continue }

    is_missing = match model.resolve(after.records, target.text, follows_aliases: false).ending {
      :no_name => true
      :found(records) =>
        records.any(it => it.name != target.named()) and not records.any(it => it.kind == :cname)
      :back_to(_) | :unchecked => false
    }

    if not is_missing or standing(after, record).is_silent() { continue }
    found = review(before, Survey(after), [])
    counts = [found.caused, found.inherited, found.fixed].map(all => {
      all.count(it => it.issue is :dangling | :caught and it.id.record_id == record.id)
    })

    expect counts == [1, 0, 0] and not found.is_all_clear()
  }
}

fn point(alias: Str, from: Str, to: Str) -> Step {
  [was, now] =
    records_of(["acme {alias} CNAME {from}", "acme {alias} CNAME {to}"]) else panic("there are two")
  :change(was.content(), now.content(), 60)
}

test "a missing target is only blamed on a plan that leaves it edited" {
  text = "old CNAME gone.x\napp.x A 192.0.2.1\nz A 192.0.2.2"
  (away, back) =
    (point("old.acme", "gone.x.acme", "b.x.acme"), point("old.acme", "b.x.acme", "gone.x.acme"))
  follow = move("x.acme", "y.acme")
  onto_taken = move("x.acme", "z.acme")
  cases: List<(List<Step>, Bool)> = [
    ([point("old.acme", "gone.x.acme", "gone.x.acme")], false),
    ([away, back], false),
    ([away, back, follow], false),
    ([follow, move("y.acme", "w.acme")], false),
    ([follow, point("old.acme", "gone.y.acme", "gone.x.acme")], false),
    ([away, follow], true),
    (
      [move("x.acme", "y.acme", repoints: false), point("old.acme", "gone.x.acme", "gone.y.acme")],
      true,
    ),
    ([onto_taken, point("old.acme", "gone.x.acme", "gone.z.acme")], true),
  ]

  for (plan, is_blamed) in cases {
    found = review_of(text, plan, skips: plan.count(step => step == onto_taken))
    expect listed(found.caused + found.inherited) == ["dangling old.acme"]
      and found.fixed.is_empty()
    expect found.inherited.is_empty() == is_blamed
  }
}

test "a new priority leaves a missing target already there" {
  found = review_of("@ MX 10 gone", [:change(line("@ MX 10 gone"), line("@ MX 20 gone"), 60)])
  expect listed(found.inherited) == ["dangling acme"] and found.caused.is_empty()
}

test "a repair that's masked by a wildcard isn't also no longer found" {
  text = "old CNAME gone\n*.x A 192.0.2.1"
  found = review_of(text, [point("old.acme", "gone.acme", "typo.x.acme")])
  expect listed(found.caused) == ["caught old.acme"] and found.fixed.is_empty()
}

test "no run of moves counts as editing a target" (
  past: List<Action>,
  moves: List<(Place, Place, Bool)>,
) {
  before = zones_after(past)
  outcome = steps.play(before, moves.map(it => move(it.0.text, it.1.text, repoints: it.2)))
  expect retargeted(before, outcome.zones, outcome.moves).is_empty()
}

test "a step's preview has each risk that it adds to the report, and no other" (
  plan: List<Action>,
) {
  set_time_limit(120s)
  text = "a NS a.a\na DS 2371 13 2 1f987cc6\na.a A 192.0.2.100\nb NS x.other.\nb DS 1"
  today = zones_of(text)
  var taken = List<Step>()
  for action in plan.first_items(8) {
    so_far = steps.play(today, taken)
    step = action.step(so_far.zones)
    shown = preview(today, Survey(so_far.zones), so_far.moves, step, []) catch _ { continue }
    earlier = review_of(text, taken).caused
    taken.push(step)
    later = review_of(text, taken).caused.filter(it => it.issue.is_risk())

    expect shown.caused.all(it => later.has(it) or not it.issue.is_risk())
    for risk in later.filter(it => not shown.caused.has(it)) {
      expect earlier.any(it => it.query.name == risk.query.name and it.detail == risk.detail)
    }
  }
}

fn changes_between(before: Str, after: Str) -> List<Text> {
  verdicts(answers.all_changes(zones_of(before), zones_of(after)))
}

test "an ALIAS for someone else's name counts once, and each of Route 53's counts by itself" {
  expect changes_between("a ALIAS x.other.", "a ALIAS y.other.") == ["a.acme A changed"]

  pair = `a ALIAS four.other. ; route53={"Type":"A"}`
    + "\n"
    + `a ALIAS six.other. ; route53={"Type":"AAAA"}`
  expect changes_between(pair, pair.replace("six", "ipv6")) == ["a.acme AAAA changed"]
  expect changes_between(pair, pair.replace("other", "otter"))
    == ["a.acme A changed", "a.acme AAAA changed"]
}

test "a CNAME that becomes an ALIAS for the same outside name loses its other types, in one row" {
  expect changes_between("a CNAME x.other.", "a ALIAS x.other.") == ["a.acme MX broken"]
}

test "a choice that ends elsewhere has one row, even if it had no answer of that type" {
  api = "api CNAME blue {choice("b")}\napi CNAME green {choice("g")}\n"
  (before, after, rows): (Str, Str, List<Text>) = each(
    ("", "green A 192.0.2.2", ["api.acme A appears"]),
    ("", "green TXT hi", ["api.acme A changed"]),
    ("blue A 192.0.2.1", "blue A 192.0.2.1\nblue AAAA ::1", ["api.acme AAAA appears"]),
    ("blue CNAME x.other.", "blue CNAME y.other.", ["api.acme A changed", "blue.acme A changed"]),
  )

  expect changes_between(api + before, api + after) == rows
}

test "choices that swap their values change, and choices in another order don't" {
  (blue, green) = (choice("b"), choice("g"))
  before = "a A 192.0.2.1 {blue}\na A 192.0.2.2 {green}"
  expect changes_between(before, "a A 192.0.2.2 {blue}\na A 192.0.2.1 {green}")
    == ["a.acme A changed"]
  expect changes_between(before, "a A 192.0.2.2 {green}\na A 192.0.2.1 {blue}").is_empty()
}
