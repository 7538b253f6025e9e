import ../dns/helpers { named }
import ../dns/model
import ../plan/generated { Action, What, choice, played, zones_after, zones_of }
import ./review
import ./reviewing { verdicts }
import ./survey { Survey }

fn changes_between(before: Str, after: Str) -> List<Text> {
  verdicts(all_changes(zones_of(before), zones_of(after)))
}

// The changes that some more lines make to a zone file.
fn changes_from(text: Str, more: Str) -> List<Text> { changes_between(text, "{text}\n{more}") }

test "the names beneath a new name have a row for each kind that the wildcard gave them" {
  expect changes_from("* A 192.0.2.1\n* TXT a", "eu A 192.0.2.1\neu TXT a")
    == ["*.eu.acme A broken", "*.eu.acme TXT broken"]
  expect changes_from("* CNAME cdn.other.", "eu CNAME cdn.other.") == ["*.eu.acme A broken"]
  expect changes_from("* CNAME gone.lb\nlb A 192.0.2.1", "eu A 192.0.2.1").is_empty()
}

test "a row for the names beneath is only left out if one further up has the same change" {
  expect changes_from("* A 192.0.2.1", "*.eu A 192.0.2.2\ndb.eu A 192.0.2.1")
    == ["eu.acme A broken", "*.db.eu.acme A broken", "*.eu.acme A changed"]
  expect changes_from("* A 192.0.2.1", "eu NS ns.other.\ndb.eu A 192.0.2.1")
    == ["eu.acme A unchecked", "*.eu.acme A unchecked", "db.eu.acme A unchecked"]

  without_wildcard = all_changes(zones_of("* A 192.0.2.1"), zones_of("eu A 192.0.2.1"))
  expect verdicts(without_wildcard) == ["*.acme A broken"]
}

test "there's no row for the names beneath a literal star, or beneath the longest name" {
  expect changes_from("* A 192.0.2.1", "eu A 192.0.2.1\n*.eu A 192.0.2.1").is_empty()

  parent = ["a".repeat(63); 3].join(".")
  for (size, rows) in [(54, 1), (55, 0)] {
    expect changes_from("*.{parent} A 192.0.2.1", "{"b".repeat(size)}.{parent} A 192.0.2.1").size
      == rows
  }
}

test "the order of a delegation's servers isn't a change" {
  (one, other) =
    (zones_of("eu NS a.other.\neu NS b.other."), zones_of("eu NS b.other.\neu NS a.other."))
  expect all_changes(one, other).is_empty()
}

test "the order of a name's addresses isn't a change" {
  (one, other) =
    (zones_of("a A 192.0.2.1\na A 192.0.2.2"), zones_of("a A 192.0.2.2\na A 192.0.2.1"))
  expect compare(one, other, Query { name: named("a.acme"), kind: :a }).verdict == :same
}

test "an ALIAS for someone else's name counts once, and each of Route 53's counts by itself" {
  expect changes_between("a ALIAS x.other.", "a ALIAS y.other.") == ["a.acme A changed"]

  pair = `a ALIAS four.other. ; route53={"Type":"A"}`
    + "\n"
    + `a ALIAS six.other. ; route53={"Type":"AAAA"}`
  expect changes_between(pair, pair.replace("six", "ipv6")) == ["a.acme AAAA changed"]
  expect changes_between(pair, pair.replace("other", "otter"))
    == ["a.acme A changed", "a.acme AAAA changed"]
}

test "a CNAME that becomes an ALIAS for the same outside name loses its other types, in one row" {
  expect changes_between("a CNAME x.other.", "a ALIAS x.other.") == ["a.acme MX broken"]
}

test "a choice that ends elsewhere has one row, even if it had no answer of that type" {
  api = "api CNAME blue {choice("b")}\napi CNAME green {choice("g")}\n"
  (before, after, rows): (Str, Str, List<Text>) = each(
    ("", "green A 192.0.2.2", ["api.acme A appears"]),
    ("", "green TXT hi", ["api.acme A changed"]),
    ("blue A 192.0.2.1", "blue A 192.0.2.1\nblue AAAA ::1", ["api.acme AAAA appears"]),
    ("blue CNAME x.other.", "blue CNAME y.other.", ["api.acme A changed", "blue.acme A changed"]),
  )

  expect changes_between(api + before, api + after) == rows
}

test "choices that swap their values change, and choices in another order don't" {
  (blue, green) = (choice("b"), choice("g"))
  before = "a A 192.0.2.1 {blue}\na A 192.0.2.2 {green}"
  expect changes_between(before, "a A 192.0.2.2 {blue}\na A 192.0.2.1 {green}")
    == ["a.acme A changed"]
  expect changes_between(before, "a A 192.0.2.2 {green}\na A 192.0.2.1 {blue}").is_empty()
}

// The rows as the report has them, when no name is saved.
fn reported(before: Zones, after: Zones) -> List<Comparison> {
  review.review(Survey(before), Survey(after), []).unsaved
}

test "no address stops answering without being reported" (past: List<Action>, plan: List<Action>) {
  (before, after) = (zones_after(past), zones_after(past + plan))
  rows = reported(before, after)
  for record in before.records {
    own = look_up(before, record.name).records
    if record.kind != :a or not own.has(record) or own.any(it => it.kind == :cname) { continue }

    query = Query { name: record.name, kind: :a }
    now = answer_of(after, trace(after, query))
    still_answers = now is :values(values) and values.has(record.value.text())
    expect still_answers or rows.any(change => change.query == query)
  }
}

// Zones that start with a wildcard, and what a plan makes of them.
fn wildcard_zones(past: [Action], plan: [Action]) -> (Zones, Zones) {
  start = [Action.address(:star)] + past
  (zones_after(start), zones_after(start + plan))
}

// Every name over these parts, down to four below the domain. No generated zone has "new".
fn names_beneath(top: Name) -> List<Name> {
  if top.depth() > 4 { return [] }
  children = [top.child("a"), top.child("b"), top.child("new")]
  children + [top.child("*")] + children.flat_map(child => names_beneath(child))
}

fn exists_in_either(before: Zones, after: Zones, name: Name) -> Bool {
  [before.records[..], after.records[..]].any(
    all => all.any(it => it.name.is_within(name) and name.is_within(it.zone))
  )
}

// What happens to a name, in words that leave the name itself out.
fn fate(found: Comparison) -> (Kind, Answer, Text) {
  now: Text = match found.after {
    :delegated(name, servers) if name == found.query.name => "Handed to {servers.join(", ")}"
    else => found.after.text(found.query.kind)
  }

  (found.query.kind, found.before, now)
}

fn stands_for(row: Comparison, found: Comparison) -> Bool {
  row.query.name.is_wildcard()
    and found.query.name.is_beneath(row.query.name.parent())
    and fate(row) == fate(found)
}

// What the slow resolver gives a name, for each kind that it has an answer of. An alias that leads
// to someone else's name counts as an address.
fn slow_answers(zones: Zones, name: Name) -> Map<Kind, List<Text>> {
  slow = model.resolve(zones.records, name.text())
  var values = Map<Kind, List<Text>>()
  match slow.ending {
    :found(records) => for record in records.sorted_by(it => it.value.text()) {
      values.get_or_insert(record.kind, []).push(record.value.text())
    }
    :unchecked if slow.path.size > 1 => values[:a] = ["Ask for {slow.path[slow.path.size - 1]}"]
    else => {}
  }

  values
}

test "no name loses or changes an answer of any kind without a row that covers it" (
  wildcard: What,
  past: List<Action>,
  plan: List<Action>,
) {
  set_time_limit(120s)

  // The alias leads to a name that only the wildcard answers for.
  start = [Action.add(:star, wildcard), :add(:star, :text), :alias(:ab, :c)]
  before = zones_after(each(start[..], [Action.address(:star)], []) + past)
  after = played(before, plan)
  rows = reported(before, after)
  for name in Set.of(names_beneath(named("acme")) + before.records.map(it => it.name)) {
    now = slow_answers(after, name)
    for kind, was in slow_answers(before, name) {
      if kind is :soa | :ds or now.get(kind) == was { continue }

      found = compare(before, after, Query { name: copy name, kind })
      is_covered =
        not exists_in_either(before, after, name) and rows.any(row => stands_for(row, found))
      expect rows.has(found) or is_covered
    }
  }
}

test "a name that keeps its values has no row" (past: List<Action>, plan: List<Action>) {
  (before, after) = wildcard_zones(past, plan)
  for row in reported(before, after) {
    :values(values) = row.before else continue
    expect slow_answers(before, row.query.name).get(row.query.kind) == values
    expect slow_answers(after, row.query.name).get(row.query.kind) != values
  }
}

test "no name loses or changes a wildcard's answer without a row that covers it" (
  past: List<Action>,
  plan: List<Action>,
) {
  start: List<Action> = each([], [:add(:star, :text), :alias(:ab, :c)])
  (before, after) = wildcard_zones(start + past, plan)
  rows = reported(before, after)
  for name in names_beneath(named("acme")) {
    hops = trace(before, Query { name, kind: :a }).hops
    if not hops.any(hop => hop.found is :wildcard(_)) { continue }

    for kind in [Kind.a, :aaaa, :mx, :txt, :ns] {
      found = compare(before, after, Query { name: copy name, kind })
      if found.before.is_failure() or found.before == found.after { continue }

      // An unchecked answer is the same for every kind, and is listed once, as an address.
      if found.before.is_unchecked() and kind != :a { continue }

      is_covered =
        not exists_in_either(before, after, name) and rows.any(row => stands_for(row, found))
      expect rows.has(found) or is_covered
    }
  }
}

test "a row for names that don't exist is true of them, and says something new" (
  past: List<Action>,
  plan: List<Action>,
) {
  (before, after) = wildcard_zones(past, plan)
  rows = reported(before, after)
  expect Set.of(rows.map(row => row.query)).size == rows.size
  for row in rows.filter(it => not exists_in_either(before, after, it.query.name)) {
    top = row.query.name.parent()
    expect exists_in_either(before, after, top) and not top.labels.has("*")

    beneath = Query { name: top.child("new").child("a"), kind: row.query.kind }
    found = compare(before, after, beneath)
    expect look_up(before, beneath.name).found is :wildcard(_) and found.before != found.after
    expect rows.filter(other => stands_for(other, found)) == [row]
  }
}
