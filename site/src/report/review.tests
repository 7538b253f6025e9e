import ../dns/helpers { named }
import ../dns/lookup { look_up }
import ../dns/record { Content, Value }
import ../plan/delegating { Delegation }
import ../plan/generated { Action, zones_after, zones_of }
import ../plan/moving { Move }
import ../plan/steps { Step }

fn review_of(text: Str, step: Step, saved: [Str] = []) -> Review {
  before = zones_of(text)
  queries = saved.map(it => Query { name: named(it), kind: :a })
  review(before, findings.findings(before), step.apply(before), queries)
}

fn move(from: Str, to: Str, repoints: Bool) -> Step {
  :move(Move { from: named(from), to: named(to), repoints })
}

fn delegate(cut: Str, hands_over: Bool) -> Step {
  :delegate(Delegation { cut: named(cut), servers: [named("ns.other")], hands_over })
}

fn listed(all: [Finding]) -> List<Text> { all.map(it => "{it.issue.name} {it.query.name.text()}") }

fn verdicts(all: [Comparison]) -> List<Text> {
  all.map(it => "{it.query.text()} {it.verdict.name}")
}

test "a move is blamed for the aliases that it breaks, and not for those that were broken" {
  text = "db.dev A 192.0.2.1\nold.dev CNAME gone\ndb CNAME db.dev"
  found = review_of(text, move("dev.acme", "test.acme", false), saved: ["db.acme", "db.test.acme"])
  expect listed(found.caused) == ["dangling db.acme"] and found.dangling_count() == 1
  expect listed(found.inherited) == ["dangling old.test.acme"] and found.fixed.is_empty()
  expect verdicts(found.saved) == ["db.acme A broken", "db.test.acme A appears"]
  expect verdicts(found.unsaved) == ["db.dev.acme A broken"] and found.change_count() == 3
}

test "an alias that follows its target keeps its answer" {
  found = review_of("a A 192.0.2.1\nb CNAME a", move("a.acme", "c.acme", true), saved: ["b.acme"])
  expect verdicts(found.saved) == ["b.acme A rerouted"] and found.caused.is_empty()
}

test "a delegation hides records unless they're handed over" {
  text = "a.eu A 192.0.2.1\nb CNAME a.eu"
  left = review_of(text, delegate("eu.acme", false), saved: ["b.acme"])
  expect listed(left.caused) == ["unchecked b.acme", "hidden a.eu.acme"]
    and left.hidden_count() == 1
  expect left.saved[0].after.text(:a) == "Unchecked: a.eu.acme at ns.other"

  handed = review_of(text, delegate("eu.acme", true), saved: ["b.acme"])
  expect handed.caused.is_empty() and handed.change_count() == 0
}

test "taking back a delegation brings its stale records to life" {
  found = review_of("eu NS ns.other.\na.eu A 192.0.2.1", :take_back(named("eu.acme")))
  expect listed(found.caused) == ["revealed a.eu.acme"]
}

test "a new record beneath a name takes that name away from the wildcard" {
  value = Value { before: `"token"` }
  content = Content { zone: named("acme"), name: named("_check.pr7.acme"), kind: :txt, value }
  found = review_of("* A 192.0.2.1", :add(content, 60))
  expect listed(found.caused) == ["blocked pr7.acme"]
  expect verdicts(found.unsaved) == ["pr7.acme A broken", "_check.pr7.acme A broken"]
}

test "a name is checked for every kind that it got from a wildcard or an alias" {
  content = Content { zone: named("acme"), name: named("a.acme"), kind: :a, value: Value {} }
  found = review_of("* MX 1 mail.other.\nb CNAME a", :add(content, 60))
  expect verdicts(found.unsaved) == ["a.acme MX broken", "b.acme MX broken"]
}

test "deleting an outside alias isn't counted as clearing something up" {
  found = review_of("a.x CNAME cdn.other.\nb.x CNAME gone", :delete_branch(named("x.acme")))
  expect listed(found.fixed) == ["dangling b.x.acme"]
}

test "new servers for a branch that was already unchecked are a change" {
  found = review_of("eu NS old.other.", delegate("eu.acme", false))
  expect verdicts(found.unsaved) == ["eu.acme A changed"]
}

test "the order of a name's addresses isn't a change" {
  (one, other) =
    (zones_of("a A 192.0.2.1\na A 192.0.2.2"), zones_of("a A 192.0.2.2\na A 192.0.2.1"))
  expect answers.compare(one, other, Query { name: named("a.acme"), kind: :a }).verdict == :same
}

test "no address stops answering without being reported" (past: List<Action>, plan: List<Action>) {
  (before, after) = (zones_after(past), zones_after(past + plan))
  found = review(before, findings.findings(before), after, [])
  for record in before.records {
    own = look_up(before, record.name).records
    if record.kind != :a or not own.has(record) or own.any(it => it.kind == :cname) { continue }

    query = Query { name: record.name, kind: :a }
    now = answers.answer_of(after, trace.trace(after, query))
    still_answers = now is :values(values) and values.has(record.value.text())
    expect still_answers or found.unsaved.any(change => change.query == query)
  }
}
