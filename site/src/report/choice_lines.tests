import ../dns/helpers { named }
import ../dns/trace { Query }
import ../plan/generated { choice, zones_of }

fn shown(before: Str, after: Str) -> List<Text> {
  query = Query { name: named("api.acme"), kind: :a }
  found = lines_of(answers.compare(zones_of(before), zones_of(after), query)) else return []
  found.lines.map(it => "{it.title}: {it.before} → {it.after}") + [found.others_text() else ""]
}

// Each item is a choice's name, and the last number of its address.
fn routed(all: [(Str, Int)]) -> Text {
  all.map(((id, host)) => "api A 192.0.2.{host} {choice(id)}").join("\n")
}

test "each choice that changes has a line, and the others are counted" {
  before = routed([("a", 1), ("b", 2), ("c", 3), ("d", 4)])
  expect shown(before, routed([("d", 4), ("c", 2), ("b", 3), ("a", 1)]))
    == ["b: 192.0.2.2 → 192.0.2.3", "c: 192.0.2.3 → 192.0.2.2", "2 others are unchanged."]
}

test "a choice that goes, or is new, has a line" {
  expect shown(routed([("a", 1), ("b", 2)]), routed([("b", 2), ("c", 1)]))
    == ["a: 192.0.2.1 → No such choice", "c: No such choice → 192.0.2.1", "1 other is unchanged."]
}

test "every choice has a line if the name stops being routed, or starts" {
  both = routed([("a", 1), ("b", 2)])
  expect shown(both, "www A 192.0.2.1")
    == ["a: 192.0.2.1 → No such name", "b: 192.0.2.2 → No such name", ""]
  expect shown("api A 192.0.2.1", both)
    == ["a: 192.0.2.1 (not routed) → 192.0.2.1", "b: 192.0.2.1 (not routed) → 192.0.2.2", ""]
}

test "an answer that's plain, or that stays the same, has no lines" {
  expect shown("api A 192.0.2.1", "api A 192.0.2.2").is_empty()
  expect shown(routed([("a", 1)]), routed([("a", 1)])).is_empty()
}
