import ../dns/helpers { named }
import ../plan/generated { Action, Place, choice, played, zones_of }
import ../plan/shorthand { delegate, line, move }
import ../plan/steps { Step }
import ./reviewing { listed, review_of }

fn risks_of(text: Str, plan: [Step]) -> List<Finding> {
  review_of(text, plan).caused.filter(it => it.issue.is_risk())
}

fn found(text: Str, plan: [Step]) -> List<Text> { listed(risks_of(text, plan)) }

const signed = "eu NS ns.other.\neu DS 1 13 2 abcd"

test "a DS record is at risk however its delegation gets a new server" {
  plan: List<Step> = each(
    [:add(line("eu NS new.other."), 60)],
    [:change(line("eu NS ns.other."), line("eu NS new.other."), 60)],
    [
      :take_back(named("eu.acme")), delegate("eu.acme", "new.other"),
      :add(line("eu DS 1 13 2 AB CD"), 60),
    ],
  )
  expect found(signed, plan) == ["stale_ds eu.acme"]
}

test "a DS record isn't at risk if its value is new, or its servers and name are today's again" {
  plan: List<Step> = each(
    [
      delegate("eu.acme", "new.other"),
      :change(line("eu DS 1 13 2 abcd"), line("eu DS 2 13 2 ef"), 60),
    ],
    [delegate("eu.acme", "new.other"), delegate("eu.acme", "ns.other")],
    [move("eu.acme", "us.acme"), move("us.acme", "eu.acme")],
    [:change(line("eu DS 1 13 2 abcd"), line("eu DS 1 13 2 abcd"), 60)],
  )
  expect found(signed, plan).is_empty()
}

test "a DS record with a new name and a new server is one finding, which says both" {
  expect risks_of(signed, [move("eu.acme", "us.acme"), delegate("us.acme", "new.other")])
      .map(it => it.detail)
    == [
      "It has another name today, eu.acme. Its delegation gains the server new.other. If it no longer fits, validating resolvers refuse the whole branch.",
    ]
}

test "DS records with the same value are told apart" {
  both = "{signed}\nus NS us.other.\nus DS 1 13 2 abcd"
  expect found(both, [:delete_branch(named("eu.acme"))]).is_empty()
  expect found(both, [move("us.acme", "uk.acme")]) == ["stale_ds uk.acme"]
}

test "a hidden DS record is at no risk, but one that a new delegation hands out is" {
  expect found("eu NS ns.other.\nde.eu NS ns.other.\nde.eu DS 1", [move("eu.acme", "us.acme")])
    .is_empty()
  expect found("eu DS 1", [move("eu.acme", "us.acme")]).is_empty()
  expect found("eu DS 1", [delegate("eu.acme", "ns.other", hands_over: true)])
    == ["stale_ds eu.acme"]
}

test "a delegation is unsigned once, when its last DS record goes, even if it's moved or remade" {
  two = "{signed}\neu DS 2"
  (first, second) = (Step.delete(line("eu DS 1 13 2 abcd")), Step.delete(line("eu DS 2")))
  expect found(two, [first]).is_empty()
  expect found(two, [first, second]) == ["unsigned eu.acme"]
  expect found(two, [first, second, move("eu.acme", "us.acme")]) == ["unsigned us.acme"]
  expect found(two, [:take_back(named("eu.acme")), delegate("eu.acme", "ns.other")])
    == ["unsigned eu.acme"]
}

const glued = "eu NS ns.eu\nns.eu A 192.0.2.1\nns.eu AAAA ::1"

test "a server is one finding when its glue differs, whichever steps changed it" {
  (first, other) = (line("ns.eu A 192.0.2.1"), line("ns.eu A 192.0.2.2"))
  plan: List<Step> = each(
    [:delete(first)],
    [:change(first, other, 60), :delete(line("ns.eu AAAA ::1"))],
    [:delete_branch(named("eu.acme")), delegate("eu.acme", "ns.eu.acme"), :add(other, 60)],
    [move("eu.acme", "us.acme"), delegate("eu.acme", "ns.eu.acme"), :add(other, 60)],
  )
  expect found(glued, plan) == ["new_glue ns.eu.acme"]
}

test "glue is no finding if it's reordered, handed over, lost or no longer glue" {
  first = line("ns.eu A 192.0.2.1")
  plan: List<Step> = each(
    [:delete(first), :add(first, 60)],
    [delegate("eu.acme", "ns.eu.acme", hands_over: true)],
    [:delete(first), :delete(line("ns.eu AAAA ::1"))],
    [:delete(first), :take_back(named("eu.acme"))],
    [:delete(first), delegate("eu.acme", "ns.other")],
  )
  expect found(glued, plan).is_empty()
}

test "a server is followed through its moves, even if all its records are replaced" {
  expect found(glued, [
    move("eu.acme", "us.acme"),
    move("ns.us.acme", "dns.us.acme"),
    delegate("us.acme", "dns.us.acme"),
    :delete_branch(named("dns.us.acme")),
    :add(line("dns.us A 192.0.2.2"), 60),
  ]) == ["new_glue dns.us.acme"]
}

const child = "$ORIGIN eu.acme.\n@ SOA ns admin 1 1 1 1 1\nde NS ns.de\nns.de A 192.0.2.1"

test "each zone's glue is compared by itself, and follows its records to another zone" {
  in_child = record.Content { ..line("ns.de.eu A 192.0.2.9"), zone: named("eu.acme") }
  both = "eu NS ns.de.eu\nns.de.eu A 192.0.2.2\n{child}"
  expect found(both, [move("eu.acme", "us.acme")]).is_empty()
  expect risks_of(both, [:add(in_child, 60), move("eu.acme", "us.acme")]).map(it => it.record?.zone)
    == [named("us.acme")]

  plan: List<Step> = [:take_back(named("eu.acme")), :add(line("ns.de.eu A 192.0.2.9"), 60)]
  expect found("eu NS ns.other.\n{child}", plan) == ["new_glue ns.de.eu.acme"]
}

test "glue that a handover made is set against the address that answers today" {
  handover = delegate("eu.acme", "ns.eu.acme", hands_over: true)
  typo = Step.change(line("ns.eu A 192.0.2.1"), line("ns.eu A 192.0.2.2"), 60)
  expect found("ns.eu A 192.0.2.1", [handover]).is_empty()
  expect found("ns.eu A 192.0.2.1", [handover, typo]) == ["new_glue ns.eu.acme"]
}

test "no two risks share an id, and a move by itself changes no glue and unsigns nothing" (
  past: List<Action>,
  plan: List<Action>,
  moved: (Place, Place, Bool),
) {
  before = played(zones_of("a NS a.a\na DS 1\na.a A 192.0.2.1\na.a AAAA ::1\nb NS a.a"), past)
  all = risks(before, played(before, plan), [])
  expect Set.of(all.map(finding => finding.id)).size == all.size

  outcome = steps.play(before, [Action.move(moved.0, moved.1, moved.2).step(before)])
  expect risks(before, outcome.zones, outcome.moves).all(finding => finding.issue == :stale_ds)
}

const proxied = "A 192.0.2.1 ; cf_tags=cf-proxied:true"

test "only provider aliases, choices and proxied records are findings when they're handed over" {
  text = """
    a.eu ALIAS x.other.
    b.eu TXT hi {choice("blue")}
    c.eu {proxied}
    d.eu A 192.0.2.1 ; cf_tags=cf-proxied:false
    us {proxied}
    """

  expect risks_of(text, [delegate("eu.acme", "ns.other", hands_over: true)]).map(it => it.detail)
    == [
      "It's a provider alias, and the new servers of eu.acme may not support that.",
      "It's the choice “blue”, and the new servers of eu.acme may not support that.",
      "It's proxied, and the new servers of eu.acme may not support that.",
    ]
}

test "a handover's finding lasts for as long as the record is in the new zone" {
  hand_over = delegate("eu.acme", "ns.other", hands_over: true)
  (plan, expected): (List<Step>, List<Text>) = each(
    ([move("a.acme", "a.eu.acme"), hand_over], ["handed a.eu.acme"]),
    ([move("a.acme", "eu.acme"), hand_over, move("eu.acme", "us.acme")], ["handed us.acme"]),
    ([:add(line("b.eu ALIAS a"), 60), hand_over], ["handed b.eu.acme"]),
    ([hand_over, move("a.acme", "a.eu.acme")], ["handed a.eu.acme"]),
    ([move("a.acme", "a.eu.acme"), hand_over, :take_back(named("eu.acme"))], []),
    ([move("a.acme", "a.eu.acme"), hand_over, move("a.eu.acme", "b.acme")], []),
  )

  expect found("a {proxied}", plan) == expected
}

test "a pasted child zone's records are only handed over if a step does that" {
  text = "eu NS ns.other.\nold.eu {proxied}\neu.acme. SOA ns admin 1 1 1 1 1\na {proxied}"
  hand_over = delegate("eu.acme", "new.other", hands_over: true)
  expect found(text, [move("eu.acme", "us.acme")]).is_empty()
  expect found(text, [hand_over]) == ["handed old.eu.acme"]
  expect found(text, [:take_back(named("eu.acme")), hand_over])
    == ["handed a.eu.acme", "handed old.eu.acme"]
}
