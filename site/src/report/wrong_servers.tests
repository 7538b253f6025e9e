import ../dns/helpers { records_of }
import ../plan/generated { Action, played, zones_of }
import ../plan/shorthand { delegate, move }
import ../plan/steps { Step }
import ./review
import ./sections
import ./survey { Survey }

// `parent` and `child` are the lines of acme and of eu.acme.
fn family(parent: Str, child: Str) -> Zones {
  zones_of("{parent}\n$ORIGIN eu.acme.\n@ SOA ns admin 1 1 1 1 1\n{child}")
}

fn named_in(all: [Finding]) -> List<Text> {
  all.map(it => "{it.query.name.text()} {it.record?.value.text() else ""}")
}

test "only a server that's in use, and that a child with servers leaves out, is wrong" {
  (parent, child, wrong): (Str, Str, List<Text>) = each(
    ("eu NS a.\neu NS b.\neu NS c.", "@ NS B.", ["eu.acme a.", "eu.acme c."]),
    ("eu NS a.", "@ NS a.\n@ NS b.", []),
    ("eu NS a.", "de NS b.", []),
    ("us NS a.", "@ NS b.", []),
    ("eu NS a.", "@ NS b.\nde NS a.", ["eu.acme a."]),
    (
      "eu NS a.\nde.eu NS b.",
      "@ NS a.\nde NS c.\nde.eu.acme. SOA a. a. 1 1 1 1 1\n@ NS d.",
      ["de.eu.acme c."],
    ),
  )

  zones = family(parent, child)
  expect named_in(wrong_servers(zones)) == wrong
}

fn server(zone: Str, name: Str) -> record.Content {
  records_of(["{zone} eu.acme NS {name}"])[0].content()
}

test "a wrong server is already there for as long as it's the same server for the same branch" {
  before = family("eu NS ns.eu\neu NS good.\nns.eu A 192.0.2.1", "@ NS good.\n@ NS spare.")
  wrong = server("acme", "ns.eu.acme")
  today = "eu.acme ns.eu.acme."
  cases: List<(List<Step>, List<List<Text>>)> = [
    ([:delete(wrong), :add(wrong, 60)], [[], [today], []]),
    ([move("eu.acme", "us.acme")], [[], ["us.acme ns.us.acme."], []]),
    ([move("eu.acme", "us.acme", repoints: false)], [[], ["us.acme ns.eu.acme."], []]),
    ([:change(wrong, server("acme", "typo"), 60)], [["eu.acme typo."], [], [today]]),
    ([:delete(server("eu.acme", "good"))], [["eu.acme good."], [today], []]),
    ([:add(server("eu.acme", "ns.eu.acme"), 60)], [[], [], [today]]),
    ([delegate("eu.acme", "ns.eu.acme")], [[], [], [today]]),
  ]

  for (plan, lists) in cases {
    outcome = steps.play(before, plan)
    found = sections.compare(Survey(before), Survey(outcome.zones), outcome.moves)
    expect [found.caused, found.inherited, found.fixed]
        .map(all => named_in(all.filter(it => it.issue == :wrong_server)))
        .list()
      == lists
  }
}

test "a move that renames a wrong server doesn't get the all-clear, though it changes no answer" {
  zones = family("eu NS ns.eu\nns.eu A 192.0.2.1", "@ NS good.")
  shown = review.preview(zones, Survey(zones), [], move("ns.eu.acme", "dns.eu.acme"), [])
  expect shown.change_count() == 0 and named_in(shown.caused) == ["eu.acme dns.eu.acme."]
}

test "the report has each wrong server once, and no other" (
  past: List<Action>,
  plan: List<Action>,
) {
  start = zones_of("a NS x.other.\na NS b\na.acme. SOA ns admin 1 1 1 1 1\n@ NS x.other.")
  before = played(start, past)
  after = played(before, plan)
  expected = after.records.filter(record => {
    own = after.records.filter(
      it => it.kind == :ns and it.zone == record.name and it.name == it.zone
    )
    record.is_delegation()
      and not standing(after, record).is_silent()
      and not own.is_empty()
      and not own.map(it => it.value.text()).has(record.value.text())
  })

  found = review.review(Survey(before), Survey(after), [])
  listed = (found.caused + found.inherited).filter(it => it.issue == :wrong_server)
  expect listed.map(it => it.id.record_id).sorted() == expected.map(it => it.id).sorted()
}
