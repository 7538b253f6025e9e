import ../dns/helpers { named, records_of, rows_of }
import ../dns/lookup { authority }
import ../dns/trace { Query, trace }
import ./generated { Action, Place, zones_after, zones_of }
import ./shorthand { delegate }

fn content(line: Str) -> Content { records_of([line])[0].content() }

fn rows(zones: Zones) -> List<Text> { rows_of(zones.records.filter(it => it.kind != :soa)) }

test "records are added, changed and deleted in order" {
  played = play(zones_of("a A 192.0.2.1\nb.c A 192.0.2.2\nd A 192.0.2.3"), [
    :add(content("acme e.acme TXT hi"), 60),
    :change(content("acme a.acme A 192.0.2.1"), content("acme a.acme CNAME d.acme"), 90),
    :delete_branch(named("c.acme")),
    :delete(content("acme d.acme A 192.0.2.3")),
  ])

  expect rows(played.zones) == ["acme a.acme CNAME d.acme", "acme e.acme TXT hi"]
  expect played.zones.records[0].id == 0 and played.zones.records[0].ttl == 90
}

test "a step that no longer fits is skipped, and the later ones go on" {
  played = play(zones_of("a A 192.0.2.1"), [
    :delete(content("acme a.acme A 192.0.2.9")),
    :add(content("eu.acme a.eu.acme TXT hi"), 60),
    :add(content("acme a.acme A 192.0.2.1"), 60),
    :delete_branch(named("acme")),
    :add(content("acme b.acme TXT hi"), 60),
  ])

  expect played.refusals
    == [:record_gone, :no_zone(named("eu.acme")), :duplicate, :top_of_domain(named("acme")), none]

  expect rows(played.zones) == ["acme a.acme A 192.0.2.1", "acme b.acme TXT hi"]
}

test "a record can't be changed into another that's there, or left as it is" {
  zones = zones_of("a 60 A 192.0.2.1\nb 60 A 192.0.2.1")
  (a, b) = (zones.records[0].content(), zones.records[1].content())
  expect Step.change(a, b, 90).apply(zones) fails :duplicate
  expect Step.change(a, a, 60).apply(zones) fails :duplicate
  expect Step.change(a, a, none).apply(zones) fails :duplicate
}

test "a zone keeps its one SOA record" {
  zones = zones_of("@ SOA ns admin 1 1 1 1 1")
  soa = zones.records[0].content()
  expect Step.delete(soa).apply(zones) fails :start_of_authority
  expect Step.add(content("acme acme SOA x"), 1).apply(zones) fails :start_of_authority
  expect Step.change(soa, content("acme acme TXT x"), 1).apply(zones) fails :start_of_authority
  expect Step.change(soa, soa, 1).apply(zones).records[0].ttl == 1
}

test "after any plan, ids are unique and each zone has one SOA record" (actions: List<Action>) {
  zones = zones_after(actions)
  expect Set.of(zones.records.map(record => record.id)).size == zones.records.size
  expect zones.records.filter(it => it.kind == :soa).map(it => it.name).sorted() == zones.origins()
}

fn addresses(zones: Zones, place: Place) -> List<Text> {
  match trace(zones, Query { name: place.named(), kind: :a }).outcome {
    :answered(records) => records.map(record => record.value.text()).sorted()
    else => []
  }
}

test "handing a branch over keeps its addresses, and taking it back restores the zone" (
  actions: List<Action>,
  server: Place,
) {
  cut = each(Place.a, Place.b, Place.aa).named()
  before = zones_after(actions)
  parent = home_of(before, cut.parent()) else panic("every cut is beneath acme")
  is_plain_branch = authority(before, cut) == :held(parent) and before.has_name(parent, cut)
  if not is_plain_branch or before.has_zone(cut) { return }

  after = delegate(cut.text(), server.text, hands_over: true).apply(before)
  for place in Place.all { expect addresses(after, place) == addresses(before, place) }

  // A DS record is part of the delegation at its name, so it goes with that.
  restored = rows(before).filter(row => not row.starts_with("{parent.text()} {cut.text()} DS "))
  expect rows(Step.take_back(cut).apply(after)).sorted() == restored.sorted()
}

test "records that were saved with the same id, or twice, are told apart" {
  saved = records_of(["acme a.acme A 1"]) + records_of(["acme b.acme A 2", "acme a.acme A 1"])
  expect starting_zones(saved).records.map(it => (it.id, Text(it.name.label())))
    == [(0, "a"), (1, "b"), (-1, "acme")]
}
