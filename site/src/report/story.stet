// A trace told hop by hop, with what was passed over on the way.
import ../dns/lookup { Lookup, authority }
import ../dns/name { Name }
import ../dns/offers { is_followed, is_given, offer_of, offers_in }
import ../dns/record { Kind, Record }
import ../dns/routes { Stop, Visit }
import ../dns/standing { standing }
import ../dns/trace { Query, Trace }
import ../dns/zones { Zones }
import ./answers { Answer }
import ./choices { Choice }

// - `route` has the zones that the lookup goes through, and then the cut if it's handed to others.
// - `used` is the alias that's followed, the answer, or the delegation that ends the trace.
// - `source` is the name that those records are at.
// - `choice_note` says which choices lead straight to it.
// - It `is_last` of its branch if the hop after it follows from an earlier one.
pub data Hop {
  key name: Name,
  route: List<Name>,
  source: Name,
  used: List<Record>,
  wildcard_note: Text?,
  hidden: List<Record>,
  choice_note: Text? = none,
  is_last: Bool = false,
}

// If the lookup is routed, it has a line for each choice, and for each loop.
pub data Ending { tone: Literal, headline: Text, detail: Text, lines: List<Text> = [] }

// `loop_start` is the position of the hop that the last one leads back to.
pub data Story { hops: List<Hop>, loop_start: Size?, ending: Ending }

pub fn tell(zones: Zones, query: Query) -> Story {
  path = trace.trace(zones, query)
  if answers.answer_of(zones, path) is :routed(choices) {
    return tell_routed(zones, query, choices)
  }

  Story {
    hops: path.hops.map(visit => hop(zones, visit, query.kind)),
    loop_start: if path.outcome is :circle(back_to) { back_to } else { none },
    ending: ending(zones, path),
  }
}

fn tell_routed(zones: Zones, query: Query, choices: [Choice]) -> Story {
  all = routes.explore(zones, Stop { name: query.name }, query.kind).visits
  var seen = Set<Name>()
  visits = all.filter(visit => seen.add(visit.stop.name))
  aliases = visits.flat_map(visit => visit.aliases(query.kind)).filter(it => it.choice is not none)
  hops = List.filled_by(visits.size, at => Hop {
    ..hop(zones, visits[at].lookup, query.kind),
    choice_note: if at == 0 { none } else { choice_note(aliases, visits[at].stop.name) },
    is_last: visits.get(at + 1) is some(after)
      and not visits[at].next.any(it => it.name == after.stop.name),
  })

  loops = loops_in(zones, visits, query.kind)
  lines = choices.map(it => "{it.title()}: {it.ends_text(query.kind)}") + loops
  headline = if loops.is_empty() { "Routed" } else { "Routed, with an alias loop" }
  tone = worst_tone(choices.flat_map(choice => choice.ends))
  Story {
    hops,
    loop_start: none,
    ending: Ending { tone, headline, detail: "Each choice can end in:", lines },
  }
}

fn choice_note(aliases: [Record], name: Name) -> Text? {
  leading = aliases
    .filter(it => it.value.target == name)
    .filter_map(it => { "{(try it.label()).text()}, at {it.name.text()}" })

  if leading.is_empty() { none } else { "By {Set.of(leading).keys().join(", or by ")}." }
}

// The loop that each way on from a routed name leads to, once each.
fn loops_in(zones: Zones, visits: [Visit], kind: Kind) -> List<Text> {
  var loops = Map<List<Int>, Text>()
  for visit in visits.filter(it => offers.is_routed(it.offers)) {
    for alias in visit.aliases(kind) {
      circuit = routes.circuit_from(zones, alias, kind) else continue
      _ = loops.get_or_insert(circuit.members(), "Alias loop: {circuit.text(visit.stop.name)}")
    }
  }

  loops.values()
}

fn worst_tone(ends: [Answer]) -> Literal {
  if ends.any(end => end is :no_name | :circle) { return "danger" }
  if ends.has(:no_data) { return "warning" }
  if ends.any(end => end.is_unchecked()) { "quiet" } else { "success" }
}

fn hop(zones: Zones, visit: Lookup, kind: Kind) -> Hop {
  used = used_records(zones, visit, kind)
  Hop {
    name: visit.name,
    route: route(zones, visit),
    source: used.first()?.name else visit.name,
    used,
    wildcard_note: wildcard_note(zones, visit, is_answered: not used.is_empty()),
    hidden: zones.records_named(visit.name).filter(record => standing(zones, record).is_silent()),
  }
}

fn used_records(zones: Zones, visit: Lookup, kind: Kind) -> List<Record> {
  if visit.authority is :delegated(zone, cut) {
    return zones.records_at(zone, cut).filter(record => record.kind == :ns)
  }

  all = offers_in(visit.records, kind)
  visit.records.filter(
    it => is_followed(all, kind, offer_of(it)) or is_given(all, kind, offer_of(it))
  )
}

fn route(zones: Zones, visit: Lookup) -> List<Name> {
  ancestors = List.filled_by(visit.name.depth() + 1, depth => visit.name.ancestor(depth))
  entered = ancestors.filter(name => zones.has_zone(name) and authority(zones, name) == :held(name))
  if visit.authority is :delegated(_, cut) { entered + [cut] } else { entered }
}

// Says why a wildcard answered, or why one that a person might have counted on didn't.
fn wildcard_note(zones: Zones, visit: Lookup, is_answered: Bool = false) -> Text? {
  if visit.found is :wildcard(wildcard) {
    return "This name doesn't exist, so the wildcard {wildcard.text()} answers for it."
  }

  :held(zone) = visit.authority else return none
  if is_answered { return none }
  wildcard = try nearest_wildcard(zones, zone, visit.name)
  blocker = visit.name.ancestor(wildcard.depth())
  subject = if blocker == visit.name { "this name" } else { blocker.text() }
  reason = if zones.records_at(zone, blocker).is_empty() {
    child = try zones.records.first_where(it => it.zone == zone and it.name.is_beneath(blocker))
    "{subject} exists, if only because {child.name.text()} is beneath it"
  } else {
    "{subject} has records of its own"
  }

  "The wildcard {wildcard.text()} doesn't answer, since {reason}."
}

fn nearest_wildcard(zones: Zones, zone: Name, name: Name) -> Name? {
  for depth in reverse zone.depth()..name.depth() {
    wildcard = name.ancestor(depth).child("*")
    if wildcard != name and zones.has_name(zone, wildcard) { return wildcard }
  }

  none
}

fn ending(zones: Zones, path: Trace) -> Ending {
  last = path.last_hop().name.text()
  kind = path.query.kind
  is_alias = path.hops.size > 1
  (tone, headline, detail): (Literal, Text, Text) = match path.outcome {
    :answered(_) | :routed => ("success", "Answered", answers.answer_of(zones, path).text(kind))
    :no_name if path.is_via_provider() => (
      "danger",
      "No {kind.text()} record",
      "A provider alias leads to {last}, which doesn't exist.",
    )
    :no_name =>
      ("danger", if is_alias { "Dangling alias" } else { "No such name" }, "{last} doesn't exist.")
    :no_data => ("warning", "No {kind.text()} record", "{last} {what_it_has(path.last_hop())}.")
    :circle(back_to) => {
      names = path.hops.map(hop => hop.name.text()) + [path.hops[back_to].name.text()]
      ("danger", "Alias loop", names.join(" → "))
    }
    :outside => ("quiet", "Unchecked", "{last} is outside your zones, so its answer isn't known.")
    :delegated(_, cut) => (
      "handoff",
      "Unchecked",
      "Other servers answer for {cut.text()}, and their records aren't here.",
    )
  }

  Ending { tone, headline, detail }
}

fn what_it_has(visit: Lookup) -> Text {
  kinds = Set.of(visit.records.map(record => record.kind.text())).keys()
  if kinds.is_empty() { "has no records of its own" } else { "only has {kinds.join(", ")}" }
}
