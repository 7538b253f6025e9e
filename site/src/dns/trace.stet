// Follows a question from alias to alias, until it has an answer or can't go on.
import json { Json }
import ./lookup { Lookup, look_up }
import ./name { Name }
import ./offers { Offer, bears_on, first_alias, is_routed, offer_of, offers_in }
import ./record { Kind, Record, Value }
import ./resolving { alias_of, answers_for, end_of, followed_at, values_of }
import ./rules
import ./zones { Zones }

pub data Query { name: Name, kind: Kind }
pub Query is Json

pub fn Query.text(self) -> Text { "{@name.text()} {@kind.text()}" }

// How a trace ends. `no_data` is for a name that exists but has no record of the kind asked for.
// A `circle` has the position of the hop that the last one leads back to. A trace that's `routed`
// has come to a name with choices, which are followed in routes.stet.
pub type Outcome =
  | answered(List<Record>)
  | no_data
  | no_name
  | circle(back_to: Size)
  | routed
  | outside
  | delegated(zone: Name, cut: Name)

// Each hop but the last is an alias for the next.
pub data Trace { query: Query, hops: List<Lookup>, outcome: Outcome } where hops.size > 0

pub fn Trace.last_hop(self) -> read Lookup { @hops[@hops.size - 1] }

// A provider's server follows its alias itself, so nobody is told if the target is missing.
pub fn Trace.is_via_provider(self) -> Bool {
  @hops.any(hop => followed(hop, @query.kind) is some(alias) and alias.kind != :cname)
}

// With no provider alias or choice on the way, every kind but CNAME follows the same aliases.
pub fn Trace.is_plain(self) -> Bool {
  @hops.all(hop => hop.records.all(record => not record.needs_provider()))
}

pub spec fn Trace.end(self) -> Name? {
  if @outcome is :circle(_) { none } else { @hops[@hops.size - 1].name }
}

// The alias that a hop sends a question of this kind on by.
pub fn followed(hop: Lookup, kind: Kind) -> Offer? {
  // A provider alias is only followed for a kind that it covers.
  claim if result is some(alias) {
    (alias.kind == :cname or alias.kind.covers(kind))
      and alias.value.target is not none
      and any record in hop.records { offer_of(record) == alias }
  }

  claim if result is none and kind != :cname and not is_routed(offers_in(hop.records, kind)) {
    every record in hop.records {
      record.value.target is none or not (record.kind == :cname or record.kind.covers(kind))
    }
  }

  offers = offers_in(hop.records, kind)
  if is_routed(offers) { none } else { first_alias(offers, kind) }
}

pub fn next_name(hop: Lookup, kind: Kind) -> Name? { (try followed(hop, kind)).value.target }

pub spec fn values_in(records: [Record], kind: Kind) -> [Value] {
  records.filter(record => record.kind == kind).map(record => record.value)
}

// There's no limit on the number of hops, so a loop of any length is given whole.
pub fn trace(zones: Zones, query: Query) -> Trace {
  claim terminates
  claim result.query == query and result.hops[0].name == query.name
  claim every hop in result.hops {
    hop == look_up(zones, hop.name) and hop.is_true(zones.records)
  }

  // No alias is skipped, and no name comes twice.
  claim is_chain(result.hops, query.kind)

  // It's called a loop exactly when the last hop is an alias, and that leads back into the chain.
  claim if result.outcome is :circle(back_to) {
    back_to < result.hops.size
      and next_name(result.last_hop(), query.kind) == result.hops[back_to].name
  } else {
    next_name(result.last_hop(), query.kind) is none
  }

  // A name that's outside is never said to be missing, or to have an answer.
  claim (result.outcome is :outside) == rules.is_outside(zones.records, result.last_hop().name)

  // Nor is one that's handed to a server whose records we don't have.
  claim if result.last_hop().authority is :delegated(zone, cut) {
    result.outcome == :delegated(zone, cut)
  }

  // A name that exists in the zone that answers for it is never said to be missing.
  claim if result.outcome is :no_name {
    result.last_hop().authority is :held(zone)
      and not rules.exists(zones.records, zone, result.last_hop().name)
  }

  // It ends where the plain resolver does, if that may follow an alias for each record.
  claim every limit: Size {
    if limit >= zones.records.size {
      end_of(zones.records, query.name, query.kind, limit) == result.end()
    }
  }

  // It meets a provider alias just if that resolver does.
  claim every limit: Size {
    if limit >= zones.records.size and result.outcome is not :circle(_) {
      resolving.is_via_provider(zones.records, query.name, query.kind, limit)
        == result.is_via_provider()
    }
  }

  // If it's plain, it shows where every other kind ends too.
  claim if result.is_plain() and query.kind != :cname {
    every kind: Kind {
      kind == :cname or ends_plainly(zones.records, query.name, kind, result.end())
    }
  }

  claim result.outcome is :circle(_) or result.outcome == outcome_at(result.last_hop(), query.kind)

  // The answer is all of the last hop's records of the kind that was asked for.
  claim match result.outcome {
    :answered(records) => records == result.last_hop().records.filter(it => it.kind == query.kind)
    :circle(_) => true
    :routed => any record in result.last_hop().records {
      record.choice is not none and bears_on(record.kind, query.kind)
    }
    else => every record in result.last_hop().records { record.kind != query.kind }
  }

  // A provider alias that doesn't cover the kind neither sends the question on, nor hides its
  // answer.
  claim if every record in result.hops[0].records {
    not bears_on(record.kind, query.kind) or (record.kind == query.kind and record.choice is none)
  } {
    result.hops.size == 1 and result.outcome is not :circle(_) | :routed
  }

  hops = follow_aliases(zones, query)
  last = hops[hops.size - 1]
  outcome: Outcome = if next_name(last, query.kind) is some(target) {
    :circle(hops.find_where(hop => hop.name == target) else panic("the chain stopped short"))
  } else {
    outcome_at(last, query.kind)
  }

  prove every hop in hops {
    followed(hop, query.kind) == followed_at(zones.records, hop.name, query.kind)
  } by {
    hop_agrees(zones.records, hop, query.kind)
  }

  spec end: Name? = if outcome is :circle(_) { none } else { last.name }
  prove every limit: Size {
    if limit >= zones.records.size { end_of(zones.records, query.name, query.kind, limit) == end }
  } by {
    chain_ends(zones.records, hops, query.kind, 0, limit)
  }

  prove every limit: Size {
    if limit >= zones.records.size and outcome is not :circle(_) {
      resolving.is_via_provider(zones.records, query.name, query.kind, limit)
        == any hop in hops { is_provider_hop(zones.records, hop, query.kind) }
    }
  } by {
    chain_is_via_provider(zones.records, hops, query.kind, 0, limit)
  }

  spec is_plain = query.kind != :cname and every hop in hops {
    every record in hop.records { not record.needs_provider() }
  }

  prove every kind: Kind {
    if is_plain and kind != :cname { ends_plainly(zones.records, query.name, kind, end) }
  } by {
    prove every hop in hops {
      followed_at(zones.records, hop.name, kind) == followed_at(zones.records, hop.name, query.kind)
        and not is_provider_hop(zones.records, hop, kind)
        and not resolving.has_choices(zones.records, hop.name, kind)
    } by {
      a_plain_hop_serves_every_kind(zones.records, hop, query.kind, kind)
    }

    chain_ends(zones.records, hops, kind, 0, zones.records.size)
    if end is not none {
      chain_is_via_provider(zones.records, hops, kind, 0, zones.records.size)
    }
  }

  Trace { query, hops, outcome }
}

pub proof fn hop_agrees(records: [Record], hop: Lookup, kind: Kind) {
  require hop.records == records.filter(it => answers_for(records, it, hop.name))
  claim values_in(hop.records, kind) == values_of(records, hop.name, kind)
  claim offers_in(hop.records, kind) == resolving.offers_of(records, hop.name, kind)

  rules.filters_combine(
    records,
    it => answers_for(records, it, hop.name),
    it => bears_on(it.kind, kind),
    it => bears_on(it.kind, kind) and answers_for(records, it, hop.name),
  )
  rules.filters_combine(
    records,
    it => answers_for(records, it, hop.name),
    it => it.kind == kind,
    it => it.kind == kind and answers_for(records, it, hop.name),
  )
}

// Whether a lookup of this kind ends at the same name, and meets no provider alias or choice.
pub spec fn ends_plainly(records: [Record], name: Name, kind: Kind, end: Name?) -> Bool {
  end_of(records, name, kind, records.size) == end
    and if end is some(last) {
      not resolving.is_via_provider(records, name, kind, records.size)
        and not resolving.has_choices(records, last, kind)
    }
}

proof fn a_plain_hop_serves_every_kind(records: [Record], hop: Lookup, one: Kind, other: Kind) {
  require hop.records == records.filter(it => answers_for(records, it, hop.name))
  require one != :cname
    and other != :cname
    and every record in hop.records { not record.needs_provider() }
  claim followed_at(records, hop.name, other) == followed_at(records, hop.name, one)
  claim not is_provider_hop(records, hop, other)
    and not resolving.has_choices(records, hop.name, other)

  hop_agrees(records, hop, one)
  hop_agrees(records, hop, other)
  plain_records_have_one_alias(hop.records, one)
  plain_records_have_one_alias(hop.records, other)
}

proof fn plain_records_have_one_alias(records: [Record], kind: Kind) {
  require kind != :cname and every record in records { not record.needs_provider() }

  spec offers = records.filter(it => bears_on(it.kind, kind)).map(it => offer_of(it))
  claim every offer in offers { offer.label is none and not offer.kind.is_provider_alias() }
  claim offers.first_where(it => it.kind == :cname and it.value.target is not none)
    == records
      .first_where(it => it.kind == :cname and it.value.target is not none)
      .map(it => offer_of(it))

  if records.size > 0 { plain_records_have_one_alias(records[1..], kind) }
}

proof fn chain_ends(records: [Record], hops: [Lookup], kind: Kind, at: Int, limit: Int) {
  require 0 <= at < hops.size
  require every later in 1..hops.size {
    alias_of(records, hops[later - 1].name, kind) == hops[later].name
  }

  spec last = hops[hops.size - 1].name
  claim if alias_of(records, last, kind) is some(target) {
    if any hop in hops { hop.name == target } {
      end_of(records, hops[at].name, kind, limit) is none
    }
  } else {
    if at + limit >= hops.size - 1 { end_of(records, hops[at].name, kind, limit) == last }
  }

  decreases limit

  if limit <= 0 { return }
  if at + 1 < hops.size {
    chain_ends(records, hops, kind, at + 1, limit - 1)
  } else if hops.find_where(hop => alias_of(records, last, kind) == hop.name) is some(back_to) {
    chain_ends(records, hops, kind, back_to, limit - 1)
  }
}

spec fn is_provider_hop(records: [Record], hop: Lookup, kind: Kind) -> Bool {
  followed_at(records, hop.name, kind) is some(alias) and alias.kind != :cname
}

proof fn chain_is_via_provider(records: [Record], hops: [Lookup], kind: Kind, at: Int, limit: Int) {
  require 0 <= at < hops.size and at + limit >= hops.size - 1
  require every later in 1..hops.size {
    alias_of(records, hops[later - 1].name, kind) == hops[later].name
  }

  require alias_of(records, hops[hops.size - 1].name, kind) is none
  claim resolving.is_via_provider(records, hops[at].name, kind, limit)
    == any later in at..hops.size { is_provider_hop(records, hops[later], kind) }
  decreases hops.size - at

  if at + 1 < hops.size {
    chain_is_via_provider(records, hops, kind, at + 1, limit - 1)
  }
}

// Stops at a name that isn't an alias, or at an alias for a name that it has already been to.
fn follow_aliases(zones: Zones, query: Query) -> List<Lookup> {
  claim terminates
  claim result.size > 0 and result[0].name == query.name and is_chain(result, query.kind)
  claim result.size <= zones.records.size + 1
  claim every hop in result { hop == look_up(zones, hop.name) }
  claim if next_name(result[result.size - 1], query.kind) is some(target) {
    any hop in result { hop.name == target }
  }

  var hops: List<Lookup> = [look_up(zones, query.name)]
  loop {
    invariant every record in hops[hops.size - 1].records { zones.records.has(record) }
    invariant hops.size + unvisited(zones.records, hops) <= zones.records.size + 1
    decreases unvisited(zones.records, hops)

    target = next_name(hops[hops.size - 1], query.kind) else return hops
    if hops.any(hop => hop.name == target) { return hops }

    // Some record points to the new name, and that record can never lead anywhere new again.
    prove any record in zones.records { record.value.target == target }
    spec earlier = hops
    hops.push(look_up(zones, target))
    proof each_hop_uses_up_a_target(zones.records, earlier, hops, target)
  }
}

spec fn is_chain(hops: [Lookup], kind: Kind) -> Bool {
  every later in 1..hops.size {
    next_name(hops[later - 1], kind) == hops[later].name
      and every earlier in 0..later { hops[earlier].name != hops[later].name }
  }
}

fn outcome_at(hop: Lookup, kind: Kind) -> Outcome {
  claim if result is :routed {
    any record in hop.records { record.choice is not none and bears_on(record.kind, kind) }
  }

  match hop.authority {
    :outside => :outside
    :delegated(zone, cut) => :delegated(zone, cut)
    :held(_) if hop.found == :missing => :no_name
    :held(_) if is_routed(offers_in(hop.records, kind)) => :routed
    :held(_) => {
      records = hop.records.filter(record => record.kind == kind)
      if records.is_empty() { :no_data } else { :answered(records) }
    }
  }
}

// How many records point to a name that none of the hops has been to. A trace ends because each
// hop makes this smaller.
spec fn unvisited(records: [Record], hops: [Lookup]) -> Int {
  claim 0 <= result <= records.size

  first = records.first() else return 0
  is_new = first.value.target is some(target) and every hop in hops { hop.name != target }
  Int(is_new) + unvisited(records[1..], hops)
}

proof fn each_hop_uses_up_a_target(
  records: [Record],
  before: [Lookup],
  after: [Lookup],
  target: Name,
) {
  require after.size == before.size + 1 and after[..before.size] == before
  require after[before.size].name == target and every hop in before { hop.name != target }
  claim unvisited(records, after) <= unvisited(records, before)
  claim if any record in records { record.value.target == target } {
    unvisited(records, after) < unvisited(records, before)
  }

  if records.size > 0 {
    each_hop_uses_up_a_target(records[1..], before, after, target)
  }
}
