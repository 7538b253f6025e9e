// Follows a question from alias to alias, until it has an answer or can't go on.
import json { Json }
import ./lookup { Lookup, look_up }
import ./name { Name }
import ./offers { Offer, bears_on, first_alias, is_routed, offer_of, offers_in }
import ./record { Kind, Record, Value }
import ./resolving { alias_of, answers_for, end_of, followed_at, values_of }
import ./rules
import ./zones { Zones }

part proofs/trace

pub data Query { name: Name, kind: Kind }
pub Query is Json

pub fn Query.text(self) -> Text { "{@name.text()} {@kind.text()}" }

// How a trace ends. `no_data` is for a name that exists but has no record of the kind asked for.
// A `circle` has the position of the hop that the last one leads back to. A trace that's `routed`
// has come to a name with choices, which are followed in routes.stet.
pub type Outcome =
  | answered(List<Record>)
  | no_data
  | no_name
  | circle(back_to: Size)
  | routed
  | outside
  | delegated(zone: Name, cut: Name)

// Each hop but the last is an alias for the next.
pub data Trace { query: Query, hops: List<Lookup>, outcome: Outcome } where hops.size > 0

pub fn Trace.last_hop(self) -> read Lookup { @hops[@hops.size - 1] }

// A provider's server follows its alias itself, so nobody is told if the target is missing.
pub fn Trace.is_via_provider(self) -> Bool {
  @hops.any(hop => followed(hop, @query.kind) is some(alias) and alias.kind != :cname)
}

// With no provider alias or choice on the way, every kind but CNAME follows the same aliases.
pub fn Trace.is_plain(self) -> Bool {
  @hops.all(hop => hop.records.all(record => not record.needs_provider()))
}

pub spec fn Trace.end(self) -> Name? {
  if @outcome is :circle(_) { none } else { @hops[@hops.size - 1].name }
}

// The alias that a hop sends a question of this kind on by.
pub fn followed(hop: Lookup, kind: Kind) -> Offer? {
  // A provider alias is only followed for a kind that it covers.
  claim if result is some(alias) {
    (alias.kind == :cname or alias.kind.covers(kind))
      and alias.value.target is not none
      and any record in hop.records { offer_of(record) == alias }
  }

  claim if result is none and kind != :cname and not is_routed(offers_in(hop.records, kind)) {
    every record in hop.records {
      record.value.target is none or not (record.kind == :cname or record.kind.covers(kind))
    }
  }

  offers = offers_in(hop.records, kind)
  if is_routed(offers) { none } else { first_alias(offers, kind) }
}

pub fn next_name(hop: Lookup, kind: Kind) -> Name? { (try followed(hop, kind)).value.target }

// There's no limit on the number of hops, so a loop of any length is given whole.
pub fn trace(zones: Zones, query: Query) -> Trace {
  claim terminates
  claim result.query == query and result.hops[0].name == query.name
  claim every hop in result.hops {
    hop == look_up(zones, hop.name) and hop.is_true(zones.records)
  }

  // No alias is skipped, and no name comes twice.
  claim is_chain(result.hops, query.kind)

  // It's called a loop exactly when the last hop is an alias, and that leads back into the chain.
  claim if result.outcome is :circle(back_to) {
    back_to < result.hops.size
      and next_name(result.last_hop(), query.kind) == result.hops[back_to].name
  } else {
    next_name(result.last_hop(), query.kind) is none
  }

  // A name that's outside is never said to be missing, or to have an answer.
  claim (result.outcome is :outside) == rules.is_outside(zones.records, result.last_hop().name)

  // Nor is one that's handed to a server whose records we don't have.
  claim if result.last_hop().authority is :delegated(zone, cut) {
    result.outcome == :delegated(zone, cut)
  }

  // A name that exists in the zone that answers for it is never said to be missing.
  claim if result.outcome is :no_name {
    result.last_hop().authority is :held(zone)
      and not rules.exists(zones.records, zone, result.last_hop().name)
  }

  // It ends where the plain resolver does, if that may follow an alias for each record.
  claim every limit: Size {
    if limit >= zones.records.size {
      end_of(zones.records, query.name, query.kind, limit) == result.end()
    }
  }

  // It meets a provider alias just if that resolver does.
  claim every limit: Size {
    if limit >= zones.records.size and result.outcome is not :circle(_) {
      resolving.is_via_provider(zones.records, query.name, query.kind, limit)
        == result.is_via_provider()
    }
  }

  // If it's plain, it shows where every other kind ends too.
  claim if result.is_plain() and query.kind != :cname {
    every kind: Kind {
      kind == :cname or ends_plainly(zones.records, query.name, kind, result.end())
    }
  }

  claim result.outcome is :circle(_) or result.outcome == outcome_at(result.last_hop(), query.kind)

  // The answer is all of the last hop's records of the kind that was asked for.
  claim match result.outcome {
    :answered(records) => records == result.last_hop().records.filter(it => it.kind == query.kind)
    :circle(_) => true
    :routed => any record in result.last_hop().records {
      record.choice is not none and bears_on(record.kind, query.kind)
    }
    else => every record in result.last_hop().records { record.kind != query.kind }
  }

  // A provider alias that doesn't cover the kind neither sends the question on, nor hides its
  // answer.
  claim if every record in result.hops[0].records {
    not bears_on(record.kind, query.kind) or (record.kind == query.kind and record.choice is none)
  } {
    result.hops.size == 1 and result.outcome is not :circle(_) | :routed
  }

  hops = follow_aliases(zones, query)
  last = hops[hops.size - 1]
  outcome: Outcome = if next_name(last, query.kind) is some(target) {
    :circle(hops.find_where(hop => hop.name == target) else panic("the chain stopped short"))
  } else {
    outcome_at(last, query.kind)
  }

  proof a_chain_agrees(zones.records, query, hops)
  Trace { query, hops, outcome }
}

// Whether a lookup of this kind ends at the same name, and meets no provider alias or choice.
pub spec fn ends_plainly(records: [Record], name: Name, kind: Kind, end: Name?) -> Bool {
  end_of(records, name, kind, records.size) == end
    and if end is some(last) {
      not resolving.is_via_provider(records, name, kind, records.size)
        and not resolving.has_choices(records, last, kind)
    }
}

// Stops at a name that isn't an alias, or at an alias for a name that it has already been to.
fn follow_aliases(zones: Zones, query: Query) -> List<Lookup> {
  claim terminates
  claim result.size > 0 and result[0].name == query.name and is_chain(result, query.kind)
  claim result.size <= zones.records.size + 1
  claim every hop in result { hop == look_up(zones, hop.name) }
  claim if next_name(result[result.size - 1], query.kind) is some(target) {
    any hop in result { hop.name == target }
  }

  var hops: List<Lookup> = [look_up(zones, query.name)]
  loop {
    invariant every record in hops[hops.size - 1].records { zones.records.has(record) }
    invariant hops.size + unvisited(zones.records, hops) <= zones.records.size + 1
    decreases unvisited(zones.records, hops)

    target = next_name(hops[hops.size - 1], query.kind) else return hops
    if hops.any(hop => hop.name == target) { return hops }

    // Some record points to the new name, and that record can never lead anywhere new again.
    prove any record in zones.records { record.value.target == target }
    spec earlier = hops
    hops.push(look_up(zones, target))
    proof each_hop_uses_up_a_target(zones.records, earlier, hops, target)
  }
}

spec fn is_chain(hops: [Lookup], kind: Kind) -> Bool {
  every later in 1..hops.size {
    next_name(hops[later - 1], kind) == hops[later].name
      and every earlier in 0..later { hops[earlier].name != hops[later].name }
  }
}

fn outcome_at(hop: Lookup, kind: Kind) -> Outcome {
  claim if result is :routed {
    any record in hop.records { record.choice is not none and bears_on(record.kind, kind) }
  }

  match hop.authority {
    :outside => :outside
    :delegated(zone, cut) => :delegated(zone, cut)
    :held(_) if hop.found == :missing => :no_name
    :held(_) if is_routed(offers_in(hop.records, kind)) => :routed
    :held(_) => {
      records = hop.records.filter(record => record.kind == kind)
      if records.is_empty() { :no_data } else { :answered(records) }
    }
  }
}
