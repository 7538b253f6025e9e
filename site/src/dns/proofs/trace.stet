// Why a trace ends, and agrees with the plain resolver.
part of trace

pub spec fn values_in(records: [Record], kind: Kind) -> [Value] {
  records.filter(record => record.kind == kind).map(record => record.value)
}

// What the plain resolver makes of a chain that's been followed as far as it goes.
proof fn a_chain_agrees(records: [Record], query: Query, hops: [Lookup]) {
  require 0 < hops.size <= records.size + 1 and hops[0].name == query.name
  require is_chain(hops, query.kind) and every hop in hops { hop.is_true(records) }
  require if next_name(hops[hops.size - 1], query.kind) is some(target) {
    any hop in hops { hop.name == target }
  }

  spec next = next_name(hops[hops.size - 1], query.kind)
  spec end = if next is none { some(hops[hops.size - 1].name) } else { none }
  spec is_plain = query.kind != :cname and every hop in hops {
    every record in hop.records { not record.needs_provider() }
  }

  claim every hop in hops {
    followed(hop, query.kind) == followed_at(records, hop.name, query.kind)
  }

  claim every limit: Size {
    if limit >= records.size { end_of(records, query.name, query.kind, limit) == end }
  }

  claim every limit: Size {
    if limit >= records.size and next is none {
      resolving.is_via_provider(records, query.name, query.kind, limit)
        == any hop in hops { is_provider_hop(records, hop, query.kind) }
    }
  }

  claim every kind: Kind {
    if is_plain and kind != :cname { ends_plainly(records, query.name, kind, end) }
  }

  prove every hop in hops {
    followed(hop, query.kind) == followed_at(records, hop.name, query.kind)
  } by {
    hop_agrees(records, hop, query.kind)
  }

  prove every limit: Size {
    if limit >= records.size { end_of(records, query.name, query.kind, limit) == end }
  } by {
    chain_ends(records, hops, query.kind, 0, limit)
  }

  prove every limit: Size {
    if limit >= records.size and next is none {
      resolving.is_via_provider(records, query.name, query.kind, limit)
        == any hop in hops { is_provider_hop(records, hop, query.kind) }
    }
  } by {
    chain_is_via_provider(records, hops, query.kind, 0, limit)
  }

  prove every kind: Kind {
    if is_plain and kind != :cname { ends_plainly(records, query.name, kind, end) }
  } by {
    prove every hop in hops {
      followed_at(records, hop.name, kind) == followed_at(records, hop.name, query.kind)
        and not is_provider_hop(records, hop, kind)
        and not resolving.has_choices(records, hop.name, kind)
    } by {
      a_plain_hop_serves_every_kind(records, hop, query.kind, kind)
    }

    chain_ends(records, hops, kind, 0, records.size)
    if end is not none { chain_is_via_provider(records, hops, kind, 0, records.size) }
  }
}

pub proof fn hop_agrees(records: [Record], hop: Lookup, kind: Kind) {
  require hop.records == records.filter(it => answers_for(records, it, hop.name))
  claim values_in(hop.records, kind) == values_of(records, hop.name, kind)
  claim offers_in(hop.records, kind) == resolving.offers_of(records, hop.name, kind)

  rules.filters_combine(
    records,
    it => answers_for(records, it, hop.name),
    it => bears_on(it.kind, kind),
    it => bears_on(it.kind, kind) and answers_for(records, it, hop.name),
  )
  rules.filters_combine(
    records,
    it => answers_for(records, it, hop.name),
    it => it.kind == kind,
    it => it.kind == kind and answers_for(records, it, hop.name),
  )
}

proof fn a_plain_hop_serves_every_kind(records: [Record], hop: Lookup, one: Kind, other: Kind) {
  require hop.records == records.filter(it => answers_for(records, it, hop.name))
  require one != :cname
    and other != :cname
    and every record in hop.records { not record.needs_provider() }
  claim followed_at(records, hop.name, other) == followed_at(records, hop.name, one)
  claim not is_provider_hop(records, hop, other)
    and not resolving.has_choices(records, hop.name, other)

  hop_agrees(records, hop, one)
  hop_agrees(records, hop, other)
  plain_records_have_one_alias(hop.records, one)
  plain_records_have_one_alias(hop.records, other)
}

proof fn plain_records_have_one_alias(records: [Record], kind: Kind) {
  require kind != :cname and every record in records { not record.needs_provider() }

  spec offers = records.filter(it => bears_on(it.kind, kind)).map(it => offer_of(it))
  claim every offer in offers { offer.label is none and not offer.kind.is_provider_alias() }
  claim offers.first_where(it => it.kind == :cname and it.value.target is not none)
    == records
      .first_where(it => it.kind == :cname and it.value.target is not none)
      .map(it => offer_of(it))

  if records.size > 0 { plain_records_have_one_alias(records[1..], kind) }
}

proof fn chain_ends(records: [Record], hops: [Lookup], kind: Kind, at: Int, limit: Int) {
  require 0 <= at < hops.size
  require every later in 1..hops.size {
    alias_of(records, hops[later - 1].name, kind) == hops[later].name
  }

  spec last = hops[hops.size - 1].name
  claim if alias_of(records, last, kind) is some(target) {
    if any hop in hops { hop.name == target } {
      end_of(records, hops[at].name, kind, limit) is none
    }
  } else {
    if at + limit >= hops.size - 1 { end_of(records, hops[at].name, kind, limit) == last }
  }

  decreases limit

  if limit <= 0 { return }
  if at + 1 < hops.size {
    chain_ends(records, hops, kind, at + 1, limit - 1)
  } else if hops.find_where(hop => alias_of(records, last, kind) == hop.name) is some(back_to) {
    chain_ends(records, hops, kind, back_to, limit - 1)
  }
}

spec fn is_provider_hop(records: [Record], hop: Lookup, kind: Kind) -> Bool {
  followed_at(records, hop.name, kind) is some(alias) and alias.kind != :cname
}

proof fn chain_is_via_provider(records: [Record], hops: [Lookup], kind: Kind, at: Int, limit: Int) {
  require 0 <= at < hops.size and at + limit >= hops.size - 1
  require every later in 1..hops.size {
    alias_of(records, hops[later - 1].name, kind) == hops[later].name
  }

  require alias_of(records, hops[hops.size - 1].name, kind) is none
  claim resolving.is_via_provider(records, hops[at].name, kind, limit)
    == any later in at..hops.size { is_provider_hop(records, hops[later], kind) }
  decreases hops.size - at

  if at + 1 < hops.size {
    chain_is_via_provider(records, hops, kind, at + 1, limit - 1)
  }
}

// How many records point to a name that none of the hops has been to. A trace ends because each
// hop makes this smaller.
spec fn unvisited(records: [Record], hops: [Lookup]) -> Int {
  claim 0 <= result <= records.size

  first = records.first() else return 0
  is_new = first.value.target is some(target) and every hop in hops { hop.name != target }
  Int(is_new) + unvisited(records[1..], hops)
}

proof fn each_hop_uses_up_a_target(
  records: [Record],
  before: [Lookup],
  after: [Lookup],
  target: Name,
) {
  require after.size == before.size + 1 and after[..before.size] == before
  require after[before.size].name == target and every hop in before { hop.name != target }
  claim unvisited(records, after) <= unvisited(records, before)
  claim if any record in records { record.value.target == target } {
    unvisited(records, after) < unvisited(records, before)
  }

  if records.size > 0 {
    each_hop_uses_up_a_target(records[1..], before, after, target)
  }
}
