// A whole resolver, said as plainly as it can be. None of this runs. Lookups and traces are proved
// to agree with it, so that a claim about answers can be written in its words.
import ./lookup { Authority }
import ./name { Name }
import ./offers { Offer, bears_on, offer_of }
import ./record { Kind, Record, Value }
import ./rules { covers, delegates, exists }

// A name is answered by whoever answers for its parent, unless it's delegated or begins a domain.
pub spec fn authority_of(records: [Record], name: Name) -> Authority {
  claim if result is :held(zone) { name.is_within(zone) and exists(records, zone, zone) }
  claim if result is :delegated(zone, cut) { delegates(records, zone, cut) }
  decreases name.labels.size

  above: Authority = if name.labels.is_empty() {
    :outside
  } else {
    authority_of(records, name.parent())
  }

  match above {
    :outside if exists(records, name, name) => :held(name)
    :held(zone) if delegates(records, zone, name) => if exists(records, name, name) {
      :held(name)
    } else {
      :delegated(zone, name)
    }
    else => above
  }
}

// Whether a record answers for a name, as its own or as a wildcard.
pub spec fn answers_for(records: [Record], record: Record, name: Name) -> Bool {
  opaque

  authority_of(records, name) == :held(record.zone)
    and (record.name == name or covers(records, record.zone, record.name, name))
}

pub spec fn is_wildcard_answer(records: [Record], name: Name) -> Bool {
  authority_of(records, name) is :held(zone)
    and any wildcard: Name { covers(records, zone, wildcard, name) }
}

pub spec fn is_missing(records: [Record], name: Name) -> Bool {
  authority_of(records, name) is :held(zone)
    and not exists(records, zone, name)
    and not is_wildcard_answer(records, name)
}

pub spec fn servers_at(records: [Record], zone: Name, cut: Name) -> [Value] {
  records.filter(it => it.kind == :ns and it.zone == zone and it.name == cut).map(it => it.value)
}

pub spec fn values_of(records: [Record], name: Name, kind: Kind) -> [Value] {
  records.filter(it => it.kind == kind and answers_for(records, it, name)).map(it => it.value)
}

pub spec fn offers_of(records: [Record], name: Name, kind: Kind) -> [Offer] {
  records
    .filter(it => bears_on(it.kind, kind) and answers_for(records, it, name))
    .map(it => offer_of(it))
}

// The first CNAME, or else the first provider alias that covers the kind. A question about the
// CNAME itself stops there.
pub spec fn alias_among(offers: [Offer], kind: Kind) -> Offer? {
  claim if result is some(alias) {
    offers.has(alias)
      and alias.value.target is not none
      and (alias.kind == :cname or alias.kind.covers(kind))
  }

  if kind == :cname { return none }
  offers.first_where(it => it.kind == :cname and it.value.target is not none)
    else offers.first_where(it => it.kind.covers(kind) and it.value.target is not none)
}

// Each choice is sent on by its own first alias, or else gives its own records.
pub spec fn follows(offers: [Offer], kind: Kind, offer: Offer) -> Bool {
  alias_among(offers.filter(it => it.label == offer.label), kind) == offer
}

pub spec fn gives(offers: [Offer], kind: Kind, offer: Offer) -> Bool {
  offer.kind == kind and alias_among(offers.filter(it => it.label == offer.label), kind) is none
}

pub spec fn has_choices(records: [Record], name: Name, kind: Kind) -> Bool {
  any offer in offers_of(records, name, kind) { offer.label is not none }
}

// A routed name has no one way on. What follows it is in reaching.stet.
pub spec fn followed_at(records: [Record], name: Name, kind: Kind) -> Offer? {
  if has_choices(records, name, kind) {
    none
  } else {
    alias_among(offers_of(records, name, kind), kind)
  }
}

// Where a question goes next.
pub spec fn alias_of(records: [Record], name: Name, kind: Kind) -> Name? {
  (try followed_at(records, name, kind)).value.target
}

// Whether one of a question's first `limit` aliases is a provider alias.
pub spec fn is_via_provider(records: [Record], name: Name, kind: Kind, limit: Int) -> Bool {
  decreases limit

  target = alias_of(records, name, kind) else return false
  limit > 0
    and (followed_at(records, name, kind)?.kind != :cname
      or is_via_provider(records, target, kind, limit - 1))
}

// The name that a question ends at, or none if it's still going after `limit` aliases.
pub spec fn end_of(records: [Record], name: Name, kind: Kind, limit: Int) -> Name? {
  claim if result is some(end) { alias_of(records, end, kind) is none }
  decreases limit

  target = alias_of(records, name, kind) else return name
  if limit <= 0 { none } else { end_of(records, target, kind, limit - 1) }
}
