// A whole resolver, said as plainly as it can be. None of this runs. Lookups and traces are proved
// to agree with it, so that a claim about answers can be written in its words.
import ./lookup { Authority }
import ./name { Name }
import ./record { Kind, Record, Value }
import ./rules { covers, delegates, exists }

// A name is answered by whoever answers for its parent, unless it's delegated or begins a domain.
pub spec fn authority_of(records: [Record], name: Name) -> Authority {
  claim if result is :held(zone) { name.is_within(zone) and exists(records, zone, zone) }
  claim if result is :delegated(zone, cut) { delegates(records, zone, cut) }
  decreases name.labels.size

  above: Authority = if name.labels.is_empty() {
    :outside
  } else {
    authority_of(records, name.parent())
  }

  match above {
    :outside if exists(records, name, name) => :held(name)
    :held(zone) if delegates(records, zone, name) => if exists(records, name, name) {
      :held(name)
    } else {
      :delegated(zone, name)
    }
    else => above
  }
}

// Whether a record answers for a name, as its own or as a wildcard.
pub spec fn answers_for(records: [Record], record: Record, name: Name) -> Bool {
  opaque

  authority_of(records, name) == :held(record.zone)
    and (record.name == name or covers(records, record.zone, record.name, name))
}

pub spec fn is_wildcard_answer(records: [Record], name: Name) -> Bool {
  authority_of(records, name) is :held(zone)
    and any wildcard: Name { covers(records, zone, wildcard, name) }
}

pub spec fn is_missing(records: [Record], name: Name) -> Bool {
  authority_of(records, name) is :held(zone)
    and not exists(records, zone, name)
    and not is_wildcard_answer(records, name)
}

pub spec fn servers_at(records: [Record], zone: Name, cut: Name) -> [Value] {
  records.filter(it => it.kind == :ns and it.zone == zone and it.name == cut).map(it => it.value)
}

pub spec fn values_of(records: [Record], name: Name, kind: Kind) -> [Value] {
  records.filter(it => it.kind == kind and answers_for(records, it, name)).map(it => it.value)
}

// Where a question goes next. A question about the alias itself stops there.
pub spec fn alias_of(records: [Record], name: Name, kind: Kind) -> Name? {
  if kind == :cname { none } else { first_target(values_of(records, name, :cname)) }
}

pub spec fn first_target(values: [Value]) -> Name? {
  first = try values.first()
  if first.target is none { first_target(values[1..]) } else { first.target }
}

// The name that a question ends at, or none if it's still going after `limit` aliases.
pub spec fn end_of(records: [Record], name: Name, kind: Kind, limit: Int) -> Name? {
  claim if result is some(end) { alias_of(records, end, kind) is none }
  decreases limit

  target = alias_of(records, name, kind) else return name
  if limit <= 0 { none } else { end_of(records, target, kind, limit - 1) }
}
