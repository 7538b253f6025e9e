// The rules of DNS that the page keeps, said as plainly as they can be, over a plain list of
// records. None of this runs. The claims on the real code are written in these words.
import ./name { Name }
import ./record { Record }

// A name exists in a zone if it has a record there, or if any name beneath it does.
pub spec fn exists(records: [Record], zone: Name, name: Name) -> Bool {
  any record in records { record.zone == zone and record.name.is_within(name) }
}

// Whether the name exists in any zone.
pub spec fn is_name(records: [Record], name: Name) -> Bool {
  any record in records { record.name.is_within(name) and name.is_within(record.zone) }
}

// RFC 4592 leaves it undefined what it means to delegate a wildcard, or to make one a zone.
pub spec fn has_plain_wildcards(records: [Record]) -> Bool {
  every record in records {
    not record.zone.is_wildcard() and not (record.kind == :ns and record.name.is_wildcard())
  }
}

// Whether the zone hands exactly this name to another server.
pub spec fn delegates(records: [Record], zone: Name, name: Name) -> Bool {
  any record in records {
    record.zone == zone and record.name == name and record.kind == :ns and name != zone
  }
}

// Whether the zone hands this name, or one above it, to another server.
pub spec fn is_delegated_away(records: [Record], zone: Name, name: Name) -> Bool {
  any record in records {
    record.zone == zone
      and record.kind == :ns
      and record.name != zone
      and name.is_within(record.name)
  }
}

// Whether the name is outside every zone that there are records for.
pub spec fn is_outside(records: [Record], name: Name) -> Bool {
  every record in records { not name.is_within(record.zone) }
}

// A wildcard covers a name that doesn't exist, if no name between the two exists either.
pub spec fn covers(records: [Record], zone: Name, wildcard: Name, name: Name) -> Bool {
  wildcard.is_wildcard()
    and name.is_beneath(wildcard.parent())
    and exists(records, zone, wildcard)
    and not delegates(records, zone, wildcard)
    and every between: Name {
      if name.is_within(between) and between.is_beneath(wildcard.parent()) {
        not exists(records, zone, between)
      }
    }
}

// Whether a zone is beneath none of the others, or else has a delegation that leads to it.
pub spec fn is_reachable(records: [Record], zone: Name) -> Bool {
  (every record in records { not zone.is_beneath(record.zone) }) or any record in records {
    record.name == zone and record.kind == :ns and record.zone != zone
  }
}

pub spec fn has_distinct_ids(records: [Record]) -> Bool {
  records.all_distinct(record => record.id)
}

pub spec fn has_no_duplicates(records: [Record]) -> Bool {
  records.all_distinct(record => record.content())
}

pub proof fn only_one_covers(records: [Record], zone: Name, one: Name, other: Name, name: Name) {
  require covers(records, zone, one, name) and covers(records, zone, other, name)
  claim one == other

  // Each one's parent exists, so neither parent can be beneath the other.
  prove exists(records, zone, one.parent()) and exists(records, zone, other.parent())
}

pub proof fn filters_combine(
  records: [Record],
  first: fn(Record) -> Bool,
  second: fn(Record) -> Bool,
  both: fn(Record) -> Bool,
) {
  require every record in records { both(record) == (first(record) and second(record)) }
  claim records.filter(first).filter(second) == records.filter(both)

  if records.size > 0 { filters_combine(records[1..], first, second, both) }
}
