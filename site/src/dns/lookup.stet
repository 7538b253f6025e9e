// Finds what answers for one name, as RFC 1034 and RFC 4592 have it. Aliases are followed in
// trace.stet.
import ./name { Name }
import ./record { Kind, Record }
import ./resolving { answers_for, authority_of, values_of }
import ./rules
import ./zones { Zones }

part proofs/lookup

// Who answers for a name. It's `delegated` if `zone` hands it off at `cut` to a server whose
// records we don't have.
pub type Authority = outside | held(zone: Name) | delegated(zone: Name, cut: Name)

// Walks down from the root as a resolver does. It enters the first zone that it meets, and after
// that only changes zones at a delegation.
pub fn authority(zones: Zones, name: Name) -> Authority {
  claim result == authority_of(zones.records, name)
  claim (result is :outside) == rules.is_outside(zones.records, name)
  claim if result is :held(zone) {
    name.is_within(zone)
      and rules.exists(zones.records, zone, zone)
      and not rules.is_delegated_away(zones.records, zone, name)
  }

  // A zone beneath another of ours only answers if something delegates to it.
  claim if result is :held(zone) { rules.is_reachable(zones.records, zone) }

  claim if result is :delegated(zone, cut) {
    name.is_within(cut)
      and rules.delegates(zones.records, zone, cut)
      and not rules.exists(zones.records, cut, cut)
  }

  var current: Name? = none
  for depth in 0..=name.depth() {
    invariant if current is some(zone) {
      name.is_within(zone)
        and zone.depth() < depth
        and rules.exists(zones.records, zone, zone)
        and every record in zones.records {
          not (record.zone == zone and record.is_delegation() and name.is_within(record.name))
            or record.name.depth() >= depth
        }
    } else {
      every record in zones.records {
        not name.is_within(record.zone) or record.zone.depth() >= depth
      }
    }

    invariant depth == 0
      or authority_of(zones.records, name.ancestor(depth - 1)) == held_by(current)

    here = name.ancestor(depth)
    prove depth == 0 or here.parent() == name.ancestor(depth - 1)
    if current is some(zone) {
      if not zones.delegates(zone, here) { continue }
      if not zones.has_zone(here) {
        proof stays_delegated(zones.records, here, name)
        return :delegated(zone, here)
      }
    }

    if zones.has_zone(here) { current = here }
  }

  held_by(current)
}

fn held_by(zone: Name?) -> Authority {
  if zone is some(origin) { :held(origin) } else { :outside }
}

// What a zone has for a name. An `exact` name may have no records, if it only has children.
pub type Match = exact | wildcard(Name) | missing

// Only one wildcard can answer for a name that doesn't exist: the one that's directly beneath the
// nearest name above it that does.
pub fn find_match(zones: Zones, zone: Name, name: Name) -> Match {
  claim (result is :exact) == rules.exists(zones.records, zone, name)
  claim if result is :wildcard(wildcard) { rules.covers(zones.records, zone, wildcard, name) }
  claim if result is :missing {
    every wildcard: Name { not rules.covers(zones.records, zone, wildcard, name) }
  }

  if zones.has_name(zone, name) { return :exact }
  wildcard = nearest_existing(zones, zone, name).child("*")
  can_answer = zones.has_name(zone, wildcard) and not zones.delegates(zone, wildcard)
  if can_answer { :wildcard(wildcard) } else { :missing }
}

// The deepest name that exists in the zone and is at or above this one.
pub fn nearest_existing(zones: Zones, zone: Name, name: Name) -> Name {
  claim name.is_within(result)
  claim result.depth() == 0 or rules.exists(zones.records, zone, result)
  claim every other: Name {
    if name.is_within(other) and other.is_beneath(result) {
      not rules.exists(zones.records, zone, other)
    }
  }

  for depth in reverse 0..=name.depth() {
    if zones.has_name(zone, name.ancestor(depth)) { return name.ancestor(depth) }
  }

  name.ancestor(0)
}

// What one name leads to. `records` are all those that answer for it, of every kind.
pub data Lookup { name: Name, authority: Authority, found: Match, records: List<Record> }

// Whether it says what the plain resolver does.
pub spec fn Lookup.is_true(self, records: [Record]) -> Bool {
  @authority == authority_of(records, @name)
    and @records == records.filter(it => answers_for(records, it, @name))
    and (@found is :wildcard(_)) == resolving.is_wildcard_answer(records, @name)
    and (@authority is :held(_) and @found == :missing) == resolving.is_missing(records, @name)
}

pub fn look_up(zones: Zones, name: Name) -> Lookup {
  claim result.name == name and result.authority == authority(zones, name)

  claim result.is_true(zones.records)

  // A record that answers is a real one, and its own zone hasn't delegated it away.
  claim every record in result.records {
    zones.records.has(record)
      and not rules.is_delegated_away(zones.records, record.zone, record.name)
  }

  // A record only answers for another name if it's a wildcard, and that name doesn't exist.
  claim every record in result.records {
    record.name == name
      or (record.name.is_wildcard() and not rules.exists(zones.records, record.zone, name))
  }

  // Nothing is left out: the zone that answers gives every record that it has at this name, and
  // every record of a wildcard that covers it.
  claim if result.authority is :held(zone) {
    every record in zones.records {
      is_due = record.name == name or rules.covers(zones.records, zone, record.name, name)
      result.records.has(record) == (record.zone == zone and is_due)
    }
  } else {
    result.records.is_empty()
  }

  who = authority(zones, name)
  :held(zone) = who else return Lookup { name, authority: who, found: :missing, records: [] }
  found = find_match(zones, zone, name)
  records = match found {
    :exact => zones.records_at(zone, name)
    :wildcard(wildcard) => zones.records_at(zone, wildcard)
    :missing => []
  }

  spec source = if found is :wildcard(wildcard) { wildcard } else { name }
  prove every it in zones.records {
    if rules.covers(zones.records, zone, it.name, name) { it.name == source }
  } by {
    rules.only_one_covers(zones.records, zone, it.name, source, name)
  }

  prove every it in zones.records {
    answers_for(zones.records, it, name) == (it.zone == zone and it.name == source)
  }

  prove records == zones.records.filter(it => it.zone == zone and it.name == source)
  Lookup { name, authority: who, found, records }
}

// The zone where a new record for this name would go. If the name is delegated to someone else,
// that's the zone that delegates it, where the record will be hidden.
pub fn home_of(zones: Zones, name: Name) -> Name? {
  claim if result is some(zone) { name.is_within(zone) }

  match authority(zones, name) {
    :outside => none
    :held(zone) | :delegated(zone, _) => zone
  }
}
