// Finds the name servers whose glue has different addresses.
import ../dns/name { Name }
import ../dns/record { Record, Value }
import ../dns/standing { standing }
import ../dns/zones { Zones }
import ../plan/moving { Move, name_after }
import ./answers
import ./findings { Finding, about }
import ./handoffs { is_new_glue }

pub fn new_glue(before: Zones, after: Zones, moves: [Move]) -> List<Finding> {
  claim every finding in result { finding.issue == :new_glue and finding.id.issue == :new_glue }
  claim handoffs.lists_new_glue(before, after, moves, result)
  claim if identical(before, after) and moves.is_empty() { result.is_empty() }

  servers = Set.of(after.records.filter(it => it.kind == :ns).filter_map(it => it.value.target))
  prove every now in after.records { standing(after, now) != :glue or servers.has(now.name) }

  var found = List<Finding>()
  for at, was in before.records {
    invariant every done in before.records[..at] {
      handoffs.lists_new_glue_of(before, done, after, moves, found)
    }

    invariant if identical(before, after) and moves.is_empty() { found.is_empty() }

    if not was.kind.is_address() { continue }
    if not servers.has(was.name) and not servers.has(name_after(moves, was.name)) { continue }
    found.append(glue_findings(before, was, after, moves))
  }

  one_for_each_record(found)
}

// Each of a server's addresses leads to the same finding.
fn one_for_each_record(all: [Finding]) -> List<Finding> {
  claim every finding in result { all.has(finding) }
  claim every finding in all {
    any kept in result { kept.record == finding.record }
  }

  var kept = List<Finding>()
  for finding in all {
    if not kept.any(it => it.record == finding.record) { kept.push(finding) }
  }

  kept
}

fn glue_findings(before: Zones, was: Record, after: Zones, moves: [Move]) -> List<Finding> {
  claim every finding in result { finding.issue == :new_glue and finding.id.issue == :new_glue }
  claim handoffs.lists_new_glue_of(before, was, after, moves, result)
  claim if identical(before, after) and moves.is_empty() and before.records.has(was) {
    result.is_empty()
  }

  places = places_of(was, after, moves)
  var found = List<Finding>()
  for at, place in places {
    invariant every now in after.records {
      if places[..at].has((now.zone, now.name)) and is_new_glue(before, was, after, now) {
        handoffs.says_new_glue(found, now.zone, now.name)
      }
    }

    if glue_finding(before, was, after, place.0, place.1) is some(finding) { found.push(finding) }
  }

  found
}

// The zones and names at which an address's server may be now. A step can carry the record itself
// into another zone.
fn places_of(was: Record, after: Zones, moves: [Move]) -> List<(Name, Name)> {
  claim every now in after.records {
    if handoffs.is_same_server(was, now, moves) { result.has((now.zone, now.name)) }
  }

  claim if after.records.has(was) and moves.is_empty() {
    every place in result { place == (was.zone, was.name) }
  }

  (zone, server) = (name_after(moves, was.zone), name_after(moves, was.name))
  named = after.records_named(was.name) + after.records_named(server)
  same = named.filter(now => now.zone == was.zone or now.zone == zone or now.id == was.id)
  Set.of(same.map(now => (now.zone, now.name))).keys()
}

// An address that answers today counts too, since a delegation can make glue of it.
fn glue_finding(before: Zones, was: Record, after: Zones, zone: Name, server: Name) -> Finding? {
  claim if result is some(finding) {
    finding.id.issue == :new_glue
      and finding.issue == :new_glue
      and finding.record is some(it)
      and it.zone == zone
      and it.name == server
  } else {
    every now in after.records {
      if now.zone == zone and now.name == server { not is_new_glue(before, was, after, now) }
    }
  }

  claim if identical(before, after) and zone == was.zone and server == was.name { result is none }

  (earlier, later) = (addresses(before, was.zone, was.name), addresses(after, zone, server))
  prove every now in after.records {
    if now.zone == zone and now.name == server and earlier == later {
      handoffs.has_addresses(before, was, after, now)
        and handoffs.has_addresses(after, now, before, was)
    }
  }

  if earlier == later or standing(before, was).is_silent() { return none }

  now = try after.records_at(zone, server).first_where(record => standing(after, record) == :glue)
  (today, planned) = (answers.value_texts(earlier.keys()), answers.value_texts(later.keys()))
  about(
    now,
    :new_glue,
    "In {zone.text()} it's {today.join(", ")} today, and {planned.join(", ")} with the plan. If that's wrong, lookups that are sent to this server go astray.",
  )
}

fn addresses(zones: Zones, zone: Name, server: Name) -> Set<Value> {
  claim every value: Value {
    result.has(value) == any it in zones.records {
      it.kind.is_address() and it.zone == zone and it.name == server and it.value == value
    }
  }

  Set.of(zones.records_at(zone, server).filter(it => it.kind.is_address()).map(it => it.value))
}
