// Servers that a parent names for a child zone, and that the child's own NS records leave out.
import ../dns/name { Name }
import ../dns/record { Record }
import ../dns/standing { standing }
import ../dns/zones { Zones }
import ../plan/moving { Move, name_after, target_after }
import ./faults
import ./findings { Finding, about }
import ./handoffs { names_wrong_server }

pub data WrongServers { caused: List<Finding>, inherited: List<Finding>, fixed: List<Finding> }

// One is known by its branch and its server, and not by its record, since an edit can swap one
// wrong server for another. `moves` are those among the steps from `before` to `after`.
pub fn compare(before: Zones, after: Zones, moves: [Move]) -> WrongServers {
  claim every finding in result.caused + result.inherited + result.fixed {
    finding.issue == :wrong_server and finding.id.issue == :wrong_server
  }

  claim handoffs.lists_wrong_servers(before, after, moves, result.caused, result.inherited)
  claim if moves.is_empty() and result.caused.is_empty() {
    handoffs.adds_no_wrong_server(before, after)
  }

  claim if identical(before, after) { result.caused.is_empty() }

  known = before.records.filter(record => is_wrong(before, record))
  current = after.records.filter(record => is_wrong(after, record))
  earlier = all_keys_after(moves, known)
  later = Set.of(current.map(now => key_of(now)))
  prove every now in current {
    earlier.has(key_of(now)) == handoffs.had_wrong_server(before, now, moves)
  }

  prove every was in known { earlier.has(key_of(was)) }
  fresh = current.filter(now => not earlier.has(key_of(now)))
  kept = current.filter(now => earlier.has(key_of(now)))
  prove every now in after.records {
    if names_wrong_server(after, now) {
      if handoffs.had_wrong_server(before, now, moves) { kept.has(now) } else { fresh.has(now) }
    }
  }

  prove if identical(before, after) { fresh.is_empty() }
  WrongServers {
    caused: findings_for(fresh),
    inherited: findings_for(kept),
    fixed: findings_for(known.filter(was => not keys_after(moves, was).any(it => later.has(it)))),
  }
}

fn is_wrong(zones: Zones, record: Record) -> Bool {
  claim result == names_wrong_server(zones, record)

  if record.kind != :ns { return false }
  own = zones.records_at(record.name, record.name)
  own.any(it => it.kind == :ns)
    and not own.any(it => it.kind == :ns and it.value.target == record.value.target)
    and standing(zones, record) == :handoff
}

data Key { branch: Name, server: Name? }

fn key_of(record: Record) -> Key { Key { branch: record.name, server: record.value.target } }

fn all_keys_after(moves: [Move], known: [Record]) -> Set<Key> {
  claim every key: Key {
    result.has(key)
      == any was in known { handoffs.is_same_handoff(was, key.branch, key.server, moves) }
  }

  claim if moves.is_empty() {
    every key in result {
      any was in known { key == key_of(was) }
    }
  }

  var keys = Set<Key>()
  for at, record in known {
    invariant every key: Key {
      keys.has(key)
        == any was in known[..at] { handoffs.is_same_handoff(was, key.branch, key.server, moves) }
    }

    keys.extend(keys_after(moves, record))
  }

  keys
}

// Its branch and its server may each have kept their names, or have followed the moves.
fn keys_after(moves: [Move], was: Record) -> List<Key> {
  claim every key: Key {
    result.has(key) == handoffs.is_same_handoff(was, key.branch, key.server, moves)
  }

  claim if moves.is_empty() {
    every key in result { key == key_of(was) }
  }

  (branch, server) = (name_after(moves, was.name), target_after(moves, was.value))
  same = key_of(was)
  [same, Key { ..same, branch }, Key { ..same, server }, Key { branch, server }]
}

fn findings_for(records: [Record]) -> List<Finding> {
  claim every record in records { faults.lists(result, record, :wrong_server) }

  records.map(record => about(record, :wrong_server, why_wrong(record)))
}

fn why_wrong(record: Record) -> Text {
  server = record.value.text().trim_suffix(".")
  "{record.zone.text()} hands {record.name.text()} to {server}, which isn't among that zone's own NS records."
}
