// When a record is hidden, dangling, masked, unchecked or in conflict. None of this runs. The
// claims of `findings` and `review` are written in these words.
import ../dns/lookup { look_up }
import ../dns/name { Name }
import ../dns/reaching { can_loop, reaches }
import ../dns/record { Kind, Record }
import ../dns/resolving { answers_for, authority_of, gives, is_wildcard_answer, offers_of }
import ../dns/routes { Stop }
import ../dns/standing { standing }
import ../dns/zones { Zones }
import ../plan/moving { Move, target_after }
import ./findings { Finding, FindingId, Issue }
import ./handoffs

// A record has at most one of these four faults.
pub spec fn is_fault(issue: Issue) -> Bool { issue is :hidden | :dangling | :masked | :unchecked }

pub spec fn fault_of(zones: Zones, record: Record) -> Issue? {
  opaque

  claim if result is some(issue) { is_fault(issue) }
  claim (result == :hidden) == standing(zones, record).is_silent()

  match standing(zones, record) {
    :hidden(_) | :stranded => :hidden
    :answers | :handoff => fault_of_target(zones.records, record)
    :glue => none
  }
}

pub spec fn fault_of_target(records: [Record], record: Record) -> Issue? {
  opaque

  claim result is none | some(:dangling | :masked | :unchecked)

  if record.kind == :soa { return none }
  target = try record.value.target

  start = Stop { name: target }

  // A loop has no end, and is an issue of its own.
  if any kind in [Kind.a, :aaaa] { is_asked(record, kind) and can_loop(records, kind, start) } {
    return none
  }

  if every kind in [Kind.a, :aaaa] {
    if is_asked(record, kind) { only_fails(records, record, kind, start) }
  } {
    return :dangling
  }

  if is_wildcard_answer(records, target) { return :masked }
  leaves_us = any kind in [Kind.a, :aaaa] {
    is_asked(record, kind) and can_leave(records, kind, start)
  }

  if leaves_us and record.kind != :ns { :unchecked } else { none }
}

// A provider alias's target is only asked for what it covers.
pub spec fn is_asked(record: Record, kind: Kind) -> Bool {
  not record.kind.is_provider_alias() or record.kind.covers(kind)
}

pub spec fn only_fails(records: [Record], record: Record, kind: Kind, start: Stop) -> Bool {
  every stop: Stop {
    if reaches(records, kind, start, stop) { is_dead_end(records, record, kind, stop.name) }
  }
}

pub spec fn can_leave(records: [Record], kind: Kind, start: Stop) -> Bool {
  any stop: Stop {
    reaches(records, kind, start, stop) and authority_of(records, stop.name) is not :held(_)
  }
}

// Mail, services, name servers and provider aliases need an address. For the rest, any record will
// do, at a name that no CNAME sends them on from.
pub spec fn is_dead_end(records: [Record], record: Record, kind: Kind, name: Name) -> Bool {
  opaque

  offers = offers_of(records, name, kind)
  authority_of(records, name) is :held(_)
    and (every offer in offers { not gives(offers, kind, offer) })
    and (record.kind is :mx | :srv | :ns
      or record.kind.is_provider_alias()
      or (every it in records { not answers_for(records, it, name) })
      or any offer in offers { offer.kind == :cname and offer.value.target is not none })
}

// Every fault has a finding, and no finding names a fault that isn't there.
pub spec fn are_exact(zones: Zones, all: [Finding]) -> Bool {
  (every finding in all { is_true(zones, finding) }) and every record in zones.records {
    if fault_of(zones, record) is some(issue) { lists(all, record, issue) }
  }
}

// Servers refuse a file in which an alias shares its name, whether or not the alias can answer.
pub spec fn conflict_of(records: [Record], record: Record) -> Issue? {
  opaque

  claim result is none | some(:conflict | :unrouted)

  is_in_conflict = any other in records {
    other.zone == record.zone
      and other.name == record.name
      and other.id != record.id
      and cannot_be_beside(record, other)
  }

  if not is_in_conflict { none } else if record.kind.is_alias() { :conflict } else { :unrouted }
}

spec fn cannot_be_beside(record: Record, other: Record) -> Bool {
  are_choices = record.choice is some(one) and other.choice is some(another) and one != another
  if record.kind == :cname { return not (other.kind == :cname and are_choices) }
  if not record.kind.is_provider_alias() {
    return record.choice is none and other.choice is not none and other.kind == record.kind
  }

  other.kind == :cname
    or (not are_choices and any kind: Kind { record.kind.covers(kind) and other.kind.is_for(kind) })
}

pub spec fn lists_conflicts(zones: Zones, all: [Finding]) -> Bool {
  every record in zones.records {
    if conflict_of(zones.records, record) is some(issue) { lists(all, record, issue) }
  }
}

pub spec fn lists(all: [Finding], record: Record, issue: Issue) -> Bool {
  any finding in all { finding.record == record and finding.issue == issue }
}

// A finding's id says what it's about, and if it names a fault or a wrong server, its record really
// has that.
pub spec fn is_true(zones: Zones, finding: Finding) -> Bool {
  finding.id.issue == finding.issue
    and (if finding.issue == :wrong_server {
      finding.record is some(server)
        and zones.records.has(server)
        and handoffs.names_wrong_server(zones, server)
    })
    and if is_fault(finding.issue) {
      finding.record is some(record)
        and finding.id == FindingId { issue: finding.issue, record_id: record.id }
        and zones.records.has(record)
        and fault_of(zones, record) == finding.issue
    }
}

// Whether this record, under whatever name it had then, had the same fault before.
pub spec fn had_fault(before: Zones, record: Record, issue: Issue) -> Bool {
  any earlier in before.records {
    earlier.id == record.id and fault_of(before, earlier) == issue
  }
}

// Whether a record's target is neither the one that it had, nor what the moves made of that.
pub spec fn is_retargeted(before: Zones, record: Record, moves: [Move]) -> Bool {
  opaque

  any earlier in before.records {
    earlier.id == record.id
      and record.value.target != earlier.value.target
      and record.value.target != target_after(moves, earlier.value)
  }
}

pub spec fn is_failed_repair(before: Zones, record: Record, issue: Issue, moves: [Move]) -> Bool {
  issue is :dangling | :masked and is_retargeted(before, record, moves)
}

pub spec fn is_inherited(before: Zones, record: Record, issue: Issue, moves: [Move]) -> Bool {
  had_fault(before, record, issue) and not is_failed_repair(before, record, issue, moves)
}

// Whether a record that was hidden is now in use, as an answer, a delegation or glue.
pub spec fn comes_back(before: Zones, after: Zones, record: Record) -> Bool {
  had_fault(before, record, :hidden) and fault_of(after, record) != :hidden
}

// The harm that the rule is there to prevent: a visitor is sent on by one of our aliases, and is
// then told that there's no such name.
pub proof fn an_alias_to_nowhere_dangles(zones: Zones, alias: Record, target: Name) {
  require look_up(zones, alias.name).records.has(alias)
  require alias.kind == :cname and alias.value.target == target
  require look_up(zones, target).authority is :held(_) and look_up(zones, target).found == :missing
  claim zones.records.has(alias) and fault_of(zones, alias) == :dangling

  prove look_up(zones, target).records.is_empty()
  prove every record in zones.records { not answers_for(zones.records, record, target) }

  a_missing_name_only_fails(zones.records, alias, :a, target)
  a_missing_name_only_fails(zones.records, alias, :aaaa, target)
}

proof fn a_missing_name_only_fails(records: [Record], alias: Record, kind: Kind, name: Name) {
  require authority_of(records, name) is :held(_)
  require every record in records { not answers_for(records, record, name) }
  claim not can_loop(records, kind, Stop { name })
    and only_fails(records, alias, kind, Stop { name })

  fence: List<Stop> = [Stop { name }]
  prove fence.has(Stop { name }) and reaching.is_closed(records, kind, fence)
}
