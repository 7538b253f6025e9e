// Why matching findings by their identities gives the sections that the claims ask for.
part of sections

spec fn is_known_by(finding: Finding, identity: Identity, moves: [Move]) -> Bool {
  match identity {
    :id(id) => id == finding.id and (finding.issue != :wrong_server or finding.record is none)
    :blocker(name) => finding.issue == :blocked and name == finding.query.name
    :handoff(branch, server) => finding.issue == :wrong_server
      and finding.record is some(record)
      and handoffs.is_same_handoff(record, branch, server, moves)
  }
}

spec fn Index.is_of(self, all: [Finding], moves: [Move]) -> Bool {
  every identity: Identity {
    @known.has(identity) == any finding in all { is_known_by(finding, identity, moves) }
  }
}

// Whether it has a finding under the names that the finding has now.
spec fn Index.has_own(self, finding: Finding) -> Bool {
  if finding.issue == :wrong_server and finding.record is some(record) {
    return @known.has(:handoff(record.name, record.value.target))
  }

  @known.has(:id(finding.id))
    or (finding.issue == :blocked and @known.has(:blocker(finding.query.name)))
}

proof fn each_matches_itself(all: [Finding], moves: [Move], index: Index) {
  require index.is_of(all, moves)
  claim every finding in all { index.has_own(finding) }
}

proof fn faults_are_matched(
  before: Survey,
  after: Survey,
  moves: [Move],
  failed: Set<Int>,
  known: [Finding],
  earlier: Index,
) {
  require every record in after.zones.records {
    failed.has(record.id)
      == (is_retargeted(before.zones, record, moves)
        and fault_of(after.zones, record) is some(:dangling | :masked))
  }

  require every was: Finding {
    known.has(was) == (before.findings.has(was) and not says_one_dangles(was, failed))
  }

  require earlier.is_of(known, moves)
  claim every now in after.findings {
    if faults.is_fault(now.issue) and now.record is some(record) {
      earlier.has_own(now) == is_inherited(before.zones, record, now.issue, moves)
    }
  }

  prove every id: FindingId {
    if faults.is_fault(id.issue) {
      earlier.known.has(:id(id)) == any was in known { was.id == id }
    }
  }

  prove every now in after.findings {
    if faults.is_fault(now.issue) and now.record is some(record) {
      (any was in before.findings { was.id == now.id })
          == faults.had_fault(before.zones, record, now.issue)
        and says_one_dangles(now, failed)
          == is_failed_repair(before.zones, record, now.issue, moves)
    }
  }
}

proof fn wrong_servers_are_matched(
  before: Survey,
  moves: [Move],
  known: [Finding],
  earlier: Index,
) {
  require every was: Finding {
    if was.issue == :wrong_server { known.has(was) == before.findings.has(was) }
  }

  require earlier.is_of(known, moves)
  claim every now: Record {
    earlier.known.has(:handoff(now.name, now.value.target))
      == handoffs.had_wrong_server(before.zones, now, moves)
  }
}
