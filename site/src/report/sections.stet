// Gives each finding of two surveys its section of the report, by matching the one's findings with
// the other's. A new sort of finding only needs a case in `identities` if its id won't do for that.
import ../dns/name { Name }
import ../dns/record { Record }
import ../dns/zones { Zones }
import ../plan/moving { Move, name_after, target_after }
import ./faults { fault_of, is_failed_repair, is_inherited, is_retargeted, lists }
import ./findings { Finding, FindingId }
import ./handoffs
import ./survey { Survey }

part proofs/sections

// On screen, these are "What it does", "Already there" and "No longer found".
pub data Sections { caused: List<Finding>, inherited: List<Finding>, fixed: List<Finding> }

// A finding is inherited if both surveys have it, caused if only the later one does, and fixed if
// only the earlier one does. `moves` are those among the steps from `before` to `after`.
pub fn compare(before: Survey, after: Survey, moves: [Move]) -> Sections {
  claim every finding: Finding {
    after.findings.has(finding) == (result.caused.has(finding) or result.inherited.has(finding))
  }

  claim every record in after.zones.records {
    if fault_of(after.zones, record) is some(issue) {
      lists(result.inherited, record, issue) == is_inherited(before.zones, record, issue, moves)
        and lists(result.caused, record, issue) != is_inherited(before.zones, record, issue, moves)
    }
  }

  claim every record in after.zones.records {
    if fault_of(after.zones, record) is some(issue)
        and is_failed_repair(before.zones, record, issue, moves) {
      every finding in result.fixed {
        finding.issue is not :dangling | :masked or finding.id.record_id != record.id
      }
    }
  }

  claim handoffs.lists_wrong_servers(
    before.zones, after.zones, moves, result.caused, result.inherited,
  )

  claim if identical(before, after) { result.caused.is_empty() }

  // A repair that fails is a new fault. The old one is set aside, so it's neither matched nor
  // fixed.
  failed = failed_repairs(after, retargeted(before.zones, after.zones, moves))
  known = before.findings.filter(was => not says_one_dangles(was, failed))

  (earlier, later) = (Index(known, moves: moves), Index(after.findings))
  proof faults_are_matched(before, after, moves, failed, known, earlier)
  proof wrong_servers_are_matched(before, moves, known, earlier)
  proof each_matches_itself(known, moves, earlier)

  Sections {
    caused: after.findings.filter(now => not earlier.has(now)),
    inherited: after.findings.filter(now => earlier.has(now)),
    // An unchecked target wasn't known to be wrong, so it's never said to be fixed.
    fixed: known.filter(was => was.issue != :unchecked and not later.has(was, moves: moves)),
  }
}

// The wrong servers that `before` doesn't have under the very same names. `compare` counts one as
// inherited if a move is all that renamed it.
pub fn wrong_under_new_names(before: Survey, after: Survey) -> List<Finding> {
  claim every finding in result { finding.issue == :wrong_server }
  claim if result.is_empty() { handoffs.adds_no_wrong_server(before.zones, after.zones) }

  known = before.findings.filter(was => was.issue == :wrong_server)
  earlier = Index(known)
  proof wrong_servers_are_matched(before, [], known, earlier)
  after.findings.filter(now => now.issue == :wrong_server and not earlier.has(now))
}

// Two findings are the same one if they share any of these.
type Identity = id(FindingId) | blocker(Name) | handoff(branch: Name, server: Name?)

// All that a finding may be known by, once these moves have been made.
fn identities(finding: Finding, moves: [Move]) -> List<Identity> {
  claim every identity: Identity {
    result.has(identity) == is_known_by(finding, identity, moves)
  }

  match (finding.issue, finding.record) {
    // Its id changes with the wildcard's records, but the name that blocks it doesn't.
    (:blocked, _) => [:id(finding.id), :blocker(finding.query.name)]

    // Its id won't do, since an edit can swap one wrong server for another. Its branch and its
    // server may each have kept their names, or have followed the moves.
    (:wrong_server, some(record)) => [
      :handoff(record.name, record.value.target),
      :handoff(record.name, target_after(moves, record.value)),
      :handoff(name_after(moves, record.name), record.value.target),
      :handoff(name_after(moves, record.name), target_after(moves, record.value)),
    ]

    else => [:id(finding.id)]
  }
}

// One survey's findings, to look another's up in. The `moves` go with the earlier of the two.
type Index { known: Set<Identity> }

fn Index.new(all: [Finding], moves: [Move] = []) -> Index {
  claim result.is_of(all, moves)

  Index { known: Set.of(all.flat_map(finding => identities(finding, moves))) }
}

fn Index.has(self, finding: Finding, moves: [Move] = []) -> Bool {
  claim if moves.is_empty() { result == @has_own(finding) }

  identities(finding, moves).any(identity => @known.has(identity))
}

// Those of the edited records that dangle or are masked.
fn failed_repairs(after: Survey, edited: Set<Int>) -> Set<Int> {
  claim every record in after.zones.records {
    result.has(record.id)
      == (edited.has(record.id) and fault_of(after.zones, record) is some(:dangling | :masked))
  }

  claim if edited.is_empty() { result.is_empty() }

  failed = after.findings.filter(it => says_one_dangles(it, edited))
  prove every finding in failed {
    every record in after.zones.records {
      if record.id == finding.id.record_id { fault_of(after.zones, record) == finding.issue }
    }
  }

  Set.of(failed.map(it => it.id.record_id))
}

// The ids of the records whose targets have been edited, and not just renamed by a move.
fn retargeted(before: Zones, after: Zones, moves: [Move]) -> Set<Int> {
  claim every record in after.records {
    result.has(record.id) == is_retargeted(before, record, moves)
  }

  claim if identical(before, after) { result.is_empty() }

  values = Map.of(before.records, record => (record.id, record.value))
  edited = after.records.filter(record => {
    values.get(record.id) is some(was)
      and record.value.target != was.target
      and record.value.target != target_after(moves, was)
  })

  Set.of(edited.map(record => record.id))
}

// Whether it says that one of these records dangles.
fn says_one_dangles(finding: Finding, record_ids: Set<Int>) -> Bool {
  finding.issue.is_dangling() and record_ids.has(finding.id.record_id)
}
