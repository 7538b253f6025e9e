// What a plan does, set against how things were.
import ../dns/standing { standing }
import ../dns/trace { Query }
import ../dns/zones { Zones }
import ./answers { Comparison }
import ./faults { fault_of, had_fault, lists }
import ./findings { Finding, Issue }

pub data Review {
  caused: List<Finding>,
  inherited: List<Finding>,
  fixed: List<Finding>,
  saved: List<Comparison>,
  // The answers that change among the names that aren't saved.
  unsaved: List<Comparison>,
}

// One version of the zones with its findings, which are slow enough to be worth keeping.
pub type Survey { pub readonly zones: Zones, pub readonly findings: List<Finding> }
  claim faults.are_exact(@zones, @findings)

pub fn Survey.new(zones: Zones) -> Survey {
  claim identical(result.zones, zones)

  Survey { zones, findings: findings.findings(zones) }
}

pub fn review(before: Survey, after: Survey, saved: [Query]) -> Review {
  // Every fault is listed. It's inherited if the same record had it before, and otherwise caused.
  claim every record in after.zones.records {
    if fault_of(after.zones, record) is some(issue) {
      lists(result.inherited, record, issue) == had_fault(before.zones, record, issue)
        and lists(result.caused, record, issue) != had_fault(before.zones, record, issue)
    }
  }

  claim every finding in result.caused + result.inherited { faults.is_true(after.zones, finding) }

  (known, current) = (before.findings[..], after.findings[..])
  known_ids = Set.of(known.map(finding => finding.id))
  current_ids = Set.of(current.map(finding => finding.id))
  prove every finding in current {
    if faults.is_fault(finding.issue) and finding.record is some(record) {
      known_ids.has(finding.id) == had_fault(before.zones, record, finding.issue)
    }
  }

  is_same = before.zones.records == after.zones.records
  changes = if is_same { [] } else { answers.all_changes(before.zones, after.zones) }
  Review {
    caused: current.filter(finding => not known_ids.has(finding.id)) + revealed(known, after.zones),
    inherited: current.filter(finding => known_ids.has(finding.id)),
    fixed: known.filter(finding => finding.issue != :unchecked and not current_ids.has(finding.id)),
    saved: saved.map(query => answers.compare(before.zones, after.zones, query)),
    unsaved: changes.filter(change => not saved.has(change.query)),
  }
}

// A record that has been hidden for years may be long out of date.
fn revealed(known: [Finding], after: Zones) -> List<Finding> {
  claim every finding in result { finding.issue == :revealed and finding.id.issue == :revealed }

  hidden_ids = Set.of(known.filter(it => it.issue == :hidden).filter_map(it => it.record?.id))
  after.records
    .filter(record => hidden_ids.has(record.id) and standing(after, record) == :answers)
    .map(
      record => findings.about(
        record,
        :revealed,
        "It was hidden, and now answers. Is it still right?",
      )
    )
}

pub fn Review.hidden_count(self) -> Int { @caused.count(finding => finding.issue == :hidden) }

pub fn Review.dangling_count(self) -> Int { @caused.count(it => it.issue is :dangling | :caught) }

pub fn Review.saved_changes(self) -> List<Comparison> {
  @saved.filter(it => it.verdict.is_change).sorted_by(it => Int(it.verdict))
}

pub fn Review.change_count(self) -> Int { @saved_changes().size + @unsaved.size }

pub data Group { key issue: Issue, findings: List<Finding> }

pub fn groups(all: [Finding]) -> List<Group> {
  Issue.all
    .map(issue => Group { issue, findings: all.filter(finding => finding.issue == issue) })
    .filter(group => not group.findings.is_empty())
}
