// What a plan does, set against how things were.
import ../dns/standing { standing }
import ../dns/trace { Query }
import ../dns/zones { Zones }
import ./answers { Comparison }
import ./findings { Finding, Issue }

pub data Review {
  caused: List<Finding>,
  inherited: List<Finding>,
  fixed: List<Finding>,
  saved: List<Comparison>,
  // The answers that change among the names that aren't saved.
  unsaved: List<Comparison>,
}

// `known` is the findings of `before`, which the caller keeps, since those seldom change.
pub fn review(before: Zones, known: [Finding], after: Zones, saved: [Query]) -> Review {
  current = findings.findings(after)
  known_ids = Set.of(known.map(finding => finding.id))
  current_ids = Set.of(current.map(finding => finding.id))
  changes = if before.records == after.records { [] } else { answers.all_changes(before, after) }
  Review {
    caused: current.filter(finding => not known_ids.has(finding.id)) + revealed(known, after),
    inherited: current.filter(finding => known_ids.has(finding.id)),
    fixed: known.filter(finding => finding.issue != :unchecked and not current_ids.has(finding.id)),
    saved: saved.map(query => answers.compare(before, after, query)),
    unsaved: changes.filter(change => not saved.has(change.query)),
  }
}

// A record that has been hidden for years may be long out of date.
fn revealed(known: [Finding], after: Zones) -> List<Finding> {
  hidden_ids = Set.of(known.filter(it => it.issue == :hidden).filter_map(it => it.record?.id))
  after.records
    .filter(record => hidden_ids.has(record.id) and standing(after, record) == :answers)
    .map(
      record => findings.about(
        record,
        :revealed,
        "It was hidden, and now answers. Is it still right?",
      )
    )
}

pub fn Review.hidden_count(self) -> Int { @caused.count(finding => finding.issue == :hidden) }

pub fn Review.dangling_count(self) -> Int { @caused.count(it => it.issue is :dangling | :caught) }

pub fn Review.saved_changes(self) -> List<Comparison> {
  @saved.filter(it => it.verdict.is_change).sorted_by(it => Int(it.verdict))
}

pub fn Review.change_count(self) -> Int { @saved_changes().size + @unsaved.size }

pub data Group { key issue: Issue, findings: List<Finding> }

pub fn groups(all: [Finding]) -> List<Group> {
  Issue.all
    .map(issue => Group { issue, findings: all.filter(finding => finding.issue == issue) })
    .filter(group => not group.findings.is_empty())
}
