// What a plan does, set against how things were.
import ../dns/name { Name }
import ../dns/record { Value }
import ../dns/standing { standing }
import ../dns/trace { Query }
import ../dns/zones { Zones }
import ../plan/moving { Move }
import ../plan/refusal { Refusal }
import ../plan/steps { Step }
import ./answers { Comparison }
import ./changes { answer_to }
import ./faults { fault_of, is_failed_repair, is_inherited, lists }
import ./findings { Finding, Issue }
import ./handoffs
import ./risks { risks }
import ./sections
import ./survey { Survey }

pub data Review {
  caused: List<Finding>,
  inherited: List<Finding>,
  fixed: List<Finding>,
  saved: List<Comparison>,
  // The answers that change among the names that aren't saved.
  unsaved: List<Comparison>,
}

// `moves` are those among the steps from `before` to `after`.
pub fn review(before: Survey, after: Survey, saved: [Query], moves: [Move] = []) -> Review {
  // Every fault is listed. It's inherited if the same record had it before, unless it's a missing
  // target that has been edited. Otherwise it's caused.
  claim every record in after.zones.records {
    if fault_of(after.zones, record) is some(issue) {
      lists(result.inherited, record, issue) == is_inherited(before.zones, record, issue, moves)
        and lists(result.caused, record, issue) != is_inherited(before.zones, record, issue, moves)
    }
  }

  // A repair that fails never looks like one that worked.
  claim every record in after.zones.records {
    if fault_of(after.zones, record) is some(issue)
        and is_failed_repair(before.zones, record, issue, moves) {
      not result.is_all_clear() and every finding in result.fixed {
        finding.issue is not :dangling | :masked or finding.id.record_id != record.id
      }
    }
  }

  claim every finding in result.caused + result.inherited { faults.is_true(after.zones, finding) }
  claim faults.lists_conflicts(after.zones, result.caused + result.inherited)

  // No record comes out of hiding unannounced.
  claim every record in after.zones.records {
    if faults.comes_back(before.zones, after.zones, record) {
      lists(result.caused, record, :revealed)
    }
  }

  // Every answer that changes is listed, whether or not its name was saved, and no other is.
  claim changes.are_complete(before.zones, after.zones, result.rows())
  claim changes.names_redirected(before.zones, after.zones, result.rows())
  claim every row in result.rows() { changes.is_true(before.zones, after.zones, row) }

  // Each saved name has its two answers, whatever its kind, and whether or not it answers.
  claim result.saved.map(it => it.query) == saved
  claim every found in result.saved { has_both_answers(before.zones, after.zones, found) }

  // What the forms promise: every name that answers now keeps its answer.
  claim if result.is_all_clear() { changes.keeps_every_answer(before.zones, after.zones) }

  // Nobody whom a choice sends somewhere today is sent anywhere else, even if that fails today.
  claim if result.is_all_clear() { changes.keeps_every_choice(before.zones, after.zones) } by {
    changes.no_rows_keep_every_choice(before.zones, after.zones)
  }

  // Nor is there an all-clear if resolvers might refuse a branch, stop checking it, or go astray.
  claim if result.is_all_clear() { handoffs.are_safe(before.zones, after.zones) }
  claim handoffs.are_listed(before.zones, after.zones, moves, result.caused)
  claim handoffs.lists_wrong_servers(
    before.zones, after.zones, moves, result.caused, result.inherited,
  )

  // A plan with no steps is blamed for nothing.
  claim if identical(before, after) and moves.is_empty() { result.caused.is_empty() }

  found = sections.compare(before, after, moves)
  (compared, unsaved) = compare_answers(before.zones, after.zones, saved)

  // No survey has a record that comes back, or a risk. They're ways in which two versions differ,
  // so they're always the plan's doing.
  differences = revealed(before, after.zones) + risks(before.zones, after.zones, moves)
  Review {
    caused: found.caused + differences,
    inherited: found.inherited,
    fixed: found.fixed,
    saved: compared,
    unsaved,
  }
}

// What one more step would do, set against the plan so far, whose moves are `moves`. Its risks are
// those that it adds to the report, since glue that one step deletes and the next replaces only
// differs from today's.
pub fn preview(today: Zones, planned: Survey, moves: [Move], step: Step, saved: [Query]) -> Review
    fails Refusal {
  // Apart from its risks, and a wrong server that it renames, it's the review of that step.
  claim if succeeds and step.apply(planned.zones) returns zones {
    own = review(planned, Survey(zones), saved, moves: step.moves())
    identical(result, Review { ..own, caused: result.caused }) and every finding: Finding {
      finding.issue.is_risk()
        or result.caused.has(finding) == own.caused.has(finding)
        or (finding.issue == :wrong_server and result.caused.has(finding))
    }
  }

  claim if succeeds and step.apply(planned.zones) returns zones and result.is_all_clear() {
    changes.keeps_every_answer(planned.zones, zones)
      and changes.keeps_every_choice(planned.zones, zones)
      and if risks(today, planned.zones, moves).is_empty() {
        risks(today, zones, moves + step.moves()).is_empty()
      }
  }

  // No step hands a branch to a server that doesn't answer for it, and gets the all-clear.
  claim if succeeds and step.apply(planned.zones) returns zones and result.is_all_clear() {
    handoffs.adds_no_wrong_server(planned.zones, zones)
  }

  after = Survey(step.apply(planned.zones))
  own = review(planned, after, saved, moves: step.moves())
  proof changes.no_rows_keep_every_choice(planned.zones, after.zones)
  known = Set.of(risks(today, planned.zones, moves).map(it => gist(it)))
  added = risks(today, after.zones, moves + step.moves()).filter(it => not known.has(gist(it)))
  shown = Review { ..own, caused: own.caused.filter(it => not it.issue.is_risk()) + added }
  if not shown.is_all_clear() { return shown }

  // A move can give a wrong server another name, and change no answer. The report has that as
  // inherited, but it mustn't get the all-clear.
  Review { ..shown, caused: sections.wrong_under_new_names(planned, after) }
}

// What a finding says, whatever its record's id and TTL are.
fn gist(finding: Finding) -> (Name, Value?, Text) {
  (finding.query.name, finding.record?.value, finding.detail)
}

// The changed answers that the report lists.
pub spec fn Review.rows(self) -> [Comparison] { rows_of(@saved, @unsaved) }

spec fn rows_of(saved: [Comparison], unsaved: [Comparison]) -> [Comparison] {
  saved.filter(it => it.verdict.is_change) + unsaved
}

// A comparison for each saved name, and then the changes among the rest.
fn compare_answers(
  before: Zones,
  after: Zones,
  saved: [Query],
) -> (List<Comparison>, List<Comparison>) {
  claim result.0.map(it => it.query) == saved
  claim every found in result.0 { has_both_answers(before, after, found) }
  claim changes.are_complete(before, after, rows_of(result.0, result.1))
  claim changes.names_redirected(before, after, rows_of(result.0, result.1))
  claim every row in rows_of(result.0, result.1) { changes.is_true(before, after, row) }

  var compared = List<Comparison>()
  for query in saved { compared.push(answers.compare(before, after, query)) }

  // That the order of a choice's ends depends only on the records isn't proved, so it's not relied
  // on.
  is_same = before.records == after.records and before.records.all(it => it.choice is none)
  prove if is_same {
    every query: Query { answer_to(after, query) == answer_to(before, query) }
  }

  all = if is_same { [] } else { answers.all_changes(before, after) }
  unsaved = all.filter(change => not saved.has(change.query))
  prove every row in all {
    any other in rows_of(compared, unsaved) { other.query == row.query }
  }

  (compared, unsaved)
}

spec fn has_both_answers(before: Zones, after: Zones, found: Comparison) -> Bool {
  found.before == answer_to(before, found.query)
    and found.after == answer_to(after, found.query)
    and found.verdict.is_change == (found.before != found.after)
}

// A record that has been hidden for years may be long out of date.
fn revealed(before: Survey, after: Zones) -> List<Finding> {
  claim every finding in result { finding.issue == :revealed and finding.id.issue == :revealed }
  claim every record in after.records {
    if faults.comes_back(before.zones, after, record) { lists(result, record, :revealed) }
  }

  claim if identical(before.zones, after) { result.is_empty() }

  hidden_ids = Set.of(before.findings.filter(it => it.issue == :hidden).map(it => it.id.record_id))
  prove every record in before.zones.records {
    if hidden_ids.has(record.id) { standing(before.zones, record).is_silent() }
  }

  after.records
    .filter(record => hidden_ids.has(record.id) and not standing(after, record).is_silent())
    .map(record => findings.about(record, :revealed, revealed_detail))
}

const revealed_detail = "It was hidden, and is now in use. Is it still right?"

pub fn Review.hidden_count(self) -> Int { @caused.count(finding => finding.issue == :hidden) }

pub fn Review.dangling_count(self) -> Int { @caused.count(it => it.issue.is_dangling()) }

pub fn Review.saved_changes(self) -> List<Comparison> {
  claim is_permutation(result + @unsaved, @rows())

  @saved.filter(it => it.verdict.is_change).sorted_by(it => Int(it.verdict))
}

pub fn Review.change_count(self) -> Int {
  claim result == @rows().size

  @saved_changes().size + @unsaved.size
}

pub fn Review.is_all_clear(self) -> Bool {
  claim result == (@caused.is_empty() and @rows().is_empty())

  @caused.is_empty() and @unsaved.is_empty() and not @saved.any(it => it.verdict.is_change)
}

pub data Group { key issue: Issue, findings: List<Finding> }

pub fn groups(all: [Finding]) -> List<Group> {
  claim every finding in all {
    any group in result { group.issue == finding.issue and group.findings.has(finding) }
  }

  Issue.all
    .map(issue => Group { issue, findings: all.filter(finding => finding.issue == issue) })
    .filter(group => not group.findings.is_empty())
}
