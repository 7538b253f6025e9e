// What's wrong or surprising in one version of the zones.
import ../dns/lookup
import ../dns/name { Name }
import ../dns/record { Kind, Record }
import ../dns/resolving
import ../dns/standing { Standing, standing }
import ../dns/trace { Query, Trace, trace }
import ../dns/zones { Zones }
import ./faults { fault_of, fault_of_target, is_fault, is_true, lists }

pub table Issue | title: Str                              | tag: Str     | tone: Literal {
  stale_ds      | "DS records that may not fit"           | "DS at risk" | "danger"
  unsigned      | "Delegations that are no longer signed" | "unsigned"   | "warning"
  new_glue      | "Glue that changes"                     | "new glue"   | "warning"
  hidden        | "Hidden records"                        | "hidden"     | "danger"
  dangling      | "Dangling aliases"                      | "dangling"   | "danger"
  caught        | "Dangling, but masked by a wildcard"    | "masked"     | "warning"
  circle        | "Alias loops"                           | "loop"       | "danger"
  conflict      | "Aliases that share their name"         | "conflict"   | "danger"
  unrouted      | "Plain records beside choices"          | "conflict"   | "danger"
  no_glue       | "Name servers that can't be found"      | "no glue"    | "danger"
  blocked       | "Empty names that block a wildcard"     | "blocks *"   | "warning"
  revealed      | "Hidden records that come back"         | "back"       | "warning"
  unchecked     | "Unchecked targets"                     | "unchecked"  | "quiet"
}

// A target that's masked by a wildcard is missing all the same.
pub fn Issue.is_dangling(self) -> Bool { self is :dangling | :caught }

// These aren't faults of one version, but ways in which the plan differs from today.
pub fn Issue.is_risk(self) -> Bool { self is :stale_ds | :unsigned | :new_glue }

// This stays the same when a record is moved, so a finding can be matched with the same one in
// another version. A name that blocks a wildcard has the wildcard's id, and its own `label`.
pub data FindingId { issue: Issue, record_id: Int, label: Text = "" }

// `query` is a lookup that shows it.
pub data Finding { key id: FindingId, issue: Issue, query: Query, record: Record?, detail: Text }

pub fn about(record: Record, issue: Issue, detail: Str) -> Finding {
  // A DS record can't be looked up here.
  kind: Kind = if record.kind == :ds { :ns } else { record.kind.asked_as() }

  Finding {
    id: FindingId { issue, record_id: record.id },
    issue,
    query: Query { name: record.name, kind },
    record,
    detail,
  }
}

pub fn findings(zones: Zones) -> List<Finding> {
  // Every record that's hidden is reported.
  claim every record in zones.records {
    if standing(zones, record).is_silent() {
      any finding in result { finding.issue == :hidden and finding.record == record }
    }
  }

  // So is every record that dangles, is masked or is unchecked, and no other is said to be.
  claim faults.are_exact(zones, result)
  claim faults.lists_conflicts(zones, result)

  hidden = hidden_records(zones)
  others = zones.records.flat_map(record => record_findings(zones, record))
  prove every finding in others { is_true(zones, finding) }
  prove every record in zones.records {
    if fault_of(zones, record) is some(issue) {
      if issue == :hidden { lists(hidden, record, issue) } else { lists(others, record, issue) }
    }
  }

  prove faults.lists_conflicts(zones, others)
  found = hidden + others + blocked_names(zones)
  prove faults.are_exact(zones, found) and faults.lists_conflicts(zones, found)
  found.sorted_by(finding => finding.query.name.labels[..])
}

fn hidden_records(zones: Zones) -> List<Finding> {
  claim every record in zones.records {
    if standing(zones, record).is_silent() {
      any finding in result { finding.issue == :hidden and finding.record == record }
    }
  }

  claim every finding in result { is_true(zones, finding) }

  var found = List<Finding>()
  for record in zones.records {
    status = standing(zones, record)
    if status.is_silent() {
      found.push(about(record, :hidden, why_hidden(record, status)))
    }
  }

  found
}

fn why_hidden(record: Record, status: Standing) -> Text {
  :hidden(cut) = status else return "Nothing delegates to its zone, {record.zone.text()}."
  "{record.value.text()} is hidden by the delegation of {cut.text()}."
}

fn record_findings(zones: Zones, record: Record) -> List<Finding> {
  claim if fault_of(zones, record) is some(issue) and issue != :hidden {
    lists(result, record, issue)
  }

  claim if faults.conflict_of(zones.records, record) is some(issue) { lists(result, record, issue) }

  claim if zones.records.has(record) {
    every finding in result { is_true(zones, finding) }
  }

  found: List<Finding?> = match standing(zones, record) {
    :hidden(_) | :stranded => [conflict(zones, record)]
    :glue => [conflict(zones, record)]
    :handoff => [
      conflict(zones, record),
      missing_glue(zones, record),
      target_finding(zones, record),
    ]
    :answers => [conflict(zones, record), target_finding(zones, record)]
  }

  found.filter_map(finding => finding)
}

// A hidden alias is still in its zone's file, so it spoils that too.
fn conflict(zones: Zones, record: Record) -> Finding? {
  claim result?.issue == faults.conflict_of(zones.records, record)
  claim if result is some(finding) { finding == about(record, finding.issue, finding.detail) }

  if not zones.records_named(record.name).any(other => clashes(record, other)) { return none }
  if not record.kind.is_alias() {
    return about(
      record,
      :unrouted,
      "If one record of a name and type is a choice, all of them have to be.",
    )
  }

  detail = if record.kind == :cname {
    "An alias has to be alone at its name, or servers refuse the zone."
  } else {
    "A provider alias can't share its name with a CNAME, or with another record for a type that it covers."
  }

  about(record, :conflict, detail)
}

// A clash is blamed on each alias that's in it, or else on the plain record.
fn clashes(record: Record, other: Record) -> Bool {
  if other.id == record.id or other.zone != record.zone { return false }
  if not record.kind.is_alias() {
    return other.kind == record.kind and record.choice is none and other.choice is not none
  }

  if (record.kind == :cname) != (other.kind == :cname) { return true }
  are_apart =
    record.choice is not none and other.choice is not none and record.choice != other.choice
  not are_apart
    and [Kind.cname, :a, :aaaa].any(it => record.kind.is_for(it) and other.kind.is_for(it))
}

fn missing_glue(zones: Zones, record: Record) -> Finding? {
  server = try record.value.target
  if not server.is_within(record.name) { return none }
  if zones.records_at(record.zone, server).any(it => it.kind.is_address()) { return none }
  about(
    record,
    :no_glue,
    "{server.text()} is inside the branch, so {record.zone.text()} needs its address too.",
  )
}

fn target_finding(zones: Zones, record: Record) -> Finding? {
  claim if fault_of_target(zones.records, record) is some(issue) { result?.issue == issue }
  claim if result is some(finding) {
    finding == about(record, finding.issue, finding.detail)
      and (not is_fault(finding.issue) or fault_of_target(zones.records, record) == finding.issue)
  }

  target = try record.value.target
  if record.kind == :soa { return none }

  path = trace(zones, Query { name: target, kind: :a })

  // These steps put the trace in the plain resolver's words, and read the fault off its outcome.
  spec last = path.hops[path.hops.size - 1]
  prove resolving.end_of(zones.records, target, :a, zones.records.size) == path.end()
  prove last.authority == resolving.authority_of(zones.records, last.name)
  prove if last.found == :missing { last.records.is_empty() }
  prove faults.is_dead_end(zones.records, last.name, record.kind)
    == every it in last.records { needs_address(record) and it.kind is not :a | :aaaa }

  prove if path.outcome is :answered(records) {
    last.records.has(records[0]) and records[0].kind == :a
  }

  spec is_dead = faults.is_dead_end(zones.records, last.name, record.kind)
  spec is_masked = path.hops[0].found is :wildcard(_)
  prove fault_of_target(zones.records, record) == match path.outcome {
    :circle(_) => none
    :no_name => some(Issue.dangling)
    :no_data if is_dead => some(Issue.dangling)
    _ if is_masked => some(Issue.caught)
    :outside | :delegated(_, _) if record.kind != :ns => some(Issue.unchecked)
    else => none
  }

  end = path.last_hop().name.text()
  subject = if path.hops.size == 1 { "Its target, {end}," } else { "It leads to {end}, which" }
  match path.outcome {
    :circle(_) => return circle(record, path)
    :no_name => return about(record, :dangling, "{subject} doesn't exist.")
    :no_data if path.last_hop().records.is_empty() =>
      return about(record, :dangling, "{subject} has no records.")
    :no_data if needs_address(record) and not path.last_hop().records.any(it => it.kind == :aaaa) =>
      return about(record, :dangling, "{subject} has no address.")
    else => {}
  }

  if path.hops[0].found is :wildcard(wildcard) {
    return about(
      record,
      :caught,
      "{target.text()} doesn't exist, so {wildcard.text()} answers instead.",
    )
  }

  // Nearly every name server is someone else's, and listing those would bury the rest.
  if record.kind == :ns { return none }
  match path.outcome {
    :outside => about(record, :unchecked, "{subject} is outside your zones.")
    :delegated(_, cut) =>
      about(record, :unchecked, "{subject} is up to the servers of {cut.text()}.")
    else => none
  }
}

fn needs_address(record: Record) -> Bool { record.kind is :mx | :srv | :ns }

// A loop is reported once, by the first of its records, and again by each record that leads to it.
fn circle(record: Record, from_target: Trace) -> Finding? {
  :circle(back_to) = from_target.outcome else return none

  // If a name has two aliases, only the first is followed.
  members = from_target.hops[back_to..].filter_map(
    hop => hop.records.first_where(it => it.kind == :cname)?.id
  )
  if members.has(record.id) and members.min() != record.id { return none }

  var names = [record.name.text()] + from_target.hops.map(hop => hop.name.text())
  if from_target.last_hop().name != record.name {
    names.push(from_target.hops[back_to].name.text())
  }

  about(record, :circle, names.join(" → "))
}

// A name beside a wildcard that has children but no records gets no answer at all. That's expected
// of names such as _tcp, which nobody looks up by themselves.
fn blocked_names(zones: Zones) -> List<Finding> {
  claim every finding in result { finding.issue == :blocked and finding.id.issue == :blocked }

  var found = List<Finding>(), seen = Set<Name>()
  for record in zones.records {
    for depth in record.zone.depth() + 1..record.name.depth() {
      name = record.name.ancestor(depth)
      if name.label().starts_with("_") or not seen.add(name) { continue }
      if blocked_name(zones, name) is some(finding) { found.push(finding) }
    }
  }

  found
}

fn blocked_name(zones: Zones, name: Name) -> Finding? {
  here = lookup.look_up(zones, name)
  if here.found != :exact or not here.records.is_empty() { return none }

  wildcard = try lookup.look_up(zones, name.parent().child("*")).records.first()
  if not wildcard.name.is_wildcard() or wildcard.name.parent() != name.parent() { return none }
  Finding {
    id: FindingId { issue: :blocked, record_id: wildcard.id, label: name.label() },
    issue: :blocked,
    query: Query { name, kind: wildcard.kind.asked_as() },
    record: none,
    detail: "It exists because of the names beneath it, so {wildcard.name.text()} doesn't answer for it.",
  }
}
