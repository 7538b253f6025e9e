// What's wrong or surprising in one version of the zones.
import ../dns/lookup
import ../dns/name { Name }
import ../dns/offers { is_given }
import ../dns/record { Kind, Record }
import ../dns/routes { Circuit, Routes, Stop, Visit, circuit_from, explore }
import ../dns/standing { Standing, standing }
import ../dns/trace { Query }
import ../dns/zones { Zones }
import ./faults { fault_of, fault_of_target, is_true, lists }

// A sort that one version has by itself is found by a Survey, and sections.stet says whether it's
// the plan's doing. One that's a difference between two versions is found by `review`.
pub table Issue | title: Str                                 | tag: Str       | tone: Literal {
  wrong_server  | "Servers that a child zone doesn't list"   | "wrong server" | "danger"
  stale_ds      | "DS records that may not fit"              | "DS at risk"   | "danger"
  unsigned      | "Delegations that are no longer signed"    | "unsigned"     | "warning"
  new_glue      | "Glue that changes"                        | "new glue"     | "warning"
  handed        | "Records that new servers may not support" | "handed over"  | "warning"
  hidden        | "Hidden records"                           | "hidden"       | "danger"
  dangling      | "Dangling aliases"                         | "dangling"     | "danger"
  masked        | "Dangling, but masked by a wildcard"       | "masked"       | "warning"
  circle        | "Alias loops"                              | "loop"         | "danger"
  conflict      | "Aliases that share their name"            | "conflict"     | "danger"
  unrouted      | "Plain records beside choices"             | "conflict"     | "danger"
  no_glue       | "Name servers that can't be found"         | "no glue"      | "danger"
  blocked       | "Empty names that block a wildcard"        | "blocks *"     | "warning"
  revealed      | "Hidden records that come back"            | "back"         | "warning"
  unchecked     | "Unchecked targets"                        | "unchecked"    | "quiet"
}

// A target that's masked by a wildcard is missing all the same.
pub fn Issue.is_dangling(self) -> Bool { self is :dangling | :masked }

// These aren't faults of one version, but ways in which the plan differs from today.
pub fn Issue.is_risk(self) -> Bool { self is :stale_ds | :unsigned | :new_glue | :handed }

// This stays the same when a record is moved, so a finding can be matched with the same one in
// another version. A name that blocks a wildcard has the wildcard's id, and its own `label`.
pub data FindingId { issue: Issue, record_id: Int, label: Text = "" }

// `query` is a lookup that shows it.
pub data Finding { key id: FindingId, issue: Issue, query: Query, record: Record?, detail: Text }

// Whether its name and its tag say too little without its detail.
pub fn Finding.needs_detail(self) -> Bool {
  match @issue {
    // No figure counts these, and no lookup shows them.
    :wrong_server | :stale_ds | :unsigned | :new_glue | :handed => true
    // A name doesn't say which of its choices it is.
    :dangling | :masked => @record?.choice is not none
    :hidden | :circle | :conflict | :unrouted | :no_glue | :blocked | :revealed | :unchecked =>
      false
  }
}

pub fn about(record: Record, issue: Issue, detail: Str) -> Finding {
  // A DS record can't be looked up here.
  kind: Kind = if record.kind == :ds { :ns } else { record.kind.asked_as() }

  Finding {
    id: FindingId { issue, record_id: record.id },
    issue,
    query: Query { name: record.name, kind },
    record,
    detail,
  }
}

pub fn findings(zones: Zones) -> List<Finding> {
  // Every record that's hidden, dangles, is masked or is unchecked is reported, and no other is
  // said to be.
  claim faults.are_exact(zones, result)
  claim faults.lists_conflicts(zones, result)

  hidden = hidden_records(zones)
  others = zones.records.flat_map(record => record_findings(zones, record))
  prove every finding in others { is_true(zones, finding) }
  prove every record in zones.records {
    if fault_of(zones, record) is some(issue) {
      if issue == :hidden { lists(hidden, record, issue) } else { lists(others, record, issue) }
    }
  }

  prove faults.lists_conflicts(zones, others)
  found = hidden + others + blocked_names(zones)
  prove faults.are_exact(zones, found) and faults.lists_conflicts(zones, found)
  found.sorted_by(finding => finding.query.name.labels[..])
}

fn hidden_records(zones: Zones) -> List<Finding> {
  claim every record in zones.records {
    if standing(zones, record).is_silent() {
      any finding in result { finding.issue == :hidden and finding.record == record }
    }
  }

  claim every finding in result { is_true(zones, finding) }

  var found = List<Finding>()
  for record in zones.records {
    status = standing(zones, record)
    if status.is_silent() {
      found.push(about(record, :hidden, why_hidden(record, status)))
    }
  }

  found
}

fn why_hidden(record: Record, status: Standing) -> Text {
  :hidden(cut) = status else return "Nothing delegates to its zone, {record.zone.text()}."
  "{record.value.text()} is hidden by the delegation of {cut.text()}."
}

fn record_findings(zones: Zones, record: Record) -> List<Finding> {
  claim if fault_of(zones, record) is some(issue) and issue != :hidden {
    lists(result, record, issue)
  }

  claim if faults.conflict_of(zones.records, record) is some(issue) { lists(result, record, issue) }

  claim if zones.records.has(record) {
    every finding in result { is_true(zones, finding) }
  }

  found: List<Finding?> = match standing(zones, record) {
    :hidden(_) | :stranded => [conflict(zones, record)]
    :glue => [conflict(zones, record)]
    :handoff => [
      conflict(zones, record),
      missing_glue(zones, record),
      target_finding(zones, record),
    ]
    :answers => [conflict(zones, record), target_finding(zones, record)]
  }

  found.filter_map(finding => finding)
}

// A hidden alias is still in its zone's file, so it spoils that too.
fn conflict(zones: Zones, record: Record) -> Finding? {
  claim result?.issue == faults.conflict_of(zones.records, record)
  claim if result is some(finding) { finding == about(record, finding.issue, finding.detail) }

  if not zones.records_named(record.name).any(other => clashes(record, other)) { return none }
  if not record.kind.is_alias() {
    return about(
      record,
      :unrouted,
      "If one record of a name and type is a choice, all of them have to be.",
    )
  }

  detail = if record.kind == :cname {
    "An alias has to be alone at its name, or servers refuse the zone."
  } else {
    "A provider alias can't share its name with a CNAME, or with another record for a type that it covers."
  }

  about(record, :conflict, detail)
}

// A clash is blamed on each alias that's in it, or else on the plain record.
fn clashes(record: Record, other: Record) -> Bool {
  if other.id == record.id or other.zone != record.zone { return false }
  if not record.kind.is_alias() {
    return other.kind == record.kind and record.choice is none and other.choice is not none
  }

  if (record.kind == :cname) != (other.kind == :cname) { return true }
  are_apart =
    record.choice is not none and other.choice is not none and record.choice != other.choice
  not are_apart
    and [Kind.cname, :a, :aaaa].any(it => record.kind.is_for(it) and other.kind.is_for(it))
}

fn missing_glue(zones: Zones, record: Record) -> Finding? {
  server = try record.value.target
  if not server.is_within(record.name) { return none }
  if zones.records_at(record.zone, server).any(it => it.kind.is_address()) { return none }
  about(
    record,
    :no_glue,
    "{server.text()} is inside the branch, so {record.zone.text()} needs its address too.",
  )
}

fn target_finding(zones: Zones, record: Record) -> Finding? {
  claim if fault_of_target(zones.records, record) is some(issue) { result?.issue == issue }
  claim if result is some(finding) {
    finding == about(record, finding.issue, finding.detail)
      and (finding.issue == :circle or fault_of_target(zones.records, record) == finding.issue)
  }

  target = try record.value.target
  if record.kind == :soa { return none }

  all = address_routes(zones, record, target)
  if all.any(routes => routes.has_loop()) { return circle(zones, record) }

  first = all[0].visits[0]
  if all.all(routes => only_fails(record, routes)) {
    return about(record, :dangling, with_choice(record, why_dangling(all[0])))
  }

  if first.lookup.found is :wildcard(wildcard) {
    reason = "{target.text()} doesn't exist, so {wildcard.text()} answers instead."
    return about(record, :masked, with_choice(record, reason))
  }

  // Nearly every name server is someone else's, and listing those would bury the rest.
  if record.kind == :ns { return none }
  for routes in all {
    end = way_out(routes) else continue
    return about(record, :unchecked, why_unchecked(target, end))
  }

  none
}

// Where a record's target leads, for each kind of address that it may be asked for.
fn address_routes(zones: Zones, record: Record, target: Name) -> List<Routes> {
  claim result.size > 0 and every routes in result {
    routes.is_true(zones)
      and routes.start() == Stop { name: target }
      and routes.kind is :a | :aaaa
      and faults.is_asked(record, routes.kind)
  }

  claim every kind in [Kind.a, :aaaa] {
    if faults.is_asked(record, kind) {
      any routes in result { routes.kind == kind }
    }
  }

  kinds =
    [Kind.a, :aaaa].filter(kind => not record.kind.is_provider_alias() or record.kind.covers(kind))
  start = Stop { name: target }
  kinds.map(kind => explore(zones, start, kind))
}

fn only_fails(record: Record, routes: Routes) -> Bool {
  claim every zones: Zones {
    if routes.is_true(zones) {
      result == faults.only_fails(zones.records, record, routes.kind, routes.start())
    }
  }

  routes.visits.all(visit => is_dead_end(record, visit, routes.kind))
}

// The first name that someone else answers for.
fn way_out(routes: Routes) -> read Visit? {
  claim every zones: Zones {
    if routes.is_true(zones) {
      (result is not none) == faults.can_leave(zones.records, routes.kind, routes.start())
    }
  }

  routes.visits.first_where(visit => visit.lookup.authority is not :held(_))
}

// Whether one of our names has nothing of its own that's of use to the record.
fn is_dead_end(record: Record, visit: Visit, kind: Kind) -> Bool {
  claim every zones: Zones {
    if visit.is_true(zones, kind) {
      result == faults.is_dead_end(zones.records, record, kind, visit.stop.name)
    }
  }

  if visit.lookup.authority is not :held(_) { return false }
  if visit.offers.any(offer => is_given(visit.offers, kind, offer)) { return false }
  needs_address(record)
    or visit.lookup.records.is_empty()
    or visit.offers.any(offer => offer.kind == :cname and offer.value.target is not none)
}

fn needs_address(record: Record) -> Bool {
  record.kind is :mx | :srv | :ns or record.kind.is_provider_alias()
}

fn with_choice(record: Record, reason: Str) -> Text {
  label = record.label() else return reason
  "The choice “{label.text()}” dangles. {reason}"
}

fn why_dangling(routes: Routes) -> Text {
  end = routes.visits[routes.visits.size - 1]
  lack: Text = if end.lookup.found == :missing {
    "doesn't exist"
  } else if end.lookup.records.is_empty() {
    "has no records"
  } else if end.lookup.records.any(it => it.kind.is_for(:a) or it.kind.is_for(:aaaa)) {
    "has no {routes.kind.text()} record"
  } else {
    "has no address"
  }

  "{subject(routes.visits[0].stop.name, end)} {lack}."
}

fn why_unchecked(target: Name, end: Visit) -> Text {
  if end.lookup.authority is :delegated(_, cut) {
    "{subject(target, end)} is up to the servers of {cut.text()}."
  } else {
    "{subject(target, end)} is outside your zones."
  }
}

fn subject(target: Name, end: Visit) -> Text {
  name = end.stop.name
  if name == target { "Its target, {name.text()}," } else { "It leads to {name.text()}, which" }
}

// A loop is reported once, by the first of its records, and again by each record that leads to it.
// That first record may be in another loop too, and report that one.
fn circle(zones: Zones, record: Record) -> Finding? {
  claim if result is some(finding) { finding == about(record, :circle, finding.detail) }

  circuit = try circuit_of(zones, record)
  first = try circuit.aliases[circuit.back_to..].min_by(it => it.id)
  is_left_to_first = first.id != record.id
    and circuit.members().has(record.id)
    and circuit_of(zones, first)?.members() == circuit.members()

  if is_left_to_first { none } else { about(record, :circle, circuit.text(record.name)) }
}

fn circuit_of(zones: Zones, record: Record) -> Circuit? {
  looping =
    try address_routes(zones, record, try record.value.target).first_where(it => it.has_loop())
  circuit_from(zones, record, looping.kind)
}

// A name beside a wildcard that has children but no records gets no answer at all. That's expected
// of names such as _tcp, which nobody looks up by themselves.
fn blocked_names(zones: Zones) -> List<Finding> {
  claim every finding in result { finding.issue == :blocked and finding.id.issue == :blocked }

  var found = List<Finding>(), seen = Set<Name>()
  for record in zones.records {
    for depth in record.zone.depth() + 1..record.name.depth() {
      name = record.name.ancestor(depth)
      if name.label().starts_with("_") or not seen.add(name) { continue }
      if blocked_name(zones, name) is some(finding) { found.push(finding) }
    }
  }

  found
}

fn blocked_name(zones: Zones, name: Name) -> Finding? {
  here = lookup.look_up(zones, name)
  if here.found != :exact or not here.records.is_empty() { return none }

  wildcard = try lookup.look_up(zones, name.parent().child("*")).records.first()
  if not wildcard.name.is_wildcard() or wildcard.name.parent() != name.parent() { return none }
  Finding {
    id: FindingId { issue: :blocked, record_id: wildcard.id, label: name.label() },
    issue: :blocked,
    query: Query { name, kind: wildcard.kind.asked_as() },
    record: none,
    detail: "It exists because of the names beneath it, so {wildcard.name.text()} doesn't answer for it.",
  }
}
