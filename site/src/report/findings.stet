// What's wrong or surprising in one version of the zones.
import ../dns/lookup
import ../dns/name { Name }
import ../dns/record { Kind, Record }
import ../dns/standing { Standing, standing }
import ../dns/trace { Query, Trace, trace }
import ../dns/zones { Zones }

pub table Issue | title: Str                           | tag: Str    | tone: Literal {
  hidden        | "Hidden records"                     | "hidden"    | "danger"
  dangling      | "Dangling aliases"                   | "dangling"  | "danger"
  caught        | "Dangling, but masked by a wildcard" | "masked"    | "warning"
  circle        | "Alias loops"                        | "loop"      | "danger"
  conflict      | "Aliases that share their name"      | "conflict"  | "danger"
  no_glue       | "Name servers that can't be found"   | "no glue"   | "danger"
  blocked       | "Empty names that block a wildcard"  | "blocks *"  | "warning"
  revealed      | "Hidden records that come back"      | "back"      | "warning"
  unchecked     | "Unchecked targets"                  | "unchecked" | "quiet"
}

// `id` stays the same when a record is moved, so a finding can be matched with the same one in
// another version. `query` is a lookup that shows it.
pub data Finding { key id: Text, issue: Issue, query: Query, record: Record?, detail: Text }

pub fn about(record: Record, issue: Issue, detail: Str) -> Finding {
  // To ask for the alias itself wouldn't follow it, and a DS record can't be looked up here.
  kind: Kind = match record.kind {
    :cname => :a
    :ds => :ns
    else => record.kind
  }

  Finding {
    id: "{issue.name} {record.id}",
    issue,
    query: Query { name: record.name, kind },
    record,
    detail,
  }
}

pub fn findings(zones: Zones) -> List<Finding> {
  // Every record that's hidden is reported.
  claim every record in zones.records {
    if standing(zones, record).is_silent() {
      any finding in result { finding.issue == :hidden and finding.record == record }
    }
  }

  var found = hidden_records(zones)
  found.append(zones.records.flat_map(record => record_findings(zones, record)))
  found.append(blocked_names(zones))
  found.sorted_by(finding => finding.query.name.labels[..])
}

fn hidden_records(zones: Zones) -> List<Finding> {
  claim every record in zones.records {
    if standing(zones, record).is_silent() {
      any finding in result { finding.issue == :hidden and finding.record == record }
    }
  }

  var found = List<Finding>()
  for record in zones.records {
    status = standing(zones, record)
    if status.is_silent() {
      found.push(about(record, :hidden, why_hidden(record, status)))
    }
  }

  found
}

fn why_hidden(record: Record, status: Standing) -> Text {
  :hidden(cut) = status else return "Nothing delegates to its zone, {record.zone.text()}."
  "{record.value.text()} is hidden by the delegation of {cut.text()}."
}

fn record_findings(zones: Zones, record: Record) -> List<Finding> {
  found: List<Finding?> = match standing(zones, record) {
    :hidden(_) | :stranded | :glue => []
    :handoff => [missing_glue(zones, record), target_finding(zones, record)]
    :answers => [conflict(zones, record), target_finding(zones, record)]
  }

  found.filter_map(finding => finding)
}

fn conflict(zones: Zones, record: Record) -> Finding? {
  if record.kind != :cname or zones.records_at(record.zone, record.name).size == 1 { return none }
  about(record, :conflict, "An alias has to be alone at its name, or servers refuse the zone.")
}

fn missing_glue(zones: Zones, record: Record) -> Finding? {
  server = try record.value.target
  if not server.is_within(record.name) { return none }
  if zones.records_at(record.zone, server).any(it => it.kind.is_address()) { return none }
  about(
    record,
    :no_glue,
    "{server.text()} is inside the branch, so {record.zone.text()} needs its address too.",
  )
}

fn target_finding(zones: Zones, record: Record) -> Finding? {
  target = try record.value.target
  if record.kind == :soa { return none }

  path = trace(zones, Query { name: target, kind: :a })
  end = path.last_hop().name.text()
  subject = if path.hops.size == 1 { "Its target, {end}," } else { "It leads to {end}, which" }
  match path.outcome {
    :circle(_) => return circle(record, path)
    :no_name => return about(record, :dangling, "{subject} doesn't exist.")
    :no_data if path.last_hop().records.is_empty() =>
      return about(record, :dangling, "{subject} has no records.")
    :no_data if needs_address(record) and not path.last_hop().records.any(it => it.kind == :aaaa) =>
      return about(record, :dangling, "{subject} has no address.")
    else => {}
  }

  if path.hops[0].found is :wildcard(wildcard) {
    return about(
      record,
      :caught,
      "{target.text()} doesn't exist, so {wildcard.text()} answers instead.",
    )
  }

  // Nearly every name server is someone else's, and listing those would bury the rest.
  if record.kind == :ns { return none }
  match path.outcome {
    :outside => about(record, :unchecked, "{subject} is outside your zones.")
    :delegated(_, cut) =>
      about(record, :unchecked, "{subject} is up to the servers of {cut.text()}.")
    else => none
  }
}

fn needs_address(record: Record) -> Bool { record.kind is :mx | :srv | :ns }

// A loop is reported once, by the first of its records, and again by each record that leads to it.
fn circle(record: Record, from_target: Trace) -> Finding? {
  :circle(back_to) = from_target.outcome else return none

  // If a name has two aliases, only the first is followed.
  members = from_target.hops[back_to..].filter_map(
    hop => hop.records.first_where(it => it.kind == :cname)?.id
  )
  if members.has(record.id) and members.min() != record.id { return none }

  var names = [record.name.text()] + from_target.hops.map(hop => hop.name.text())
  if from_target.last_hop().name != record.name {
    names.push(from_target.hops[back_to].name.text())
  }

  about(record, :circle, names.join(" → "))
}

// A name beside a wildcard that has children but no records gets no answer at all. That's expected
// of names such as _tcp, which nobody looks up by themselves.
fn blocked_names(zones: Zones) -> List<Finding> {
  var found = List<Finding>(), seen = Set<Name>()
  for record in zones.records {
    for depth in record.zone.depth() + 1..record.name.depth() {
      name = record.name.ancestor(depth)
      if name.label().starts_with("_") or not seen.add(name) { continue }
      if blocked_name(zones, name) is some(finding) { found.push(finding) }
    }
  }

  found
}

fn blocked_name(zones: Zones, name: Name) -> Finding? {
  here = lookup.look_up(zones, name)
  if here.found != :exact or not here.records.is_empty() { return none }

  wildcard = try lookup.look_up(zones, name.parent().child("*")).records.first()
  if not wildcard.name.is_wildcard() or wildcard.name.parent() != name.parent() { return none }
  Finding {
    id: "blocked {wildcard.id} {name.label()}",
    issue: :blocked,
    query: Query { name, kind: if wildcard.kind == :cname { :a } else { wildcard.kind } },
    record: none,
    detail: "It exists because of the names beneath it, so {wildcard.name.text()} doesn't answer for it.",
  }
}
