// Changes to a delegation that can break its branch, though every answer stays the same.
import ../dns/name { Name }
import ../dns/record { Record, Value }
import ../dns/standing { standing }
import ../dns/trace { Query }
import ../dns/zones { Zones }
import ../plan/moving { Move, name_after }
import ./answers
import ./faults { lists }
import ./findings { Finding, FindingId, about }
import ./glue { new_glue }
import ./handoffs { gains_server }

// `moves` are those among the steps from `before` to `after`.
pub fn risks(before: Zones, after: Zones, moves: [Move]) -> List<Finding> {
  claim every finding in result {
    finding.issue.is_risk() and finding.id.issue == finding.issue
  }

  claim handoffs.are_listed(before, after, moves, result)
  claim if result.is_empty() { handoffs.are_safe(before, after) }
  claim if identical(before, after) and moves.is_empty() { result.is_empty() }

  stale_ds(before, after)
    + unsigned(before, after, moves)
    + new_glue(before, after, moves)
    + handed(before, after)
}

fn handed(before: Zones, after: Zones) -> List<Finding> {
  claim every finding in result { finding.issue == :handed and finding.id.issue == :handed }
  claim handoffs.lists_handed(before, after, result)
  claim if identical(before, after) { result.is_empty() }

  after.records
    .filter(
      now => (now.needs_provider() or now.is_proxied()) and is_handed_over(before, after, now)
    )
    .map(now => about(now, :handed, why_unsupported(now)))
}

// Only a handover makes a zone, and it gives that a new SOA record. It can also fill a zone that
// was pasted after the step was planned.
fn is_handed_over(before: Zones, after: Zones, now: Record) -> Bool {
  claim result == handoffs.is_handed_over(before, after, now)

  after.records_at(now.zone, now.zone).any(it => it.kind == :soa and it.id < before.lowest_id)
    or before.records_named(now.name).any(was => was.id == now.id and now.zone.is_beneath(was.zone))
}

fn why_unsupported(record: Record) -> Text {
  var traits = List<Text>()
  if record.kind.is_provider_alias() { traits.push("a provider alias") }
  if record.label() is some(label) { traits.push("the choice “{label.text()}”") }
  if record.is_proxied() { traits.push("proxied") }
  "It's {traits.join(" and ")}, and the new servers of {record.zone.text()} may not support that."
}

// Whether a parent gives out this DS record with a delegation.
fn signs_delegation(zones: Zones, record: Record) -> Bool {
  record.kind == :ds and standing(zones, record) == :handoff
}

// A DS record that waits at a name with no delegation counts, since a new one would hand it out.
fn is_in_use(zones: Zones, record: Record) -> Bool {
  claim if handoffs.signs(zones, record) { result }

  record.kind == :ds and record.name != record.zone and not standing(zones, record).is_silent()
}

// A digest can be written in either case, and with spaces in it.
fn ds_key(value: Value) -> Text { value.before.lower_ascii().replace(" ", "") }

fn stale_ds(before: Zones, after: Zones) -> List<Finding> {
  claim every finding in result { finding.issue == :stale_ds and finding.id.issue == :stale_ds }
  claim handoffs.lists_stale_ds(before, after, result)
  claim every now in after.records {
    handoffs.fits(before, after, now) or lists(result, now, :stale_ds)
  }

  claim if identical(before, after) { result.is_empty() }

  in_use = before.records.filter(record => is_in_use(before, record))
  by_key = in_use.group_by(record => ds_key(record.value))
  prove every key: Text {
    every was: Record {
      (by_key.get(key) else []).has(was) == (in_use.has(was) and ds_key(was.value) == key)
    }
  }

  var found = List<Finding>()
  for at, now in after.records {
    invariant every done in after.records[..at] {
      lists(found, done, :stale_ds)
        or (handoffs.is_kept_ds(before, after, done) and handoffs.fits(before, after, done))
    }

    invariant if identical(before, after) { found.is_empty() }

    if now.kind != :ds { continue }
    if ds_finding(before, by_key.get(ds_key(now.value)) else [], after, now) is some(finding) {
      found.push(finding)
    }
  }

  found
}

// `alike` are the DS records that had this one's value.
fn ds_finding(before: Zones, alike: [Record], after: Zones, now: Record) -> Finding? {
  proved require every was in alike { before.records.has(was) and was.kind == :ds }
  proved require every was in before.records {
    if is_in_use(before, was) and was.value == now.value { alike.has(was) }
  }

  claim if result is some(finding) {
    finding == about(now, :stale_ds, finding.detail)
  } else {
    handoffs.is_kept_ds(before, after, now) and handoffs.fits(before, after, now)
  }

  claim if identical(before, after) and after.records.has(now) { result is none }

  if not signs_delegation(after, now) { return none }

  // One that's deleted and added again has a new id, and fits no better for that.
  was = alike.first_where(it => it.id == now.id)
    else alike.first_where(it => it.name == now.name)
    else try alike.first()

  gained = new_servers(before, was, after, now)
  if was.name == now.name and gained.is_empty() { return none }
  about(now, :stale_ds, why_stale(was.name, now.name, gained))
}

fn new_servers(before: Zones, was: Record, after: Zones, now: Record) -> List<Record> {
  claim result.is_empty() != gains_server(before, was, after, now)

  claim if identical(before, after) and was == now { result.is_empty() }

  known = before.records_at(was.zone, was.name)
  after.records_at(now.zone, now.name).filter(server => {
    server.kind == :ns and not known.any(it => it.kind == :ns and it.value == server.value)
  })
}

fn why_stale(old_name: Name, name: Name, gained: [Record]) -> Text {
  var text = ""
  if old_name != name { text.add("It has another name today, {old_name.text()}. ") }
  if not gained.is_empty() {
    servers = answers.server_texts(gained.map(record => record.value)).join(", ")
    text.add(
      "Its delegation gains the {if gained.size == 1 { "server" } else { "servers" }} {servers}. "
    )
  }

  text + "If it no longer fits, validating resolvers refuse the whole branch."
}

fn unsigned(before: Zones, after: Zones, moves: [Move]) -> List<Finding> {
  claim every finding in result { finding.issue == :unsigned and finding.id.issue == :unsigned }
  claim handoffs.lists_unsigned(before, after, moves, result)
  claim if identical(before, after) and moves.is_empty() { result.is_empty() }

  signed =
    before.records.filter(record => signs_delegation(before, record)).map(record => record.name)
  cuts = Set.of(signed + signed.map(cut => name_after(moves, cut)))
  prove every was in before.records {
    if handoffs.signs(before, was) { cuts.has(was.name) and cuts.has(name_after(moves, was.name)) }
  }

  var found = List<Finding>()
  for cut in cuts {
    invariant every done in cuts {
      if not _rest.has(done) and handoffs.is_unsigned(after, done) {
        handoffs.says_unsigned(found, done)
      }
    }

    invariant if identical(before, after) and moves.is_empty() { found.is_empty() }

    if unsigned_finding(after, cut) is some(finding) { found.push(finding) }
  }

  found
}

fn unsigned_finding(zones: Zones, cut: Name) -> Finding? {
  claim (result is not none) == handoffs.is_unsigned(zones, cut)
  claim if result is some(it) {
    it.issue == :unsigned and it.id.issue == :unsigned and it.query.name == cut
  }

  handoff = zones.records_named(cut).filter(record => standing(zones, record) == :handoff)
  if handoff.any(record => record.kind == :ds) { return none }
  Finding {
    id: FindingId { issue: :unsigned, record_id: (try handoff.first()).id },
    issue: :unsigned,
    query: Query { name: cut, kind: :ns },
    record: none,
    detail: "It has no DS record left, so it's no longer signed, and resolvers can't tell its answers from forged ones.",
  }
}
