// Records that the page makes, as against those that were pasted.
import ../dns/name { Name }
import ../dns/record { Content, Record, Ttl, Value }

// A pasted record's id is never negative, so a new one can't be taken for one that was removed.
pub fn add(edit records: List<Record>, content: Content, ttl: Ttl = record.default_ttl) {
  require content.name.is_within(content.zone)
  claim records.size == old records.size + 1 and records[..old records.size] == old records
  claim records[old records.size].content() == content

  id = min(records.map(record => record.id).min() else 0, 0) - 1
  records.push(content.record(id, ttl))
}

// A server won't load a zone that has no SOA record, and dashboards often leave it out.
pub fn add_missing_soa(edit records: List<Record>, zone: Name) {
  claim records.starts_with(old records)

  if records.any(record => record.zone == zone and record.kind == :soa) { return }
  own_servers = records.filter(it => it.zone == zone and it.name == zone and it.kind == :ns)
  server = own_servers.first()?.value.target else zone
  value = Value { target: server, after: "{mailbox(zone)}. 1 7200 900 1209600 300" }
  add(edit records, Content { zone, name: zone, kind: :soa, value })
}

pub fn is_made_up(record: Record) -> Bool { record.kind == :soa and record.id < 0 }

fn mailbox(zone: Name) -> Text {
  usual = zone.child("hostmaster")
  if usual.fits() { usual.text() } else { zone.text() }
}
