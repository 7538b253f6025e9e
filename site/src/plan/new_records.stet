// Records that the page makes, as against those that were pasted.
import ../dns/name { Name }
import ../dns/record { Content, Provider, Record, Ttl, Value }
import ../dns/rules

// Some records, to which new ones can be added. Each gets an id below `lowest_id`, so that it can't
// be taken for a pasted record, whose id is never negative, or for one that was removed.
pub type Growing { pub readonly records: List<Record>, pub readonly lowest_id: Int }
  claim rules.has_distinct_ids(@records)
  claim every record in @records { record.id >= @lowest_id }

// Whether it has the records that `earlier` had, and after those only new ones.
pub spec fn Growing.extends(self, earlier: Growing) -> Bool {
  @records.starts_with(earlier.records)
    and @lowest_id <= earlier.lowest_id
    and every at in earlier.records.size..@records.size { @records[at].id < earlier.lowest_id }
}

pub fn Growing.new(take records: List<Record>, lowest_id: Int) -> Growing {
  proved require rules.has_distinct_ids(records)
  proved require every record in records { record.id >= lowest_id }

  Growing { records, lowest_id }
}

pub fn Growing.add(
  edit self,
  content: Content,
  ttl: Ttl = record.default_ttl,
  provider: Provider? = none,
) {
  require content.name.is_within(content.zone)
  claim @lowest_id == old @lowest_id - 1
  claim @records == old @records + [content.record(@lowest_id, ttl, provider: provider)]

  @lowest_id -= 1
  @records.push(content.record(@lowest_id, ttl, provider: provider))
}

// A server won't load a zone that has no SOA record, and dashboards often leave it out.
pub fn Growing.add_missing_soa(edit self, zone: Name) {
  claim @extends(old self)

  if @records.any(record => record.zone == zone and record.kind == :soa) { return }
  own_servers = @records.filter(it => it.zone == zone and it.name == zone and it.kind == :ns)
  server = own_servers.first()?.value.target else zone
  value = Value { target: server, after: "{mailbox(zone)}. 1 7200 900 1209600 300" }
  @add(Content { zone, name: zone, kind: :soa, value })
}

pub fn is_made_up(record: Record) -> Bool { record.kind == :soa and record.id < 0 }

fn mailbox(zone: Name) -> Text {
  usual = zone.child("hostmaster")
  if usual.fits() { usual.text() } else { zone.text() }
}
