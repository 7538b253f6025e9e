// Servers that a parent names for a child zone, and that the child's own NS records leave out.
import ../dns/record { Record }
import ../dns/standing { standing }
import ../dns/zones { Zones }
import ./faults
import ./findings { Finding, about }
import ./handoffs { names_wrong_server }

pub fn wrong_servers(zones: Zones) -> List<Finding> {
  claim handoffs.has_each_wrong_server(zones, result)
  claim every finding in result {
    finding.issue == :wrong_server and faults.is_true(zones, finding)
  }

  zones.records
    .filter(record => is_wrong(zones, record))
    .map(record => about(record, :wrong_server, why_wrong(record)))
}

fn is_wrong(zones: Zones, record: Record) -> Bool {
  claim result == names_wrong_server(zones, record)

  if record.kind != :ns { return false }
  own = zones.records_at(record.name, record.name)
  own.any(it => it.kind == :ns)
    and not own.any(it => it.kind == :ns and it.value.target == record.value.target)
    and standing(zones, record) == :handoff
}

fn why_wrong(record: Record) -> Text {
  server = record.value.text().trim_suffix(".")
  "{record.zone.text()} hands {record.name.text()} to {server}, which isn't among that zone's own NS records."
}
