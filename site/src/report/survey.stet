// All that's wrong or surprising in one version of the zones, whatever any other version has.
import ../dns/zones { Zones }
import ./faults
import ./findings { Finding, findings }
import ./handoffs
import ./wrong_servers { wrong_servers }

// The findings are slow enough to be worth keeping.
pub type Survey { pub readonly zones: Zones, pub readonly findings: List<Finding> }
  claim faults.are_exact(@zones, @findings) and faults.lists_conflicts(@zones, @findings)
  claim handoffs.has_each_wrong_server(@zones, @findings)

pub fn Survey.new(zones: Zones) -> Survey {
  claim identical(result.zones, zones)

  Survey { zones, findings: findings(zones) + wrong_servers(zones) }
}
