// What someone would want to know about a name before they touch it.
import ../dns/lookup { authority, look_up }
import ../dns/name { Name }
import ../dns/record { Record }
import ../dns/standing { standing }
import ../dns/zones { Zones }

// - `size` counts the records at and beneath the name.
// - `dependents` are the records elsewhere whose targets are in the branch, or that it answers for
//   as a wildcard.
// - `hides` are the records that its delegation hides.
// - `exceptions` are the names beside a wildcard, which it doesn't answer for.
pub data Branch {
  records: List<Record>,
  size: Int,
  is_domain: Bool,
  is_cut: Bool,
  dependents: List<Record>,
  hides: List<Record>,
  exceptions: List<Name>,
}

pub fn describe(zones: Zones, name: Name) -> Branch {
  inside = zones.records.filter(record => record.name.is_within(name))
  records = zones.records_named(name).sorted_by(it => (it.zone.depth(), Int(it.kind)))
  Branch {
    records,
    size: inside.size,
    is_domain: zones.domains().has(name),
    is_cut: is_cut(zones, name),
    dependents: zones.records.filter(record => depends_on(zones, record, name)),
    hides: inside.filter(record => standing(zones, record) is :hidden(cut) and cut == name),
    exceptions: if name.is_wildcard() and not records.is_empty() {
      siblings(zones, name)
    } else {
      []
    },
  }
}

// Whether the name is delegated by a zone that lookups reach.
pub fn is_cut(zones: Zones, name: Name) -> Bool {
  zones.records_named(name)
    .any(record => record.kind == :ns and standing(zones, record) == :handoff)
}

fn depends_on(zones: Zones, record: Record, name: Name) -> Bool {
  target = record.value.target else return false
  if record.name.is_within(name) { return false }
  target.is_within(name) or (name.is_wildcard() and look_up(zones, target).found == :wildcard(name))
}

fn siblings(zones: Zones, wildcard: Name) -> List<Name> {
  :held(zone) = authority(zones, wildcard) else return []
  parent = wildcard.parent()
  beneath = zones.records.filter(record => record.zone == zone and record.name.is_beneath(parent))
  names = Set.of(beneath.map(record => record.name.ancestor(wildcard.depth())))
  names.keys().filter(name => name != wildcard).sorted()
}

// Where the records that were at a name have gone, if they were moved and nothing took their place.
pub fn moved_to(before: Zones, after: Zones, name: Name) -> Name? {
  if not after.records_named(name).is_empty() { return none }
  ids = before.records_named(name).map(record => record.id)
  (try after.records.first_where(record => ids.has(record.id))).name
}
