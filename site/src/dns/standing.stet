// Whether a record can answer, and if it can't, what's in its way.
import ./lookup { authority, look_up }
import ./name { Name }
import ./record { Record }
import ./rules
import ./zones { Zones }

// At or beneath a delegation, a parent zone only has a use for three things: the NS and DS records
// of the `handoff` itself, and the `glue` that gives a name server's address. Anything else is
// `hidden`. A record is `stranded` if no delegation leads to its zone.
pub type Standing = answers | handoff | glue | hidden(cut: Name) | stranded

pub fn Standing.is_silent(self) -> Bool { self is :hidden(_) | :stranded }

pub fn standing(zones: Zones, record: Record) -> Standing {
  // It's said to answer exactly when a lookup of its name finds it.
  claim if zones.records.has(record) {
    (result is :answers) == look_up(zones, record.name).records.has(record)
  }

  claim if result is :hidden(cut) {
    record.name.is_within(cut) and rules.delegates(zones.records, record.zone, cut)
  }

  // Nothing else is excused as part of a delegation.
  claim if result is :handoff {
    record.kind is :ns | :ds and rules.delegates(zones.records, record.zone, record.name)
  }

  claim if result is :glue {
    record.kind is :a | :aaaa and any server in zones.records {
      server.kind == :ns
        and server.zone == record.zone
        and server.value.target == record.name
        and not rules.is_delegated_away(zones.records, server.zone, server.name.parent())
    }
  }

  if authority(zones, record.name) == :held(record.zone) { return :answers }
  if authority(zones, record.zone) != :held(record.zone) { return :stranded }
  cut = first_cut(zones, record) else return :stranded
  if record.name == cut and record.kind is :ns | :ds { return :handoff }
  if is_glue(zones, record) { :glue } else { :hidden(cut) }
}

// The highest delegation in the record's own zone that it's at or beneath.
fn first_cut(zones: Zones, record: Record) -> Name? {
  claim if result is none or result == record.name {
    not rules.is_delegated_away(zones.records, record.zone, record.name.parent())
  }

  for depth in 0..=record.name.depth() {
    here = record.name.ancestor(depth)
    if zones.delegates(record.zone, here) { return here }
  }

  none
}

// An NS record that's hidden itself has no use for an address.
fn is_glue(zones: Zones, record: Record) -> Bool {
  record.kind.is_address() and zones.records.any(server => {
    server.kind == :ns
      and server.zone == record.zone
      and server.value.target == record.name
      and not (first_cut(zones, server) is some(cut) and cut != server.name)
  })
}
