// Hands a branch to other name servers, or takes it back.
import json { Json }
import ../dns/lookup { home_of }
import ../dns/name { Name }
import ../dns/record { Content, Record, Value }
import ../dns/rules
import ../dns/zones { Zones }
import ./new_records { Growing, has_sound_ids }
import ./refusal { Refusal }

// If it `hands_over`, the branch's records go into a new zone for those servers to load. Otherwise
// they stay in the parent zone, where they're hidden.
pub data Delegation { cut: Name, servers: List<Name>, hands_over: Bool }
pub Delegation is Json

// If the name is already delegated, this replaces its servers.
pub fn Delegation.apply(self, zones: Zones) -> List<Record> fails Refusal {
  // No record is lost or altered, apart from the NS records that the new ones replace.
  claim if succeeds {
    every before in zones.records {
      @replaces(zones, before) or any after in result { is_same_but_for_zone(before, after) }
    }
  }

  claim if succeeds { has_sound_ids(zones, result) }

  if @servers.is_empty() { fail Refusal.no_servers }
  if @cut.is_wildcard() { fail Refusal.wildcard_delegation }
  parent = parent_zone(zones, @cut)

  kept = zones.records.filter(it => not (it.kind == :ns and is_at_cut(it, parent, @cut)))
  records = if @hands_over { kept.map(record => @hand_over(record, parent)) } else { kept }
  var growing = Growing(records, zones.lowest_id)
  if @hands_over {
    for address in kept.filter(record => @needs_as_glue(record, parent)) {
      growing.add(address.content(), ttl: address.ttl)
    }
  }

  @list_servers(edit growing, parent)
  if @hands_over or zones.has_zone(@cut) {
    @list_servers(edit growing, @cut)
    growing.add_missing_soa(@cut)
  }

  growing.records
}

pub spec fn Delegation.replaces(self, zones: Zones, record: Record) -> Bool {
  record.kind == :ns
    and record.name == @cut
    and (record.zone == @cut or home_of(zones, @cut.parent()) == record.zone)
}

spec fn is_same_but_for_zone(a: Record, b: Record) -> Bool {
  a.id == b.id and a.name == b.name and a.kind == b.kind and a.ttl == b.ttl and a.value == b.value
}

// A third zone may have a hidden record at the same name, and that's no part of this delegation.
fn is_at_cut(record: Record, parent: Name, cut: Name) -> Bool {
  record.name == cut and (record.zone == parent or record.zone == cut)
}

fn parent_zone(zones: Zones, cut: Name) -> Name fails Refusal {
  if home_of(zones, cut.parent()) is some(zone) { return zone }
  fail if zones.has_zone(cut) { Refusal.top_of_domain(cut) } else { Refusal.outside(cut) }
}

// A server that's inside the branch can't be found unless the parent keeps its address too.
fn Delegation.needs_as_glue(self, record: Record, parent: Name) -> Bool {
  record.zone == parent
    and record.kind.is_address()
    and record.name.is_within(@cut)
    and @servers.has(record.name)
}

// A DS record at the cut is the parent's word about the child, so it stays behind.
fn Delegation.hand_over(self, record: Record, parent: Name) -> Record {
  stays = record.zone != parent
    or not record.name.is_within(@cut)
    or (record.name == @cut and record.kind == :ds)

  if stays { record } else { Record { ..record, zone: @cut } }
}

fn Delegation.list_servers(self, edit growing: Growing, zone: Name) {
  require @cut.is_within(zone)
  claim growing.extends(old growing)

  for server in @servers {
    value = Value { target: server }
    growing.add(Content { zone: copy zone, name: copy @cut, kind: :ns, value })
  }
}

// Removes a delegation. If we have the child zone, its records join the parent's, and so do any
// that the delegation was hiding.
pub fn take_back(zones: Zones, cut: Name) -> List<Record> fails Refusal {
  claim if succeeds { has_sound_ids(zones, result) }

  parent = parent_zone(zones, cut)
  if not zones.delegates(parent, cut) { fail Refusal.not_delegated(cut) }

  kept =
    zones.records.filter(it => not (it.kind is :ns | :ds | :soa and is_at_cut(it, parent, cut)))

  // The child's records come first, so that where both zones had one, the live copy is kept.
  ordered = kept.filter(record => record.zone == cut) + kept.filter(record => record.zone != cut)
  prove rules.has_distinct_ids(kept)
  prove is_permutation(ordered, kept)
  prove rules.has_distinct_ids(ordered)
  ordered.map(record => if record.zone == cut { Record { ..record, zone: parent } } else { record })
}
