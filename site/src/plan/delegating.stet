// Hands a branch to other name servers, or takes it back.
import json { Json }
import ../dns/lookup { home_of }
import ../dns/name { Name }
import ../dns/record { Content, Record, Ttl, Value }
import ../dns/rules { has_distinct_ids, has_plain_wildcards }
import ../dns/splitting { Split }
import ../dns/zones { Zones }
import ./effects { is_result }
import ./new_records { Growing }
import ./refusal { Refusal }

// If it `hands_over`, the branch's records go into a new zone for those servers to load. Otherwise
// they stay in the parent zone, where they're hidden.
pub data Delegation { cut: Name, servers: List<Name>, hands_over: Bool }
pub Delegation is Json

// If the name is already delegated, this replaces its servers.
pub fn Delegation.apply(self, zones: Zones) -> List<Record> fails Refusal {
  claim if succeeds {
    is_result(:delegate(self), zones, result) and has_distinct_ids(result)
  }

  claim if succeeds { effects.splits_cleanly(self, zones.records, result) }
  claim if succeeds and has_plain_wildcards(zones.records) { has_plain_wildcards(result) }

  if @servers.is_empty() { fail Refusal.no_servers }
  if @cut.is_wildcard() { fail Refusal.wildcard_delegation }
  parent = parent_zone(zones, @cut)

  kept = zones.records.filter(it => not (it.kind == :ns and is_at_cut(it, parent, @cut)))
  spec splits = effects.zone_split_by(self, zones.records) is not none
  prove if splits {
    effects.zone_split_by(self, zones.records) == parent
      and not rules.delegates(zones.records, parent, @cut)
  }

  prove if splits { kept == zones.records }
  records = if @hands_over { kept.map(record => @hand_over(record, parent)) } else { kept }
  prove effects.invents_nothing(:delegate(self), zones, records)

  var growing = Growing(records, zones.lowest_id)
  @add_handoff(edit growing, zones, parent)

  spec split = Split { before: zones.records, after: growing.records, parent, cut: @cut }
  prove if splits { split.is_clean() } by {
    prove split.keeps_records()
    prove @servers.has(@servers[0])
  }

  growing.records
}

fn Delegation.add_handoff(self, edit growing: Growing, zones: Zones, parent: Name) {
  proved require effects.is_parent(zones, parent, @cut)
  claim growing.extends(old growing)
  claim effects.lists_servers(self, parent, growing.records)
  claim if @hands_over { effects.lists_servers(self, @cut, growing.records) }
  claim every at in old growing.records.size..growing.records.size {
    effects.may_add(:delegate(self), zones, growing.records[at])
  }

  if @hands_over {
    for record in zones.records {
      if @needs_as_glue(record, parent) {
        growing.add(record.content(), ttl: record.ttl, provider: record.provider)
      }
    }
  }

  @list_servers(edit growing, parent, server_ttl(zones, parent, @cut))
  if @hands_over or zones.has_zone(@cut) {
    @list_servers(edit growing, @cut, server_ttl(zones, @cut, @cut))
    growing.add_missing_soa(@cut)
  }
}

// A third zone may have a hidden record at the same name, and that's no part of this delegation.
fn is_at_cut(record: Record, parent: Name, cut: Name) -> Bool {
  record.name == cut and (record.zone == parent or record.zone == cut)
}

fn parent_zone(zones: Zones, cut: Name) -> Name fails Refusal {
  if home_of(zones, cut.parent()) is some(zone) { return zone }
  fail if zones.has_zone(cut) { Refusal.top_of_domain(cut) } else { Refusal.outside(cut) }
}

// A server that's inside the branch can't be found unless the parent keeps its address too.
fn Delegation.needs_as_glue(self, record: Record, parent: Name) -> Bool {
  record.zone == parent
    and record.kind.is_address()
    and record.name.is_within(@cut)
    and @servers.has(record.name)
}

// A DS record at the cut is the parent's word about the child, so it stays behind.
fn Delegation.hand_over(self, record: Record, parent: Name) -> Record {
  stays = record.zone != parent
    or not record.name.is_within(@cut)
    or (record.name == @cut and record.kind == :ds)

  if stays { record } else { Record { ..record, zone: @cut } }
}

fn Delegation.list_servers(self, edit growing: Growing, zone: Name, ttl: Ttl) {
  require @cut.is_within(zone)
  claim growing.extends(old growing) and effects.lists_servers(self, zone, growing.records)
  claim every at in old growing.records.size..growing.records.size {
    added = growing.records[at]
    effects.is_server(self, added)
      and added.name == @cut
      and added.zone == zone
      and added.ttl == ttl
  }

  for server in @servers {
    value = Value { target: server }
    growing.add(Content { zone: copy zone, name: copy @cut, kind: :ns, value }, ttl: ttl)
  }
}

// Someone who has lowered the TTL for a migration wants it to stay low.
fn server_ttl(zones: Zones, zone: Name, cut: Name) -> Ttl {
  claim effects.is_server_ttl(zones, zone, cut, result)

  replaced = zones.records_at(zone, cut).filter(it => it.kind == :ns)
  replaced.min_by(it => it.ttl)?.ttl else record.default_ttl
}

// Removes a delegation. If we have the child zone, its records join the parent's, and so do any
// that the delegation was hiding.
pub fn take_back(zones: Zones, cut: Name) -> List<Record> fails Refusal {
  claim if succeeds {
    is_result(:take_back(cut), zones, result) and has_distinct_ids(result)
  }

  claim if succeeds and has_plain_wildcards(zones.records) { has_plain_wildcards(result) }

  parent = parent_zone(zones, cut)
  if not zones.delegates(parent, cut) { fail Refusal.not_delegated(cut) }

  kept =
    zones.records.filter(it => not (it.kind is :ns | :ds | :soa and is_at_cut(it, parent, cut)))

  // The child's records come first, so that where both zones had one, the live copy is kept.
  ordered = kept.filter(record => record.zone == cut) + kept.filter(record => record.zone != cut)
  prove has_distinct_ids(kept)
  prove is_permutation(ordered, kept)
  prove has_distinct_ids(ordered)
  ordered.map(record => if record.zone == cut { Record { ..record, zone: parent } } else { record })
}
