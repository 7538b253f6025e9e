// A plan is a list of steps, which is played over the pasted records. Those are never changed, so
// any step can be dropped, and the same plan can be tried on a fresh paste.
import json { Json }
import ../dns/lookup { home_of }
import ../dns/name { Name }
import ../dns/record { Content, Record, Ttl }
import ../dns/rules
import ../dns/zones { Zones }
import ./delegating { Delegation }
import ./moving { Move }
import ./new_records { Growing, has_sound_ids }
import ./refusal { Refusal }

// A step names a record by its content, since a fresh paste gives new ids.
pub type Step =
  | move(Move)
  | delegate(Delegation)
  | take_back(Name)
  | delete_branch(Name)
  | add(Content, Ttl)
  | change(from: Content, to: Content, ttl: Ttl)
  | delete(Content)

pub Step is Json

pub fn Step.apply(self, zones: Zones) -> Zones fails Refusal {
  claim if succeeds { reuses_no_id(zones, result) }

  records = match self {
    :move(move) => move.apply(zones)
    :delegate(delegation) => delegation.apply(zones)
    :take_back(cut) => delegating.take_back(zones, cut)
    :delete_branch(top) => delete_branch(zones, top)
    :add(content, ttl) => add(zones, content, ttl)
    :change(from, to, ttl) => change(zones, from, to, ttl)
    :delete(content) => delete(zones, content)
  }

  Zones(without_duplicates(records), lowest_id: zones.lowest_id)
}

// No record has the id of one that was removed, however long ago that was.
spec fn reuses_no_id(before: Zones, after: Zones) -> Bool {
  has_sound_ids(before, after.records) and after.lowest_id <= before.lowest_id
}

fn delete_branch(zones: Zones, top: Name) -> List<Record> fails Refusal {
  claim if succeeds { has_sound_ids(zones, result) }

  if not zones.records.any(it => it.name.is_within(top)) { fail Refusal.nothing_there(top) }
  if home_of(zones, top.parent()) is none { fail Refusal.top_of_domain(top) }
  zones.records.filter(record => not record.name.is_within(top))
}

fn add(zones: Zones, content: Content, ttl: Ttl) -> List<Record> fails Refusal {
  claim if succeeds { has_sound_ids(zones, result) }

  if content.kind == :soa { fail Refusal.start_of_authority }
  check_place(zones, content)
  if zones.records.any(record => record.content() == content) { fail Refusal.duplicate }

  var growing = Growing(copy zones.records, zones.lowest_id)
  growing.add(content, ttl: ttl)
  growing.records
}

fn change(zones: Zones, from: Content, to: Content, ttl: Ttl) -> List<Record> fails Refusal {
  claim if succeeds { has_sound_ids(zones, result) }

  at = position_of(zones, from)
  if (from.kind == :soa or to.kind == :soa) and (Content { ..to, value: from.value }) != from {
    fail Refusal.start_of_authority
  }

  check_place(zones, to)
  if zones.records.any(it => it.content() == to and (to != from or it.ttl == ttl)) {
    fail Refusal.duplicate
  }

  var records = copy zones.records
  records[at] = to.record(records[at].id, ttl)
  records
}

fn delete(zones: Zones, content: Content) -> List<Record> fails Refusal {
  claim if succeeds { has_sound_ids(zones, result) }

  if content.kind == :soa { fail Refusal.start_of_authority }
  var records = copy zones.records
  _ = records.remove(position_of(zones, content))
  records
}

fn position_of(zones: Zones, content: Content) -> Int fails Refusal {
  zones.records.find_where(record => record.content() == content) else fail Refusal.record_gone
}

fn check_place(zones: Zones, content: Content) fails Refusal {
  if not zones.has_zone(content.zone) { fail Refusal.no_zone(content.zone) }
  if not content.name.is_within(content.zone) { fail Refusal.outside(content.name) }
  if content.name.is_wildcard() and content.kind == :ns { fail Refusal.wildcard_delegation }
}

// A step can bring two copies of a record together, as when glue meets the child's own address.
pub fn without_duplicates(records: [Record]) -> List<Record> {
  claim every record in records {
    any other in result { other.content() == record.content() }
  }

  claim every record in result { records.has(record) }
  claim rules.has_no_duplicates(result)
  claim if rules.has_distinct_ids(records) { rules.has_distinct_ids(result) }

  var seen = Set<Content>(), kept = List<Record>()
  for record in records {
    if seen.put(record.content()) { kept.push(record) }
  }

  kept
}

// The zones as they are today. The records come from the browser's storage, so they're numbered
// afresh, and nothing relies on the ids that they were saved with.
pub fn starting_zones(pasted: [Record]) -> Zones {
  claim every record in pasted {
    any other in result.records { other.content() == record.content() }
  }

  records = List.filled_by(pasted.size, id => Record { ..pasted[id], id })
  var growing = Growing(records, 0)
  for zone in Set.of(pasted.map(record => record.zone)) { growing.add_missing_soa(zone) }
  Zones(without_duplicates(growing.records))
}

// `refusals` has an item for each step, which says why it was skipped if it was.
pub data Played { zones: Zones, refusals: List<Refusal?> }

pub fn play(start: Zones, steps: [Step]) -> Played {
  claim result.refusals.size == steps.size
  claim reuses_no_id(start, result.zones)

  var zones = start, refusals = List<Refusal?>()
  for step in steps {
    zones = step.apply(zones) catch refusal {
      refusals.push(refusal)
      continue
    }

    refusals.push(none)
  }

  Played { zones, refusals }
}
