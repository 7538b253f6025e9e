// A plan is a list of steps, which is played over the pasted records. Those are never changed, so
// any step can be dropped, and the same plan can be tried on a fresh paste.
import json { Json }
import ../dns/lookup { home_of }
import ../dns/name { Name }
import ../dns/record { Content, Record, Ttl }
import ../dns/rules { has_distinct_ids, has_plain_wildcards }
import ../dns/splitting { Split }
import ../dns/zones { Zones }
import ./delegating { Delegation }
import ./effects { is_result }
import ./moving { Move }
import ./new_records { Growing }
import ./refusal { Refusal }

// A step names a record by its content, since a fresh paste gives new ids. A change with no `ttl`
// leaves the record the one that it has when the step is played.
pub type Step =
  | move(Move)
  | delegate(Delegation)
  | take_back(Name)
  | delete_branch(Name)
  | add(Content, Ttl)
  | change(from: Content, to: Content, ttl: Ttl?)
  | delete(Content)

pub Step is Json

pub fn Step.apply(self, zones: Zones) -> Zones fails Refusal {
  claim if self is :move(move) { succeeds == effects.can_move(move, zones.records) }
  claim if self is :delegate(it) { succeeds == effects.can_delegate(it, zones.records) }
  claim if succeeds { is_result(self, zones, result.records) }
  claim if succeeds and self is :move(move) { effects.leaves_no_spf_name(move, result.records) }
  claim if succeeds { reuses_no_id(zones, result) }
  claim if succeeds and has_plain_wildcards(zones.records) { has_plain_wildcards(result.records) }
  claim if succeeds and self is :delegate(it) {
    effects.splits_cleanly(it, zones.records, result.records)
  }

  records = match self {
    :move(move) => move.apply(zones)
    :delegate(delegation) => delegation.apply(zones)
    :take_back(cut) => delegating.take_back(zones, cut)
    :delete_branch(top) => delete_branch(zones, top)
    :add(content, ttl) => add(zones, content, ttl)
    :change(from, to, ttl) => change(zones, from, to, ttl)
    :delete(content) => delete(zones, content)
  }

  prove if has_plain_wildcards(zones.records) { has_plain_wildcards(records) }
  merged = without_duplicates(records)
  proof effects.merging_keeps_the_result(self, zones, records, merged)
  prove if self is :delegate(it) { effects.splits_cleanly(it, zones.records, merged) } by {
    if self is :delegate(it) and effects.zone_split_by(it, zones.records) is some(parent) {
      split = Split { before: zones.records, after: records, parent, cut: it.cut }
      splitting.stays_clean_when_merged(split, merged)
    }
  }

  Zones(merged, lowest_id: zones.lowest_id)
}

pub fn Step.moves(self) -> List<Move> {
  if self is :move(move) { [move] } else { [] }
}

// No record has the id of one that was removed, however long ago that was.
spec fn reuses_no_id(before: Zones, after: Zones) -> Bool {
  after.lowest_id <= before.lowest_id and every later in after.records {
    later.id < before.lowest_id or any record in before.records { record.id == later.id }
  }
}

fn delete_branch(zones: Zones, top: Name) -> List<Record> fails Refusal {
  claim if succeeds {
    is_result(:delete_branch(top), zones, result) and has_distinct_ids(result)
  }

  if not zones.records.any(it => it.name.is_within(top)) { fail Refusal.nothing_there(top) }
  if home_of(zones, top.parent()) is none { fail Refusal.top_of_domain(top) }
  zones.records.filter(record => not record.name.is_within(top))
}

fn add(zones: Zones, content: Content, ttl: Ttl) -> List<Record> fails Refusal {
  claim if succeeds {
    is_result(:add(content, ttl), zones, result) and has_distinct_ids(result)
  }

  if content.kind == :soa { fail Refusal.start_of_authority }
  check_place(zones, content)
  if zones.records.any(record => record.content() == content) { fail Refusal.duplicate }

  var growing = Growing(copy zones.records, zones.lowest_id)
  growing.add(content, ttl: ttl)
  growing.records
}

// A record keeps its choice, whatever else is changed.
fn change(zones: Zones, from: Content, wanted: Content, new_ttl: Ttl?) -> List<Record>
    fails Refusal {
  claim if succeeds {
    is_result(:change(from, wanted, new_ttl), zones, result) and has_distinct_ids(result)
  }

  at = position_of(zones, from)
  to = Content { ..wanted, choice: from.choice }
  ttl = new_ttl else zones.records[at].ttl
  if (from.kind == :soa or to.kind == :soa) and (Content { ..to, value: from.value }) != from {
    fail Refusal.start_of_authority
  }

  check_place(zones, to)
  if zones.records.any(it => it.content() == to and (to != from or it.ttl == ttl)) {
    fail Refusal.duplicate
  }

  var records = copy zones.records
  records[at] = to.record(records[at].id, ttl, provider: records[at].provider)
  records
}

fn delete(zones: Zones, content: Content) -> List<Record> fails Refusal {
  claim if succeeds {
    is_result(:delete(content), zones, result) and has_distinct_ids(result)
  }

  if content.kind == :soa { fail Refusal.start_of_authority }
  var records = copy zones.records
  _ = records.remove(position_of(zones, content))
  records
}

fn position_of(zones: Zones, content: Content) -> Int fails Refusal {
  zones.records.find_where(record => record.content() == content) else fail Refusal.record_gone
}

fn check_place(zones: Zones, content: Content) fails Refusal {
  if not zones.has_zone(content.zone) { fail Refusal.no_zone(content.zone) }
  if not content.name.is_within(content.zone) { fail Refusal.outside(content.name) }
  if content.name.is_wildcard() and content.kind == :ns { fail Refusal.wildcard_delegation }
}

// A step can bring two copies of a record together, as when glue meets the child's own address.
pub fn without_duplicates(records: [Record]) -> List<Record> {
  claim every record in records {
    any other in result { other.content() == record.content() }
  }

  claim every record in result { records.has(record) }
  claim splitting.is_merged(records, result)
  claim if has_distinct_ids(records) { has_distinct_ids(result) }

  var seen = Set<Content>(), kept = List<Record>()
  for at, record in records {
    invariant every content: Content {
      seen.has(content) == any other in kept { other.content() == content }
    }

    invariant every other in records[..at] { seen.has(other.content()) }
    invariant rules.has_no_duplicates(kept) and kept.size <= at
    invariant every size in 0..=at {
      if rules.has_no_duplicates(records[..size]) { kept.starts_with(records[..size]) }
    }

    if seen.put(record.content()) { kept.push(record) }
  }

  kept
}

// The zones as they are today. The records come from the browser's storage, so they're numbered
// afresh, and nothing relies on the ids that they were saved with.
pub fn starting_zones(pasted: [Record]) -> Zones {
  claim every record in pasted {
    any other in result.records { other.content() == record.content() }
  }

  records = List.filled_by(pasted.size, id => Record { ..pasted[id], id })
  var growing = Growing(records, 0)
  for zone in Set.of(pasted.map(record => record.zone)) { growing.add_missing_soa(zone) }
  Zones(without_duplicates(growing.records))
}

// `refusals` has an item for each step, which says why it was skipped if it was. `moves` has the
// moves that weren't. `stages` has the zones at the start, and after each step.
pub data Played {
  zones: Zones,
  refusals: List<Refusal?>,
  moves: List<Move>,
  stages: ProofOnly<List<Zones>>,
}

pub fn play(start: Zones, steps: [Step]) -> Played {
  claim result.refusals.size == steps.size and result.stages.size == steps.size + 1
  claim identical(result.stages[0], start) and identical(result.stages[steps.size], result.zones)
  claim every at, step in steps {
    is_played(step, result.stages[at], result.stages[at + 1], result.refusals[at])
  }

  claim reuses_no_id(start, result.zones)
  claim if has_plain_wildcards(start.records) { has_plain_wildcards(result.zones.records) }

  var zones = start, refusals = List<Refusal?>(), moves = List<Move>()
  var stages: ProofOnly<List<Zones>> = proof_only([start])
  for done, step in steps {
    invariant refusals.size == done and stages.size == done + 1
    invariant identical(stages[0], start) and identical(stages[done], zones)
    invariant every at in 0..done {
      is_played(steps[at], stages[at], stages[at + 1], refusals[at])
    }

    var refusal: Refusal? = none
    { zones = step.apply(zones) } catch reason { refusal = reason }
    if refusal is none { moves.append(step.moves()) }
    refusals.push(refusal)
    stages = proof_only(stages + [zones])
  }

  Played { zones, refusals, moves, stages }
}

// A step is taken just as its preview took it, or else it's marked as skipped and changes nothing.
spec fn is_played(step: Step, before: Zones, after: Zones, refusal: Refusal?) -> Bool {
  if refusal is some(reason) {
    step.apply(before) fails given and given == reason and identical(after, before)
  } else {
    step.apply(before) returns made
      and identical(after, made)
      and is_result(step, before, after.records)
  }
}
