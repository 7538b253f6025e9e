// Moves a branch, which renames every record in it.
import json { Json }
import ../dns/lookup { home_of }
import ../dns/name { Name }
import ../dns/record { Record, Value }
import ../dns/rules { has_distinct_ids, has_plain_wildcards }
import ../dns/zones { Zones }
import ../text/spf
import ./effects { is_result }
import ./refusal { Refusal }

// If it `repoints`, every target in the branch follows it, and so does every name in an SPF record.
pub data Move { from: Name, to: Name, repoints: Bool }
pub Move is Json

pub fn Move.apply(self, zones: Zones) -> List<Record> fails Refusal {
  claim succeeds == effects.can_move(self, zones.records)
  claim if succeeds {
    is_result(:move(self), zones, result) and has_distinct_ids(result)
  }

  claim if succeeds { result.map(it => it.id) == zones.records.map(it => it.id) }

  claim if succeeds and has_plain_wildcards(zones.records) { has_plain_wildcards(result) }

  claim if succeeds { effects.leaves_no_spf_name(self, result) }

  @check(zones.records)
  old_home = home_of(zones, @from.parent()) else fail Refusal.top_of_domain(@from)
  new_home = home_of(zones, @to.parent()) else fail Refusal.outside(@to)
  zones.records.map(record => @carry(record, old_home, new_home))
}

fn Move.check(self, records: [Record]) fails Refusal {
  if not records.any(record => record.name.is_within(@from)) { fail Refusal.nothing_there(@from) }
  if @to == @from { fail Refusal.same_place }
  if @to.is_within(@from) { fail Refusal.into_itself }
  if records.any(record => record.name.is_within(@to)) { fail Refusal.taken(@to) }
  if records.any(record => @is_too_long(record)) { fail Refusal.too_long }
  is_cut = records.any(it => it.zone == @from or (it.name == @from and it.kind == :ns))
  if @to.is_wildcard() and is_cut { fail Refusal.wildcard_delegation }
}

fn Move.is_too_long(self, record: Record) -> Bool {
  not record.name.moved(@from, @to).fits()
    or (@new_target(record.value) is some(target) and not target.fits())
    or (@repoints and @lengthens_spf_name(record))
}

fn Move.lengthens_spf_name(self, record: Record) -> Bool {
  claim result == effects.lengthens_spf_name(self, record)

  spf.names(record.kind, record.value).any(it => it.fits() and not it.moved(@from, @to).fits())
}

fn Move.carry(self, record: Record, old_home: Name, new_home: Name) -> Record {
  require @to.is_within(new_home)

  Record {
    ..record,
    zone: @new_zone(record, old_home, new_home),
    name: record.name.moved(@from, @to),
    value: @new_value(record),
  }
}

fn Move.new_value(self, record: Record) -> Value {
  if not @repoints { return record.value }
  Value { ..spf.moved(record.kind, record.value, @from, @to), target: @new_target(record.value) }
}

fn Move.new_target(self, value: Value) -> Name? {
  if @repoints { value.target.map(target => target.moved(@from, @to)) } else { value.target }
}

fn Move.new_zone(self, record: Record, old_home: Name, new_home: Name) -> Name {
  if not record.name.is_within(@from) { return record.zone }

  // A whole zone that's inside the branch goes with it.
  if record.zone.is_within(@from) { return record.zone.moved(@from, @to) }

  // Glue and hidden leftovers stay in their parent zone if they can, so that renaming a name in a
  // child zone doesn't bring its stale copy to life.
  if record.zone != old_home and @to.is_beneath(record.zone) { record.zone } else { new_home }
}

// Whether a move of the branch changes the record's value, if it repoints.
pub fn points_into(record: Record, branch: Name) -> Bool {
  (record.value.target?.is_within(branch) else false)
    or spf.points_into(record.kind, record.value, branch)
}

// What these moves make of a name, whether or not it exists.
pub fn name_after(moves: [Move], name: Name) -> Name {
  claim if moves.is_empty() { result == name }
  claim if moves is [move] { result == name.moved(move.from, move.to) }

  var moved = name
  for move in moves { moved = moved.moved(move.from, move.to) }

  moved
}

// A target only follows the moves that repoint it.
pub fn target_after(moves: [Move], value: Value) -> Name? {
  name_after(moves.filter(move => move.repoints), try value.target)
}
