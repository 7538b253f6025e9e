// What each kind of step has to do to the records, and all that it may do. None of this runs. The
// claims of Step.apply and play are written in these words.
import ../dns/lookup { home_of }
import ../dns/name { Name }
import ../dns/record { Content, Record, Value }
import ../dns/resolving { authority_of }
import ../dns/rules { is_outside }
import ../dns/splitting { Split, is_plain_branch }
import ../dns/zones { Zones }
import ../text/spf
import ../text/txt
import ./delegating { Delegation }
import ./moving { Move }
import ./steps { Step }

pub spec fn can_move(move: Move, records: [Record]) -> Bool {
  not is_outside(records, move.from.parent())
    and not is_outside(records, move.to.parent())
    and not move.to.is_within(move.from)
    and (any record in records { record.name.is_within(move.from) })
    and every record in records { not is_in_the_way(move, record) }
}

spec fn is_in_the_way(move: Move, record: Record) -> Bool {
  record.name.is_within(move.to)
    or not record.name.moved(move.from, move.to).fits()
    or (new_target(move, record.value) is some(target) and not target.fits())
    or (move.repoints and lengthens_spf_name(move, record))
    or (move.to.is_wildcard() and record.zone == move.from)
    or (move.to.is_wildcard() and record.name == move.from and record.kind == :ns)
}

// A name in an SPF record may have been too long already, and is then in nobody's way.
pub spec fn lengthens_spf_name(move: Move, record: Record) -> Bool {
  opaque

  any name in spf.names(record.kind, record.value) {
    name.fits() and not name.moved(move.from, move.to).fits()
  }
}

pub spec fn can_delegate(delegation: Delegation, records: [Record]) -> Bool {
  not (delegation.servers.is_empty()
    or delegation.cut.is_wildcard()
    or is_outside(records, delegation.cut.parent()))
}

pub spec fn is_result(step: Step, before: Zones, after: [Record]) -> Bool {
  loses_nothing(step, before, after)
    and invents_nothing(step, before, after)
    and is_carried_out(step, before, after)
}

pub proof fn merging_keeps_the_result(
  step: Step,
  before: Zones,
  after: [Record],
  merged: [Record],
) {
  require is_result(step, before, after) and every record in merged { after.has(record) }
  require every record in after {
    any other in merged { other.content() == record.content() }
  }

  claim is_result(step, before, merged)
}

// A record that isn't removed is still there, though it may have merged with an exact duplicate.
pub spec fn loses_nothing(step: Step, before: Zones, after: [Record]) -> Bool {
  every record in before.records {
    removes(step, before, record.content())
      or any later in after { becomes(step, before, record.content(), later.content()) }
  }
}

// A record is either the one that had its id before, or a new one with an id that none has had.
pub spec fn invents_nothing(step: Step, before: Zones, after: [Record]) -> Bool {
  every later in after {
    if later.id < before.lowest_id {
      may_add(step, before, later)
    } else {
      any record in before.records { is_successor(step, before, record, later) }
    }
  }
}

pub spec fn is_successor(step: Step, before: Zones, record: Record, later: Record) -> Bool {
  ttl = if step is :change(from, _, some(new_ttl)) and from == record.content() {
    new_ttl
  } else {
    record.ttl
  }

  later.id == record.id
    and later.ttl == ttl
    and later.choice == record.choice
    and later.provider == record.provider
    and not removes(step, before, record.content())
    and becomes(step, before, record.content(), later.content())
}

pub spec fn is_carried_out(step: Step, before: Zones, after: [Record]) -> Bool {
  match step {
    // A branch is never merged into names that are already there.
    :move(move) => every record in before.records { not record.name.is_within(move.to) }
    :delegate(delegation) => home_of(before, delegation.cut.parent()) is some(parent)
      and not delegation.servers.is_empty()
      and lists_servers(delegation, parent, after)
      and (not delegation.hands_over or lists_servers(delegation, delegation.cut, after))
    :add(content, _) => any later in after { later.content() == content }
    :change(from, _, _) => any record in before.records { record.content() == from }
    :take_back(_) | :delete_branch(_) | :delete(_) => true
  }
}

// The zone that a delegation splits in two, if it hands over a plain branch.
pub spec fn zone_split_by(delegation: Delegation, records: [Record]) -> Name? {
  :held(parent) = authority_of(records, delegation.cut) else return none
  if delegation.hands_over and is_plain_branch(records, parent, delegation.cut) {
    parent
  } else {
    none
  }
}

pub spec fn splits_cleanly(delegation: Delegation, before: [Record], after: [Record]) -> Bool {
  if zone_split_by(delegation, before) is some(parent) {
    (Split { before, after, parent, cut: delegation.cut }).is_clean()
  }
}

pub spec fn lists_servers(delegation: Delegation, zone: Name, records: [Record]) -> Bool {
  every server in delegation.servers {
    any record in records {
      record.content()
        == Content { zone, name: delegation.cut, kind: :ns, value: Value { target: server } }
    }
  }
}

pub spec fn removes(step: Step, before: Zones, record: Content) -> Bool {
  match step {
    :delegate(delegation) => record.kind == :ns and is_at_cut(before, delegation.cut, record)
    :take_back(cut) => record.kind is :ns | :ds | :soa and is_at_cut(before, cut, record)
    :delete_branch(top) => record.name.is_within(top)
    :delete(content) => record == content
    :move(_) | :add(_, _) | :change(_, _, _) => false
  }
}

spec fn is_at_cut(zones: Zones, cut: Name, record: Content) -> Bool {
  record.name == cut and (record.zone == cut or is_parent(zones, record.zone, cut))
}

pub spec fn is_parent(zones: Zones, zone: Name, cut: Name) -> Bool {
  home_of(zones, cut.parent()) == zone
}

pub spec fn becomes(step: Step, before: Zones, record: Content, later: Content) -> Bool {
  match step {
    :move(move) => is_moved(move, record, later)
    :delegate(delegation)
      if delegation.hands_over and is_in_branch(before, delegation.cut, record) => later
        == Content { ..record, zone: delegation.cut }
    :take_back(cut) if record.zone == cut =>
      later == Content { ..record, zone: later.zone } and is_parent(before, later.zone, cut)
    :change(from, to, _) if record == from => later == Content { ..to, choice: from.choice }
    else => later == record
  }
}

// The records that a delegation hands over. A DS record at the cut belongs to the parent.
pub spec fn is_in_branch(zones: Zones, cut: Name, record: Content) -> Bool {
  is_parent(zones, record.zone, cut)
    and record.name.is_within(cut)
    and not (record.name == cut and record.kind == :ds)
}

// A move changes nothing but names, and only those that are in the branch.
spec fn is_moved(move: Move, record: Content, later: Content) -> Bool {
  later.kind == record.kind
    and later.choice == record.choice
    and later.name == record.name.moved(move.from, move.to)
    and is_text_moved(move, record, later)
    and later.value.after == record.value.after
    and later.value.target == new_target(move, record.value)
    and (record.name.is_within(move.from) or later.zone == record.zone)
}

// The only text that changes is that of an SPF record with a name in the branch, word by word.
spec fn is_text_moved(move: Move, record: Content, later: Content) -> Bool {
  opaque

  if move.repoints and spf.points_into(record.kind, record.value, move.from) {
    txt.words_in(later.value.before)
      == txt.words_in(record.value.before).map(word => spf.moved_term(word, move.from, move.to))
  } else {
    later.value.before == record.value.before
  }
}

// The harm that repointing is there to prevent: mail is checked against a name that's gone.
pub spec fn leaves_no_spf_name(move: Move, after: [Record]) -> Bool {
  if move.repoints and spf.is_plain(move.to) {
    every record in after { not spf.points_into(record.kind, record.value, move.from) }
  }
}

spec fn new_target(move: Move, value: Value) -> Name? {
  target = try value.target
  if move.repoints { target.moved(move.from, move.to) } else { target }
}

pub spec fn may_add(step: Step, before: Zones, added: Record) -> Bool {
  match step {
    :add(content, ttl) => added.content() == content and added.ttl == ttl
    :delegate(delegation) => (is_server(delegation, added)
        and is_at_cut(before, delegation.cut, added.content())
        and is_server_ttl(before, added.zone, added.name, added.ttl))
      or (added.kind == :soa and added.name == delegation.cut and added.zone == delegation.cut)
      or is_glue(delegation, before, added)
    else => false
  }
}

pub spec fn is_server(delegation: Delegation, added: Record) -> Bool {
  added.kind == :ns and added.value.target is some(server) and delegation.servers.has(server)
}

// A new NS record has the lowest TTL of those that it replaces in its zone, or else an hour.
pub spec fn is_server_ttl(before: Zones, zone: Name, cut: Name, ttl: Int) -> Bool {
  replaced = before.records.filter(it => it.kind == :ns and it.zone == zone and it.name == cut)
  (every record in replaced { ttl <= record.ttl })
    and if replaced.is_empty() {
      ttl == 3600
    } else {
      any record in replaced { ttl == record.ttl }
    }
}

// Glue is a copy of an address that one of the servers had already.
spec fn is_glue(delegation: Delegation, before: Zones, added: Record) -> Bool {
  added.kind is :a | :aaaa
    and is_in_branch(before, delegation.cut, added.content())
    and delegation.servers.has(added.name)
    and any record in before.records { record.content() == added.content() }
}
