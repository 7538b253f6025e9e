// What a question's answer is, and when a list of changes covers it. None of this runs. The claims
// of `all_changes` and `review` are written in these words.
import ../dns/name { Name }
import ../dns/reaching { can_loop, reaches }
import ../dns/record { Kind, Record, Value }
import ../dns/resolving {
  alias_of, authority_of, end_of, has_choices, is_missing, is_via_provider, offers_of, servers_at,
  values_of,
}
import ../dns/routes { Stop }
import ../dns/rules { has_plain_wildcards, is_name }
import ../dns/splitting { Split }
import ../dns/stand_in { is_clear, stands_in }
import ../dns/trace { Query }
import ../dns/zones { Zones }
import ../plan/delegating { Delegation }
import ../plan/effects
import ../plan/steps { Step }
import ./answers { Answer, Comparison, is_compared, server_texts, value_texts }
import ./choices { choices_of }
import ./ends

part proofs/changes

pub spec fn answer_to(zones: Zones, query: Query) -> Answer {
  opaque

  (records, limit) = (zones.records[..], zones.records.size)
  is_via = is_via_provider(records, query.name, query.kind, limit)
  answer_at(zones, end_of(records, query.name, query.kind, limit), query.kind, is_via)
}

pub spec fn answer_at(zones: Zones, last: Name?, kind: Kind, is_via: Bool) -> Answer {
  end = last else return :circle
  values = values_of(zones.records, end, kind)
  match authority_of(zones.records, end) {
    :outside => :outside(end)
    :delegated(zone, cut) => :delegated(end, server_texts(servers_at(zones.records, zone, cut)))
    :held(_) if is_missing(zones.records, end) => if is_via { :no_data } else { :no_name }
    :held(_) if has_choices(zones.records, end, kind) =>
      :routed(choices_of(zones, offers_of(zones.records, end, kind), kind, is_via))
    :held(_) => if values.is_empty() { :no_data } else { :values(value_texts(values)) }
  }
}

// The questions that count as answered. An alias counts by what it leads to, and if that's someone
// else's name, it counts once, as an address. So does a routed name that has no values of a kind.
pub spec fn is_answered(zones: Zones, query: Query) -> Bool {
  match answer_to(zones, query) {
    :values(_) => is_compared(query.kind)
    :routed(choices) =>
      query.kind == :a or (is_compared(query.kind) and Answer.routed(choices).has_values())
    :outside(_) | :delegated(_, _) =>
      query.kind == :a and authority_of(zones.records, query.name) is :held(_)
    :no_data | :no_name | :circle => false
  }
}

pub spec fn is_changed(before: Zones, after: Zones, query: Query) -> Bool {
  is_answered(before, query) and answer_to(after, query) != answer_to(before, query)
}

// Whether one of our names is routed, or leads to someone else's, and ends differently now. That
// may be for a kind that it has no values of.
pub spec fn is_redirected(before: Zones, after: Zones, query: Query) -> Bool {
  is_compared(query.kind)
    and authority_of(before.records, query.name) is :held(_)
    and answer_to(before, query) is :routed(_) | :outside(_) | :delegated(_, _)
    and answer_to(after, query) != answer_to(before, query)
}

// Each such name has a row, though one row may stand for several kinds.
pub spec fn names_redirected(before: Zones, after: Zones, rows: [Comparison]) -> Bool {
  every query: Query {
    if is_name(before.records, query.name) and is_redirected(before, after, query) {
      any row in rows { row.query.name == query.name }
    }
  }
}

// Every choice that a name has ends just where it did.
pub spec fn keeps_every_choice(before: Zones, after: Zones) -> Bool {
  every query: Query {
    if is_name(before.records, query.name)
        and is_compared(query.kind)
        and has_choices(before.records, query.name, query.kind) {
      answer_to(before, query) is :routed(_) and answer_to(after, query) == answer_to(before, query)
    }
  }
}

pub spec fn is_true(before: Zones, after: Zones, row: Comparison) -> Bool {
  row.before == answer_to(before, row.query)
    and row.after == answer_to(after, row.query)
    and row.before != row.after
}

// Each changed answer has a row. If its name exists in neither version, that may be a star's.
pub spec fn are_complete(before: Zones, after: Zones, rows: [Comparison]) -> Bool {
  every query: Query {
    if is_changed(before, after, query) { is_covered(before, after, rows, query) }
  }
}

pub spec fn keeps_every_answer(before: Zones, after: Zones) -> Bool {
  every query: Query {
    if is_in_either(before, after, query.name) or is_in_scope(before, after, query.name) {
      not is_changed(before, after, query)
    }
  }
}

pub spec fn is_covered(before: Zones, after: Zones, rows: [Comparison], query: Query) -> Bool {
  if is_in_either(before, after, query.name) {
    any row in rows { row.query == query }
  } else if is_in_scope(before, after, query.name) {
    any row in rows { stands_for(before, after, row.query, query) }
  } else {
    true
  }
}

pub spec fn is_in_either(before: Zones, after: Zones, name: Name) -> Bool {
  is_name(before.records, name) or is_name(after.records, name)
}

// A name that doesn't exist is only checked if no literal star is above it, and it isn't too long.
pub spec fn is_in_scope(before: Zones, after: Zones, name: Name) -> Bool {
  has_plain_wildcards(before.records)
    and has_plain_wildcards(after.records)
    and not name.parent().labels.has("*")
    and every star: Name {
      if star.is_wildcard() and name.is_beneath(star.parent()) { star.fits() }
    }
}

pub spec fn stands_for(before: Zones, after: Zones, star: Query, query: Query) -> Bool {
  star.name.is_wildcard()
    and query.name.is_beneath(star.name.parent())
    and star.kind == query.kind
    and answer_to(before, star) == answer_to(before, query)
    and fate(after, star) == fate(after, query)
}

// An answer, but without the name that was asked.
pub spec fn fate(zones: Zones, query: Query) -> Answer {
  match answer_to(zones, query) {
    :delegated(asked, servers) if asked == query.name => :delegated(name.root, servers)
    :outside(asked) if asked == query.name => :outside(name.root)
    else => answer_to(zones, query)
  }
}

// The first routed name that a question comes to.
pub spec fn fork_of(zones: Zones, query: Query) -> Stop? {
  (records, limit) = (zones.records[..], zones.records.size)
  name = try end_of(records, query.name, query.kind, limit)
  if not has_choices(records, name, query.kind) { return none }
  Stop { name, is_via_provider: is_via_provider(records, query.name, query.kind, limit) }
}

// No name's answer changes, in the branch or out of it, apart from the handoff's own kinds. A
// routed question comes to the same name, and the next claim goes on from there.
pub proof fn handing_over_keeps_answers(before: Zones, delegation: Delegation, query: Query) {
  require effects.zone_split_by(delegation, before.records) is not none
  require query.kind is not :ns | :soa | :ds and trace.trace(before, query) returns _
  claim if Step.delegate(delegation).apply(before) returns after {
    fork_of(after, query) == fork_of(before, query)
      and (fork_of(before, query) is not none
        or answer_to(after, query) == answer_to(before, query))
  }

  parent = effects.zone_split_by(delegation, before.records) else return
  if Step.delegate(delegation).apply(before) returns after {
    split = Split { before: before.records, after: after.records, parent, cut: delegation.cut }
    a_split_keeps_answers(before, after, split, query)
  }
}

// Wherever a choice starts, it comes to the same names and loops, and each name gives the same.
pub proof fn handing_over_keeps_choices(
  before: Zones,
  delegation: Delegation,
  kind: Kind,
  start: Stop,
  stop: Stop,
) {
  require effects.zone_split_by(delegation, before.records) is not none
  require kind is not :ns | :soa | :ds
  claim if Step.delegate(delegation).apply(before) returns after {
    can_loop(after.records, kind, start) == can_loop(before.records, kind, start)
      and reaches(after.records, kind, start, stop) == reaches(before.records, kind, start, stop)
      and offers_of(after.records, stop.name, kind) == offers_of(before.records, stop.name, kind)
      and ends.empty_end(after, stop) == ends.empty_end(before, stop)
  }

  parent = effects.zone_split_by(delegation, before.records) else return
  if Step.delegate(delegation).apply(before) returns after {
    split = Split { before: before.records, after: after.records, parent, cut: delegation.cut }
    a_split_keeps_routes(split, kind)
    a_split_keeps_an_end(before, after, split, stop)
  }
}
