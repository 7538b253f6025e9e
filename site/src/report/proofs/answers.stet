part of answers

spec fn are_stand_ins(before: Zones, names: Set<Name>, stars: [Name]) -> Bool {
  every top in names { has_stand_in(before, names, stars, top) }
}

spec fn has_stand_in(before: Zones, names: Set<Name>, stars: [Name], top: Name) -> Bool {
  top.labels.has("*") or any star: Name {
    star.is_wildcard() and star.parent() == top and is_asked(before, names, stars, star)
  }
}

spec fn is_asked(before: Zones, names: Set<Name>, stars: [Name], star: Name) -> Bool {
  if star.fits() and resolving.is_wildcard_answer(before.records, star) {
    names.has(star) or stars.has(star)
  }
}

spec fn is_star_above(star: Name, name: Name) -> Bool {
  star.is_wildcard() and name.parent().is_beneath(star.parent())
}

spec fn is_further_up(other: Comparison, row: Comparison) -> Bool {
  is_star_above(other.query.name, row.query.name) and change_of(other) == change_of(row)
}

proof fn a_stand_in_is_asked(
  before: Zones,
  after: Zones,
  names: Set<Name>,
  stars: [Name],
  all: [Comparison],
  query: Query,
) {
  require every name: Name { names.has(name) == changes.is_in_either(before, after, name) }
  require are_stand_ins(before, names, stars)
  require every asked: Query {
    if is_changed(before, after, asked) and (names.has(asked.name) or stars.has(asked.name)) {
      any row in all { row.query == asked }
    }
  }

  require is_changed(before, after, query) and not names.has(query.name)
  require changes.is_in_scope(before, after, query.name)
  claim any row in all { changes.stands_for(before, after, row.query, query) }

  top = changes.nearest(before, after, query.name)
  changes.an_answered_name_has_a_record(before, query)
  prove names.has(top)
  prove query.name.is_beneath(top)
  prove not top.labels.has("*")
  prove every star: Name {
    if star.is_wildcard() and star.parent() == top and is_asked(before, names, stars, star) {
      any row in all { changes.stands_for(before, after, row.query, query) }
    }
  } by {
    asked = Query { name: star, kind: query.kind }
    changes.a_stand_in_has_the_same_fate(before, asked, query)
    changes.a_stand_in_has_the_same_fate(after, asked, query)
    changes.an_answered_name_has_a_record(before, asked)
  }
}

// A row is only left out for one that's further up, so the highest of them stays.
proof fn the_highest_row_is_kept(
  before: Zones,
  after: Zones,
  all: [Comparison],
  kept: [Comparison],
  query: Query,
  depth: Int,
) {
  require every row in all { is_true(before, after, row) }
  require every row in all {
    kept.has(row) or any other in all { is_further_up(other, row) }
  }

  require any row in all {
    row.query.name.depth() <= depth and changes.stands_for(before, after, row.query, query)
  }

  claim any row in kept { changes.stands_for(before, after, row.query, query) }
  decreases depth

  row = all.first_where(
    it => it.query.name.depth() <= depth and changes.stands_for(before, after, it.query, query)
  ) else return
  if kept.has(row) { return }
  other = all.first_where(it => is_further_up(it, row)) else return
  prove change_of(row).after == changes.fate(after, row.query)
  prove change_of(other).after == changes.fate(after, other.query)
  prove changes.stands_for(before, after, other.query, query)
  the_highest_row_is_kept(before, after, all, kept, query, depth - 1)
}

spec fn is_trace(zones: Zones, path: Trace) -> Bool {
  trace(zones, path.query) returns _ and trace(zones, path.query) == path
}

// This puts a trace in the plain resolver's words.
proof fn reads_the_last_hop(zones: Zones, path: Trace) {
  require is_trace(zones, path)

  spec (last, kind) = (path.hops[path.hops.size - 1], path.query.kind)
  claim answer_to(zones, path.query)
    == changes.answer_at(zones, path.end(), kind, path.is_via_provider())
  claim last == look_up(zones, last.name)
    and last.authority == resolving.authority_of(zones.records, last.name)
  claim resolving.is_missing(zones.records, last.name)
    == (last.authority is :held(_) and last.found == :missing)
  claim trace.values_in(last.records, kind) == resolving.values_of(zones.records, last.name, kind)
  claim offers_in(last.records, kind) == resolving.offers_of(zones.records, last.name, kind)

  trace.hop_agrees(zones.records, last, kind)
}

// Whether comparing these kinds finds this change, or for one that needs no row of its own, finds
// that the name's address has changed.
spec fn finds_change(before: Zones, after: Zones, kinds: [Kind], query: Query) -> Bool {
  address = Query { name: query.name, kind: :a }
  kinds.has(query.kind)
    or (not is_changed(before, after, query)
      and (not is_redirected(before, after, query)
        or (kinds.has(:a) and is_changed(before, after, address))))
}

proof fn the_kinds_are_enough(
  before: Zones,
  path: Trace,
  after: Zones,
  new_path: Trace,
  kinds: [Kind],
) {
  require is_trace(before, path) and is_trace(after, new_path)
  require path.query.kind == :a and new_path.query == path.query
  require kinds_to_compare(path, new_path) returns _ and kinds_to_compare(path, new_path) == kinds
  claim every query: Query {
    if query.name == path.query.name { finds_change(before, after, kinds, query) }
  }

  (name, last) = (path.query.name, path.hops[path.hops.size - 1])
  if not path.is_plain() {
    first = path.hops[0]
    prove every query: Query {
      if query.name == name and is_compared(query.kind) and not kinds.has(query.kind) {
        answer_to(before, query) is :no_data | :no_name
      }
    } by {
      has_nothing_for(before, first, query)
    }

    return
  }

  prove last.is_true(before.records)
  if path.outcome is :outside | :delegated(_, _) {
    if not new_path.is_plain() { return }
    prove kinds.has(:a) and last.authority is not :held(_) and path.end() == last.name
    prove every query: Query {
      if query.name == name and is_compared(query.kind) {
        finds_change(before, after, kinds, query)
      }
    } by {
      is_unchecked_alike(before, last.name, after, new_path.end(), query)
    }

    return
  }

  prove every query: Query {
    if query.name == name and is_compared(query.kind) and not kinds.has(query.kind) {
      answer_to(before, query) is :no_data | :no_name | :circle
    }
  } by {
    if path.end() is not none { ends_with_nothing(before, last, query) }
  }
}

proof fn ends_with_nothing(zones: Zones, last: Lookup, query: Query) {
  require last.is_true(zones.records) and last.authority is :held(_)
  require trace.ends_plainly(zones.records, query.name, query.kind, last.name)
  require last.found == :missing or every record in last.records { record.kind != query.kind }
  claim answer_to(zones, query) is :no_data | :no_name

  trace.hop_agrees(zones.records, last, query.kind)
}

// If a name leads plainly to someone else's, no kind's answer changes unless its address's does.
proof fn is_unchecked_alike(before: Zones, end: Name, after: Zones, new_end: Name?, query: Query) {
  require resolving.authority_of(before.records, end) is not :held(_)
  require every kind in [query.kind, :a] {
    trace.ends_plainly(before.records, query.name, kind, end)
      and trace.ends_plainly(after.records, query.name, kind, new_end)
  }

  claim finds_change(before, after, [:a], query)
}

proof fn has_nothing_for(zones: Zones, hop: Lookup, query: Query) {
  require hop.is_true(zones.records) and hop.name == query.name
  require is_compared(query.kind) and hop.records.size > 0
  require every record in hop.records {
    record.kind != :cname and not record.kind.is_for(query.kind)
  }

  claim answer_to(zones, query) is :no_data | :no_name

  trace.hop_agrees(zones.records, hop, query.kind)
  prove hop.records.has(hop.records[0])
  prove resolving.offers_of(zones.records, hop.name, query.kind).is_empty()
  prove resolving.values_of(zones.records, hop.name, query.kind).is_empty()
}
