part of answers

spec fn are_stand_ins(before: Zones, names: Set<Name>, stars: [Name]) -> Bool {
  every top in names { has_stand_in(before, names, stars, top) }
}

spec fn has_stand_in(before: Zones, names: Set<Name>, stars: [Name], top: Name) -> Bool {
  top.labels.has("*") or any star: Name {
    star.is_wildcard() and star.parent() == top and is_asked(before, names, stars, star)
  }
}

spec fn is_asked(before: Zones, names: Set<Name>, stars: [Name], star: Name) -> Bool {
  if star.fits() and resolving.is_wildcard_answer(before.records, star) {
    names.has(star) or stars.has(star)
  }
}

spec fn is_star_above(star: Name, name: Name) -> Bool {
  star.is_wildcard() and name.parent().is_beneath(star.parent())
}

spec fn is_further_up(other: Comparison, row: Comparison) -> Bool {
  is_star_above(other.query.name, row.query.name) and change_of(other) == change_of(row)
}

proof fn a_stand_in_is_asked(
  before: Zones,
  after: Zones,
  names: Set<Name>,
  stars: [Name],
  all: [Comparison],
  query: Query,
) {
  require every name: Name { names.has(name) == changes.is_in_either(before, after, name) }
  require are_stand_ins(before, names, stars)
  require every asked: Query {
    if is_changed(before, after, asked) and (names.has(asked.name) or stars.has(asked.name)) {
      any row in all { row.query == asked }
    }
  }

  require is_changed(before, after, query) and not names.has(query.name)
  require changes.is_in_scope(before, after, query.name)
  claim any row in all { changes.stands_for(before, after, row.query, query) }

  top = changes.nearest(before, after, query.name)
  changes.an_answered_name_has_a_record(before, query)
  prove names.has(top)
  prove query.name.is_beneath(top)
  prove not top.labels.has("*")
  prove every star: Name {
    if star.is_wildcard() and star.parent() == top and is_asked(before, names, stars, star) {
      any row in all { changes.stands_for(before, after, row.query, query) }
    }
  } by {
    asked = Query { name: star, kind: query.kind }
    changes.a_stand_in_has_the_same_fate(before, asked, query)
    changes.a_stand_in_has_the_same_fate(after, asked, query)
    changes.an_answered_name_has_a_record(before, asked)
  }
}

// A row is only left out for one that's further up, so the highest of them stays.
proof fn the_highest_row_is_kept(
  before: Zones,
  after: Zones,
  all: [Comparison],
  kept: [Comparison],
  query: Query,
  depth: Int,
) {
  require every row in all { is_true(before, after, row) }
  require every row in all {
    kept.has(row) or any other in all { is_further_up(other, row) }
  }

  require any row in all {
    row.query.name.depth() <= depth and changes.stands_for(before, after, row.query, query)
  }

  claim any row in kept { changes.stands_for(before, after, row.query, query) }
  decreases depth

  row = all.first_where(
    it => it.query.name.depth() <= depth and changes.stands_for(before, after, it.query, query)
  ) else return
  if kept.has(row) { return }
  other = all.first_where(it => is_further_up(it, row)) else return
  prove change_of(row).after == changes.fate(after, row.query)
  prove change_of(other).after == changes.fate(after, other.query)
  prove changes.stands_for(before, after, other.query, query)
  the_highest_row_is_kept(before, after, all, kept, query, depth - 1)
}
