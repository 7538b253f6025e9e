part of changes

// The nearest name at or above this one that exists in either version, or else the root.
pub spec fn nearest(before: Zones, after: Zones, name: Name) -> Name {
  opaque

  claim name.is_within(result) and (result.depth() == 0 or is_in_either(before, after, result))
  claim is_clear(before.records, result, name) and is_clear(after.records, result, name)
  decreases name.labels.size

  if name.depth() == 0 or is_in_either(before, after, name) {
    name
  } else {
    nearest(before, after, name.parent())
  }
}

pub proof fn an_answered_name_has_a_record(zones: Zones, query: Query) {
  require is_answered(zones, query)
  claim any record in zones.records { resolving.answers_for(zones.records, record, query.name) }
  claim authority_of(zones.records, query.name) is :held(zone)
    and is_name(zones.records, zone)
    and query.name.is_within(zone)
  claim is_name(zones.records, query.name)
    or resolving.is_wildcard_answer(zones.records, query.name)

  prove not (offers_of(zones.records, query.name, query.kind).is_empty()
    and values_of(zones.records, query.name, query.kind).is_empty())
}

pub proof fn a_stand_in_has_the_same_fate(zones: Zones, star: Query, query: Query) {
  require has_plain_wildcards(zones.records) and stands_in(zones.records, star.name, query.name)
  require star.kind == query.kind
  claim fate(zones, star) == fate(zones, query)
  claim answer_to(zones, star) == answer_to(zones, query)
    or fate(zones, star) != answer_to(zones, star)
  claim if is_answered(zones, query) {
    is_answered(zones, star) and fate(zones, star) == answer_to(zones, star)
  }

  stand_in.is_answered_alike(zones.records, star.name, query.name, query.kind)
  if alias_of(zones.records, query.name, query.kind) is none {
    prove answer_to(zones, star) == answer_at(zones, star.name, query.kind, false)
    prove answer_to(zones, query) == answer_at(zones, query.name, query.kind, false)
  } else {
    end = end_of(zones.records, query.name, query.kind, zones.records.size)
    prove end == end_of(zones.records, star.name, query.kind, zones.records.size)
    is_via = is_via_provider(zones.records, query.name, query.kind, zones.records.size)
    prove end != star.name and end != query.name
    prove answer_to(zones, star) == answer_at(zones, end, query.kind, is_via)
    prove answer_to(zones, query) == answer_at(zones, end, query.kind, is_via)
  }
}

pub proof fn a_split_keeps_answers(before: Zones, after: Zones, split: Split, query: Query) {
  require split.before == before.records and split.after == after.records and split.is_clean()
  require query.kind is not :ns | :soa | :ds
  require trace.trace(before, query) returns _
  claim fork_of(after, query) == fork_of(before, query)
  claim fork_of(before, query) is not none or answer_to(after, query) == answer_to(before, query)

  path = trace.trace(before, query)
  splitting.keeps_ends(split, query.name, query.kind, after.records.size)
  end = path.end() else return
  splitting.keeps_authority(split, end)
  splitting.keeps_lookups(split, end, query.kind)
  if authority_of(before.records, end) is :delegated(zone, cut) {
    splitting.keeps_delegations(split, zone, cut)
  }
}

proof fn a_split_keeps_routes(split: Split, kind: Kind) {
  require split.is_clean() and kind is not :ns | :soa | :ds

  spec (before, after) = (split.before, split.after)
  claim every name: Name {
    offers_of(after, name, kind) == offers_of(before, name, kind)
  }

  claim every start: Stop {
    can_loop(after, kind, start) == can_loop(before, kind, start)
  }

  claim every start: Stop {
    every stop: Stop {
      reaches(after, kind, start, stop) == reaches(before, kind, start, stop)
    }
  }

  prove every name: Name {
    offers_of(after, name, kind) == offers_of(before, name, kind)
  } by {
    splitting.keeps_lookups(split, name, kind)
  }

  reaching.same_offers_go_the_same_way(before, after, kind)
}

proof fn a_split_keeps_an_end(before: Zones, after: Zones, split: Split, stop: Stop) {
  require split.before == before.records and split.after == after.records and split.is_clean()
  claim ends.empty_end(after, stop) == ends.empty_end(before, stop)

  splitting.keeps_authority(split, stop.name)
  splitting.keeps_lookups(split, stop.name, :a)
  if authority_of(before.records, stop.name) is :delegated(zone, cut) {
    splitting.keeps_delegations(split, zone, cut)
  }
}

pub proof fn no_rows_keep_every_choice(before: Zones, after: Zones) {
  claim if names_redirected(before, after, []) { keeps_every_choice(before, after) }

  prove every query: Query {
    if has_choices(before.records, query.name, query.kind) {
      authority_of(before.records, query.name) is :held(_)
        and answer_to(before, query) is :routed(_)
    }
  }
}
