// Why the report can ask *.eu in place of the endless names beneath eu that don't exist. None of
// this runs.
import ./name { Name }
import ./offers { bears_on }
import ./record { Kind, Record }
import ./resolving { answers_for, authority_of, is_missing, offers_of, values_of }
import ./rules { covers, exists, has_plain_wildcards, is_name }

// Whether the name is beneath the star's parent, and no name between them exists in any zone.
pub spec fn stands_in(records: [Record], star: Name, name: Name) -> Bool {
  star.is_wildcard() and name.is_beneath(star.parent()) and is_clear(records, star.parent(), name)
}

pub spec fn is_clear(records: [Record], top: Name, name: Name) -> Bool {
  every between: Name {
    if name.is_within(between) and between.is_beneath(top) { not is_name(records, between) }
  }
}

pub proof fn is_answered_alike(records: [Record], star: Name, name: Name, kind: Kind) {
  require has_plain_wildcards(records) and stands_in(records, star, name)
  claim authority_of(records, name) == authority_of(records, star)
  claim is_missing(records, name) == is_missing(records, star)
  claim values_of(records, name, kind) == values_of(records, star, kind)
  claim offers_of(records, name, kind) == offers_of(records, star, kind)

  has_the_authority_above(records, star.parent(), name)
  if authority_of(records, star.parent()) is :held(zone) {
    is_covered_alike(records, zone, star, name)
  }

  filter_same(
    records,
    it => it.kind == kind and answers_for(records, it, name),
    it => it.kind == kind and answers_for(records, it, star),
  )
  filter_same(
    records,
    it => bears_on(it.kind, kind) and answers_for(records, it, name),
    it => bears_on(it.kind, kind) and answers_for(records, it, star),
  )
}

pub proof fn has_the_authority_above(records: [Record], top: Name, name: Name) {
  require name.is_within(top) and is_clear(records, top, name)
  claim authority_of(records, name) == authority_of(records, top)
  decreases name.labels.size

  if name.depth() > top.depth() { has_the_authority_above(records, top, name.parent()) }
}

proof fn is_covered_alike(records: [Record], zone: Name, star: Name, name: Name) {
  require has_plain_wildcards(records) and stands_in(records, star, name)
  require star.parent().is_within(zone)
  claim not exists(records, zone, name)
  claim every wildcard: Name {
    covers(records, zone, wildcard, name)
      == if exists(records, zone, star) {
        wildcard == star
      } else {
        covers(records, zone, wildcard, star)
      }
  }
}
