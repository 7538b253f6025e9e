// Every zone's records, indexed so that a lookup doesn't have to read them all.
import ./name { Name }
import ./record { Record }
import ./rules

// `lowest_id` is the lowest id that any record has had, even one that a step has since removed.
// `existing` has, for each zone, the names that exist in it.
pub type Zones {
  pub readonly records: List<Record>,
  pub readonly lowest_id: Int,
  by_name: Map<Name, List<Record>>,
  existing: Map<Name, Set<Name>>,
}
  // Findings are matched by their record's id.
  claim rules.has_distinct_ids(@records)
  claim @lowest_id <= 0 and every record in @records { record.id >= @lowest_id }
  claim rules.has_no_duplicates(@records)
  claim every name: Name {
    (@by_name.get(name) else []) == @records.filter(record => record.name == name)
  }
  claim every zone: Name {
    every name: Name {
      is_listed(@existing, zone, name) == rules.exists(@records, zone, name)
    }
  }

fn is_listed(existing: Map<Name, Set<Name>>, zone: Name, name: Name) -> Bool {
  existing.get(zone) is some(names) and names.has(name)
}

// `lowest_id` is that of the version that these records were made from.
pub fn Zones.new(records: [Record], lowest_id: Int = 0) -> Zones {
  proved require rules.has_distinct_ids(records) and rules.has_no_duplicates(records)
  proved require lowest_id <= 0
  claim result.records == records and result.lowest_id <= lowest_id

  var zones = Zones { records: [], lowest_id, by_name: Map(), existing: Map() }
  for record in records { zones.add(record) }
  zones
}

fn Zones.add(edit self, record: Record) {
  proved require every other in @records {
    other.id != record.id and other.content() != record.content()
  }

  claim @records == old @records + [record] and @lowest_id <= old @lowest_id

  add_with_ancestors(edit @existing.get_or_insert(record.zone, Set()), record.name)
  @by_name.get_or_insert(record.name, []).push(record)
  @lowest_id = min(@lowest_id, record.id)
  @records.push(record)
}

fn add_with_ancestors(edit names: Set<Name>, name: Name) {
  claim every other: Name {
    names.has(other) == ((old names).has(other) or name.is_within(other))
  }

  for depth in 0..=name.depth() {
    invariant every other: Name {
      names.has(other)
        == ((old names).has(other) or (name.is_within(other) and other.depth() < depth))
    }

    names.add(name.ancestor(depth))
  }
}

pub fn Zones.has_name(self, zone: Name, name: Name) -> Bool {
  claim result == rules.exists(@records, zone, name)

  is_listed(@existing, zone, name)
}

pub fn Zones.has_zone(self, origin: Name) -> Bool {
  claim result == any record in @records { record.zone == origin }

  @has_name(origin, origin)
}

// The records at exactly this name, in any zone, whether or not they can answer.
pub fn Zones.records_named(self, name: Name) -> [Record] {
  claim result == @records.filter(record => record.name == name)

  if @by_name.get(name) is some(records) { records } else { [] }
}

pub fn Zones.records_at(self, zone: Name, name: Name) -> List<Record> {
  claim result == @records.filter(record => record.zone == zone and record.name == name)
  claim every record: Record {
    result.has(record) == (@records.has(record) and record.zone == zone and record.name == name)
  }

  proof rules.filters_combine(
    @records,
    it => it.name == name,
    it => it.zone == zone,
    it => it.zone == zone and it.name == name,
  )
  @records_named(name).filter(record => record.zone == zone)
}

pub fn Zones.delegates(self, zone: Name, name: Name) -> Bool {
  claim result == rules.delegates(@records, zone, name)

  @records_named(name).any(record => record.zone == zone and record.is_delegation())
}

// The name at the top of each zone, with parents before their children.
pub fn Zones.origins(self) -> List<Name> {
  claim every record in @records { result.has(record.zone) }

  @existing.keys().sorted()
}

// The zones that aren't beneath another of ours. The first is where the page starts, so reverse
// zones come last.
pub fn Zones.domains(self) -> List<Name> {
  origins = @origins()
  origins
    .filter(origin => not origins.any(other => origin.is_beneath(other)))
    .sorted_by(domain => domain.labels.first() == "arpa")
}

// Every name that exists in any zone, including those that only have children.
pub fn Zones.names(self) -> Set<Name> {
  claim every name: Name { result.has(name) == rules.is_name(@records, name) }

  var all = Set<Name>()
  for origin, names in @existing {
    invariant every name: Name {
      all.has(name) == any zone: Name {
        not _rest.has(zone) and is_listed(@existing, zone, name) and name.is_within(zone)
      }
    }

    all.add_all(names.filter(name => name.is_within(origin)))
  }

  all
}
