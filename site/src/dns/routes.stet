// Follows every choice. Their paths can part, meet again and loop, so each name is visited once,
// however many paths lead to it.
import ./lookup { Lookup, look_up }
import ./name { Name }
import ./offers { Offer, is_followed, offer_of, offers_in }
import ./record { Kind, Record }
import ./zones { Zones }

// A name that a lookup comes to, and whether it has followed a provider alias on the way.
pub data Stop { name: Name, is_via_provider: Bool = false }

pub fn stop_after(alias: Offer, is_via_provider: Bool) -> Stop? {
  Stop { name: try alias.value.target, is_via_provider: is_via_provider or alias.kind != :cname }
}

// `next` has where each of the aliases that are followed leads.
pub data Visit { stop: Stop, lookup: Lookup, offers: List<Offer>, next: List<Stop> }

fn visit(zones: Zones, stop: Stop, kind: Kind) -> Visit {
  lookup = look_up(zones, stop.name)
  offers = offers_in(lookup.records, kind)
  next = offers.filter(it => is_followed(offers, kind, it)).filter_map(alias => stop_after(alias, stop.is_via_provider))
  Visit { stop, lookup, offers, next }
}

// The records that a lookup is sent on by.
pub fn Visit.aliases(self, kind: Kind) -> List<Record> {
  @lookup.records.filter(record => is_followed(@offers, kind, offer_of(record)))
}

// All that a lookup can come to, a choice at a time. `looping` has the stops that lead to a loop.
pub data Routes { kind: Kind, visits: List<Visit>, looping: Set<Stop> } where visits.size > 0

pub fn Routes.has_loop(self) -> Bool { not @looping.is_empty() }

pub fn explore(zones: Zones, start: Stop, kind: Kind) -> Routes {
  var visits = List<Visit>(), seen = Set<Stop>(), waiting: List<Stop> = [start]
  while waiting.pop() is some(stop) {
    if not seen.add(stop) { continue }
    found = visit(zones, stop, kind)
    waiting.append(found.next.reversed())
    visits.push(found)
  }

  Routes { kind, looping: looping(visits, seen), visits }
}

// Takes away each stop whose aliases all lead to stops that have been taken away.
fn looping(visits: [Visit], take left: Set<Stop>) -> Set<Stop> {
  loop {
    size = left.size
    for it in reverse visits {
      if not it.next.any(stop => left.has(stop)) { left.swap_remove(it.stop) }
    }

    if left.size == size { return left }
  }
}

// A path that ends in a loop. Each of the `names` is sent on by one of the `aliases`, and the last
// of those leads back to the name at `back_to`.
pub data Circuit { names: List<Name>, aliases: List<Record>, back_to: Size }

// The ids of the aliases that are in the loop itself, in order.
pub fn Circuit.members(self) -> List<Int> { @aliases[@back_to..].map(it => it.id).sorted() }

// The whole path, from a name that leads to its start.
pub fn Circuit.text(self, from: Name) -> Text {
  var names = [from] + @names
  if @names.last() != from { names.push(@names[@back_to]) }
  names.map(name => name.text()).join(" → ")
}

// A loop that a record's target leads to. It's one that the record is in, if there is such a loop.
pub fn circuit_from(zones: Zones, record: Record, kind: Kind) -> Circuit? {
  // From this start, each name has only one stop.
  routes = explore(zones, Stop { name: try record.value.target, is_via_provider: true }, kind)
  if not routes.has_loop() { return none }
  circuit_through(routes, record) else first_circuit(routes)
}

fn circuit_through(routes: Routes, record: Record) -> Circuit? {
  last = try routes.visits.find_where(it => it.aliases(routes.kind).has(record))
  var names: List<Name> = [routes.visits[last].stop.name], aliases: List<Record> = [record]

  // Some earlier visit leads to each one but the first.
  for earlier in reverse routes.visits[..last] {
    alias = earlier.aliases(routes.kind).first_where(it => it.value.target == names.last()) else continue
    names.push(earlier.stop.name)
    aliases.push(alias)
  }

  Circuit { names: names.reversed(), aliases: aliases.reversed(), back_to: 0 }
}

fn first_circuit(routes: Routes) -> Circuit {
  by_name = Map.of(routes.visits.filter(it => routes.looping.has(it.stop)), it => (it.stop.name, it))
  var names = Set<Name>(), aliases = List<Record>(), name = routes.visits[0].stop.name
  loop {
    if names.position(name) is some(back_to) { return Circuit { names: names.keys(), aliases, back_to } }
    alias = by_name[name].aliases(routes.kind).first_where(it => it.value.target is some(to) and by_name.has(to))
      else panic("a looping stop leads to another")
    names.add(name)
    name = alias.value.target else panic("an alias has a target")
    aliases.push(alias)
  }
}
