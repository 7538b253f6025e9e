// Follows every choice. Their paths can part, meet again and loop, so each name is visited once,
// however many paths lead to it.
import ./lookup { Lookup, look_up }
import ./name { Name }
import ./offers { Offer, is_followed, offer_of, offers_in }
import ./reaching { can_loop, is_closed, is_endless, leads_to, reaches }
import ./record { Kind, Record }
import ./resolving { offers_of }
import ./trace
import ./zones { Zones }

part proofs/routes

// A name that a lookup comes to, and whether it has followed a provider alias on the way.
pub data Stop { name: Name, is_via_provider: Bool = false }

pub fn stop_after(alias: Offer, is_via_provider: Bool) -> Stop? {
  Stop { name: try alias.value.target, is_via_provider: is_via_provider or alias.kind != :cname }
}

// `next` has where each of the aliases that are followed leads.
pub data Visit { stop: Stop, lookup: Lookup, offers: List<Offer>, next: List<Stop> }

pub spec fn Visit.is_true(self, zones: Zones, kind: Kind) -> Bool {
  @lookup.name == @stop.name
    and @lookup.is_true(zones.records)
    and @offers == offers_of(zones.records, @stop.name, kind)
}

spec fn Visit.has_next(self, records: [Record], kind: Kind) -> Bool {
  every to: Stop { @next.has(to) == leads_to(records, kind, @stop, to) }
}

fn visit(zones: Zones, stop: Stop, kind: Kind) -> Visit {
  claim result.stop == stop and result.is_true(zones, kind) and result.has_next(zones.records, kind)
  claim every to in result.next {
    any record in zones.records { record.value.target == to.name }
  }

  lookup = look_up(zones, stop.name)
  proof trace.hop_agrees(zones.records, lookup, kind)
  offers = offers_in(lookup.records, kind)
  next = offers
    .filter(it => is_followed(offers, kind, it))
    .filter_map(alias => stop_after(alias, stop.is_via_provider))
  Visit { stop, lookup, offers, next }
}

// The records that a lookup is sent on by.
pub fn Visit.aliases(self, kind: Kind) -> List<Record> {
  @lookup.records.filter(record => is_followed(@offers, kind, offer_of(record)))
}

// All that a lookup can come to, a choice at a time. `looping` has the stops that lead to a loop.
pub data Routes { kind: Kind, visits: List<Visit>, looping: Set<Stop> } where visits.size > 0

pub fn Routes.has_loop(self) -> Bool { @looping.has(@visits[0].stop) }

pub spec fn Routes.start(self) -> Stop { @visits[0].stop }

// It visits all that the lookup can reach and nothing else, and has a loop just if there is one.
pub spec fn Routes.is_true(self, zones: Zones) -> Bool {
  (every it in @visits { it.is_true(zones, @kind) })
    and @has_loop() == can_loop(zones.records, @kind, @start())
    and every stop: Stop {
      reaches(zones.records, @kind, @start(), stop) == any it in @visits { it.stop == stop }
    }
}

pub fn explore(zones: Zones, start: Stop, kind: Kind) -> Routes {
  claim terminates
  claim result.kind == kind and result.start() == start and result.is_true(zones)

  var visits = List<Visit>(), seen = Set<Stop>(), waiting: List<Stop> = [start]
  while waiting.pop() is some(stop) {
    invariant every it in visits { it.is_true(zones, kind) and it.has_next(zones.records, kind) }
    invariant every it: Stop {
      seen.has(it) == any done in visits { done.stop == it }
    }

    invariant if visits.is_empty() { waiting == [start] } else { visits[0].stop == start }
    invariant every it in visits {
      every to in it.next { seen.has(to) or waiting.has(to) }
    }

    invariant every it in visits { reaches(zones.records, kind, start, it.stop) }
    invariant every it in waiting { reaches(zones.records, kind, start, it) }
    invariant visits.is_empty() or every it in waiting {
      any record in zones.records { record.value.target == it.name }
    }

    decreases (Int(visits.is_empty()), unseen(zones.records, seen), waiting.size)

    spec earlier = seen
    if not seen.add(stop) { continue }
    proof a_visit_uses_up_a_target(zones.records, earlier, seen, stop)
    found = visit(zones, stop, kind)
    waiting.append(found.next.reversed())
    visits.push(found)
  }

  spec fence = visits.map(it => it.stop)
  prove fence.has(start) and is_closed(zones.records, kind, fence)
  left = looping(visits, seen)
  proof loops_exactly(zones.records, kind, visits, left)
  Routes { kind, visits, looping: left }
}

// Takes away each stop whose aliases all lead to stops that have been taken away.
fn looping(visits: [Visit], take left: Set<Stop>) -> Set<Stop> {
  proved require every stop: Stop {
    left.has(stop) == any it in visits { it.stop == stop }
  }

  proved require every it in visits {
    every to in it.next { left.has(to) }
  }

  claim are_looping(visits, result)

  loop {
    invariant keeps_loops(visits, left) and every stop in left { (old left).has(stop) }
    decreases left.size

    size = left.size
    for at, it in reverse visits {
      invariant left.size <= size
      invariant if left.size == size {
        every done in visits[at..] {
          if left.has(done.stop) {
            any to in done.next { left.has(to) }
          }
        }
      }

      if not it.next.any(stop => left.has(stop)) { left.swap_remove(it.stop) }
    }

    if left.size == size { return left }
  }
}

// A path that ends in a loop. Each of the `names` is sent on by one of the `aliases`, and the last
// of those leads back to the name at `back_to`.
pub data Circuit { names: List<Name>, aliases: List<Record>, back_to: Size }

// The ids of the aliases that are in the loop itself, in order.
pub fn Circuit.members(self) -> List<Int> { @aliases[@back_to..].map(it => it.id).sorted() }

// The whole path, from a name that leads to its start.
pub fn Circuit.text(self, from: Name) -> Text {
  var names = [from] + @names
  if @names.last() != from { names.push(@names[@back_to]) }
  names.map(name => name.text()).join(" → ")
}

// A loop that a record's target leads to. It's one that the record is in, if there is such a loop.
pub fn circuit_from(zones: Zones, record: Record, kind: Kind) -> Circuit? {
  // From this start, each name has only one stop.
  routes = explore(zones, Stop { name: try record.value.target, is_via_provider: true }, kind)
  if not routes.has_loop() { return none }
  circuit_through(routes, record) else first_circuit(routes)
}

fn circuit_through(routes: Routes, record: Record) -> Circuit? {
  last = try routes.visits.find_where(it => it.aliases(routes.kind).has(record))
  var names: List<Name> = [routes.visits[last].stop.name], aliases: List<Record> = [record]

  // Some earlier visit leads to each one but the first.
  for earlier in reverse routes.visits[..last] {
    alias =
      earlier.aliases(routes.kind).first_where(it => it.value.target == names.last()) else continue
    names.push(earlier.stop.name)
    aliases.push(alias)
  }

  Circuit { names: names.reversed(), aliases: aliases.reversed(), back_to: 0 }
}

fn first_circuit(routes: Routes) -> Circuit {
  by_name =
    Map.of(routes.visits.filter(it => routes.looping.has(it.stop)), it => (it.stop.name, it))
  var names = Set<Name>(), aliases = List<Record>(), name = copy routes.visits[0].stop.name
  loop {
    if names.position(name) is some(back_to) {
      return Circuit { names: names.keys(), aliases, back_to }
    }

    alias = by_name[name].aliases(routes.kind)
        .first_where(it => it.value.target is some(to) and by_name.has(to))
      else panic("a looping stop leads to another")
    names.add(name)
    name = alias.value.target else panic("an alias has a target")
    aliases.push(alias)
  }
}
