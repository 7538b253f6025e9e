// Generates plans and zones over a few names, so that their parts often meet.
import ../dns/helpers { named }
import ../dns/lookup { home_of }
import ../dns/name { Name }
import ../dns/record { Content, Kind, Value }
import ../dns/zones { Zones }
import ../text/reader
import ./delegating { Delegation }
import ./moving { Move }
import ./steps { Step }

// The zones that a zone file holds, for the domain "acme" unless it says otherwise.
pub fn zones_of(text: Str) -> Zones {
  reading = reader.read_zones(text, named("acme"), :zone_file)
  if not reading.problems.is_empty() { panic("the test's zone has a bad line") }
  steps.starting_zones(reading.records)
}

pub table Place | text: Str {
  top           | "acme"
  star          | "*.acme"
  a             | "a.acme"
  b             | "b.acme"
  c             | "c.acme"
  aa            | "a.a.acme"
  ba            | "b.a.acme"
  star_a        | "*.a.acme"
  ab            | "a.b.acme"
  aaa           | "a.a.a.acme"
  away          | "x.other"
}

pub fn Place.named(self) -> Name { named(@text) }

// `address` and `alias` add to the top zone, even beneath a delegation, and `add` to the zone that
// answers for the place. `change` and `delete` pick a record by its position.
pub type Action =
  | address(Place)
  | alias(Place, Place)
  | move(Place, Place, Bool)
  | delegate(Place, Place, Bool)
  | take_back(Place)
  | delete_branch(Place)
  | add(Place, What)
  | change(u8, Place, What, sets_ttl: Bool)
  | delete(u8)

pub type What =
  | address
  | ipv6
  | text
  | key
  | mail(Place)
  | alias(Place)
  | server(Place)
  | spf(Place)

fn What.at(self, zone: Name, place: Place) -> Content {
  (kind, value): (Kind, Value) = match self {
    :address => (:a, Value { before: "192.0.2.{Int(place)}" })
    :ipv6 => (:aaaa, Value { before: "2001:db8::1{Int(place)}" })
    :text => (:txt, Value { before: "\"{place.name}\"" })
    :key => (:ds, Value { before: "2371 13 2 1f987cc6" })
    :mail(to) => (:mx, Value { before: "10", target: to.named() })
    :alias(to) => (:cname, Value { target: to.named() })
    :server(to) => (:ns, Value { target: to.named() })
    :spf(to) => (:txt, Value { before: "\"v=spf1 a:{to.text} -all\"" })
  }

  Content { zone, name: place.named(), kind, value }
}

fn What.at_home(self, zones: Zones, place: Place) -> Content {
  @at(home_of(zones, place.named()) else named("acme"), place)
}

pub fn Action.step(self, zones: Zones) -> Step {
  match self {
    :address(place) => :add(What.address.at(named("acme"), place), 60)
    :alias(place, to) => :add(What.alias(to).at(named("acme"), place), 60)
    :move(from, to, repoints) => :move(Move { from: from.named(), to: to.named(), repoints })
    :delegate(cut, server, hands_over) =>
      :delegate(Delegation { cut: cut.named(), servers: [server.named()], hands_over })
    :take_back(cut) => :take_back(cut.named())
    :delete_branch(place) => :delete_branch(place.named())
    :add(place, what) => :add(what.at_home(zones, place), 90)
    :change(at, place, what, sets_ttl) =>
      :change(picked(zones, at), what.at_home(zones, place), if sets_ttl { 120 } else { none })
    :delete(at) => :delete(picked(zones, at))
  }
}

fn picked(zones: Zones, at: u8) -> Content { zones.records[Int(at) % zones.records.size].content() }

// The zones that some actions make of a small one.
pub fn zones_after(actions: [Action]) -> Zones {
  played(zones_of("@ NS ns.other.\na.a A 192.0.2.100\nb CNAME a.a"), actions)
}

// An action that's refused is skipped.
pub fn played(take zones: Zones, actions: [Action]) -> Zones {
  for action in actions {
    zones = action.step(zones).apply(zones) catch _ { continue }
  }

  zones
}

// Ends a line of a zone file, and makes its record a choice.
pub fn choice(id: Str) -> Text { "; route53=\{\"SetIdentifier\":\"{id}\"}" }
