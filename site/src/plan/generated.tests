// Generates plans and zones over a few names, so that their parts often meet.
import ../dns/helpers { named }
import ../dns/name { Name }
import ../dns/record { Content, Value }
import ../dns/zones { Zones }
import ../text/reader
import ./delegating { Delegation }
import ./moving { Move }
import ./steps { Step }

// The zones that a zone file holds, for the domain "acme" unless it says otherwise.
pub fn zones_of(text: Str) -> Zones {
  reading = reader.read_zones(text, named("acme"), :zone_file)
  if not reading.problems.is_empty() { panic("the test's zone has a bad line") }
  steps.starting_zones(reading.records)
}

pub table Place | text: Str {
  top           | "acme"
  star          | "*.acme"
  a             | "a.acme"
  b             | "b.acme"
  aa            | "a.a.acme"
  ba            | "b.a.acme"
  star_a        | "*.a.acme"
  ab            | "a.b.acme"
  aaa           | "a.a.a.acme"
  away          | "x.other"
}

pub fn Place.named(self) -> Name { named(@text) }

pub type Action =
  | address(Place)
  | alias(Place, Place)
  | move(Place, Place, Bool)
  | delegate(Place, Place, Bool)
  | take_back(Place)
  | delete_branch(Place)

fn Action.step(self) -> Step {
  match self {
    :address(place) => :add(in_top_zone(place, :a, Value { before: "192.0.2.{Int(place)}" }), 60)
    :alias(place, to) => :add(in_top_zone(place, :cname, Value { target: to.named() }), 60)
    :move(from, to, repoints) => :move(Move { from: from.named(), to: to.named(), repoints })
    :delegate(cut, server, hands_over) =>
      :delegate(Delegation { cut: cut.named(), servers: [server.named()], hands_over })
    :take_back(cut) => :take_back(cut.named())
    :delete_branch(place) => :delete_branch(place.named())
  }
}

fn in_top_zone(place: Place, kind: record.Kind, value: Value) -> Content {
  Content { zone: named("acme"), name: place.named(), kind, value }
}

// The zones that some actions make of a small one.
pub fn zones_after(actions: [Action]) -> Zones {
  start = zones_of("@ NS ns.other.\na.a A 192.0.2.100\nb CNAME a.a")
  steps.play(start, actions.map(action => action.step())).zones
}
