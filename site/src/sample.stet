// A made-up company for the first visit, with a plan that has two mistakes in it.
import ./dns/name { Name }
import ./dns/trace { Query }
import ./plan/delegating { Delegation }
import ./plan/moving { Move }
import ./text/reader
import ./workspace { Workspace }

const zone_file: Str = embed "sample.zone"

fn whole(text: Str) -> Name {
  name.parse(text) catch _ { panic("the sample has a bad name") }
}

// The address of one of the company's names, such as "www".
pub fn query(short_name: Str) -> Query {
  Query { name: whole("{short_name}.larkspur.example"), kind: :a }
}

pub fn workspace() -> Workspace {
  servers: List<Name> = [whole("ns1.storefront.example"), whole("ns2.storefront.example")]
  saved = ["www", "api", "vpn", "git", "pay", "status", "pr-17.preview", "acme.tenants.eu"]
  Workspace {
    records: reader.read_zones(zone_file, none, :zone_file).records,
    steps: [
      :move(Move { from: query("corp").name, to: query("internal").name, repoints: false }),
      :delegate(Delegation { cut: query("shop").name, servers, hands_over: false }),
    ],
    saved: saved.map(short_name => query(short_name)),
    is_sample: true,
  }
}

expect reader.read_zones(zone_file, none, :zone_file).problems.is_empty()
