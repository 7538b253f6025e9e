// The rows of the outline: a node for each name, including those that only have children.
import ../dns/lookup { authority }
import ../dns/name { Name }
import ../dns/record { Kind, Record }
import ../dns/routes { Stop, explore }
import ../dns/standing { standing }
import ../dns/zones { Zones }
import ./branch
import ./findings { Finding, Issue }

// Who answers for a name: its domain's own zone, a child zone that we have, or someone else.
pub type Region = own | child | foreign

// `shown` is the record that the row stands for, and `others` is how many more the name has.
// `record_count` and `problem_count` take in the whole branch.
pub data Node {
  name: Name,
  parent: Text?,
  region: Region,
  is_cut: Bool,
  is_proxied: Bool,
  shown: Record?,
  others: Int,
  issues: List<Issue>,
  record_count: Int = 0,
  problem_count: Int = 0,
}

// A domain shows its whole name, and anything else only its own part.
pub fn Node.label(self) -> Text {
  if @parent is none { @name.text() } else { @name.label() }
}

// Whether someone else answers for the name, and all that we have there is hidden.
pub fn Node.is_silenced(self) -> Bool {
  @region == :foreign and not @is_cut and @issues.has(:hidden)
}

// The nodes are keyed by their names' text, and are in the outline's order.
pub fn nodes(zones: Zones, findings: [Finding]) -> Map<Text, Node> {
  domains = zones.domains()
  var counts = Map<Name, Int>()
  for record in zones.records {
    for name in path_to(record.name, domains) { counts.increment(name) }
  }

  var found = Map.of(counts.keys().sorted(), name => {
    (name.text(), Node { ..node(zones, name, domains), record_count: counts[name] })
  })

  for finding in findings { mark(edit found, finding, domains) }
  found
}

// The names from the top of the domain down to this one.
fn path_to(name: Name, domains: [Name]) -> List<Name> {
  top = domains.first_where(domain => name.is_within(domain)) else return []
  List.filled_by(name.depth() - top.depth() + 1, step => name.ancestor(top.depth() + step))
}

fn node(zones: Zones, name: Name, domains: [Name]) -> Node {
  records = zones.records_named(name)
  start = Stop { name }
  region: Region = match authority(zones, name) {
    :held(zone) => if domains.has(zone) { :own } else { :child }
    :outside | :delegated(_, _) => :foreign
  }

  Node {
    name,
    parent: if domains.has(name) { none } else { name.parent().text() },
    region,
    is_cut: branch.is_cut(zones, name),
    is_proxied: records.any(record => record.is_proxied()),
    shown: records.min_by(record => prominence(zones, record)),
    others: max(records.size - 1, 0),
    // A loop has one finding, but each name in it is marked.
    issues: if [Kind.a, :aaaa].any(kind => explore(zones, start, kind).has_loop()) {
      [:circle]
    } else {
      []
    },
  }
}

fn prominence(zones: Zones, record: Record) -> (Int, Int) {
  rank = match standing(zones, record) {
    :handoff => 0
    :answers => 1
    :glue | :hidden(_) | :stranded => 2
  }

  (rank, Int(record.kind))
}

fn mark(edit nodes: Map<Text, Node>, finding: Finding, domains: [Name]) {
  edit marked = nodes[finding.query.name.text()]
  if not marked.issues.has(finding.issue) { marked.issues.push(finding.issue) }
  if finding.issue == :unchecked { return }
  for name in path_to(finding.query.name, domains) { nodes[name.text()].problem_count += 1 }
}

// The nodes whose name or records have the text, along with the branches that lead to them.
pub fn matching(zones: Zones, nodes: Map<Text, Node>, text: Str) -> List<Node> {
  wanted = text.trim().lower_ascii()
  var kept = Set<Name>()
  for id, node in nodes {
    is_match = id.contains(wanted)
      or node.issues.any(issue => issue.tag.equals_no_case_ascii(wanted))
      or (node.is_proxied and wanted == "proxied")
      or zones.records_named(node.name).any(record => {
        record.kind.text().lower_ascii().words().list().has(wanted)
          or record.value.text().lower_ascii().contains(wanted)
      })

    if not is_match { continue }
    for depth in 0..=node.name.depth() { kept.put(node.name.ancestor(depth)) }
  }

  nodes.values().filter(node => kept.has(node.name))
}
