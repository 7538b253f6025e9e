// Reads names and values that someone has typed into a field, where they may leave out their own
// domain.
import ../dns/name { Name }
import ../dns/record { Kind, Value }
import ../dns/trace { Query }
import ../dns/zones { Zones }
import ./values { Context }
import ./words { Unreadable }

// Where a short name is taken to be. `branches` has the labels that are directly beneath `domain`.
pub data Scope { domain: Name?, branches: Set<Text>, origins: List<Name> }

// A branch that the plan has moved away still counts, since people will go on asking for it.
pub fn Scope.new(today: Zones, planned: Zones, near: read Name?) -> Scope {
  domains = planned.domains()
  position = if near is some(name) { domains.find_where(it => name.is_within(it)) } else { none }
  domain = copy domains.get(position else 0)
  var branches = Set<Text>()
  if domain is some(top) {
    add_branches(edit branches, today, top)
    add_branches(edit branches, planned, top)
  }

  Scope { domain, branches, origins: planned.origins() }
}

fn add_branches(edit branches: Set<Text>, zones: Zones, domain: Name) {
  for record in zones.records {
    if record.name.is_beneath(domain) { branches.add(record.name.labels[domain.depth()]) }
  }
}

// A short name such as "db.prod" is taken to be under the domain if it has no dot, or if its last
// part is one of the domain's branches. A web address stands for its host.
pub fn Scope.read_name(self, text: Str) -> Name fails Unreadable {
  host = host_of(text.trim())
  if host == "@" and @domain is some(top) { return top }
  {
    whole = name.parse(host)
    top = @domain else return whole
    if host.ends_with(".") or @origins.any(origin => whole.is_within(origin)) { return whole }

    is_short = whole.depth() == 1 or @branches.has(whole.labels[0])
    if is_short { name.parse_under(host, top) } else { whole }
  } catch name.BadName(e) {
    fail Unreadable { message: e.message }
  }
}

// A target can be as short as a name can, and text needs no quotes.
pub fn Scope.read_value(self, zone: Name, kind: Kind, text: Str) -> Value fails Unreadable {
  parts = words.split(if kind is :txt | :spf { values.quote_if_bare(text.trim()) } else { text })
  var value = Context { origin: zone, style: :list }.value(kind, parts)
  if value.target is some(target) and parts.has(target.text()) {
    value.target = @read_name(target.text())
  }

  value
}

// Names with spaces or commas between them. Each asks for an address, unless a kind follows it.
pub fn Scope.read_queries(self, line: Str) -> List<Query> fails Unreadable {
  var queries = List<Query>()
  for part in line.split(',') {
    var awaits_kind = false
    for word in part.words() {
      if awaits_kind and Kind.parse(word) is some(kind) {
        if kind == :ds {
          fail Unreadable { message: "DS records can't be looked up here." }
        }

        queries[queries.size - 1].kind = kind
      } else {
        queries.push(Query { name: @read_name(word), kind: :a })
      }

      awaits_kind = not awaits_kind or Kind.parse(word) is none
    }
  }

  queries
}

fn host_of(text: Str) -> Str {
  (_, some(rest)) = text.cut_text("://") else return text
  rest.cut_in(ascii_set("/:?#")).0
}
