// Reads names and values that someone has typed into a field, where they may leave out their own
// domain.
import ../dns/name { Name }
import ../dns/record { Kind, Value }
import ../dns/trace { Query }
import ../dns/zones { Zones }
import ./values { Context }
import ./words { Unreadable }

// Where a short name is taken to be. `existing` has the names that exist beneath `domain`, with the
// domain left off.
pub data Scope { domain: Name?, existing: Set<Name>, origins: List<Name> }

// A branch that the plan has moved away still counts, since people will go on asking for it.
pub fn Scope.new(today: Zones, planned: Zones, near: read Name?) -> Scope {
  domains = planned.domains()
  position = if near is some(name) { domains.find_where(it => name.is_within(it)) } else { none }
  domain = copy domains.get(position else 0)
  var existing = Set<Name>()
  if domain is some(top) {
    add_existing(edit existing, today, top)
    add_existing(edit existing, planned, top)
  }

  Scope { domain, existing, origins: planned.origins() }
}

fn add_existing(edit existing: Set<Name>, zones: Zones, domain: Name) {
  for record in zones.records {
    if not record.name.is_beneath(domain) { continue }
    labels = record.name.labels[domain.depth()..]
    for depth in 1..=labels.size { existing.add(Name { labels: labels[..depth] }) }
  }
}

// Reads a name that may be another company's: a target, a name server, a lookup or a saved name.
// "db.prod" is short if "prod" exists, but "promo.netlify.app" isn't just because "app" does.
pub fn Scope.read_name(self, text: Str) -> Name fails Unreadable {
  @read_under(@domain, text, :anyones)
}

// Reads a name that has to be in our zones: a record's own, or a move's new one. It may be several
// parts below any name that exists, so it's short if its last part is one of the domain's branches.
pub fn Scope.read_own_name(self, text: Str) -> Name fails Unreadable {
  @read_under(@domain, text, :ours)
}

type Whose = anyones | ours

// A short name is put under `home`. A web address stands for its host.
fn Scope.read_under(self, home: read Name?, text: Str, whose: Whose) -> Name fails Unreadable {
  host = host_of(text.trim())
  if host == "@" and home is some(top) { return top }
  {
    whole = name.parse(host)
    top = home else return whole
    if host.ends_with(".") or @origins.any(origin => whole.is_within(origin)) { return whole }

    is_short = whole.depth() == 1 or match whose {
      :anyones => not text.contains("://") and @existing.has(whole.parent())
      :ours => @existing.has(whole.ancestor(1))
    }

    if is_short { name.parse_under(host, top) } else { whole }
  } catch name.BadName(e) {
    fail Unreadable { message: e.message }
  }
}

// A target can be as short as a name can, and text needs no quotes.
pub fn Scope.read_value(self, zone: Name, kind: Kind, text: Str) -> Value fails Unreadable {
  var parts = words.split(values.quote_if_bare(kind, text.trim()))
  if values.target_position(kind) is some(at) and at < parts.size and parts[at] != "." {
    parts[at] = "{@read_target(zone, parts[at]).text()}."
  }

  Context { origin: zone, style: :dashboard }.value(kind, parts)
}

// A target with no dot is in its record's own zone, which may be a child of the domain.
fn Scope.read_target(self, zone: Name, word: Str) -> Name fails Unreadable {
  {
    if host_of(word).has('.') { @read_name(word) } else { @read_under(zone, word, :anyones) }
  } catch e {
    fail Unreadable { message: "“{word}” isn't a name. {e.message}" }
  }
}

// Names with spaces or commas between them. Each asks for an address, unless a kind follows it.
pub fn Scope.read_queries(self, line: Str) -> List<Query> fails Unreadable {
  var queries = List<Query>()
  for part in line.split(',') {
    var awaits_kind = false
    for word in part.words() {
      if awaits_kind and asked_kind(word) is some(kind) {
        if kind == :ds {
          fail Unreadable { message: "DS records can't be looked up here." }
        }

        queries[queries.size - 1].kind = kind
      } else {
        queries.push(Query { name: @read_name(word), kind: :a })
      }

      awaits_kind = not awaits_kind or asked_kind(word) is none
    }
  }

  queries
}

// No lookup asks for an ALIAS, so that word is a name.
fn asked_kind(word: Str) -> Kind? {
  kind = try Kind.parse(word)
  if kind == :alias { none } else { kind }
}

fn host_of(text: Str) -> Str {
  (_, some(rest)) = text.cut_text("://") else return text
  rest.cut_in(ascii_set("/:?#")).0
}
