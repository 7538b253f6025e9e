// Compares traces with a second resolver, which is written the slow way from RFC 1034, section
// 4.3.2. It compares names by their spelling, and shares no code with the real one.
import ./helpers { named }
import ./record { Kind, Record, Value }
import ./trace { Query, trace }
import ./zones { Zones }

// With so few labels, generated records often meet.
table Label | text: Str {
  a         | "a"
  b         | "b"
  star      | "*"
}

type Depth = Int where 0 <= it <= 3
type Spot { labels: (Label, Label, Label), depth: Depth }

table Form  | kind: Kind {
  alias     | :alias
  only_a    | :a_alias
  only_aaaa | :aaaa_alias
  flattened | :flattened
}

type What = address | text | alias(Spot) | outside_alias | delegation | provider_alias(Form, Spot)
type Row { spot: Spot, zone_depth: Depth, what: What }

fn Spot.text(self, depth: Int) -> Text {
  labels = [@labels.0.text, @labels.1.text, @labels.2.text]
  labels[..min(depth, @depth)].reversed().map(label => "{label}.").join("") + "acme"
}

fn Row.record(self, id: Int) -> Record {
  // Most records go in the top zone, and the rest in a child or a grandchild.
  zone = named(@spot.text(max(@zone_depth - 1, 0)))
  plain = Record { id, zone, name: named(@spot.text(3)), kind: :a, ttl: 1, value: Value {} }
  match @what {
    :address => plain
    :text => Record { ..plain, kind: :txt }
    :alias(to) => Record { ..plain, kind: :cname, value: Value { target: named(to.text(3)) } }
    :outside_alias => Record { ..plain, kind: :cname, value: Value { target: named("x.other") } }
    :delegation => Record { ..plain, kind: :ns }
    :provider_alias(form, to) => Record {
      ..plain,
      kind: form.kind,
      value: Value { target: named(to.text(3)) },
    }
  }
}

fn is_under(name: Str, top: Str) -> Bool { ".{name}".ends_with(".{top}") }

// `found` has all the records that answer for the last name, of any kind.
pub type Ending = found(List<Record>) | no_name | back_to(Text) | unchecked

pub data Resolved { path: List<Text>, ending: Ending }

table is_covered(asked: Kind, by_alias: Kind) -> Bool {
  :a    | :alias or :flattened or :a_alias    => true
  :aaaa | :alias or :flattened or :aaaa_alias => true
  _     | _                                   => false
}

pub fn resolve(
  records: [Record],
  start: Str,
  follows_aliases: Bool = true,
  kind: Kind = :a,
) -> Resolved {
  var path: List<Text> = [start]
  loop {
    name = copy path[path.size - 1]
    zone = zone_of(records, name) else return Resolved { path, ending: :unchecked }
    own = records.filter(record => record.zone.text() == zone)
    source = source_of(own, name) else return Resolved { path, ending: :no_name }
    found = own.filter(record => record.name.text() == source)
    alias = found.first_where(record => follows_aliases and record.kind == :cname)
      else found.first_where(record => follows_aliases and is_covered(kind, record.kind))
      else return Resolved { path, ending: :found(found) }

    target = alias.value.target?.text() else panic("an alias has a target")
    if path.has(target) { return Resolved { path, ending: :back_to(target) } }
    path.push(target)
  }
}

fn zone_of(records: [Record], name: Str) -> Text? {
  tops = records.map(record => record.zone.text()).filter(top => is_under(name, top))
  var zone = copy try tops.min_by(top => top.size)
  loop {
    cuts = records.filter(it => it.zone.text() == zone and it.kind == :ns).map(it => it.name.text())
    below = cuts.filter(cut => cut != zone and is_under(name, cut))
    zone = below.min_by(cut => cut.size) else return zone
    if not tops.has(zone) { return none }
  }
}

fn source_of(own: [Record], name: Str) -> Text? {
  var encloser = name
  while not own.any(record => is_under(record.name.text(), encloser)) {
    encloser = try encloser.cut('.').1
  }

  if encloser == name { return name }
  star = "*.{encloser}"
  if own.any(record => record.name.text() == star and record.kind == :ns) { return none }
  if own.any(record => is_under(record.name.text(), star)) { star } else { none }
}

test "a trace agrees with the slow resolver" (rows: List<Row>, asked: List<Spot>) {
  records = List.filled_by(rows.size, id => rows[id].record(id))
  zones = Zones(records)
  kind = each(Kind.a, Kind.aaaa, Kind.txt, Kind.ns, Kind.cname)
  for spot in asked {
    found = trace(zones, Query { name: named(spot.text(3)), kind })
    slow = resolve(records, spot.text(3), follows_aliases: kind != :cname, kind: kind)
    expect found.hops.map(hop => hop.name.text()) == slow.path

    ending: Ending = match found.outcome {
      :answered(answers) => :found(answers)
      :no_data => :found([])
      :no_name => :no_name
      :circle(back_to) => :back_to(found.hops[back_to].name.text())
      :outside | :delegated(_, _) => :unchecked
      :routed => panic("these zones have no choices")
    }

    expect ending == match slow.ending {
      :found(all) => :found(all.filter(record => record.kind == kind))
      else => slow.ending
    }
  }
}

test "a provider alias changes no lookup of a type that it doesn't cover" (
  rows: List<Row>,
  asked: List<Spot>,
) {
  records = List.filled_by(rows.size, id => rows[id].record(id))
  kind = each(Kind.a, Kind.aaaa, Kind.txt, Kind.cname)

  // A record of a kind that nobody asks for keeps the alias's name in being.
  inert = records.map(it => {
    is_idle = Form.all.any(form => form.kind == it.kind) and not is_covered(kind, it.kind)
    if is_idle {
      Record { ..it, kind: :loc, value: Value { before: "{it.id}" } }
    } else {
      it
    }
  })

  for spot in asked {
    query = Query { name: named(spot.text(3)), kind }
    (with_aliases, without) = (trace(Zones(records), query), trace(Zones(inert), query))
    expect with_aliases.outcome == without.outcome
    expect with_aliases.hops.map(hop => hop.name) == without.hops.map(hop => hop.name)
  }
}

// All that a lookup can end in, as "LABEL: END" for each choice of the first routed name. It walks
// every path by itself.
pub fn endings(records: [Record], name: Str, kind: Kind) -> Set<Text> {
  Set.of(walk(records, name, kind, none, false, []))
}

fn walk(
  records: [Record],
  name: Str,
  kind: Kind,
  label: Text?,
  is_flattened: Bool,
  path: [(Text, Bool)],
) -> List<Text> {
  start = "{label else ""}: "
  if path.has((Text(name), is_flattened)) { return ["{start}loop"] }
  found = match resolve(records, name, follows_aliases: false).ending {
    :found(all) =>
      all.filter(it => it.kind == kind or it.kind == :cname or is_covered(kind, it.kind))
    :no_name => return ["{start}{if is_flattened { "no data" } else { "no name" }}"]
    :unchecked | :back_to(_) => return ["{start}ask for {name}"]
  }

  if found.is_empty() { return ["{start}no data"] }
  is_first_routed = label is none and found.any(it => it.choice is not none)
  walked: List<(Text, Bool)> = path + [(Text(name), is_flattened)]
  Set.of(found.map(it => it.choice)).keys().flat_map(choice => {
    own = found.filter(it => it.choice == choice)
    own_label: Text? = if is_first_routed { choice else "no choice" } else { label }
    aliases = own.filter(it => it.kind != kind).sorted_by(it => it.kind != :cname)
    alias = aliases.first()
      else return ["{own_label else ""}: {own.map(it => it.value.text()).sorted().join(", ")}"]
    target = alias.value.target?.text() else panic("an alias has a target")

    // A choice that leads back to its own name meets the other choices there.
    walk(
      records,
      target,
      kind,
      own_label,
      is_flattened or alias.kind != :cname,
      if is_first_routed { [] } else { walked },
    )
  })
}
