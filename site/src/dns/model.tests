// Compares traces with a second resolver, which is written the slow way from RFC 1034, section
// 4.3.2. It compares names by their spelling, and shares no code with the real one.
import ./helpers { named }
import ./record { Record, Value }
import ./trace { Query, trace }
import ./zones { Zones }

// With so few labels, generated records often meet.
table Label | text: Str {
  a         | "a"
  b         | "b"
  star      | "*"
}

type Depth = Int where 0 <= it <= 3
type Spot { labels: (Label, Label, Label), depth: Depth }
type What = address | text | alias(Spot) | outside_alias | delegation
type Row { spot: Spot, zone_depth: Depth, what: What }

fn Spot.text(self, depth: Int) -> Text {
  labels = [@labels.0.text, @labels.1.text, @labels.2.text]
  labels[..min(depth, @depth)].reversed().map(label => "{label}.").join("") + "acme"
}

fn Row.record(self, id: Int) -> Record {
  // Most records go in the top zone, and the rest in a child or a grandchild.
  zone = named(@spot.text(max(@zone_depth - 1, 0)))
  plain = Record { id, zone, name: named(@spot.text(3)), kind: :a, ttl: 1, value: Value {} }
  match @what {
    :address => plain
    :text => Record { ..plain, kind: :txt }
    :alias(to) => Record { ..plain, kind: :cname, value: Value { target: named(to.text(3)) } }
    :outside_alias => Record { ..plain, kind: :cname, value: Value { target: named("x.other") } }
    :delegation => Record { ..plain, kind: :ns }
  }
}

fn is_under(name: Str, top: Str) -> Bool { ".{name}".ends_with(".{top}") }

// The names that are visited, and then how it ends.
fn resolve(records: [Record], start: Str) -> List<Text> {
  var path: List<Text> = [start]
  loop {
    name = copy path[path.size - 1]
    zone = zone_of(records, name) else return path + ["unchecked"]
    own = records.filter(record => record.zone.text() == zone)
    source = source_of(own, name) else return path + ["no name"]
    found = own.filter(record => record.name.text() == source)
    alias = found.first_where(record => record.kind == :cname)
      else return path + [found.filter(record => record.kind == :a).map(it => "{it.id}").join(" ")]

    target = alias.value.target?.text() else panic("an alias has a target")
    if path.has(target) { return path + ["back to {target}"] }
    path.push(target)
  }
}

fn zone_of(records: [Record], name: Str) -> Text? {
  tops = records.map(record => record.zone.text()).filter(top => is_under(name, top))
  var zone = copy try tops.min_by(top => top.size)
  loop {
    cuts = records.filter(it => it.zone.text() == zone and it.kind == :ns).map(it => it.name.text())
    below = cuts.filter(cut => cut != zone and is_under(name, cut))
    zone = below.min_by(cut => cut.size) else return zone
    if not tops.has(zone) { return none }
  }
}

fn source_of(own: [Record], name: Str) -> Text? {
  var encloser = name
  while not own.any(record => is_under(record.name.text(), encloser)) {
    encloser = try encloser.cut('.').1
  }

  if encloser == name { return name }
  star = "*.{encloser}"
  if own.any(record => record.name.text() == star and record.kind == :ns) { return none }
  if own.any(record => is_under(record.name.text(), star)) { star } else { none }
}

test "a trace agrees with the slow resolver" (rows: List<Row>, asked: List<Spot>) {
  records = List.filled_by(rows.size, id => rows[id].record(id))
  zones = Zones(records)
  for spot in asked {
    found = trace(zones, Query { name: named(spot.text(3)), kind: :a })
    ending: Text = match found.outcome {
      :answered(answers) => answers.map(it => "{it.id}").join(" ")
      :no_data => ""
      :no_name => "no name"
      :circle(back_to) => "back to {found.hops[back_to].name.text()}"
      :outside | :delegated(_, _) => "unchecked"
    }

    expect found.hops.map(hop => hop.name.text()) + [ending] == resolve(records, spot.text(3))
  }
}
