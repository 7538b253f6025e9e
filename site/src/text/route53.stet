// Reads the JSON in which Route 53 lists a zone's record sets.
import json
import ../dns/name { Name }
import ../dns/record { Kind, Provider, Record, Ttl, Value }
import ./escapes
import ./reading { Found }
import ./sources { Source }
import ./values { Context }
import ./words { Unreadable }

// Every name is whole, with or without its final dot.
const whole = Context { origin: name.root, style: :zone_file }

// No line of a zone file or of a dashboard begins with a brace.
pub fn is_export(source: Source) -> Bool {
  first = source.lines.first_where(line => not line.is_blank()) else return false
  first.trim().starts_with("\{")
}

pub fn read_export(source: Source, domain: Name?, edit found: Found) {
  read_sets(source, domain, edit found) catch e {
    found.leave_out(:export, source.first_line, "This Route 53 export is refused. {e.message}")
  }
}

// Fails if none of the export can be used, and then adds nothing. A set is read whole or not at
// all.
fn read_sets(source: Source, domain: Name?, edit found: Found) fails Unreadable {
  text = source.lines.join("\n")
  doc = json.parse(text) catch e {
    fail Unreadable { message: "It's broken JSON ({e}). Paste all of it, one zone to a file." }
  }

  is_truncated = doc.at("IsTruncated").has_value() and doc.at("IsTruncated").as_bool() != false
  if is_truncated or doc.at("NextToken").has_value() {
    sign = if is_truncated { "IsTruncated is true" } else { "it has NextToken" }
    fail Unreadable { message: "It's cut short, since {sign}. List every set, with no limit." }
  }

  sets = doc.at("ResourceRecordSets").as_list()
    else fail Unreadable { message: "It has no list of ResourceRecordSets." }
  nodes = sets.list()
  zone = declared_zone(nodes)
    else domain
    else fail Unreadable { message: "It has no SOA record, so give its domain." }

  var at = 0, line = source.first_line
  for node in nodes {
    start = start_of(node, text, at)
    line += text[at..start].count("\n")
    at = start
    {
      for record in read_set(node, zone) { found.add(record) }
    } catch e {
      found.leave_out(:set, line, "The set {title_of(node)} can't be read. {e.message}")
    }
  }
}

// Where a set is in the text, given where the one before it is.
fn start_of(node: json.Node, text: Str, earlier: Int) -> Int {
  written = node.as_written() catch _ { return earlier }
  earlier + 1 + (text.bytes[earlier + 1..].find_bytes(written) else return earlier)
}

fn declared_zone(sets: [json.Node]) -> Name? {
  soa = try sets.first_where(set => Kind.parse(set.at("Type").as_text() else "") == :soa)
  read_name(try soa.at("Name").as_text()) catch _ { none }
}

fn title_of(set: json.Node) -> Text {
  parts = ["Name", "Type", "SetIdentifier"].filter_map(field => set.at(field).as_text())
  if parts.is_empty() { "with no name" } else { parts.join(" ").replace(`\052`, "*") }
}

// Its records have no ids yet.
fn read_set(set: json.Node, zone: Name) -> List<Record> fails Unreadable {
  {
    owner = read_name(set.at("Name").text())
    word = set.at("Type").text()
    (kind, texts) = read_contents(set, word)

    values.check_owner(owner, kind)
    values.check_owner(zone, :soa)
    if not owner.is_within(zone) { fail Unreadable { message: "It's outside {zone.text()}." } }
    if kind == :soa and (owner != zone or texts.size > 1) {
      fail Unreadable { message: "A zone has one SOA record, and a file has one zone." }
    }

    ttl = Ttl.of(set.at("TTL").opt_int() else record.default_ttl)
      else fail Unreadable { message: "Its TTL has to be from 0 to 2147483647." }
    (choice, provider) = (choice_of(set), provider_of(set))
    texts.map(text => {
      Record {
        id: 0,
        zone,
        name: owner,
        kind,
        ttl,
        value: read_value(kind, text),
        choice,
        provider,
      }
    })
  } catch json.Error(e) {
    field = e.path.cut('.').1 else fail Unreadable { message: "It has to be an object." }
    fail Unreadable { message: "Its {field} {e.reason}." }
  }
}

// The kind of a set's records, and their values as they're written.
fn read_contents(set: json.Node, word: Str) -> (Kind, List<Text>) fails Unreadable | json.Error {
  kind = Kind.parse(word)
    else fail Unreadable { message: "“{word}” isn't a type of record that this page knows." }
  records = set.at("ResourceRecords")
  if not set.at("AliasTarget").has_value() {
    return (kind, records.list(min_items: 1, item => item.at("Value").text()))
  }

  alias_kind = alias_for(kind)
    else fail Unreadable { message: "An AliasTarget can only be read for A or AAAA." }
  if records.has_value() and not records.items().list().is_empty() {
    fail Unreadable { message: "It has both an AliasTarget and ResourceRecords." }
  }

  (alias_kind, [set.at("AliasTarget").at("DNSName").text()])
}

table alias_for(covered: Kind) -> Kind? {
  :a    => :a_alias
  :aaaa => :aaaa_alias
  else  => none
}

fn read_name(text: Str) -> Name fails Unreadable {
  whole.owner("{with_slashes(text).trim_suffix(".")}.")
}

// Route 53 writes the slash of a small reverse zone by its octal code.
fn with_slashes(text: Str) -> Text { text.replace(`\057`, "/") }

fn read_value(kind: Kind, text: Str) -> Value fails Unreadable {
  // A zone file would take either for the end of the record.
  line = values.quote_if_bare(kind, text.trim())
  if line.bytes.any(byte => byte < ' ' and byte != '\t') or words.has_comment(line) {
    fail Unreadable { message: "A value can't have a line break, or a semicolon outside quotes." }
  }

  parts = words.split(line).map(word => {
    if word.has('"') { with_decimal_codes(word) } else { with_slashes(word) }
  })

  value = whole.value(kind, parts)
  if value.target == name.root { fail Unreadable { message: "“@” isn't a whole name." } }
  value
}

// Route 53 gives a byte by its octal code, and a zone file by its decimal one.
fn with_decimal_codes(word: Str) -> Text {
  escapes.rewrite(word, escape => {
    code = if escape.size == 4 { escape[1..].parse_digits(8) } else { none }
    if code is some(byte) { `\` + byte.zero_pad(3) } else { Text(escape) }
  })
}

fn choice_of(set: json.Node) -> Text? fails json.Error { set.at("SetIdentifier").opt_text(min: 1) }

// The fields that no part of a record holds, such as a health check.
fn provider_of(set: json.Node) -> Provider? fails json.Error {
  fields = other_fields(set, ["Name", "Type", "TTL", "ResourceRecords", "SetIdentifier"])
  if fields == "\{}" { none } else { :route53(fields, policy_of(set)) }
}

const policy_words: List<(Str, Str)> = [
  ("Weight", "weight"),
  ("Region", "region"),
  ("Failover", "failover"),
  ("GeoLocation", "location"),
  ("GeoProximityLocation", "near"),
  ("CidrRoutingConfig", "CIDR"),
]

fn policy_of(set: json.Node) -> Text? {
  if set.at("MultiValueAnswer").as_bool() == true { return "multivalue" }
  (field, word) = try policy_words.first_where(it => set.at(it.0).has_value())
  "{word} {setting_text(set.at(field))}"
}

// A setting's values, without their names. A star is for everyone whom no other choice is for.
fn setting_text(setting: json.Node) -> Text {
  members = setting.as_object() else {
    text = setting.as_text() else return setting.json()
    return if text == "*" { "default" } else { text }
  }

  members.list()
    .filter(it => it.value.has_value() and it.name != "CollectionId")
    .map(it => "{if it.name == "Bias" { "bias " } else { "" }}{setting_text(it.value)}")
    .join(" ")
}

fn other_fields(object: json.Node, held: [Str]) -> Text fails json.Error {
  var fields = json.object()
  for member in object.entries() {
    if held.has(member.name) or not member.value.has_value() { continue }
    value = if member.name == "AliasTarget" {
      other_fields(member.value, ["DNSName"])
    } else {
      member.value.json()
    }

    fields = fields.raw(member.name, value)
  }

  fields.finish()
}

// A zone file keeps a set's other fields in a comment that begins with this. An alias is written as
// an ALIAS record, and its set's own type is among those fields.
const comment_start = "route53="

pub fn write_comment(record: Record) -> Text? {
  var members = List<Text>()
  if record.kind is :a_alias | :aaaa_alias {
    members.push("\"Type\":\"{record.kind.asked_as().text()}\"")
  }

  if record.choice is some(choice) { members.push("\"SetIdentifier\":{json.quote(choice)}") }
  if record.provider is some(:route53(fields, _)) {
    members.push(fields.trim_prefix("\{").trim_suffix("}"))
  }

  if members.is_empty() { return none }

  // A paste turns a space that doesn't break into a plain one.
  "{comment_start}\{{members.join(",")}}".replace("\u{a0}", `\u00a0`)
}

pub fn is_comment(comment: Str) -> Bool { comment.starts_with("{comment_start}\{") }

// The record with all that `write_comment` said of it.
pub fn with_comment(record: Record, comment: Str) -> Record fails Unreadable {
  {
    doc = json.parse(comment[comment_start.size..])
    var kind = record.kind
    if kind == :alias and doc.at("Type").opt_text() is some(word) {
      kind = alias_for(Kind.parse(word) else :alias)
        else fail Unreadable { message: "An alias can only be read for A or AAAA." }
    }

    Record { ..record, kind, choice: choice_of(doc.root()), provider: provider_of(doc.root()) }
  } catch json.Error(e) {
    fail Unreadable { message: "Its comment's Route 53 fields can't be read ({e})." }
  }
}
