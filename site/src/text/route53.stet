// Reads the JSON in which Route 53 lists a zone's record sets.
import json
import ../dns/name { Name }
import ../dns/record { Kind, Provider, Record, Ttl, Value }
import ./values { Context }
import ./words { Unreadable }

// A set is read whole or not at all. Its records have no ids yet.
pub data RecordSet { line: Int, title: Text, records: List<Record>, problem: Text? = none }

// Every name is whole, with or without its final dot.
const whole = Context { origin: name.root, style: :zone_file }

// No line of a zone file or of a dashboard begins with a brace.
pub fn is_export(lines: [Str]) -> Bool {
  first = lines.first_where(line => not words.plain(line).is_blank()) else return false
  words.plain(first).trim().starts_with("\{")
}

// Fails if none of the export can be used.
pub fn read_export(text: Str, domain: Name?) -> List<RecordSet> fails Unreadable {
  doc = json.parse(text) catch e {
    fail Unreadable { message: "It's broken JSON ({e}). Paste all of it, one zone to a file." }
  }

  is_truncated = doc.at("IsTruncated").has_value() and doc.at("IsTruncated").as_bool() != false
  if is_truncated or doc.at("NextToken").has_value() {
    sign = if is_truncated { "IsTruncated is true" } else { "it has NextToken" }
    fail Unreadable { message: "It's cut short, since {sign}. List every set, with no limit." }
  }

  sets = doc.at("ResourceRecordSets").as_list()
    else fail Unreadable { message: "It has no list of ResourceRecordSets." }
  nodes = sets.list()
  zone = declared_zone(nodes)
    else domain
    else fail Unreadable { message: "It has no SOA record, so give its domain." }

  var found = List<RecordSet>(), at = 0, line = 1
  for node in nodes {
    start = start_of(node, text, at)
    line += text[at..start].count("\n")
    at = start
    var set = RecordSet { line, title: title_of(node), records: [] }
    { set.records = read_set(node, zone) } catch e { set.problem = e.message }
    found.push(set)
  }

  found
}

// Where a set is in the text, given where the one before it is.
fn start_of(node: json.Node, text: Str, earlier: Int) -> Int {
  written = node.as_written() catch _ { return earlier }
  earlier + 1 + (text.bytes[earlier + 1..].find_bytes(written) else return earlier)
}

fn declared_zone(sets: [json.Node]) -> Name? {
  soa = try sets.first_where(set => Kind.parse(set.at("Type").as_text() else "") == :soa)
  read_name(try soa.at("Name").as_text()) catch _ { none }
}

fn title_of(set: json.Node) -> Text {
  parts = ["Name", "Type", "SetIdentifier"].filter_map(field => set.at(field).as_text())
  if parts.is_empty() { "with no name" } else { parts.join(" ").replace(`\052`, "*") }
}

fn read_set(set: json.Node, zone: Name) -> List<Record> fails Unreadable {
  {
    owner = read_name(set.at("Name").text())
    word = set.at("Type").text()
    kind = Kind.parse(word)
      else fail Unreadable { message: "“{word}” isn't a type of record that this page knows." }

    values.check_owner(owner, kind)
    values.check_owner(zone, :soa)
    if not owner.is_within(zone) { fail Unreadable { message: "It's outside {zone.text()}." } }
    if set.at("AliasTarget").has_value() or set.at("SetIdentifier").has_value() {
      fail Unreadable { message: "Aliases and routing can't be read yet." }
    }

    texts = set.at("ResourceRecords").list(min_items: 1, item => item.at("Value").text())
    if kind == :soa and (owner != zone or texts.size > 1) {
      fail Unreadable { message: "A zone has one SOA record, and a file has one zone." }
    }

    ttl = Ttl.of(set.at("TTL").opt_int() else record.default_ttl)
      else fail Unreadable { message: "Its TTL has to be from 0 to 2147483647." }
    provider = provider_of(set)
    texts.map(text => {
      Record { id: 0, zone, name: owner, kind, ttl, value: read_value(kind, text), provider }
    })
  } catch json.Error(e) {
    field = e.path.cut('.').1 else fail Unreadable { message: "It has to be an object." }
    fail Unreadable { message: "Its {field} {e.reason}." }
  }
}

fn read_name(text: Str) -> Name fails Unreadable {
  whole.owner("{with_slashes(text).trim_suffix(".")}.")
}

// Route 53 writes the slash of a small reverse zone by its octal code.
fn with_slashes(text: Str) -> Text { text.replace(`\057`, "/") }

fn read_value(kind: Kind, text: Str) -> Value fails Unreadable {
  // A zone file would take either for the end of the record.
  line = values.quote_if_bare(kind, text.trim())
  if line.bytes.any(byte => byte < ' ' and byte != '\t') or words.has_comment(line) {
    fail Unreadable { message: "A value can't have a line break, or a semicolon outside quotes." }
  }

  parts = words.split(line).map(word => {
    if word.has('"') { with_decimal_codes(word) } else { with_slashes(word) }
  })

  value = whole.value(kind, parts)
  if value.target == name.root { fail Unreadable { message: "“@” isn't a whole name." } }
  value
}

// Route 53 gives a byte by its octal code, and a zone file by its decimal one.
fn with_decimal_codes(word: Str) -> Text {
  var text = "", rest = word
  while not rest.is_empty() {
    unit = values.first_unit(rest)
    code = if unit.starts_with(`\`) and unit.size == 4 { unit[1..].parse_digits(8) } else { none }
    text.add(if code is some(byte) { `\` + byte.zero_pad(3) } else { Text(unit) })
    rest = rest[unit.size..]
  }

  text
}

const record_fields = ["Name", "Type", "TTL", "ResourceRecords"]

// The fields that no part of a record holds, such as a health check.
fn provider_of(set: json.Node) -> Provider? fails json.Error {
  var members = List<Text>()
  for member in set.entries() {
    if record_fields.has(member.name) or not member.value.has_value() { continue }
    members.push("{json.quote(member.name)}:{member.value.json()}")
  }

  if members.is_empty() { none } else { :route53("\{{members.join(",")}}") }
}

// A zone file keeps a set's other fields in a comment that begins with this.
const comment_start = "route53="

pub fn write_comment(fields: Str) -> Text {
  // A paste turns a space that doesn't break into a plain one.
  comment_start + fields.replace("\u{a0}", `\u00a0`)
}

// Returns none for any other comment.
pub fn read_comment(comment: Str) -> Provider? fails Unreadable {
  if not comment.starts_with("{comment_start}\{") { return none }
  provider_of(json.parse(comment[comment_start.size..]).root()) catch e {
    fail Unreadable { message: "Its comment's Route 53 fields are broken JSON ({e})." }
  }
}
