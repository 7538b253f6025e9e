// Writes a zone out as a file that a name server can load.
import ../dns/name { Name }
import ../dns/record { Kind, Record, Value }
import ../dns/standing { standing }
import ../dns/zones { Zones }
import ../plan/new_records
import ./cloudflare
import ./route53

// Names are lined up to this width, so that one long name doesn't push every line across.
const name_width = 24

pub const no_servers_warning = "This zone has no NS record at its top, so servers won't load it."

pub const provider_warning = "This zone has a provider alias or a routing choice, so a standard server can't serve it as it is."

// A zone's file as it is today and as the plan leaves it. Either is none if the zone isn't there.
// It `lacks_servers` if the plan leaves it with no NS record at its top, and `needs_provider` if
// it leaves it with a record that only a provider can serve.
pub data ZoneFile {
  origin: Name,
  before: Text?,
  after: Text?,
  lacks_servers: Bool,
  needs_provider: Bool,
}

pub fn ZoneFile.file_name(self) -> Text { "{@origin.text().replace("/", "-")}.zone" }

pub fn zone_files(before: Zones, after: Zones) -> List<ZoneFile> {
  claim every record in before.records + after.records {
    any file in result { file.origin == record.zone }
  }

  claim every file in result {
    is_file_of(before, file.origin, file.before) and is_file_of(after, file.origin, file.after)
  }

  origins = Set.of(before.origins() + after.origins()).keys().sorted()
  prove every record in before.records + after.records { origins.has(record.zone) }
  origins.map(origin => zone_file(before, after, origin))
}

// The file has a line for each of the zone's records, once, and for no other.
spec fn is_file_of(zones: Zones, origin: Name, file: Text?) -> Bool {
  own = zones.records.filter(record => record.zone == origin)
  text = file else return own.is_empty()
  not own.is_empty() and any ordered: List<Record> {
    is_permutation(ordered, own) and any written: List<Record> {
      is_same_but_for_soa(ordered, written) and text == spelling(zones, origin, written)
    }
  }
}

// An SOA record's serial is among the words after its target.
spec fn is_same_but_for_soa(records: [Record], written: [Record]) -> Bool {
  written.size == records.size and every at, record in records {
    after = if record.kind == :soa { written[at].value.after } else { record.value.after }
    written[at] == Record { ..record, value: Value { ..record.value, after } }
  }
}

spec fn spelling(zones: Zones, origin: Name, records: [Record]) -> [u8] {
  warning = if has_own_server(zones, origin) { "".bytes } else { "; {no_servers_warning}\n".bytes }
  caution = if has_provider_record(zones, origin) {
    "; {provider_warning}\n".bytes
  } else {
    "".bytes
  }

  "$ORIGIN {origin.text()}.\n".bytes
    + warning
    + caution
    + records.flat_map(record => entry(zones, record))
}

spec fn has_own_server(zones: Zones, origin: Name) -> Bool {
  any record in zones.records {
    record.kind == :ns and record.zone == origin and record.name == origin
  }
}

spec fn has_provider_record(zones: Zones, origin: Name) -> Bool {
  any record in zones.records {
    record.zone == origin and (record.kind.is_provider_alias() or record.choice is not none)
  }
}

spec fn entry(zones: Zones, record: Record) -> [u8] {
  if note(zones, record) is some(comment) {
    "; {comment}\n{line(record)}\n".bytes
  } else {
    "{line(record)}\n".bytes
  }
}

fn zone_file(before: Zones, after: Zones, origin: Name) -> ZoneFile {
  claim result.origin == origin
  claim is_file_of(before, origin, result.before) and is_file_of(after, origin, result.after)

  earlier = records_in(before, origin)
  later = with_next_serial(records_in(after, origin), earlier)
  ZoneFile {
    origin,
    before: write(before, earlier),
    after: write(after, later),
    lacks_servers: not later.is_empty() and lacks_servers(after, origin),
    needs_provider: needs_provider(after, origin),
  }
}

// The SOA record comes first, and the rest are in the outline's order.
fn records_in(zones: Zones, origin: Name) -> List<Record> {
  claim is_permutation(result, zones.records.filter(record => record.zone == origin))

  zones.records
    .filter(record => record.zone == origin)
    .sorted_by(it => (it.kind != :soa, it.name.labels[..], it.kind != :ns, Int(rank_of(it.kind))))
}

// A trace follows the first of a name's provider aliases, so they're kept in their order.
fn rank_of(kind: Kind) -> Kind {
  if kind.is_provider_alias() { :alias } else { kind }
}

// Secondary servers only fetch a zone whose serial has gone up. If the plan edits that serial, it's
// left to the plan. An SOA record that replaces today's keeps its own only if that's later.
fn with_next_serial(take records: List<Record>, earlier: [Record]) -> List<Record> {
  claim is_same_but_for_soa(old records, result)

  soa = earlier.first() else return records
  if records.is_empty() or records == earlier { return records }
  (some(was), some(now)) = (serial_of(soa), serial_of(records[0])) else return records
  is_edited = records[0].id == soa.id and now != was
  if is_edited or is_later(now, was) { return records }

  var parts = records[0].value.after.words().list().map(word => Text(word))
  parts[1] = "{was +% 1}"
  records[0].value.after = parts.join(" ")
  records
}

// Serials wrap round, as RFC 1982 says.
fn is_later(serial: u32, other: u32) -> Bool { 0 < serial -% other < 0x8000_0000 }

fn serial_of(record: Record) -> u32? {
  if record.kind != :soa { return none }
  u32.of(try (try record.value.after.words().list().get(1)).to_int())
}

fn write(zones: Zones, records: [Record]) -> Text? {
  claim (result is none) == records.is_empty()
  claim if result is some(written) { written == spelling(zones, records[0].zone, records) }

  origin = (try records.first()).zone
  var text = "$ORIGIN {origin.text()}.\n"
  if lacks_servers(zones, origin) { text.add("; {no_servers_warning}\n") }
  if needs_provider(zones, origin) { text.add("; {provider_warning}\n") }
  for record in records {
    if note(zones, record) is some(comment) { text.add("; {comment}\n") }
    text.add("{line(record)}\n")
  }

  text
}

// Dashboards often leave these records out, and there's no telling what they should be.
fn lacks_servers(zones: Zones, origin: Name) -> Bool {
  not zones.records_at(origin, origin).any(it => it.kind == :ns)
}

fn needs_provider(zones: Zones, origin: Name) -> Bool {
  zones.records.any(it => it.needs_provider() and it.zone == origin)
}

pub fn line(record: Record) -> Text {
  owner = record.name.text_under(record.zone).pad_end(name_width)
  ttl = "{record.ttl}".pad_start(5)
  text = "{owner} {ttl} IN {record.kind.written().text().pad_end(5)} {record.value.text()}"
  if provider_comment(record) is some(comment) { "{text} ; {comment}" } else { text }
}

fn provider_comment(record: Record) -> Text? {
  if record.provider is some(:cloudflare(tags, _)) {
    cloudflare.write_comment(record, tags)
  } else {
    route53.write_comment(record)
  }
}

// A hidden record is still written, since deleting it is for a person to decide.
fn note(zones: Zones, record: Record) -> Text? {
  if new_records.is_made_up(record) {
    return "This SOA record was made up, since a zone needs one. Check it before you load the zone."
  }

  match standing(zones, record) {
    :hidden(cut) => "Hidden by the delegation of {cut.text()}:"
    :glue => "Glue for a name server:"
    :answers | :handoff | :stranded => none
  }
}
