// Writes a zone out as a file that a name server can load.
import ../dns/name { Name }
import ../dns/record { Record }
import ../dns/standing { standing }
import ../dns/zones { Zones }
import ../plan/new_records

// Names are lined up to this width, so that one long name doesn't push every line across.
const name_width = 24

// A zone's file as it is today and as the plan leaves it. Either is none if the zone isn't there.
pub data ZoneFile { origin: Name, before: Text?, after: Text? }

pub fn ZoneFile.file_name(self) -> Text { "{@origin.text().replace("/", "-")}.zone" }

pub fn zone_files(before: Zones, after: Zones) -> List<ZoneFile> {
  origins = Set.of(before.origins() + after.origins()).keys().sorted()
  origins.map(origin => {
    earlier = records_in(before, origin)
    ZoneFile {
      origin,
      before: write(before, earlier),
      after: write(after, with_next_serial(records_in(after, origin), earlier)),
    }
  })
}

// The SOA record comes first, and the rest are in the outline's order.
fn records_in(zones: Zones, origin: Name) -> List<Record> {
  claim is_permutation(result, zones.records.filter(record => record.zone == origin))

  zones.records
    .filter(record => record.zone == origin)
    .sorted_by(it => (it.kind != :soa, it.name.labels[..], it.kind != :ns, Int(it.kind)))
}

// Secondary servers only fetch a zone whose serial has gone up. If the plan edits the SOA record
// itself, its serial is left to the plan.
fn with_next_serial(take records: List<Record>, earlier: [Record]) -> List<Record> {
  soa = earlier.first() else return records
  if records.is_empty() or records == earlier or serial_of(records[0]) != serial_of(soa) {
    return records
  }

  var parts = records[0].value.after.words().list().map(word => Text(word))
  parts[1] = "{(serial_of(soa) else return records) +% 1}"
  records[0].value.after = parts.join(" ")
  records
}

fn serial_of(record: Record) -> u32? {
  if record.kind != :soa { return none }
  u32.of(try (try record.value.after.words().list().get(1)).to_int())
}

fn write(zones: Zones, records: [Record]) -> Text? {
  origin = (try records.first()).zone
  var text = "$ORIGIN {origin.text()}.\n"
  for record in records {
    if note(zones, record) is some(comment) { text.add("; {comment}\n") }
    text.add("{line(record)}\n")
  }

  text
}

pub fn line(record: Record) -> Text {
  owner = record.name.text_under(record.zone).pad_end(name_width)
  ttl = "{record.ttl}".pad_start(5)
  "{owner} {ttl} IN {record.kind.text().pad_end(5)} {record.value.text()}"
}

// A hidden record is still written, since deleting it is for a person to decide.
fn note(zones: Zones, record: Record) -> Text? {
  if new_records.is_made_up(record) {
    return "This SOA record was made up, since a zone needs one. Check it before you load the zone."
  }

  match standing(zones, record) {
    :hidden(cut) => "Hidden by the delegation of {cut.text()}:"
    :glue => "Glue for a name server:"
    :answers | :handoff | :stranded => none
  }
}
