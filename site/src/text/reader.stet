// Reads pasted records, from zone files or from the rows of a provider's dashboard.
import ../dns/name { Name }
import ../dns/record { Content, Kind, Record, Ttl }
import ./values { Context, Style }
import ./words { Entry, Unreadable }

pub data Problem { key line: Int, message: Text }

// Every entry of the text is one of the records, one of the problems or one of the duplicates,
// unless it's a directive.
pub data Reading { records: List<Record> = [], problems: List<Problem> = [], duplicates: Int = 0 }

// The text with an opened file added to it.
pub fn with_file(text: Str, contents: Str) -> Text {
  if text.is_blank() { contents } else { "{text}\n{contents}" }
}

// Text is taken for a zone file only if it has something that a dashboard wouldn't show.
pub fn guess_style(text: Str) -> Style {
  entries = words.entries(lines_of(text, :zone_file))
  starts_with_name = entries.first() is some(opening) and not opening.is_indented
  is_zone_file = entries.any(entry => {
    first = entry.words.first() else return false
    leaves_name_out = entry.is_indented and (is_prefix(first) or Kind.parse(first) is not none)
    first.starts_with("$")
      or (starts_with_name and leaves_name_out)
      or (is_soa(entry) and (first == "@" or first.ends_with(".")))
  })

  if is_zone_file { :zone_file } else { :list }
}

// `domain` is needed unless the text names its own, by $ORIGIN or by an SOA record.
pub fn read_zones(text: Str, domain: Name?, style: Style) -> Reading {
  entries = words.entries(lines_of(text, style))
  declared = entries.filter_map(entry => declared_zone(entry, style))
  start = if domain is none { declared.first() } else { domain }
  var reader = Reader { context: Context { origin: start, style }, zone: start, declared }
  for entry in entries {
    reader.read(entry) catch e {
      reader.reading.problems.push(Problem { line: entry.line, message: e.message })
    }
  }

  reader.reading
}

fn lines_of(text: Str, style: Style) -> List<Text> {
  // Editors add byte order marks, and web pages add spaces that don't break.
  plain = text.trim_prefix("\u{feff}").replace("\u{a0}", " ")
  plain.lines().map(line => if style == :list { tidy_row(line.trim()) } else { Text(line) })
}

// A dashboard shows a TXT value with no quotes, and a semicolon in it doesn't begin a comment.
fn tidy_row(row: Str) -> Text {
  if row.starts_with("#") or row.starts_with(";") { return "" }
  parts = row.words().list().map(part => Text(part))
  at = kind_position(parts) else return row
  if Kind.parse(parts[at]) is not some(:txt | :spf) { return row }
  value = row.words_n(at + 2).get(at + 1) else return row
  "{parts[..=at].join(" ")} {values.quote_if_bare(value)}"
}

// A TTL and the class may come between a record's name and its kind, in either order.
fn is_prefix(word: Str) -> Bool { word.upper_ascii() == "IN" or word.get(0) is some('0'..='9') }

// Where the kind is, among words that begin with a name.
fn kind_position(parts: [Text]) -> Int? {
  if parts.is_empty() { return none }
  1 + try parts[1..].find_where(word => not is_prefix(word))
}

fn is_soa(entry: Entry) -> Bool {
  at = kind_position(entry.words) else return false
  not entry.is_indented and Kind.parse(entry.words[at]) == :soa
}

fn declared_zone(entry: Entry, style: Style) -> Name? {
  if not is_soa(entry) { return none }
  owner = entry.words[0]
  is_whole = owner.ends_with(".") or (style == :list and owner.has('.'))
  if is_whole {
    name.parse(owner) catch _ { return none }
  } else {
    none
  }
}

// `declared` has the zones whose SOA records are somewhere in the text.
type Reader {
  context: Context,
  zone: Name?,
  declared: List<Name>,
  has_origin_line: Bool = false,
  default_ttl: Ttl? = none,
  last_ttl: Ttl = record.default_ttl,
  last_owner: Name? = none,
  seen: Set<Content> = Set(),
  reading: Reading = Reading {},
}

fn Reader.read(edit self, entry: Entry) fails Unreadable {
  // If this entry's name turns out to be bad, the indented lines after it mustn't go to an earlier
  // name.
  is_directive = entry.words.first() is some(first) and first.starts_with("$")
  if not entry.is_indented and not is_directive { @last_owner = none }
  if entry.problem is some(message) { fail Unreadable { message } }
  if is_directive { return @read_directive(entry.words) }

  if not entry.is_indented { @last_owner = @owner_of(entry) }
  owner = @last_owner else fail Unreadable {
    message: "An indented line belongs to the name before it, and there's no such name.",
  }

  @read_record(copy owner, entry.words[if entry.is_indented { 0 } else { 1 }..])
}

fn Reader.owner_of(self, entry: Entry) -> Name fails Unreadable {
  declared_zone(entry, @context.style) else @context.owner(entry.words[0])
}

fn Reader.read_directive(edit self, parts: [Text]) fails Unreadable {
  match (parts[0].upper_ascii()[..], parts[1..]) {
    ("$ORIGIN", ["."]) => @set_origin(name.root)
    ("$ORIGIN", [word]) => @set_origin(origin_named(word, @context))
    ("$TTL", [word]) => @default_ttl = values.read_ttl(word)
    else => fail Unreadable { message: "Only $ORIGIN and $TTL can be read, with one value each." }
  }
}

fn origin_named(word: Str, context: Context) -> Name fails Unreadable {
  if context.origin is none {
    context.owner("{word.trim_suffix(".")}.")
  } else {
    context.owner(word)
  }
}

fn Reader.set_origin(edit self, origin: Name) {
  is_in_zone = @zone is some(zone) and origin.is_within(zone)
  if not is_in_zone and origin != name.root { @zone = origin }
  @context.origin = origin
  @has_origin_line = true
}

fn Reader.read_record(edit self, owner: Name, parts: [Text]) fails Unreadable {
  at = parts.find_where(word => not is_prefix(word)) else fail Unreadable { message: row_shape }
  kind = Kind.parse(parts[at]) else fail Unreadable {
    message: "“{parts[at]}” isn't a type of record that this page knows. {row_shape}",
  }

  ttl = @read_ttl(parts[..at])
  values.check_owner(owner, kind)
  if kind == :soa { @begin_zone(owner) }
  value = @context.value(kind, parts[at + 1..])

  // Every zone is given an SOA record, so its name has to suit one.
  zone = @zone_for(owner)
  values.check_owner(zone, :soa)
  @add(Record { id: @reading.records.size, zone, name: owner, kind, ttl, value })
}

const row_shape = "A record is a name, an optional TTL, a type and a value."

fn Reader.read_ttl(edit self, prefix: [Text]) -> Ttl fails Unreadable {
  match prefix.filter(word => word.upper_ascii() != "IN") {
    [] => @default_ttl else @last_ttl
    [word] => {
      @last_ttl = values.read_ttl(word)
      @last_ttl
    }
    else => fail Unreadable { message: row_shape }
  }
}

fn Reader.begin_zone(edit self, origin: Name) {
  @zone = origin
  if not @has_origin_line { @context.origin = origin }
}

fn Reader.zone_for(self, owner: Name) -> Name fails Unreadable {
  if @zone is some(zone) and owner.is_within(zone) { return zone }
  if @declared.filter(zone => owner.is_within(zone)).max() is some(zone) { return zone }
  fail Unreadable {
    message: if @zone is some(zone) {
      "{owner.text()} is outside {zone.text()}."
    } else {
      "Give the domain that {owner.text()} belongs to."
    },
  }
}

fn Reader.add(edit self, record: Record) fails Unreadable {
  if @seen.has(record.content()) {
    @reading.duplicates += 1
    return
  }

  if record.kind == :soa
      and @reading.records.any(it => it.kind == :soa and it.zone == record.zone) {
    fail Unreadable { message: "{record.zone.text()} already has an SOA record." }
  }

  @seen.add(record.content())
  @reading.records.push(record)
}
