// Reads pasted records, from zone files, from Route 53's JSON or from the rows of a dashboard.
import ../dns/name { Name }
import ../dns/record { Kind, Record, Ttl }
import ./cloudflare
import ./reading { Doubt, Found, Reading }
import ./route53
import ./sources { Source }
import ./values { Context, Style }
import ./words { Entry, Unreadable }

// Text is taken for a zone file only if it has something that a dashboard seldom shows.
fn guess_style(entries: [Entry]) -> Style {
  has_name = entries.any(entry => not entry.is_indented)
  is_zone_file = entries.any(entry => {
    first = entry.words.first() else return false
    is_directive(entry)
      or (leaves_name_out(entry) and (has_name or first == "IN"))
      or (is_soa(entry) and (first == "@" or first.ends_with(".")))
  })

  if is_zone_file { :zone_file } else { :dashboard }
}

fn is_directive(entry: Entry) -> Bool {
  entry.words.first() is some(first) and first.starts_with("$")
}

fn leaves_name_out(entry: Entry) -> Bool {
  first = entry.words.first() else return false
  entry.is_indented and (is_prefix(first) or begins_with_kind(entry))
}

// A row whose name is "alias" has more than a target after that.
fn begins_with_kind(entry: Entry) -> Bool {
  Kind.parse(entry.words[0]) is some(kind) and (kind != :alias or entry.words.size == 2)
}

// Only a directive is sure to come from a zone file, since rows can have an SOA record or a blank
// name too.
fn first_doubt(entries: [Entry], source: Source) -> Doubt? {
  if entries.any(entry => is_directive(entry)) { return none }
  for entry in entries {
    sign = dashboard_sign(with_words(entry, source)) else continue
    return Doubt { line: entry.line, sign }
  }

  none
}

// A row's text may have a stray bracket or quotation mark, and is then split at its spaces.
fn with_words(entry: Entry, source: Source) -> Entry {
  if entry.problem is none { return entry }
  Entry { ..entry, words: source.line(entry.line).words().list().map(it => Text(it)) }
}

fn dashboard_sign(entry: Entry) -> Text? {
  parts: List<Text> = if leaves_name_out(entry) { ["@"] + entry.words } else { entry.words }
  at = try kind_position(parts)
  values.dashboard_sign(try Kind.parse(parts[at]), parts[at + 1..])
}

// `domain` is needed unless the text names its own, by $ORIGIN or by an SOA record. Unless a style
// is `chosen`, the pasted text and each file get their own.
pub fn read_zones(text: Str, domain: Name?, chosen: Style?) -> Reading {
  var found = Found {}
  for source in sources.split(text) {
    if route53.is_export(source) {
      route53.read_export(source, domain, edit found)
    } else {
      style = chosen else guess(source, edit found.reading)
      read_file(entries_of(source, style), domain, style, edit found)
    }
  }

  found.reading
}

// Works out one text's style, and notes the first doubt.
fn guess(source: Source, edit reading: Reading) -> Style {
  entries = entries_of(source, :zone_file)
  style = guess_style(entries)
  if not entries.is_empty() { reading.guesses.put(style) }
  if style == :zone_file and reading.doubt is none { reading.doubt = first_doubt(entries, source) }
  style
}

fn read_file(entries: [Entry], domain: Name?, style: Style, edit found: Found) {
  declared = entries.filter_map(entry => declared_zone(entry, style))
  start = if domain is none { first_zone(entries, style) } else { domain }
  var reader = Reader { context: Context { origin: start, style }, zone: start, declared }
  for entry in entries {
    reader.read(entry, edit found) catch e { found.leave_out(:line, entry.line, e.message) }
  }
}

fn entries_of(source: Source, style: Style) -> List<Entry> {
  match style {
    :zone_file => words.entries(source.lines, source.first_line)
    :dashboard => words.entries(source.lines.map(row => tidy_row(row.trim())), source.first_line)
  }
}

// A dashboard shows a TXT or CAA value with no quotes, and a semicolon in it doesn't begin a
// comment.
fn tidy_row(row: Str) -> Text {
  if row.starts_with("#") or row.starts_with(";") { return "" }
  parts = row.words().list().map(part => Text(part))
  at = kind_position(parts) else return row
  kind = Kind.parse(parts[at]) else return row
  value = row.words_n(at + 2).get(at + 1) else return row
  "{parts[..=at].join(" ")} {values.quote_if_bare(kind, value)}"
}

// A TTL and the class may come between a record's name and its kind, in either order.
fn is_prefix(word: Str) -> Bool { word.upper_ascii() == "IN" or word.get(0) is some('0'..='9') }

// Where the kind is, among words that begin with a name.
fn kind_position(parts: [Text]) -> Int? {
  if parts.is_empty() { return none }
  1 + try parts[1..].find_where(word => not is_prefix(word))
}

fn is_soa(entry: Entry) -> Bool {
  at = kind_position(entry.words) else return false
  not entry.is_indented and Kind.parse(entry.words[at]) == :soa
}

fn declared_zone(entry: Entry, style: Style) -> Name? {
  if not is_soa(entry) { return none }
  owner = entry.words[0]
  is_whole = owner.ends_with(".") or (style == :dashboard and owner.has('.'))
  if is_whole {
    name.parse(owner) catch _ { return none }
  } else {
    none
  }
}

fn first_zone(entries: [Entry], style: Style) -> Name? {
  declared_zone(try entries.first_where(entry => is_soa(entry)), style)
}

// An $ORIGIN line is `fresh` until a record follows it. After that, it may be an earlier file's.
type OriginLine = absent | fresh | stale

// Reads one file, or several that were pasted as one. `declared` has the zones whose SOA records
// are somewhere in it. `lost_at` is a line that may have begun another zone, without saying which.
type Reader {
  context: Context,
  zone: Name?,
  declared: List<Name>,
  origin_line: OriginLine = :absent,
  lost_at: Int? = none,
  default_ttl: Ttl? = none,
  last_ttl: Ttl = record.default_ttl,
  last_owner: Name? = none,
}

fn Reader.read(edit self, entry: Entry, edit found: Found) fails Unreadable {
  if is_directive(entry) { return @read_directive(entry) }

  // If this entry's name turns out to be bad, the indented lines after it mustn't go to an earlier
  // name.
  if not entry.is_indented { @last_owner = none }
  if is_soa(entry) { @leave_earlier_file(entry, edit found.begun) }
  if @origin_line == :fresh { @origin_line = :stale }
  @check(entry)

  if not entry.is_indented { @last_owner = @owner_of(entry) }
  owner = @last_owner else fail Unreadable {
    message: "An indented line belongs to the name before it, and there's no such name.",
  }

  parts = entry.words[if entry.is_indented { 0 } else { 1 }..]
  found.add(with_comment(@read_record(copy owner, parts, edit found.begun), entry.comment))
}

// An SOA record may be the top of another file, even if the rest of its line can't be read.
fn Reader.leave_earlier_file(edit self, soa: Entry, edit begun: Set<Name>) {
  if declared_zone(soa, @context.style) is some(zone) {
    is_own = @origin_line == :fresh and @context.origin is some(origin) and zone.is_within(origin)
    if not is_own { @origin_line = :absent }
    @lost_at = none
    @begin_zone(zone, edit begun)
  } else if soa.words[0] == "@"
      and @origin_line != :fresh
      and @zone is some(zone)
      and begun.has(zone) {
    @lost_at = @lost_at else soa.line
  }
}

fn Reader.check(self, entry: Entry) fails Unreadable {
  if entry.problem is some(message) { fail Unreadable { message } }
  if @lost_at is some(line) {
    fail Unreadable { message: "Another zone may begin at line {line}. Give its $ORIGIN there." }
  }
}

// In a dashboard, a row may be for any of the zones, whichever SOA record came last.
fn Reader.owner_of(self, entry: Entry) -> Name fails Unreadable {
  word = entry.words[0][..]
  is_whole =
    @context.style == :dashboard and @declared.any(zone => values.is_spelled_within(word, zone))
  @context.owner(if is_whole { "{word.trim_suffix(".")}." } else { Text(word) })
}

fn Reader.read_directive(edit self, entry: Entry) fails Unreadable {
  (directive, rest) = (entry.words[0].upper_ascii(), entry.words[1..])
  if directive == "$ORIGIN" {
    return @read_origin(entry) catch e {
      @lost_at = @lost_at else entry.line
      fail e
    }
  }

  if entry.problem is some(message) { fail Unreadable { message } }
  if directive != "$TTL" or rest.size != 1 { fail Unreadable { message: directive_shape } }
  @default_ttl = values.read_ttl(rest[0])
}

const directive_shape = "Only $ORIGIN and $TTL can be read, with one value each."

fn Reader.read_origin(edit self, entry: Entry) fails Unreadable {
  [_, word] = entry.words else fail Unreadable { message: directive_shape }
  if word.ends_with(".") { @lost_at = none }
  @check(entry)
  @set_origin(if word == "." { name.root } else { origin_named(word, @context) })
}

fn origin_named(word: Str, context: Context) -> Name fails Unreadable {
  if context.origin is none {
    context.owner("{word.trim_suffix(".")}.")
  } else {
    context.owner(word)
  }
}

fn Reader.set_origin(edit self, origin: Name) {
  is_in_zone = @zone is some(zone) and origin.is_within(zone)
  if not is_in_zone and origin != name.root { @zone = origin }
  @context.origin = origin
  @origin_line = :fresh
}

fn Reader.read_record(edit self, owner: Name, parts: [Text], edit begun: Set<Name>) -> Record
    fails Unreadable {
  at = parts.find_where(word => not is_prefix(word)) else fail Unreadable { message: row_shape }
  kind = Kind.parse(parts[at]) else fail Unreadable {
    message: "“{parts[at]}” isn't a type of record that this page knows. {row_shape}",
  }

  ttl = @read_ttl(parts[..at])
  values.check_owner(owner, kind)
  if kind == :soa { @begin_zone(owner, edit begun) }
  value = @context.value(kind, parts[at + 1..])

  // Every zone is given an SOA record, so its name has to suit one.
  zone = @zone_for(owner)
  values.check_owner(zone, :soa)
  Record { id: 0, zone, name: owner, kind, ttl, value }
}

// The record with whatever its comment says about its provider.
fn with_comment(take record: Record, comment: Str) -> Record fails Unreadable {
  if route53.is_comment(comment) { return route53.with_comment(record, comment) }
  record.provider = cloudflare.read_tags(comment)
  if record.kind == :cname and record.provider is not none {
    record.kind = cloudflare.cname_kind(comment, record.name == record.zone)
  }

  record
}

const row_shape = "A record is a name, an optional TTL, a type and a value."

fn Reader.read_ttl(edit self, prefix: [Text]) -> Ttl fails Unreadable {
  match prefix.filter(word => word.upper_ascii() != "IN") {
    [] => @default_ttl else @last_ttl
    [word] => {
      @last_ttl = values.read_ttl(word)
      @last_ttl
    }
    else => fail Unreadable { message: row_shape }
  }
}

fn Reader.begin_zone(edit self, origin: Name, edit begun: Set<Name>) {
  @zone = origin
  begun.put(origin)
  if @origin_line == :absent { @context.origin = origin }
}

fn Reader.zone_for(self, owner: Name) -> Name fails Unreadable {
  if @zone is some(zone) and owner.is_within(zone) { return zone }
  if @declared.filter(zone => owner.is_within(zone)).max() is some(zone) { return zone }
  fail Unreadable {
    message: if @zone is some(zone) {
      "{owner.text()} is outside {zone.text()}."
    } else {
      "Give the domain that {owner.text()} belongs to."
    },
  }
}
