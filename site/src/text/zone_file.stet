// Follows a zone file from entry to entry, keeping track of its zone, origin, name and TTL.
import ../dns/name { Name }
import ../dns/record { Kind, Record, Ttl }
import ./cloudflare
import ./columns { is_directive, is_prefix, is_soa }
import ./reading { Found }
import ./route53
import ./sources { Source }
import ./values { Context, Style }
import ./words { Entry, Unreadable }

// `style` says how to read its names.
pub fn read_file(source: Source, domain: Name?, style: Style, edit found: Found) {
  entries = source.entries()
  declared = entries.filter_map(entry => declared_zone(entry, style))
  start = if domain is none { first_zone(entries, style) } else { domain }
  var reader = Reader { context: Context { origin: start, style }, zone: start, declared }
  for entry in entries {
    reader.read(entry, edit found) catch e { found.leave_out(:line, entry.line, e.message) }
  }
}

fn declared_zone(entry: Entry, style: Style) -> Name? {
  if not is_soa(entry) { return none }
  owner = entry.words[0]
  is_whole = owner.ends_with(".") or (style == :dashboard and owner.has('.'))
  if is_whole {
    name.parse(owner) catch _ { return none }
  } else {
    none
  }
}

fn first_zone(entries: [Entry], style: Style) -> Name? {
  declared_zone(try entries.first_where(entry => is_soa(entry)), style)
}

// An $ORIGIN line is `fresh` until a record follows it. After that, it may be an earlier file's.
type OriginLine = absent | fresh | stale

// Reads one file, or several that were pasted as one. `declared` has the zones whose SOA records
// are somewhere in it. `lost_at` is a line that may have begun another zone, without saying which.
type Reader {
  context: Context,
  zone: Name?,
  declared: List<Name>,
  origin_line: OriginLine = :absent,
  lost_at: Int? = none,
  default_ttl: Ttl? = none,
  last_ttl: Ttl = record.default_ttl,
  last_owner: Name? = none,
}

fn Reader.read(edit self, entry: Entry, edit found: Found) fails Unreadable {
  if is_directive(entry) { return @read_directive(entry) }

  // If this entry's name turns out to be bad, the indented lines after it mustn't go to an earlier
  // name.
  if not entry.is_indented { @last_owner = none }
  if is_soa(entry) { @leave_earlier_file(entry, edit found.begun) }
  if @origin_line == :fresh { @origin_line = :stale }
  @check(entry)

  if not entry.is_indented { @last_owner = @owner_of(entry) }
  owner = @last_owner else fail Unreadable {
    message: "An indented line belongs to the name before it, and there's no such name.",
  }

  parts = entry.words[if entry.is_indented { 0 } else { 1 }..]
  found.add(with_comment(@read_record(copy owner, parts, edit found.begun), entry.comment))
}

// An SOA record may be the top of another file, even if the rest of its line can't be read.
fn Reader.leave_earlier_file(edit self, soa: Entry, edit begun: Set<Name>) {
  if declared_zone(soa, @context.style) is some(zone) {
    is_own = @origin_line == :fresh and @context.origin is some(origin) and zone.is_within(origin)
    if not is_own { @origin_line = :absent }
    @lost_at = none
    @begin_zone(zone, edit begun)
  } else if soa.words[0] == "@"
      and @origin_line != :fresh
      and @zone is some(zone)
      and begun.has(zone) {
    @lost_at = @lost_at else soa.line
  }
}

fn Reader.check(self, entry: Entry) fails Unreadable {
  if entry.problem is some(message) { fail Unreadable { message } }
  if @lost_at is some(line) {
    fail Unreadable { message: "Another zone may begin at line {line}. Give its $ORIGIN there." }
  }
}

// In a dashboard, a row may be for any of the zones, whichever SOA record came last.
fn Reader.owner_of(self, entry: Entry) -> Name fails Unreadable {
  word = entry.words[0][..]
  is_whole =
    @context.style == :dashboard and @declared.any(zone => values.is_spelled_within(word, zone))
  @context.owner(if is_whole { "{word.trim_suffix(".")}." } else { Text(word) })
}

fn Reader.read_directive(edit self, entry: Entry) fails Unreadable {
  (directive, rest) = (entry.words[0].upper_ascii(), entry.words[1..])
  if directive == "$ORIGIN" {
    return @read_origin(entry) catch e {
      @lost_at = @lost_at else entry.line
      fail e
    }
  }

  if entry.problem is some(message) { fail Unreadable { message } }
  if directive != "$TTL" or rest.size != 1 { fail Unreadable { message: directive_shape } }
  @default_ttl = values.read_ttl(rest[0])
}

const directive_shape = "Only $ORIGIN and $TTL can be read, with one value each."

fn Reader.read_origin(edit self, entry: Entry) fails Unreadable {
  [_, word] = entry.words else fail Unreadable { message: directive_shape }
  if word.ends_with(".") { @lost_at = none }
  @check(entry)
  @set_origin(if word == "." { name.root } else { origin_named(word, @context) })
}

fn origin_named(word: Str, context: Context) -> Name fails Unreadable {
  if context.origin is none {
    context.owner("{word.trim_suffix(".")}.")
  } else {
    context.owner(word)
  }
}

fn Reader.set_origin(edit self, origin: Name) {
  is_in_zone = @zone is some(zone) and origin.is_within(zone)
  if not is_in_zone and origin != name.root { @zone = origin }
  @context.origin = origin
  @origin_line = :fresh
}

fn Reader.read_record(edit self, owner: Name, parts: [Text], edit begun: Set<Name>) -> Record
    fails Unreadable {
  at = parts.find_where(word => not is_prefix(word)) else fail Unreadable { message: row_shape }
  kind = Kind.parse(parts[at]) else fail Unreadable {
    message: "“{parts[at]}” isn't a type of record that this page knows. {row_shape}",
  }

  ttl = @read_ttl(parts[..at])
  values.check_owner(owner, kind)
  if kind == :soa { @begin_zone(owner, edit begun) }
  value = @context.value(kind, parts[at + 1..])

  // Every zone is given an SOA record, so its name has to suit one.
  zone = @zone_for(owner)
  values.check_owner(zone, :soa)
  Record { id: 0, zone, name: owner, kind, ttl, value }
}

// The record with whatever its comment says about its provider.
fn with_comment(take record: Record, comment: Str) -> Record fails Unreadable {
  if route53.is_comment(comment) { return route53.with_comment(record, comment) }
  record.provider = cloudflare.read_tags(comment)
  if record.kind == :cname and record.provider is not none {
    record.kind = cloudflare.cname_kind(comment, record.name == record.zone)
  }

  record
}

const row_shape = "A record is a name, an optional TTL, a type and a value."

fn Reader.read_ttl(edit self, prefix: [Text]) -> Ttl fails Unreadable {
  match prefix.filter(word => word.upper_ascii() != "IN") {
    [] => @default_ttl else @last_ttl
    [word] => {
      @last_ttl = values.read_ttl(word)
      @last_ttl
    }
    else => fail Unreadable { message: row_shape }
  }
}

fn Reader.begin_zone(edit self, origin: Name, edit begun: Set<Name>) {
  @zone = origin
  begun.put(origin)
  if @origin_line == :absent { @context.origin = origin }
}

fn Reader.zone_for(self, owner: Name) -> Name fails Unreadable {
  if @zone is some(zone) and owner.is_within(zone) { return zone }
  if @declared.filter(zone => owner.is_within(zone)).max() is some(zone) { return zone }
  fail Unreadable {
    message: if @zone is some(zone) {
      "{owner.text()} is outside {zone.text()}."
    } else {
      "Give the domain that {owner.text()} belongs to."
    },
  }
}
