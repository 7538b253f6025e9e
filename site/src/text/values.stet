// Reads the names, times and values that are in a record.
import addr
import ../dns/name { Name }
import ../dns/record { Kind, Ttl, Value }
import ./escapes
import ./words { Unreadable }

// What a name with no final dot means. In a `zone_file` it's always relative to the origin. In a
// provider's `dashboard`, whole names are written without the dot.
pub type Style = zone_file | dashboard

pub data Context { origin: Name?, style: Style }

const max_string_size = 255

// In a dashboard, an owner is whole if it already ends in the origin.
pub fn Context.owner(self, word: Str) -> Name fails Unreadable {
  is_whole = @style == :dashboard and @origin is some(origin) and is_spelled_within(word, origin)
  @read_name(word, is_whole)
}

// In a dashboard, a target is whole if it has a dot anywhere.
pub fn Context.target(self, word: Str) -> Name fails Unreadable {
  @read_name(word, @style == :dashboard and word.has('.'))
}

pub fn is_spelled_within(word: Str, origin: Name) -> Bool {
  name.parse(word).is_within(origin) catch _ { false }
}

fn Context.read_name(self, word: Str, is_whole: Bool) -> Name fails Unreadable {
  {
    if is_whole or word.ends_with(".") { return name.parse(word) }
    origin = @origin else fail Unreadable { message: "Give the domain that “{word}” belongs to." }
    if word == "@" { origin } else { name.parse_under(word, origin) }
  } catch name.BadName(e) {
    fail Unreadable { message: "“{word}” isn't a name. {e.message}" }
  }
}

// RFC 4592 leaves it undefined what a delegated wildcard means, and BIND refuses to load one.
pub fn check_owner(owner: Name, kind: Kind) fails Unreadable {
  if owner.is_wildcard() and kind is :ns | :soa {
    fail Unreadable { message: "A wildcard can't be delegated, or be the top of a zone." }
  }
}

// Dashboards and people leave the quotes off free text, and mean its semicolons and parentheses.
pub fn quote_if_bare(kind: Kind, value: Str) -> Text {
  if kind is :txt | :spf and is_bare(value) { return words.quote(value) }
  if kind == :caa and value.words_n(3) is [flags, tag, text] and is_bare(text) {
    is_one_word = (words.split(text) == [text]) catch _ { false }
    if not is_one_word { return "{flags} {tag} {words.quote(text)}" }
  }

  value
}

// Quoted strings may be in parentheses, and may then begin on the next line.
fn is_bare(text: Str) -> Bool {
  text != "(" and not text.trim_prefix("(").trim().starts_with(`"`)
}

// What a value has that's written as a dashboard would write it, if anything.
pub fn dashboard_sign(kind: Kind, parts: [Text]) -> Text? {
  if kind is :txt | :spf and not parts.is_empty() and is_bare(parts.join(" ")) {
    return "a TXT value with no quotes"
  }

  // An SOA record's mailbox is read as a target too.
  positions: List<Int> = if kind == :soa { [0, 1] } else { [try target_position(kind)] }
  targets = positions.filter_map(at => Text(try parts.get(at)))
  target = try targets.first_where(word => word.has('.') and not word.ends_with("."))
  "the target “{target}”, with no final dot"
}

// Reads seconds, or a time with units such as 1h30m.
pub fn parse_ttl(word: Str) -> Ttl? {
  var total = 0, number: Ttl? = none
  for byte in word.lower_ascii().bytes {
    if byte.to_digit(10) is some(digit) {
      number = try Ttl.of((number else 0) * 10 + digit)
    } else {
      total = try Ttl.of(total + (try number.take()) * (try seconds_in(byte)))
    }
  }

  if word.is_empty() { none } else { Ttl.of(total + (number else 0)) }
}

pub fn read_ttl(word: Str) -> Ttl fails Unreadable {
  parse_ttl(word) else fail Unreadable { message: "“{word}” isn't a TTL, such as 300 or 1h." }
}

table seconds_in(unit: u8) -> Int? {
  's'  => 1
  'm'  => 60
  'h'  => 3600
  'd'  => 86_400
  'w'  => 604_800
  else => none
}

// What a value of each kind looks like, for hints and messages.
pub table example(kind: Kind) -> Str {
  :a                      => "192.0.2.10"
  :aaaa                   => "2001:db8::10"
  :cname or :ns or :ptr   => "host.example.net"
  :alias or :flattened    => "host.example.net"
  :a_alias or :aaaa_alias => "host.example.net"
  :mx                     => "10 mail.example.net"
  :txt or :spf            => "v=spf1 -all"
  :srv                    => "10 5 443 host.example.net"
  :caa                    => `0 issue "ca.example.net"`
  :https or :svcb         => `1 . alpn="h2"`
  :tlsa                   => "3 1 1 0c72ac70"
  :sshfp                  => "4 2 9d1a6b3e"
  :naptr                  => `100 10 "s" "SIP+D2T" "" sip.example.net`
  :hinfo                  => `"PC" "Linux"`
  :loc                    => "52 22 N 4 53 E 0m"
  :ds                     => "2371 13 2 1f987cc6"
  :soa                    => "ns.example.net admin.example.net 1 2h 15m 2w 5m"
}

// Which word of a value is its target, for the kinds that have one.
pub table target_position(kind: Kind) -> Size? {
  :cname or :ns or :ptr or :soa            => 0
  :alias or :a_alias or :aaaa_alias or :flattened => 0
  :mx or :https or :svcb                   => 1
  :srv                                     => 3
  :naptr                                   => 5
  :a or :aaaa or :txt or :spf or :caa      => none
  :tlsa or :sshfp or :hinfo or :loc or :ds => none
}

pub fn Context.value(self, kind: Kind, parts: [Text]) -> Value fails Unreadable {
  read = match kind {
    :a | :aaaa => address(kind, parts)
    :cname | :alias | :a_alias | :aaaa_alias | :flattened | :ns | :ptr => if parts == ["."] {
      none
    } else {
      @pointer(parts, numbers: 0)
    }
    :mx => @pointer(parts, numbers: 1)
    :srv => @pointer(parts, numbers: 3)
    :https | :svcb => @service(parts)
    :naptr => if parts.size == 6 { @around_target(parts, 5) } else { none }
    :soa => @start_of_authority(parts)
    :txt | :spf => as_written(parts.flat_map(part => strings(part)))
    :caa | :tlsa | :sshfp | :hinfo | :loc | :ds => as_written(parts)
  }

  read else fail Unreadable { message: "{kind.text()} needs a value such as {example(kind)}" }
}

fn as_written(parts: [Text]) -> Value? {
  if parts.is_empty() { none } else { Value { before: parts.join(" ") } }
}

fn address(kind: Kind, parts: [Text]) -> Value? {
  [word] = parts else return none
  found = try addr.parse(word)
  if (found is :v4(_)) == (kind == :a) { Value { before: "{found}" } } else { none }
}

fn is_u16(word: Str) -> Bool { word.parse_digits(10) is some(number) and number <= 65_535 }

// Some numbers, and then a name.
fn Context.pointer(self, parts: [Text], numbers: Int = 0) -> Value? fails Unreadable {
  if parts.size != numbers + 1 or not parts[..numbers].all(part => is_u16(part)) { return none }
  @around_target(parts, numbers)
}

fn Context.service(self, parts: [Text]) -> Value? fails Unreadable {
  if parts.size >= 2 and is_u16(parts[0]) { @around_target(parts, 1) } else { none }
}

// A lone dot stands for no target, as in the MX record of a domain that takes no mail.
fn Context.around_target(self, parts: [Text], at: Int) -> Value fails Unreadable {
  if parts[at] == "." { return Value { before: parts.join(" ") } }
  Value {
    before: parts[..at].join(" "),
    target: @target(parts[at]),
    after: parts[at + 1..].join(" "),
  }
}

fn Context.start_of_authority(self, parts: [Text]) -> Value? fails Unreadable {
  [server, mailbox, serial, _, _, _, _] = parts else return none
  _ = try u32.of(try serial.parse_digits(10))
  if not parts[3..].all(part => parse_ttl(part) is not none) { return none }

  // A whole mailbox is kept as it's written, since it may have an escaped dot or a plus sign.
  contact: Text = if mailbox.ends_with(".") { mailbox } else { "{@target(mailbox).text()}." }
  Value { target: @target(server), after: "{contact} {parts[2..].join(" ")}" }
}

// Quotes a word of a TXT record. One that's too long for a string is cut into several, which
// dashboards do unseen and servers need.
pub fn strings(word: Str) -> List<Text> {
  is_quoted = word.starts_with(`"`)
  if not is_quoted and word.has('"') { return strings(words.quote(word)) }

  var pieces: List<Text> = [""], size = 0
  for unit in escapes.units(if is_quoted { word[1..word.size - 1] } else { word }) {
    unit_size = if escapes.is_escape(unit) and unit.size == unit.char_count() {
      1
    } else {
      unit.size
    }

    if size + unit_size > max_string_size {
      pieces.push("")
      size = 0
    }

    pieces[pieces.size - 1].add(unit)
    size += unit_size
  }

  pieces.map(piece => "\"{piece}\"")
}
