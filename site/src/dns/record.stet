// A DNS record, and the zone that holds it.
import json { Json }
import ./name { Name }

pub type Kind =
  | a
  | aaaa
  | cname
  | mx
  | txt
  | ns
  | srv
  | caa
  | ptr
  | https
  | svcb
  | tlsa
  | sshfp
  | naptr
  | spf
  | hinfo
  | loc
  | ds
  | soa

pub Kind is Json

pub fn Kind.text(self) -> Text { @name.upper_ascii() }

pub fn Kind.parse(word: Str) -> Kind? { Kind.from_name(word.lower_ascii()) }

pub fn Kind.is_address(self) -> Bool { self is :a | :aaaa }

// Seconds, up to the limit in RFC 2181.
pub type Ttl = Int where 0 <= it <= 2_147_483_647

pub const default_ttl: Ttl = 3600

// What a record says. If that includes another name, it's kept apart from the words on each side,
// so that it can be followed and repointed.
pub data Value { before: Text = "", target: Name? = none, after: Text = "" }
pub Value is Json

// The value as a zone file has it, with a final dot on its target.
pub fn Value.text(self) -> Text {
  target = @target.map(name => "{name.text()}.") else ""
  [@before, target, @after].filter(part => not part.is_empty()).join(" ")
}

// What a provider keeps with a record, besides what it answers. `fields` is a JSON object of a
// Route 53 set's other fields.
pub type Provider = cloudflare(tags: Text, is_proxied: Bool) | route53(fields: Text)
pub Provider is Json

// `zone` is the name at the top of the zone whose file has this record. A record keeps its `id`
// when it's moved or edited, so a plan can be compared with what was pasted.
pub data Record {
  key id: Int,
  zone: Name,
  name: Name,
  kind: Kind,
  ttl: Ttl,
  value: Value,
  provider: Provider? = none,
} where name.is_within(zone)

pub Record is Json

pub fn Record.alias_target(self) -> Name? {
  if @kind == :cname { @value.target } else { none }
}

pub fn Record.is_proxied(self) -> Bool { @provider is some(:cloudflare(_, true)) }

// An NS record at the top of a zone only lists that zone's own servers. Anywhere else, it hands
// its name and all that's beneath it to another server.
pub fn Record.is_delegation(self) -> Bool { @kind == :ns and @name != @zone }

// Two records with the same content are one record to a server, whatever their TTLs are.
pub data Content { zone: Name, name: Name, kind: Kind, value: Value }
pub Content is Json

pub fn Record.content(self) -> Content {
  Content { zone: @zone, name: @name, kind: @kind, value: @value }
}

pub fn Content.record(self, id: Int, ttl: Ttl, provider: Provider? = none) -> Record {
  require @name.is_within(@zone)

  Record { id, zone: @zone, name: @name, kind: @kind, ttl, value: @value, provider }
}

test "a value is written with its target in place" {
  mail = name.parse("mail.acme.example")
  expect Value { before: "10", target: mail }.text() == "10 mail.acme.example."
  expect Value { before: "192.0.2.1" }.text() == "192.0.2.1"
}

expect Kind.parse("Cname") == :cname and Kind.parse("DNAME") is none
