// A DNS record, and the zone that holds it.
import json { Json }
import ./name { Name }

// The four after `cname` are provider aliases, which a provider's own servers follow: the type
// ALIAS, Route 53's alias for each kind of address, and Cloudflare's CNAME at the top of a zone.
pub type Kind =
  | a
  | aaaa
  | cname
  | alias
  | a_alias
  | aaaa_alias
  | flattened
  | mx
  | txt
  | ns
  | srv
  | caa
  | ptr
  | https
  | svcb
  | tlsa
  | sshfp
  | naptr
  | spf
  | hinfo
  | loc
  | ds
  | soa

pub Kind is Json

pub fn Kind.text(self) -> Text {
  match self {
    :a_alias => "A ALIAS"
    :aaaa_alias => "AAAA ALIAS"
    :flattened => "CNAME"
    else => @name.upper_ascii()
  }
}

// The type that a zone file gives it. A comment says the rest.
pub fn Kind.written(self) -> Kind {
  match self {
    :a_alias | :aaaa_alias => :alias
    :flattened => :cname
    else => self
  }
}

pub fn Kind.parse(word: Str) -> Kind? {
  kind = try Kind.from_name(word.lower_ascii())
  if kind.written() == kind { kind } else { none }
}

pub fn Kind.is_provider_alias(self) -> Bool { self is :alias | :a_alias | :aaaa_alias | :flattened }

pub fn Kind.is_alias(self) -> Bool { self == :cname or @is_provider_alias() }

// Whether this is a provider alias that a lookup of `asked` follows.
pub fn Kind.covers(self, asked: Kind) -> Bool {
  match self {
    :alias | :flattened => asked.is_address()
    :a_alias => asked == :a
    :aaaa_alias => asked == :aaaa
    else => false
  }
}

// Whether a record of this kind is one for that type, as itself or by covering it.
pub fn Kind.is_for(self, asked: Kind) -> Bool {
  if @is_provider_alias() { @covers(asked) } else { self == asked }
}

// The lookup that shows what a record of this kind does. To ask for an alias wouldn't follow it.
pub fn Kind.asked_as(self) -> Kind {
  if self == :aaaa_alias { :aaaa } else if @is_alias() { :a } else { self }
}

pub fn Kind.is_address(self) -> Bool { self is :a | :aaaa }

// Seconds, up to the limit in RFC 2181.
pub type Ttl = Int where 0 <= it <= 2_147_483_647

pub const default_ttl: Ttl = 3600

// What a record says. If that includes another name, it's kept apart from the words on each side,
// so that it can be followed and repointed.
pub data Value { before: Text = "", target: Name? = none, after: Text = "" }
pub Value is Json

// The value as a zone file has it, with a final dot on its target.
pub fn Value.text(self) -> Text {
  target = @target.map(name => "{name.text()}.") else ""
  [@before, target, @after].filter(part => not part.is_empty()).join(" ")
}

// What a provider keeps with a record, besides what it answers. `fields` is a JSON object of a
// Route 53 set's other fields, and `policy` says how they route it, as in "weight 90".
pub type Provider = cloudflare(tags: Text, is_proxied: Bool) | route53(fields: Text, policy: Text?)
pub Provider is Json

// `zone` is the name at the top of the zone whose file has this record. A record keeps its `id`
// when it's moved or edited, so a plan can be compared with what was pasted. `choice` is the
// SetIdentifier of a routed record.
pub data Record {
  key id: Int,
  zone: Name,
  name: Name,
  kind: Kind,
  ttl: Ttl,
  value: Value,
  choice: Text? = none,
  provider: Provider? = none,
} where name.is_within(zone)

pub Record is Json

pub fn Record.is_proxied(self) -> Bool { @provider is some(:cloudflare(_, true)) }

// Whether a standard server can't serve it.
pub fn Record.needs_provider(self) -> Bool { @kind.is_provider_alias() or @choice is not none }

// What a choice is known by.
pub data Label { id: Text, policy: Text? }

// As in "blue, weight 90".
pub fn Label.text(self) -> Text {
  if @policy is some(policy) { "{@id}, {policy}" } else { @id }
}

pub fn Record.label(self) -> Label? {
  Label {
    id: try @choice,
    policy: if @provider is some(:route53(_, policy)) { policy } else { none },
  }
}

// An NS record at the top of a zone only lists that zone's own servers. Anywhere else, it hands
// its name and all that's beneath it to another server.
pub fn Record.is_delegation(self) -> Bool { @kind == :ns and @name != @zone }

// Two records with the same content are one record to a server, whatever their TTLs are.
pub data Content { zone: Name, name: Name, kind: Kind, value: Value, choice: Text? = none }
pub Content is Json

pub fn Record.content(self) -> Content {
  Content { zone: @zone, name: @name, kind: @kind, value: @value, choice: @choice }
}

pub fn Content.record(self, id: Int, ttl: Ttl, provider: Provider? = none) -> Record {
  require @name.is_within(@zone)

  Record {
    id,
    zone: @zone,
    name: @name,
    kind: @kind,
    ttl,
    value: @value,
    choice: @choice,
    provider,
  }
}

test "a value is written with its target in place" {
  mail = name.parse("mail.acme.example")
  expect Value { before: "10", target: mail }.text() == "10 mail.acme.example."
  expect Value { before: "192.0.2.1" }.text() == "192.0.2.1"
}

expect Kind.parse("Cname") == :cname and Kind.parse("DNAME") is none
expect Kind.parse("ALIAS") == :alias and Kind.parse("flattened") is none
