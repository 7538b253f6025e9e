import ../dns/helpers { named, rows_of }
import ./reader
import ./reading { Reading }
import ./sources { with_file }
import ./writer

pub const soa_set = `{"Name":"acme.com.","Type":"SOA","TTL":900,"ResourceRecords":[{"Value":"ns1.dns.example. admin.acme.com. 1 7200 900 1209600 86400"}]}`

// An export of acme.com, with its SOA and NS records and then these sets, one to a line.
pub fn export_of(sets: [Text]) -> Text {
  all = [Text(soa_set), set_of("acme.com.", "NS", "ns1.dns.example.")] + sets
  "\{\"ResourceRecordSets\":[\n{all.join(",\n")}\n]}"
}

// `more` is some other fields, as they're written in JSON.
pub fn set_of(owner: Str, kind: Str, value: Str, more: Str = "") -> Text {
  own = json.fill(
    `{"Name":?,"Type":?,"TTL":60,"ResourceRecords":[{"Value":?}]}`,
    owner,
    kind,
    value,
  )
  with_fields(own, more)
}

pub fn alias_set(owner: Str, kind: Str, target: Str, more: Str = "") -> Text {
  own = json.fill(
    `{"Name":?,"Type":?,"AliasTarget":{"HostedZoneId":"Z2FDTNDATAQYW2","DNSName":?,"EvaluateTargetHealth":false}}`,
    owner,
    kind,
    target,
  )
  with_fields(own, more)
}

fn with_fields(set: Str, more: Str) -> Text {
  if more.is_empty() { set } else { "{set.trim_suffix("}")},{more}}" }
}

fn read(text: Str, domain: Name? = none) -> Reading { reader.read_zones(text, domain, none) }

fn rows(sets: [Text]) -> List<Text> { rows_of(read(export_of(sets)).records[2..]) }

test "an export's names are whole, with or without a final dot" {
  expect rows([
    set_of("WWW.acme.com", "CNAME", "localhost"),
    set_of(`\052.acme.com.`, "MX", "10 mx.mail.example"),
    set_of(`0\05725.acme.com.`, "CNAME", `1.0\05725.acme.com.`),
  ])
    == [
      "acme.com www.acme.com CNAME localhost",
      "acme.com *.acme.com MX 10 mx.mail.example",
      "acme.com 0/25.acme.com CNAME 1.0/25.acme.com",
    ]
}

test "a text's octal codes become a zone file's decimal ones" {
  expect rows([set_of("acme.com", "TXT", `"caf\351; \\351" "b"`)])
    == [`acme.com acme.com TXT "caf\233; \\351" "b"`]
}

test "the SOA record names the zone, or else the form's domain does" {
  expect read(export_of([]), domain: named("com")).records.all(it => it.zone == named("acme.com"))

  bare = "\u{feff}\n \{\"ResourceRecordSets\":[{set_of("a.acme.com", "A", "192.0.2.1")}]}"
  expect rows_of(read(bare, domain: named("acme.com")).records)
    == ["acme.com a.acme.com A 192.0.2.1"]
  expect read(bare).records.is_empty()
    and read(bare).problems[0].message.ends_with("give its domain.")
}

test "an export that's broken or cut short is refused whole, with the reason" {
  start = export_of([]).trim_suffix("}")
  (text, reason): (Text, Str) = each(
    (Text(start), "broken JSON"),
    ("{start}}{start}}", "broken JSON"),
    ("{start},\"NextToken\":\"abc\"}", "it has NextToken"),
    ("{start},\"IsTruncated\":true}", "IsTruncated is true"),
    (Text(`{"HostedZones":[]}`), "no list of ResourceRecordSets"),
  )

  expect read(text).records.is_empty() and read(text).problems.map(it => it.extent) == [:export]
  expect read(text).problems[0].message.contains(reason)
  expect read("{start},\"IsTruncated\":false,\"NextToken\":null}").problems.is_empty()
}

test "a set that can't be read is named and left out whole, and the rest are kept" {
  (bad, message): (Text, Str) = each(
    (set_of("x.acme.com", "DNAME", "y"), "x.acme.com DNAME can't be read. “DNAME” isn't a type"),
    (set_of("x.other", "A", "192.0.2.1"), "x.other A can't be read. It's outside acme.com."),
    (set_of("@", "A", "192.0.2.1"), "isn't a name"),
    (set_of("x.acme.com", "CNAME", "@"), "isn't a whole name"),
    (set_of("x.acme.com", "TXT", "\"a\nb\""), "can't have a line break"),
    (set_of("x.acme.com", "TXT", `"a" ; "b"`), "a semicolon outside quotes"),
    (set_of(`\052.acme.com`, "NS", "ns.other"), "*.acme.com NS can't be read. A wildcard"),
    (set_of("x.acme.com", "SOA", "a b 1 1 1 1 1"), "a file has one zone"),
    (set_of("acme.com", "SOA", "a b 1 1 1 1 1"), "already has an SOA record"),
    (set_of("x.acme.com", "A", "192.0.2.1").replace("60", "-1"), "Its TTL has to be"),
    (set_of("x.acme.com", "A", "192.0.2.1").replace("]", `,{"Value":"2"}]`), "A needs a value"),
    (Text(`{"Name":"x.acme.com","Type":"A"}`), "Its ResourceRecords is needed."),
    (alias_set("x.acme.com", "TXT", "y.other"), "can only be read for A or AAAA"),
    (
      alias_set("x.acme.com", "A", "y.other", more: `"ResourceRecords":[{"Value":"1"}]`),
      "It has both",
    ),
    (Text("[7]"), "with no name can't be read. It has to be an object."),
  )

  reading = read(export_of([bad, set_of("z.acme.com", "A", "192.0.2.9")]))
  expect reading.records.map(it => (it.id, it.kind)) == [(0, :soa), (1, :ns), (2, :a)]
  expect reading.problems.map(it => (it.line, it.extent)) == [(4, :set)]
  expect reading.problems[0].message.contains(message)
}

test "an export is read by itself, among other files" {
  text = with_file(with_file("www A 192.0.2.1", export_of([Text("\{}")])), "bad")
  reading = read(text, domain: named("beta"))
  expect reading.records.map(it => it.zone.text()) == ["beta", "acme.com", "acme.com"]
  expect reading.problems.map(it => it.line) == [6, 9]
}

test "a set's other fields are written in a comment, and read back" (note: Text) {
  more = "\"HealthCheckId\":{json.quote("{note}; cf_tags=a\u{a0}").replace("\u{a0}", `\u00a0`)},\"Weight\":null"
  record = read(export_of([set_of("a.acme.com", "A", "192.0.2.1", more: more)])).records[2]
  expect record.provider is some(:route53(fields, _)) and fields.starts_with(`{"HealthCheckId":`)
  expect read("$ORIGIN acme.com.\n{writer.line(record)}").records == [Record { ..record, id: 0 }]
}

test "a line whose Route 53 fields are broken isn't read without them" {
  expect read(`a A 192.0.2.1 ; route53={"Weight":`, domain: named("acme")).problems.size == 1
}

test "an alias covers its own type, and reads back with its target's other fields" {
  (word, kind): (Str, Kind) = each(("A", :a_alias), ("AAAA", :aaaa_alias))
  record = read(export_of([alias_set("acme.com", word, "d1.cloudfront.net")])).records[2]
  expect record.kind == kind and record.value.target == named("d1.cloudfront.net")
  expect writer.line(record).ends_with(
    ` IN ALIAS d1.cloudfront.net. ; route53={"Type":"`
      + word
      + `","AliasTarget":{"HostedZoneId":"Z2FDTNDATAQYW2","EvaluateTargetHealth":false}}`
  )
  expect read("$ORIGIN acme.com.\n{writer.line(record)}").records == [Record { ..record, id: 0 }]
}

test "a choice is labelled with its policy, and reads back" {
  (more, label): (Str, Str) = each(
    (`"Weight":90`, "b, weight 90"),
    (`"Weight":0`, "b, weight 0"),
    (`"Region":"us-east-1","HealthCheckId":"h1"`, "b, region us-east-1"),
    (`"Failover":"PRIMARY"`, "b, failover PRIMARY"),
    (`"GeoLocation":{"CountryCode":"US","SubdivisionCode":"WA"}`, "b, location US WA"),
    (`"GeoLocation":{"CountryCode":"*"}`, "b, location default"),
    (`"GeoProximityLocation":{"AWSRegion":"eu-west-1","Bias":5}`, "b, near eu-west-1 bias 5"),
    (`"CidrRoutingConfig":{"CollectionId":"c8c0","LocationName":"office"}`, "b, CIDR office"),
    (`"MultiValueAnswer":true`, "b, multivalue"),
    (`"Weight":null`, "b"),
  )

  set = set_of("a.acme.com", "A", "192.0.2.1", more: `"SetIdentifier":"b",` + more)
  record = read(export_of([set])).records[2]
  expect record.label()?.text() == label
  expect read("$ORIGIN acme.com.\n{writer.line(record)}").records == [Record { ..record, id: 0 }]
}
