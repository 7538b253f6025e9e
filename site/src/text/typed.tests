import ../dns/helpers { named }
import ../plan/generated { Action, zones_after, zones_of }
import ./reader { read_zones }

// The plan has moved "prod" to "live".
fn scope() -> Scope {
  Scope(zones_of("db.prod A 192.0.2.1"), zones_of("db.live A 192.0.2.1"), none)
}

fn typed(text: Str) -> Text { scope().read_name(text).text() }

test "a short name is put under the domain, and another company's isn't" {
  expect typed(each("new.prod", "New.Prod.Acme", "https://new.prod.acme:8443/a")) == "new.prod.acme"
  expect typed("db.live") == "db.live.acme" and typed("@") == "acme"
  expect typed("www") == "www.acme"
  expect typed("www.example.net") == "www.example.net"
  expect typed("new.prod.") == "new.prod"
  expect typed("two words") fails Unreadable { .. }
}

fn value(kind: Kind, text: Str) -> Text { scope().read_value(named("acme"), kind, text).text() }

test "a typed target may be short, and typed text may be bare" {
  expect value(:mx, "10 db.prod") == "10 db.prod.acme."
  expect value(:cname, "db.prod.") == "db.prod." and value(:cname, "@") == "acme."
  expect value(:cname, "cdn.example.net") == "cdn.example.net."
  expect value(:txt, "v=DMARC1; p=none") == `"v=DMARC1; p=none"`
}

test "a name with a dot is only short if all that follows its first part exists" {
  expect typed("a.db.prod") == "a.db.prod.acme" and typed("a.b.prod") == "a.b.prod"
  expect typed("https://db.prod/") == "db.prod" and typed("https://db/") == "db.acme"
}

test "a record's own name, or a move's, is short if its last part is a branch" {
  expect scope().read_own_name(each("a.b.prod", "https://a.b.prod/")) == named("a.b.prod.acme")
  expect scope().read_own_name("a.example.net") == named("a.example.net")
}

test "a name is read in the domain that it's near, and a target with no dot in its own zone" {
  zones = zones_of("eu NS ns.other.\n$ORIGIN eu.acme.\nlb A 192.0.2.1\n$ORIGIN beta.\na.b TXT x")
  (first, second) = (Scope(zones, zones, none), Scope(zones, zones, named("a.b.beta")))
  expect first.read_name("x.lb.eu") == named("x.lb.eu.acme")
  expect first.read_name("x.b") == named("x.b") and second.read_name("x.b") == named("x.b.beta")
  for (text, meant) in [("lb", "lb.eu.acme"), ("@", "eu.acme"), ("lb.eu", "lb.eu.acme")] {
    expect first.read_value(named("eu.acme"), :cname, text).target == named(meant)
  }
}

test "a value may have no target, and one that's no name is refused" {
  expect value(:mx, "0 .") == "0 ."
  expect value(:mx, each("10", "10 a..b", "a b")) fails Unreadable { .. }
}

test "a list of names may give a kind after each" {
  expect scope().read_queries("www mx mx, txt api").map(query => query.text())
    == ["www.acme MX", "mx.acme A", "txt.acme A", "api.acme A"]
}

// Most of these are branches of the generated zones too, so that a name can be read both ways.
table Part | text: Str {
  a        | "a"
  b        | "b"
  star     | "*"
  domain   | "acme"
  other    | "other"
}

type Parts = List<Part> where 1 <= it.size <= 4
type Form = plain | capitals | final_dot | web_address

fn Form.write(self, host: Str) -> Text {
  match self {
    :plain => host
    :capitals => host.upper_ascii()
    :final_dot => "{host}."
    :web_address => "https://{host}/a.b"
  }
}

// README.md's rule for a typed name, worked out from spellings alone.
fn meaning(owners: [Text], host: Str, form: Form) -> Text {
  if form == :final_dot or ".{host}".ends_with(".acme") { return host }
  rest = host.cut('.').1 else return "{host}.acme"
  exists = owners.any(owner => ".{owner}".ends_with(".{rest}.acme"))
  if exists and form != :web_address { "{host}.acme" } else { host }
}

const kinds_with_target: List<Kind> = [:cname, :ns, :ptr, :mx, :srv, :https, :svcb, :naptr, :soa]

// A value of this kind, with `target` in its place.
fn pointing(kind: Kind, target: Str) -> Text {
  match kind {
    :mx => "10 {target}"
    :srv => "10 5 443 {target}"
    :https | :svcb => "1 {target} alpn=h2"
    :naptr => "100 10 s SIP+D2T x {target}"
    :soa => "{target} admin.other. 1 2h 15m 2w 5m"
    else => target
  }
}

test "a name means the same wherever it's typed, and is only ours if the rule says so" (
  past: List<Action>,
  plan: List<Action>,
  names: List<(Parts, Form)>,
) {
  (today, planned) = (zones_after(past), zones_after(past + plan))
  owners = (today.records + planned.records).map(record => record.name.text())
  reader = Scope(today, planned, none)
  for (parts, form) in names {
    host = parts.map(part => part.text).join(".")
    (text, meant) = (form.write(host), named(meaning(owners, host, form)))
    expect reader.read_name(text) == meant
    expect reader.read_queries(text) == [Query { name: meant, kind: :a }]
    for kind in kinds_with_target {
      expect reader.read_value(named("acme"), kind, pointing(kind, text)).target == meant
    }
  }
}

test "a bare value keeps its semicolons and parentheses" {
  expect value(:caa, "0 issue ca.example; validationmethods=dns-01")
    == `0 issue "ca.example; validationmethods=dns-01"`
  expect value(:caa, "0 issuewild ;") == `0 issuewild ";"`
  expect value(:txt, "(c) Acme; do not delete") == `"(c) Acme; do not delete"`
}

table Mark  | text: Str {
  word      | "ab"
  space     | " "
  semicolon | ";"
  open      | "("
  close     | ")"
  equals    | "="
}

test "free text with no quotes is kept whole, whether it's typed or in a dashboard's row" (
  marks: List<Mark>,
) {
  (kind, start): (Kind, Str) = each((:txt, ""), (:spf, ""), (:caa, "0 issue "))
  text = "{marks.map(mark => mark.text).join("")}z".trim()
  row = read_zones("@ {kind.text()} {start}{text}", named("acme"), :dashboard)
  expect row.records.map(it => it.value.text()) == [value(kind, "{start}{text}")]

  // Long text is cut into several strings, and a single word may go without quotes.
  written = row.records[0].value.text().replace(`" "`, "")
  expect written == "{start}\"{text}\""
    or (written == "{start}{text}" and words.split(text) == [text])
}
