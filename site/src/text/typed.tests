import ../dns/helpers { named }
import ../plan/generated { zones_of }

// The plan has moved "prod" to "live".
fn scope() -> Scope {
  Scope(zones_of("db.prod A 192.0.2.1"), zones_of("db.live A 192.0.2.1"), none)
}

fn typed(text: Str) -> Text { scope().read_name(text).text() }

test "a short name is put under the domain, and another company's isn't" {
  expect typed(each("new.prod", "New.Prod.Acme", "https://new.prod.acme:8443/a")) == "new.prod.acme"
  expect typed("db.live") == "db.live.acme" and typed("@") == "acme"
  expect typed("www") == "www.acme"
  expect typed("www.example.net") == "www.example.net"
  expect typed("new.prod.") == "new.prod"
  expect typed("two words") fails Unreadable { .. }
}

fn value(kind: Kind, text: Str) -> Text { scope().read_value(named("acme"), kind, text).text() }

test "a typed target may be short, and typed text may be bare" {
  expect value(:mx, "10 db.prod") == "10 db.prod.acme."
  expect value(:cname, "db.prod.") == "db.prod." and value(:cname, "@") == "acme."
  expect value(:cname, "cdn.example.net") == "cdn.example.net."
  expect value(:txt, "v=DMARC1; p=none") == `"v=DMARC1; p=none"`
}

test "a list of names may give a kind after each" {
  expect scope().read_queries("www mx mx, txt api").map(query => query.text())
    == ["www.acme MX", "mx.acme A", "txt.acme A", "api.acme A"]
}
