import ../dns/helpers { named }
import ../plan/generated { zones_of }

fn typed(text: Str) -> Text {
  read_name(zones_of("db.prod A 192.0.2.1"), named("acme"), text).text()
}

test "a short name is put under the domain, and another company's isn't" {
  expect typed(each("new.prod", "New.Prod.Acme", "https://new.prod.acme:8443/a")) == "new.prod.acme"
  expect typed("www") == "www.acme"
  expect typed("www.example.net") == "www.example.net"
  expect typed("new.prod.") == "new.prod"
  expect typed("two words") fails Unreadable { .. }
}

fn value(kind: Kind, text: Str) -> Text {
  read_value(zones_of("db.prod A 192.0.2.1"), named("acme"), kind, text).text()
}

test "a typed target may be short, and typed text may be bare" {
  expect value(:mx, "10 db.prod") == "10 db.prod.acme."
  expect value(:cname, "db.prod.") == "db.prod." and value(:cname, "@") == "acme."
  expect value(:cname, "cdn.example.net") == "cdn.example.net."
  expect value(:txt, "v=DMARC1; p=none") == `"v=DMARC1; p=none"`
}
