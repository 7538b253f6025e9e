import ../dns/helpers { named }

fn context(style: Style) -> Context { Context { origin: named("acme.example"), style } }

fn read(kind: Kind, text: Str) -> Text { context(:zone_file).value(kind, words.split(text)).text() }

test "a time is in seconds, or has units" {
  expect parse_ttl("300") == 300 and parse_ttl("1H30m") == 5400 and parse_ttl("2w") == 1_209_600
  expect parse_ttl("2147483647") == 2_147_483_647
  expect parse_ttl(each("", "h", "5x", "-1", "2147483648", "99999999999999999999w")) is none
}

test "in a zone file, a name with no final dot is relative, even if it looks whole" {
  file = context(:zone_file)
  expect file.owner("www.acme.example") == named("www.acme.example.acme.example")
  expect file.target("cdn.example.net") == named("cdn.example.net.acme.example")
  expect file.target("cdn.example.net.") == named("cdn.example.net")
}

test "in a dashboard, whole names need no final dot" {
  rows = context(:dashboard)
  expect rows.owner(each("db.dev", "db.dev.acme.example")) == named("db.dev.acme.example")
  expect rows.target("cdn.example.net") == named("cdn.example.net")
  expect rows.target("www") == named("www.acme.example")
}

test "each kind's example can be read" {
  for kind in Kind.all { expect not read(kind, example(kind)).is_empty() }
}

test "a value is tidied, and its target made whole" {
  expect read(:aaaa, "2001:DB8:0:0::1") == "2001:db8::1"
  expect read(:srv, "1 2  443 sip") == "1 2 443 sip.acme.example."
  expect read(:https, `1 @ alpn="h2"`) == `1 acme.example. alpn="h2"`
  expect read(:mx, "0 .") == "0 ."
  expect read(:txt, `a "b c"`) == `"a" "b c"`
  expect read(:soa, `ns admin 7 2h 15m 2w 5m`)
    == "ns.acme.example. admin.acme.example. 7 2h 15m 2w 5m"
}

test "a value of the wrong shape is refused" {
  expect read(:a, each("", "192.0.2.256", "2001:db8::1", "192.0.2.1 x")) fails Unreadable { .. }
  expect read(:mx, each("mail", "70000 mail", "10")) fails Unreadable { .. }
  expect read(:cname, each(".", "a b", "http://a/")) fails Unreadable { .. }
}

test "a long text is cut into strings of 255 bytes, and never inside an escape" {
  expect read(:txt, "a".repeat(256)) == "\"{"a".repeat(255)}\" \"a\""
  expect read(:txt, "\"{"a".repeat(254)}\\059b\"") == "\"{"a".repeat(254)}\\059\" \"b\""
}
