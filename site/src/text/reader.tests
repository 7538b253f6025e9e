import ../dns/helpers { named }
import ../dns/record { Content, Ttl }
import ./sources { with_file }

fn read(text: Str, domain: Str = "") -> Reading {
  read_zones(text, if domain.is_empty() { none } else { named(domain) }, none)
}

fn Reading.rows(self) -> List<Text> {
  @records.map(it => "{it.name.text()} {it.ttl} {it.kind.text()} {it.value.text()}")
}

fn Reading.zones(self) -> List<Text> { @records.map(it => it.zone.text()) }

fn Reading.bad_lines(self) -> List<Int> { @problems.map(problem => problem.line) }

test "a zone file is read with its directives, comments and carried names" {
  reading = read("""
    $ORIGIN acme.example.
    $TTL 1h
    @ IN SOA ns1 admin ( 7 ; serial
        2h 15m 2w 5m )
      MX 10 mail
    WWW IN 60 CNAME lb.dev ; no final dot
    $ORIGIN dev
    lb 90 in a 192.0.2.1
    """)

  expect reading.problems.is_empty() and reading.zones().all(zone => zone == "acme.example")
  expect reading.rows() == [
    "acme.example 3600 SOA ns1.acme.example. admin.acme.example. 7 2h 15m 2w 5m",
    "acme.example 3600 MX 10 mail.acme.example.",
    "www.acme.example 60 CNAME lb.dev.acme.example.",
    "lb.dev.acme.example 90 A 192.0.2.1",
  ]
}

test "a dashboard's rows are read without final dots or quotes" {
  text = "# copied\r\n  www.acme.example\tCNAME\tcdn.example.net\r\n_dmarc 60 TXT v=DMARC1; p=none"
  expect read(text, domain: "acme.example").rows() == [
    "www.acme.example 3600 CNAME cdn.example.net.",
    `_dmarc.acme.example 60 TXT "v=DMARC1; p=none"`,
  ]
}

test "a piece of a zone file is known by a line that leaves its name out" {
  expect read("www IN A 192.0.2.1\n    IN A 192.0.2.2", domain: "acme").rows()
    == ["www.acme 3600 A 192.0.2.1", "www.acme 3600 A 192.0.2.2"]
}

test "each SOA record begins a zone, and the first gives the domain" {
  reading = read("""
    acme.example. NS ns.example.net.
    acme.example. SOA ns. admin. 1 1 1 1 1
    shop.eu A 192.0.2.1
    eu.acme.example. SOA ns. admin. 1 1 1 1 1
    shop A 192.0.2.2
    """)

  expect reading.zones()
    == ["acme.example", "acme.example", "acme.example", "eu.acme.example", "eu.acme.example"]

  expect reading.records[2].name == reading.records[4].name
}

test "a secondary server's dump, which starts at the root, is read" {
  reading =
    read("$ORIGIN .\nacme.example SOA ns admin 1 1 1 1 1\n$ORIGIN acme.example.\nwww A 192.0.2.1")
  expect reading.problems.is_empty() and reading.zones() == ["acme.example", "acme.example"]
}

test "every line that can't be used is reported, and the rest are kept" {
  reading = read("""
    $ORIGIN acme.example.
    $INCLUDE other.zone
    good A 192.0.2.1
    old DNAME new
    other.example. A 192.0.2.1
    * NS ns.example.net.
    late 5x A 192.0.2.1
    alone
    b@d A 192.0.2.1
      A 192.0.2.2
    good A 192.0.2.1
    """)

  expect reading.bad_lines() == [2, 4, 5, 6, 7, 8, 9, 10]
  expect reading.rows() == ["good.acme.example 3600 A 192.0.2.1"] and reading.duplicates == 1
}

test "a zone has one SOA record" {
  expect read("acme. SOA a. b. 1 1 1 1 1\nacme. SOA a. b. 2 1 1 1 1").bad_lines() == [2]
}

test "with no domain, a record asks for one" {
  expect read(each("www A 192.0.2.1", "www.acme.example. A 192.0.2.1")).problems[0].message
    .starts_with("Give the domain")
}

test "no text makes the reader panic, or give two records one id" (text: Text, style: Style) {
  records = read_zones(text, named("acme"), style).records
  expect Set.of(records.map(record => record.id)).size == records.size
}

table Piece | text: Str {
  origin    | "$ORIGIN"
  at        | "@"
  dot       | "."
  www       | "www"
  whole     | "acme."
  number    | "10"
  txt       | "TXT"
  soa       | "SOA"
  mx        | "MX"
  https     | "HTTPS"
  quote     | `"`
  backslash | `\`
  open      | "("
  close     | ")"
  accent    | "é"
}

test "a jumble of a zone file's pieces is read or reported" (
  lines: List<List<(Piece, Bool)>>,
  style: Style,
) {
  text = lines
    .map(
      line => line.map(((piece, is_spaced)) => "{piece.text}{" ".repeat(Int(is_spaced))}").join("")
    )
    .join("\n")

  reading = read_zones(text, named("acme"), style)
  expect reading.records.size + reading.problems.size + reading.duplicates <= lines.size
}

test "a wildcard can't be delegated or be a zone, however that's written" {
  reading = each(
    read("$ORIGIN *.acme.\nwww A 192.0.2.1"),
    read("www A 192.0.2.1", domain: "*.acme"),
    read("*.acme. SOA ns admin 1 1 1 1 1"),
    read("* NS ns.other.", domain: "acme"),
  )

  expect reading.records.is_empty()
  expect reading.problems.map(it => it.message)
    == ["A wildcard can't be delegated, or be the top of a zone."]
}

const first_file = "$ORIGIN acme.\nacme. 60 SOA ns admin 1 1 1 1 1\nwww A 192.0.2.1\n"

test "one file's $ORIGIN doesn't reach into the next" {
  second_file = "beta. 60 SOA ns admin 1 1 1 1 1\nwww A 192.0.2.2\nbeta. MX 1 mail"
  reading = read(first_file + each("", "$ORIGIN dev\n") + second_file)
  expect reading.rows()[3..] == ["www.beta 60 A 192.0.2.2", "beta 60 MX 1 mail.beta."]
}

test "the records after a bad $ORIGIN, or a second SOA record, don't join the zone before" {
  start = each("$ORIGIN bücher.", "@ SOA ns admin 2 1 1 1 1")
  reading = read("{first_file}{start}\nwww A 192.0.2.2\n$ORIGIN beta.\nwww A 192.0.2.3")
  expect reading.zones() == ["acme", "acme", "beta"] and reading.bad_lines() == [4, 5]
}

test "a dashboard's row is whole if it ends in any zone that the rows declare" {
  reading = read("a.io SOA ns admin 1 1 1 1 1\nb.io SOA ns admin 1 1 1 1 1\nwww.a.io A 192.0.2.1")
  expect reading.rows()[2] == "www.a.io 3600 A 192.0.2.1" and reading.zones()[2] == "a.io"
}

// The ways that a file begins. The last three don't say which zone it is, or say it badly.
type Head = origin_and_soa | whole_soa | root_dump | spoiled_soa | origin | soa | bad_origin
type Line = address | carried | mail | whole | inner_origin | default_ttl
type File { head: Head, has_byte_order_mark: Bool, lines: List<Line> }

fn File.text(self, zone: Str, serial: Int) -> Text {
  soa = "SOA ns admin {serial} 1 1 1 1"
  head: Text = match @head {
    :origin_and_soa => "$ORIGIN {zone}.\n@ {soa}"
    :whole_soa => "{zone}. {soa}"
    :root_dump => "$ORIGIN .\n{zone} {soa}\n$ORIGIN {zone}."
    :spoiled_soa => "{zone}. 5x {soa}"
    :origin => "$ORIGIN {zone}."
    :soa => "@ {soa}"
    :bad_origin => "$ORIGIN bü.{zone}."
  }

  lines = @lines.map(line => match line {
    :address => "www A 192.0.2.{serial}"
    :carried => "x TXT {serial}\n  60 TXT b{serial}"
    :mail => "{zone}. MX {serial} mail"
    :whole => "db.{zone}. 90 A 192.0.2.{serial}"
    :inner_origin => if @head == :soa { "" } else { "$ORIGIN dev" }
    :default_ttl => "$TTL {serial}"
  })

  "{"\u{feff}".repeat(Int(@has_byte_order_mark))}{head}\n{lines.join("\n")}"
}

// A parent and its child come in either order, with another domain.
fn texts_of(files: (File, File, File), is_child_first: Bool) -> List<Text> {
  (first, second) = if is_child_first { ("eu.acme", "acme") } else { ("acme", "eu.acme") }
  [files.0.text(first, 1), files.1.text(second, 2), files.2.text("beta", 3)]
}

test "each opened file is read as it would be by itself" (
  files: (File, File, File),
  is_child_first: Bool,
) {
  var text = "", alone = Set<(Content, Ttl)>(), problems = 0
  for contents in texts_of(files, is_child_first) {
    text = with_file(text, contents)
    reading = read_zones(contents, none, :zone_file)
    for record in reading.records { alone.put((record.content(), record.ttl)) }
    problems += reading.problems.size
  }

  together = read_zones(text, none, :zone_file)
  expect together.records.map(it => (it.content(), it.ttl)) == alone.keys()
  expect together.problems.size == problems
}

test "files that are pasted as one text keep their own names and zones" (
  files: (File, File, File),
  is_child_first: Bool,
) {
  // In one text, nothing shows where a file with no SOA record ends, or where a child with none
  // begins. And a first file that names no zone is put in whichever the others declare.
  var marked = files
  if marked.0.head is :origin | :soa { marked.0.head = :whole_soa }
  if marked.1.head == :origin { marked.1.head = :origin_and_soa }

  // An $ORIGIN at the very end of a file can't be told from one at the top of the next.
  marked.0.lines.push(:address)
  marked.1.lines.push(:address)
  texts = texts_of(marked, is_child_first)
  alone = texts.flat_map(text => read_zones(text, none, :zone_file).records)
  together = read_zones(texts.join("\n"), none, :zone_file).records
  expect together.map(it => it.content()) == alone.map(it => it.content())
}

test "the same file can be pasted twice, though it ends in a branch of its own" {
  file = "acme. SOA ns admin 1 1 1 1 1\nwww A 192.0.2.1\n$ORIGIN dev\ndb A 192.0.2.2\n"
  expect read(file + file) == Reading { ..read(file), duplicates: 3 }
}

test "two opened files that name no zone aren't both taken for the domain that's given" {
  file = "@ SOA ns admin 1 1 1 1 1\nwww A 192.0.2."
  reading = read(with_file("{file}1", "{file}2"), domain: "acme")
  expect reading.records.size == 2 and reading.bad_lines() == [4, 5]
  expect reading.problems[1].message == "Another zone may begin at line 4. Give its $ORIGIN there."
}

test "a piece of a zone file may begin with a line that leaves its name out" {
  reading = read("  IN MX 1 mail\nwww IN A 192.0.2.1\n  IN A 192.0.2.2", domain: "acme")
  expect reading.rows() == ["www.acme 3600 A 192.0.2.1", "www.acme 3600 A 192.0.2.2"]
  expect reading.bad_lines() == [1]
}

table Shape | text: Str {
  named     | "www IN TXT"
  plain     | "db TXT"
  class     | "  IN TXT"
  ttl       | "\t300 TXT"
  both      | " 300 IN TXT"
  kind_only | "  TXT"
}

test "no piece of a zone file is read as having a name that isn't in it" (shapes: List<Shape>) {
  // If every line is indented and none begins with the class, they may well be a dashboard's rows.
  if shapes.all(shape => shape is :ttl | :both | :kind_only) { return }

  text = List.filled_by(shapes.size, at => "{shapes[at].text} {at}").join("\n")
  reading = read(text, domain: "acme")
  expect reading.records.all(it => it.name == named("www.acme") or it.name == named("db.acme"))
  expect reading.bad_lines().size
    == (shapes.find_where(it => it is :named | :plain) else shapes.size)
}

test "a row's quoted strings can still be in parentheses, over several lines" {
  text = each("k TXT ( \"a; b\"\n  \"c\" ) ; a key", "k TXT (\n  \"a; b\"\n  \"c\" )")
  expect read(text, domain: "acme").rows() == [`k.acme 3600 TXT "a; b" "c"`]
}

test "Cloudflare's own export is read with its tags, though its SOA record has no final dot" {
  reading = read("""
    ;; Domain:     acme.com.
    ;; SOA Record
    acme.com\t3600\tIN\tSOA\tal.ns.cloudflare.com. dns.cloudflare.com. 2049 10000 2400 604800 3600

    ;; A Records
    app.acme.com.\t1\tIN\tA\t192.0.2.7 ; main site cf_tags=cf-proxied:true
    acme.com.\t1\tIN\tTXT\t"a ; cf_tags=cf-proxied:true" ; cf_tags=team:web
    """)

  expect reading.problems.is_empty() and reading.zones().all(zone => zone == "acme.com")
  expect reading.records.map(it => it.provider)
    == [none, :cloudflare("cf-proxied:true", true), :cloudflare("team:web", false)]
}

test "an ALIAS is read from a file or a row, and a row's name can still be alias" {
  expect read(each("shop ALIAS lb.other", "shop TXT a\n  ALIAS lb.other."), domain: "acme")
      .rows()
      .last()
    == "shop.acme 3600 ALIAS lb.other."
  expect read("a A 192.0.2.1\n  alias CNAME a", domain: "acme").rows()[1]
    == "alias.acme 3600 CNAME a.acme."
}

test "a CNAME is flattened only if it's at the top of its zone, and has tags" {
  reading =
    read("@ CNAME a ; cf_tags=x\n@ CNAME b ; a note\nwww CNAME c ; cf_tags=x", domain: "acme")
  expect reading.records.map(it => it.kind) == [:flattened, :cname, :cname]
}

// A dashboard's rows. One that `differs` has a value that isn't written as a zone file's would be.
table Row      | text: Str                       | differs: Bool {
  address      | "db A 192.0.2.1"                | false
  short_alias  | "a CNAME db"                    | false
  whole_alias  | "b 60 IN CNAME x.other."        | false
  no_mail      | "c MX 0 ."                      | false
  quoted       | `d TXT "a.b; c" "d"`            | false
  named_txt    | "txt A 192.0.2.2"               | false
  dotted_name  | "e.f AAAA ::ffff:192.0.2.1"     | false
  comment      | "; g TXT a b"                   | false
  policy       | "_dmarc TXT v=DMARC1; p=reject" | true
  one_word     | "h 60 IN txt token"             | true
  bracket      | "i TXT 1) first"                | true
  spf          | "j SPF v=spf1 -all"             | true
  alias        | "k CNAME shop.other"            | true
  padded_alias | "  l CNAME shop.other"          | true
  top_alias    | "@ ALIAS lb.other"              | true
  mail         | "@ MX 10 mx.other"              | true
  server       | "m NS ns.other"                 | true
  service      | "_s._tcp SRV 1 1 443 sip.other" | true
  https        | "n HTTPS 1 cdn.other alpn=h2"   | true
}

// The rows that a zone file could have too.
table Lookalike | text: Str                               | differs: Bool {
  soa           | "@ SOA ns.other. admin 1 1 1 1 1"       | false
  named_soa     | "acme. SOA ns admin.other. 1 1 1 1 1"   | false
  soa_server    | "@ 60 SOA ns.other admin 1 1 1 1 1"     | true
  soa_mailbox   | "@ SOA ns.other. admin.other 1 1 1 1 1" | true
  blank_address | "\tA 192.0.2.3"                         | false
  blank_mail    | "\tMX 10 mx.other"                      | true
  blank_text    | " 60 TXT a b"                           | true
}

fn text_of(rows: [Row]) -> Text { rows.map(row => row.text).join("\n") }

test "rows that are taken for a zone file are in doubt exactly if a value differs" (
  before: List<Row>,
  lookalike: Lookalike,
  after: List<Row>,
) {
  lines: List<(Str, Bool)> = [(Row.address.text, false)]
    + before.map(it => (it.text, it.differs))
    + [(lookalike.text, lookalike.differs)]
    + after.map(it => (it.text, it.differs))
  text = lines.map(line => line.0).join("\n")
  expect read(text, domain: "acme").doubt?.line == lines.find_where(it => it.1).map(at => at + 1)

  // A directive settles it, and so does a style that's chosen.
  expect read("{text}\n$TTL 60", domain: "acme").doubt is none
  expect read_zones(text, named("acme"), each(Style.zone_file, Style.dashboard)).doubt is none
}

table Place | at: Size {
  first     | 0
  second    | 1
  last      | 2
}

test "the pasted text and each file are read as each would be alone, in any order" (
  pasted: List<Row>,
  file: File,
  opened: List<Row>,
  is_file_first: Bool,
  place: Place,
) {
  (zone_file, rows) = (file.text("eu.acme", 1), text_of(opened))
  var parts: List<Text> = if is_file_first { [zone_file, rows] } else { [rows, zone_file] }
  parts.insert(place.at, text_of(pasted))

  // Opening a file leaves the caret at the end, so that's where a paste goes.
  var text = ""
  for at, part in parts {
    text = if at == place.at { text + part } else { with_file(text, part) }
  }

  together = read(text, domain: "acme")
  alone = parts.map(part => read(part, domain: "acme"))
  expect together.records.map(it => it.content())
    == Set.of(alone.flat_map(it => it.records).map(it => it.content())).keys()
  expect together.problems.size == alone.sum(it => it.problems.size)
  expect (together.doubt is none) == alone.all(it => it.doubt is none)
}

test "a child's file with no SOA record joins its parent if that's the domain that's given" {
  child = with_file("", "$ORIGIN eu.acme.\nwww A 192.0.2.1")
  expect read(child, domain: "acme").zones() == ["acme"]
  expect read(child, domain: each("", "eu.acme")).zones() == ["eu.acme"]
}
