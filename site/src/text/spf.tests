import ../dns/helpers { named }

fn after_move(written: Str, kind: Kind = :txt) -> Text {
  moved(kind, Value { before: written }, named("corp.acme.com"), named("it.acme.com")).before
}

test "a name follows the move, and the rest of its term stays" {
  (was, now) = each(
    ("include:corp.acme.com", "include:it.acme.com"),
    ("+A:Mail.CORP.acme.com./28", "+A:mail.it.acme.com./28"),
    ("-mx:corp.acme.com/28//64", "-mx:it.acme.com/28//64"),
    ("?ptr:corp.acme.com.", "?ptr:it.acme.com."),
    ("~exists:0/25.a+b.corp.acme.com", "~exists:0/25.a+b.it.acme.com"),
    ("Redirect=corp.acme.com.corp.acme.com", "Redirect=corp.acme.com.it.acme.com"),
    (`exp=a\"b.\099orp.acme.com`, `exp=a\"b.it.acme.com`),
  )

  expect after_move("\" v=spf1  {was} -all\"") == "\" v=spf1  {now} -all\""
}

test "any other term is left as it's written" {
  term = each(
    "include:MyCorp.Acme.com",
    "a:corp.acme.com.example.net",
    "a:mail.corp",
    "a:acme.com",
    "a",
    "a:",
    "a/28",
    "exists:%\{i}.corp.acme.com",
    "a:corp.acme.com/x",
    "a:corp.acme.com/28.net",
    "a:corp.acme.com..",
    "ip4:corp.acme.com",
    "xa:corp.acme.com",
    "~~a:corp.acme.com",
    "a=corp.acme.com",
    "redirect:corp.acme.com",
    "x=a:corp.acme.com",
    ":corp.acme.com",
    "corp.acme.com",
  )

  expect after_move("\"v=spf1 {term} mx:corp.acme.com\"") == "\"v=spf1 {term} mx:it.acme.com\""
}

test "only a TXT or SPF record that begins with the word v=spf1 has names" {
  expect after_move(`"V=" "Spf1 a:corp.acme.com"`, kind: :spf) == `"V=" "Spf1 a:it.acme.com"`
  (kind, written): (Kind, Str) = each(
    (:hinfo, `"v=spf1 a:corp.acme.com"`),
    (:txt, `"v=spf10 a:corp.acme.com"`),
    (:txt, `"v=spf1" "a:corp.acme.com"`),
    (:txt, `"see v=spf1 a:corp.acme.com"`),
    (:txt, `""`),
  )

  expect after_move(written, kind: kind) == written
}

// The model knows how each term was put together, so it has nothing to read.
table Keyword | text: Str   | has_name: Bool {
  include     | "include:"  | true
  a           | "A:"        | true
  mx          | "~mx:"      | true
  ptr         | "-Ptr:"     | true
  exists      | "?exists:"  | true
  redirect    | "redirect=" | true
  exp         | "EXP="      | true
  other       | "ip4:"      | false
}

table Host  | was: Str                | now: Str {
  top       | "corp.acme.com"         | "technology.acme.com"
  beneath   | "_Spf.Corp.ACME.com"    | "_spf.technology.acme.com"
  above     | "Acme.com"              | "Acme.com"
  lookalike | "myCorp.acme.com"       | "myCorp.acme.com"
  outside   | "corp.acme.com.Example" | "corp.acme.com.Example"
  macro     | `%{i}.corp.acme.com`    | `%{i}.corp.acme.com`
}

table Tail | text: Str {
  space    | " "
  spaces   | "  "
  dot      | ". "
  length   | "/28 "
  both     | ".//64 "
}

type StringSize = Int where 1 <= it <= 255

test "a text changes just as the model's does, wherever its strings are cut" (
  all: List<(Keyword, Host, Tail)>,
  size: StringSize,
) {
  var was = "v=spf1 ", now = "v=spf1 "
  for (keyword, host, tail) in all {
    was.add("{keyword.text}{host.was}{tail.text}")
    now.add("{keyword.text}{if keyword.has_name { host.now } else { host.was }}{tail.text}")
  }

  value = Value { before: was.bytes.chunks(size).map(it => "\"{it.utf8_lossy()}\"").join(" ") }
  later = moved(:txt, value, named("corp.acme.com"), named("technology.acme.com"))
  strings = later.before[1..later.before.size - 1].split_text(`" "`)
  expect strings.join("") == now and strings.all(string => string.size <= 255)
  expect (later == value) == (now == was)
  expect not points_into(:txt, later, named("corp.acme.com"))
}
