// The pages of moves that the names in SPF records follow.
import json
import test_tabs { BrowserTab, css, open_blank_tab }
import ./text/route53 { export_of, set_of }
import ./views/gestures {
  download, draft_change, draft_move, figures, open_acme, open_pasted, reported, steps,
}

with test_tabs

// Opens the form that moves corp to it.
fn draft_with(lines: Str) -> BrowserTab {
  tab = open_acme("mail.corp A 192.0.2.25\n{lines}")
  draft_move(tab, "corp", "it")
  tab
}

// The zone file's TXT and SPF records.
fn texts(tab: BrowserTab) -> List<Text> {
  tab.click("Zone files")
  download(tab, "acme.com")
    .filter(line => line.contains(" IN TXT ") or line.contains(" IN SPF "))
    .map(line => line.replace(" 3600 IN", ""))
}

const two_records = """
  @         TXT "v=spf1 include:_spf.corp.acme.com include:_spf.google.com -all"
  _spf.corp TXT "v=spf1 a:mail.corp.acme.com/28 -all"
  """

const box_for_one = "Update the 1 record that points into this branch"
const box_for_two = "Update the 2 records that point into this branch"

test "the names in SPF records follow a move, and the new text is a changed answer" {
  tab = draft_with(two_records)
  expect tab.is_checked(box_for_two)
  expect tab.texts(css(".preview .mono")) == ["_spf.corp TXT", "mail.corp A", "acme.com TXT"]
  tab.click("Add to the plan")
  expect figures(tab) == ["0", "0", "3"]
  expect texts(tab) == [
    `@ TXT "v=spf1 include:_spf.it.acme.com include:_spf.google.com -all"`,
    `_spf.it TXT "v=spf1 a:mail.it.acme.com/28 -all"`,
  ]
}

test "with the box unticked, no text changes and nothing dangles" {
  tab = draft_with(two_records)
  tab.click(box_for_two)
  tab.click("Add to the plan")
  expect figures(tab) == ["0", "0", "2"]
  expect texts(tab) == [
    `@ TXT "v=spf1 include:_spf.corp.acme.com include:_spf.google.com -all"`,
    `_spf.it TXT "v=spf1 a:mail.corp.acme.com/28 -all"`,
  ]
}

test "a record with two names is counted once, and only they go into lower case" {
  tab = draft_with(`news TXT "V=SPF1 ~MX:Mail.Corp.Acme.com. redirect=corp.acme.com"`)
  expect tab.is_checked(box_for_one)
  tab.click("Add to the plan")
  expect texts(tab) == [`news TXT "V=SPF1 ~MX:mail.it.acme.com. redirect=it.acme.com"`]
}

test "names and records that only look alike get no box, and don't change" {
  lines: List<Text> = [
    `a TXT "v=spf1 include:mycorp.acme.com a:corp.acme.com.example.net a:mail.corp exists:%{i}.corp.acme.com -all"`,
    `b TXT "v=spf10 include:corp.acme.com"`,
    `c TXT "see include:corp.acme.com"`,
  ]

  tab = draft_with(lines.join("\n"))
  expect tab.count(css("dialog [type=checkbox]")) == 0
  tab.click("Add to the plan")
  expect steps(tab) == ["Move corp to it"] and texts(tab) == lines
}

test "a name that's split between two strings follows, in a record of the type SPF" {
  tab = draft_with(`@ SPF "v=spf1 a:mail.co" "rp.acme.com -all"`)
  tab.click("Add to the plan")
  expect reported(tab, "Other names that change")[1].starts_with("- [answer changes] acme.com SPF")
  expect texts(tab) == [`@ SPF "v=spf1 a:mail.it.acme.com" " -all"`]
}

test "the box counts aliases and SPF records together, and Route 53's octal codes are read" {
  tab = open_pasted(export_of([
    set_of("mail.corp.acme.com.", "A", "192.0.2.25"),
    set_of("smtp.acme.com.", "CNAME", "mail.corp.acme.com"),
    set_of("acme.com.", "TXT", `"v=spf1\040a:mail.corp.acme.com\05728"`),
  ]))

  draft_move(tab, "corp", "it")
  expect tab.is_checked(box_for_two)
  tab.click("Add to the plan")
  expect texts(tab)[0].ends_with(` TXT "v=spf1\032a:mail.it.acme.com/28"`)
}

test "a later step can change the new text, and a later move carries its names on" {
  tab = draft_with(`@ TXT "v=spf1 a:mail.corp.acme.com -all"`)
  tab.click("Add to the plan")
  draft_change(
    tab,
    "acme.com",
    `TXT "v=spf1 a:mail.it.acme.com -all"`,
    "Value",
    "v=spf1 a:mail.it.acme.com ~all",
  )
  tab.click("Add to the plan")
  draft_move(tab, "it", "ops")
  tab.click("Add to the plan")
  tab.reload()
  expect texts(tab) == [`@ TXT "v=spf1 a:mail.ops.acme.com ~all"`]
}

fn stored_spf(host: Str) -> Text {
  acme = `{"labels":["com","acme"]}`
  before = json.quote("\"v=spf1 a:{host}.acme.com -all\"")
  "\"zone\":{acme},\"name\":{acme},\"kind\":\"txt\",\"value\":\{\"before\":{before},\"after\":\"\"}"
}

test "an older page's move updates SPF names, and a later step that did so by hand is skipped" {
  (from, to) = (`{"labels":["com","acme","corp"]}`, `{"labels":["com","acme","it"]}`)
  address = `"zone":{"labels":["com","acme"]},"kind":"a","value":{"before":"192.0.2.1","after":""}`
  records =
    "\{\"id\":0,\"ttl\":3600,{stored_spf("corp")}},\{\"id\":1,\"ttl\":60,\"name\":{from},{address}}"
  move = "\{\"move\":\{\"from\":{from},\"to\":{to},\"repoints\":true}}"
  change = "\{\"change\":[\{{stored_spf("corp")}},\{{stored_spf("it")}},3600]}"

  tab = open_blank_tab()
  tab.store(
    :local,
    "workspace",
    "\{\"records\":[{records}],\"steps\":[{move},{change}],\"saved\":[],\"is_sample\":false}",
  )
  tab.visit("/")
  expect tab.texts(css(".steps .danger")) == ["Skipped. That record isn't there any more."]
  expect texts(tab) == [`@ TXT "v=spf1 a:it.acme.com -all"`]
}
