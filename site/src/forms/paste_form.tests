import test_tabs { BrowserTab, css, open_tab }
import ../text/route53
import ../views/gestures {
  acme_zone, download, draft_paste, draft_record, figures, look_up, open_acme, open_pasted, paste,
  steps,
}

with test_tabs

const leave_lines_out = "Leave those lines out. They won't be in the zone files."

fn outline(tab: BrowserTab) -> List<Text> { tab.texts(css(".node .label")) }

test "a dashboard's rows replace the sample, once they have a domain" {
  tab = open_tab("/")
  draft_paste(tab, "www 300 CNAME web.acme.test\nweb A 192.0.2.1\nweb A 192.0.2.1")
  expect tab.is_visible("Line 1: Give the domain that “www” belongs to.")
  expect tab.is_disabled("Use these records")
  tab.type("Domain", "acme.test")
  expect tab.is_visible("2 records in acme.test, leaving out 1 duplicate.")
  expect tab.texts(css(".paste-preview td:nth-child(4)")) == ["web.acme.test.", "192.0.2.1"]
  tab.click("Use these records")
  expect outline(tab) == ["acme.test", "web", "www"] and steps(tab).is_empty()
  expect tab.texts(css(".records .tag")) == ["made up"]

  tab.click("Undo")
  expect outline(tab)[0] == "larkspur.example" and steps(tab).size == 2
}

test "a bad line is never dropped without being agreed to" {
  tab = open_tab("/")
  draft_paste(tab, "$ORIGIN acme.test.\nwww A 192.0.2.1\nold DNAME x\n")
  expect tab.is_visible("1 record in acme.test. 1 line can't be read.")
  expect tab.is_disabled("Use these records")
  tab.click(leave_lines_out)
  expect tab.is_enabled("Use these records")
  tab.paste("Records to paste", "worse A 1")
  expect tab.is_disabled("Use these records")
}

test "a fresh paste is tried against the plan that's there" {
  tab = open_pasted("$ORIGIN acme.test.\na.dev A 192.0.2.1\nold A 192.0.2.2")
  look_up(tab, "dev")
  tab.click("Delete branch")
  expect figures(tab) == ["0", "0", "1"]

  paste(
    tab,
    "$ORIGIN acme.test.\na.dev A 192.0.2.1\nnew CNAME a.dev",
    mode: "Replace their zones, and keep the plan",
  )
  expect outline(tab) == ["acme.test", "new"] and figures(tab) == ["0", "1", "2"]
}

test "a child zone's file is opened, and answers for the branch that was unchecked" {
  tab = open_pasted("$ORIGIN acme.test.\neu NS ns.other.")
  look_up(tab, "www.eu")
  expect tab.texts(css(".ending strong")) == ["Unchecked"]

  tab.add_file("eu.zone", "text/plain", "$ORIGIN eu.acme.test.\nwww A 192.0.2.7".bytes)
  draft_paste(tab)
  tab.drop_files(css(".drop-zone"), ["eu.zone"])
  tab.click("Use these records")
  look_up(tab, "www.eu")
  expect tab.texts(css(".ending p")) == ["192.0.2.7"]
}

test "records can be pasted with only a keyboard" {
  tab = open_tab("/")
  draft_paste(tab, "www A 192.0.2.1")

  // Tab indents in this field, unless it follows Escape.
  tab.press("escape")
  expect tab.is_visible("Use these records")
  tab.press("tab")
  expect tab.is_focused("Domain") and tab.value("Records to paste") == "www A 192.0.2.1"
  tab.type("Domain", "acme.test")
  tab.press("enter")
  expect outline(tab) == ["acme.test", "www"]
}

test "a child zone's file is its own zone, even if it's opened along with its parent's" {
  tab = open_tab("/")
  tab.add_file("acme.zone", "text/plain", "$ORIGIN acme.test.\neu NS ns.other.".bytes)
  tab.add_file("eu.zone", "text/plain", "$ORIGIN eu.acme.test.\nwww A 192.0.2.7".bytes)
  draft_paste(tab)
  tab.drop_files(css(".drop-zone"), ["acme.zone", "eu.zone"])
  expect tab.is_visible("2 records in acme.test, eu.acme.test.")
}

test "the form says how to get each export, and opens both sorts together" {
  tab = open_tab("/")
  tab.add_file("acme.json", "application/json", route53.export_of([]).bytes)
  tab.add_file(
    "beta.txt",
    "text/plain",
    "beta.com. SOA a. b. 1 1 1 1 1\nbeta.com. 1 CNAME x.dev. ; cf_tags=a".bytes,
  )
  draft_paste(tab)
  expect tab.has_text(css(".exports"), "aws route53 list-resource-record-sets")
  expect tab.has_text(css(".exports"), "Import and Export")
  tab.drop_files(css(".drop-zone"), ["acme.json", "beta.txt"])
  expect tab.is_visible("4 records in acme.com, beta.com.")
}

const dashboard_rows = """
  @      TXT   v=spf1 include:_spf.google.com -all
  _dmarc TXT   v=DMARC1; p=reject
  www    CNAME shop.myshopify.com
  """

const dashboard_lines: List<Text> = [
  `@ 3600 IN TXT "v=spf1 include:_spf.google.com -all"`,
  `_dmarc 3600 IN TXT "v=DMARC1; p=reject"`,
  "www 3600 IN CNAME shop.myshopify.com.",
]

const eu_file =
  "$ORIGIN eu.acme.com.\n@ SOA ns1.dns.example. admin 1 1 1 1 1\n  IN NS ns1.dns.example."

const style_field = "A name with no final dot"
const as_dashboard = "May be whole, as in a dashboard"
const as_zone_file = "Is relative, as in a zone file"

fn drop_file(tab: BrowserTab, name: Str, bytes: [u8]) {
  tab.add_file(name, "text/plain", bytes)
  tab.drop_files(css(".drop-zone"), [name])
}

fn alerts(tab: BrowserTab) -> List<Text> { tab.texts(css("dialog [role=alert]")) }

// The preview's list of what can't be read, without the reasons.
fn listed_problems(tab: BrowserTab) -> List<Text> {
  tab.texts(css(".paste-preview li")).map(problem => Text(problem.cut(':').0))
}

// Uses the records, and returns the lines of acme.com's file.
fn used(tab: BrowserTab) -> List<Text> {
  tab.click("Use these records")
  tab.click("Zone files")
  download(tab, "acme.com")
}

test "a dashboard's rows and a zone file keep their own styles, whichever comes first" {
  tab = open_tab("/")
  draft_paste(tab, domain: "acme.com")
  is_file_first = each(false, true)
  if is_file_first { drop_file(tab, "eu.zone", eu_file.bytes) }
  tab.paste("Records to paste", dashboard_rows)
  if not is_file_first { drop_file(tab, "eu.zone", eu_file.bytes) }
  expect tab.has_text(css(".paste-preview"), "5 records in ") and alerts(tab).is_empty()
  expect tab.texts(css(".guesses"))
    == if is_file_first {
      ["Taken for a zone file and a dashboard's rows."]
    } else {
      ["Taken for a dashboard's rows and a zone file."]
    }

  file = used(tab)
  expect dashboard_lines.all(line => file.has(line))
  expect download(tab, "eu.acme.com").has("@ 3600 IN NS ns1.dns.example.")
}

const soa_row = "@ 3600 SOA ns1.dns.example admin.dns.example 1 7200 900 1209600 300"

test "rows with an SOA row wait for a style, and either can be chosen" {
  tab = open_tab("/")
  draft_paste(tab, "{soa_row}\n{dashboard_rows}", domain: "acme.com")
  expect tab.is_disabled("Use these records")
  expect alerts(tab) == [
    "Line 1 has the target “ns1.dns.example”, with no final dot. Is it from a zone file or a dashboard? Choose a style under “A name with no final dot”.",
  ]

  // A browser says nothing when the option that's on show is picked.
  expect tab.value(style_field) == ""
  (style, lines): (Str, List<Text>) = each(
    (as_dashboard, dashboard_lines),
    (as_zone_file, ["www 3600 IN CNAME shop.myshopify.com.acme.com."]),
  )

  tab.type(style_field, style)
  expect alerts(tab).is_empty()
  file = used(tab)
  expect lines.all(line => file.has(line))
}

test "rows with a blank name wait for a style, and as a dashboard's, that row can't be read" {
  tab = open_tab("/")
  draft_paste(tab, "{dashboard_rows}\n\tMX 10 aspmx.l.google.com", domain: "acme.com")
  expect tab.is_disabled("Use these records")
  expect alerts(tab)[0].starts_with("Line 1 has a TXT value with no quotes.")
  tab.type(style_field, as_dashboard)
  expect tab.is_visible("3 records in acme.com. 1 line can't be read.")
  expect tab.has_text(css(".paste-preview ul"), "Line 4: ")
  tab.click(leave_lines_out)
  file = used(tab)
  expect dashboard_lines.all(line => file.has(line))
}

test "a zone file with no directive needs no style, if nothing in it is in doubt" {
  tab = open_tab("/")
  draft_paste(
    tab,
    """
      @   SOA   ns1.dns.example. admin 1 1 1 1 1
          NS    ns1.dns.example.
      www CNAME lb
      t   TXT   "a; b"
      """,
    domain: "acme.com",
  )

  expect alerts(tab).is_empty() and used(tab).has("www 3600 IN CNAME lb.acme.com.")
}

const mode_field = "What to do with them"

test "a second copy of a zone waits until I choose to add it, replace the first or start over" {
  set_time_limit(120s)
  tab = open_acme("db A 192.0.2.1")
  draft_record(tab, "new", "A", "192.0.2.9")
  tab.click("Add to the plan")
  draft_paste(tab, acme_zone("db A 10.0.0.1"))
  expect tab.is_disabled("Use these records") and tab.value(mode_field) == ""
  expect alerts(tab) == [
    "Already here: acme.com. Adding these records would mix the two copies, so choose what to do with them.",
  ]

  (mode, addresses): (Str, List<Text>) = each(
    (PasteMode.add.label, ["192.0.2.1", "10.0.0.1", "192.0.2.9"]),
    (PasteMode.refresh.label, ["10.0.0.1", "192.0.2.9"]),
    (PasteMode.start_over.label, ["10.0.0.1"]),
  )

  tab.type(mode_field, mode)
  expect used(tab).filter_map(line => Text(try line.cut_text(" IN A ").1)) == addresses
}

test "records with no SOA record, or for another zone, are added with no choice" {
  tab = open_acme("db A 192.0.2.1")
  draft_paste(tab, "$ORIGIN acme.com.\napi A 192.0.2.3\n{each("", eu_file)}")
  expect alerts(tab).is_empty() and tab.value(mode_field) == "add"
  file = used(tab)
  expect file.has("db 3600 IN A 192.0.2.1") and file.has("api 3600 IN A 192.0.2.3")
}

test "the sample's own zone replaces the sample with no choice" {
  tab = open_tab("/")
  draft_paste(tab, "$ORIGIN larkspur.example.\n@ SOA ns admin 1 1 1 1 1\nwww A 192.0.2.1")
  expect alerts(tab).is_empty()
  tab.click("Use these records")
  expect outline(tab) == ["larkspur.example", "www"] and steps(tab).is_empty()
}

const leave_files_out = "Leave those files out. A UTF-8 copy that you open is still used."

fn in_latin_1(text: Str) -> List<u8> { concat(["; maintained by Ren", [0xe9], "\n", text]) }

fn in_utf_16(text: Str) -> List<u8> { text.bytes.flat_map(byte => [byte, 0]) }

fn unread_alert(names: Str) -> Text { "Not read: {names}. Save each as UTF-8, and open that copy." }

test "every file that can't be read is named, and is only left out once that's agreed to" {
  tab = open_tab("/")
  draft_paste(tab, domain: "acme.com")
  tab.add_file("shop.zone", "text/plain", in_latin_1("$ORIGIN shop.com.\nwww CNAME db.acme.com."))
  tab.add_file("acme.zone", "text/plain", acme_zone("db A 192.0.2.1").bytes)
  tab.drop_files(css(".drop-zone"), each(["shop.zone", "acme.zone"], ["acme.zone", "shop.zone"]))
  expect tab.is_visible("3 records in acme.com.") and tab.is_disabled("Use these records")
  expect alerts(tab) == [unread_alert("shop.zone")]
  tab.click(leave_files_out)
  expect tab.is_enabled("Use these records")

  drop_file(tab, "eu.zone", concat([[0xff, 0xfe], in_utf_16(eu_file)]))
  expect alerts(tab) == [unread_alert("shop.zone, eu.zone")]
  expect tab.is_disabled("Use these records") and not tab.is_checked(leave_files_out)
  tab.click(leave_files_out)
  expect used(tab).has("db 3600 IN A 192.0.2.1")
}

// What's done in the form. An old Mac ends its lines with a carriage return alone.
type Deed = open_utf_8 | open_old_mac | open_latin_1 | open_utf_16 | agree

test "in any order, each file is read or named, and the rest wait for the last to be agreed to" {
  set_time_limit(240s)
  tab = open_tab("/")
  first = each(Deed.open_utf_8, Deed.open_latin_1)
  for (second, third) in Deed.all.flat_map(one => Deed.all.map(other => (one, other))) {
    draft_paste(tab)
    var read = 0, unread = List<Text>(), is_agreed = true
    for at, deed in [first, second, third] {
      // Files from different folders can have one name.
      (name, text) = ("{at % 2}.zone", "; a zone\n$ORIGIN acme.com.\nh{at} A 192.0.2.1")
      match deed {
        :open_utf_8 => drop_file(tab, name, text.bytes)
        :open_old_mac => drop_file(tab, name, text.replace("\n", "\r").bytes)
        :open_latin_1 => drop_file(tab, name, in_latin_1(text))
        :open_utf_16 => drop_file(tab, name, in_utf_16(text))
        :agree => if not is_agreed { tab.click(leave_files_out) }
      }

      if deed is :open_utf_8 | :open_old_mac { read += 1 }
      if deed is :open_latin_1 | :open_utf_16 { unread.push(name) }
      is_agreed = deed == :agree or (is_agreed and deed is :open_utf_8 | :open_old_mac)
      expect tab.count(css(".paste-preview tbody .value")) == read
      expect alerts(tab) == if unread.is_empty() { [] } else { [unread_alert(unread.join(", "))] }
      expect tab.is_enabled("Use these records") == (read > 0 and is_agreed)
    }

    tab.click("Cancel")
  }
}

const one_bad_line = "www A 192.0.2.1\nold DNAME x"

test "a bad line and a bad file each need their own agreement, which can be taken back" {
  tab = open_tab("/")
  draft_paste(tab, one_bad_line, domain: "acme.com")
  drop_file(tab, "shop.zone", in_latin_1("shop A 192.0.2.2"))
  tab.click(leave_lines_out)
  expect tab.is_disabled("Use these records")
  tab.click(leave_files_out)
  expect tab.is_enabled("Use these records")
  tab.click(leave_lines_out)
  expect tab.is_disabled("Use these records") and tab.is_checked(leave_files_out)
}

test "lines are counted on through each file, and only the first doubt is named" {
  tab = open_tab("/")
  draft_paste(tab, one_bad_line, domain: "acme.com")
  drop_file(tab, "first.zone", "@ SOA ns1.dns.example. admin 1 1 1 1 1\nt TXT hello".bytes)
  drop_file(tab, "second.zone", "m A 192.0.2.2\n  MX 10 mx.mail.example\nbad A nowhere".bytes)
  expect tab.is_visible("5 records in acme.com. 2 lines can't be read.")
  expect listed_problems(tab) == ["Line 2", "Line 9"]
  expect alerts(tab).size == 1
    and alerts(tab)[0].starts_with("Line 5 has a TXT value with no quotes.")
}

test "five bad lines are listed, and the rest are counted" {
  tab = open_tab("/")
  bad_lines = List.filled_by(7, at => "h{at + 1} A nowhere")
  draft_paste(tab, "www A 192.0.2.1\n{bad_lines.join("\n")}", domain: "acme.com")
  expect tab.is_visible("1 record in acme.com. 7 lines can't be read.")
  expect listed_problems(tab) == ["Line 2", "Line 3", "Line 4", "Line 5", "Line 6", "And 2 more."]
}
