// What page tests do again and again.
import test_tabs { BrowserTab, css, open_tab }
import ../report/write_up { lines_under }

pub fn look_up(tab: BrowserTab, name: Str) {
  tab.type("Name to look up", name)
  tab.press("enter")
}

pub fn steps(tab: BrowserTab) -> List<Text> { tab.texts(css(".steps strong")) }

// The plan's counts of hidden records, dangling aliases and changed answers.
pub fn figures(tab: BrowserTab) -> List<Text> { tab.texts(css(".effects dd")) }

// The names in one of the report's lists, without the sample's domain.
pub fn listed(tab: BrowserTab, section: Str, title: Str) -> List<Text> {
  tab.texts(css(".{section} [aria-label=\"{title}\"] .name"))
    .map(name => Text(name.trim_suffix(".larkspur.example")))
}

// The sample company, with nothing planned.
pub fn open_unplanned() -> BrowserTab {
  tab = open_tab("/")
  tab.click("Clear the plan")
  tab
}

// A row of the sample's outline.
pub fn row(short_name: Str) -> Text { css("[data-name='{short_name}.larkspur.example']") }

// Fills in the paste form, and leaves it open.
pub fn draft_paste(tab: BrowserTab, text: Str = "", domain: Str = "") {
  tab.click("Paste records")
  if not domain.is_empty() { tab.type("Domain", domain) }
  if not text.is_empty() { tab.paste("Records to paste", text) }
}

// Pastes some records and uses them. With no `mode`, that's left as the form has it.
pub fn paste(tab: BrowserTab, text: Str, mode: Str = "") {
  draft_paste(tab, text)
  if not mode.is_empty() { tab.type("What to do with them", mode) }
  tab.click("Use these records")
}

// Someone's own records, with nothing planned.
pub fn open_pasted(zone_file: Str) -> BrowserTab {
  tab = open_tab("/")
  paste(tab, zone_file)
  tab
}

// Its branches app, dev and net are spelled as the ends of other companies' names are.
pub const lookalike_zone = """
  $ORIGIN acme.com.
  app        A   192.0.2.1
  api.dev    A   192.0.2.2
  sw1.net    A   192.0.2.3
  *.preview  A   192.0.2.4
  eu         NS  dns1.p01.nsone.net.
  """

// Fills in the form for a new record, and leaves it open.
pub fn draft_record(tab: BrowserTab, name: Str, kind: Str, value: Str) {
  tab.click("Add a record")
  tab.type("Name", name)
  tab.type("Type", kind)
  tab.type("Value", value)
}

// Downloads a zone's file, and returns its lines with single spaces.
pub fn download(tab: BrowserTab, origin: Str) -> List<Text> {
  tab.click(css(".zones li .name", text: origin))
  tab.click("Download {origin}.zone")
  file = tab.downloads().last() else panic("nothing was downloaded")
  file.text().lines().map(line => line.words().list().map(word => Text(word)).join(" "))
}

// acme.com, with its SOA and NS records and then these lines.
pub fn acme_zone(lines: Str) -> Text {
  "$ORIGIN acme.com.\n@ SOA ns1.dns.example. admin 1 1 1 1 1\n@ NS ns1.dns.example.\n{lines}"
}

pub fn open_acme(lines: Str) -> BrowserTab { open_pasted(acme_zone(lines)) }

// Opens the form for one of a name's records, such as "A 192.0.2.1", and types in one field.
pub fn draft_change(tab: BrowserTab, name: Str, record: Str, field: Str, text: Str) {
  look_up(tab, name)
  tab.click("Change {record}")
  tab.type(field, text)
}

// Opens the form for a move, which aliases follow.
pub fn draft_move(tab: BrowserTab, from: Str, to: Str) {
  look_up(tab, from)
  tab.click("Move")
  tab.type("New name", to)
}

pub fn is_all_clear(tab: BrowserTab) -> Bool {
  tab.is_visible("Every name that answers now keeps its answer.")
}

// Downloads the report, and returns the lines of one section.
pub fn reported(tab: BrowserTab, title: Str) -> List<Text> {
  tab.click("More")
  tab.click("Download the report")
  file = tab.downloads().last() else panic("nothing was downloaded")
  lines_under(file.text(), title)
}

// Opens the form for a new delegation, which hands the branch's records over.
pub fn draft_delegation(tab: BrowserTab, cut: Str, servers: Str) {
  look_up(tab, cut)
  tab.click("Delegate")
  tab.type("Name servers", servers)
}

// Opens the form for a delegation's servers, and replaces them.
pub fn draft_servers(tab: BrowserTab, cut: Str, servers: Str) {
  look_up(tab, cut)
  tab.click("Change servers")
  tab.type("Name servers", servers)
}
