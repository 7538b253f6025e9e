// What page tests do again and again.
import test_tabs { BrowserTab, css, open_tab }

pub fn look_up(tab: BrowserTab, name: Str) {
  tab.type("Name to look up", name)
  tab.press("enter")
}

pub fn steps(tab: BrowserTab) -> List<Text> { tab.texts(css(".steps strong")) }

// The plan's counts of hidden records, dangling aliases and changed answers.
pub fn figures(tab: BrowserTab) -> List<Text> { tab.texts(css(".effects dd")) }

// The names in one of the report's lists, without the sample's domain.
pub fn listed(tab: BrowserTab, section: Str, title: Str) -> List<Text> {
  tab.texts(css(".{section} [aria-label=\"{title}\"] .name"))
    .map(name => Text(name.trim_suffix(".larkspur.example")))
}

// The sample company, with nothing planned.
pub fn open_unplanned() -> BrowserTab {
  tab = open_tab("/")
  tab.click("Clear the plan")
  tab
}

// A row of the sample's outline.
pub fn row(short_name: Str) -> Text { css("[data-name='{short_name}.larkspur.example']") }

// Someone's own records, with nothing planned.
pub fn open_pasted(zone_file: Str) -> BrowserTab {
  tab = open_tab("/")
  tab.click("Paste records")
  tab.paste("Records to paste", zone_file)
  tab.click("Use these records")
  tab
}

// Its branches app, dev and net are spelled as the ends of other companies' names are.
pub const lookalike_zone = """
  $ORIGIN acme.com.
  app        A   192.0.2.1
  api.dev    A   192.0.2.2
  sw1.net    A   192.0.2.3
  *.preview  A   192.0.2.4
  eu         NS  dns1.p01.nsone.net.
  """

// Fills in the form for a new record, and leaves it open.
pub fn draft_record(tab: BrowserTab, name: Str, kind: Str, value: Str) {
  tab.click("Add a record")
  tab.type("Name", name)
  tab.type("Type", kind)
  tab.type("Value", value)
}

// Downloads a zone's file, and returns its lines with single spaces.
pub fn download(tab: BrowserTab, origin: Str) -> List<Text> {
  tab.click(css(".zones li .name", text: origin))
  tab.click("Download {origin}.zone")
  file = tab.downloads().last() else panic("nothing was downloaded")
  file.text().lines().map(line => line.words().list().map(word => Text(word)).join(" "))
}
