// What page tests do again and again.
import test_tabs { BrowserTab, css, open_tab }

pub fn look_up(tab: BrowserTab, name: Str) {
  tab.type("Name to look up", name)
  tab.press("enter")
}

pub fn steps(tab: BrowserTab) -> List<Text> { tab.texts(css(".steps strong")) }

// The plan's counts of hidden records, dangling aliases and changed answers.
pub fn figures(tab: BrowserTab) -> List<Text> { tab.texts(css(".effects dd")) }

// The names in one of the report's lists, without the sample's domain.
pub fn listed(tab: BrowserTab, section: Str, title: Str) -> List<Text> {
  tab.texts(css(".{section} [aria-label=\"{title}\"] .name"))
    .map(name => Text(name.trim_suffix(".larkspur.example")))
}

// The sample company, with nothing planned.
pub fn open_unplanned() -> BrowserTab {
  tab = open_tab("/")
  tab.click("Clear the plan")
  tab
}

// A row of the sample's outline.
pub fn row(short_name: Str) -> Text { css("[data-name='{short_name}.larkspur.example']") }
