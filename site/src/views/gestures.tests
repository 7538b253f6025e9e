// What page tests do again and again.
import test_tabs { BrowserTab, css }

pub fn look_up(tab: BrowserTab, name: Str) {
  tab.type("Name to look up", name)
  tab.press("enter")
}

pub fn steps(tab: BrowserTab) -> List<Text> { tab.texts(css(".steps strong")) }

// The plan's counts of hidden records, dangling aliases and changed answers.
pub fn figures(tab: BrowserTab) -> List<Text> { tab.texts(css(".effects dd")) }

// The names in one of the report's lists, without the sample's domain.
pub fn listed(tab: BrowserTab, section: Str, title: Str) -> List<Text> {
  tab.texts(css(".{section} [aria-label='{title}'] .name"))
    .map(name => Text(name.trim_suffix(".larkspur.example")))
}
