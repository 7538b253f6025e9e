// What page tests do again and again.
import test_tabs { BrowserTab, css }

pub fn look_up(tab: BrowserTab, name: Str) {
  tab.type("Name to look up", name)
  tab.press("enter")
}
