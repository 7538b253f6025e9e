import test_tabs { BrowserTab, css, open_tab }
import ../views/gestures { look_up }

with test_tabs

// More stops than any dialog has.
const max_tabs = 12

fn open_dialog(button: Str) -> BrowserTab {
  tab = open_tab("/")
  look_up(tab, "api.eu")
  tab.click(button)
  tab
}

test "the keyboard can get from where each dialog starts to its buttons, and then leave it" {
  tab = open_dialog(
    each("Paste records", "Move", "Delegate", "Add a record", "Change A 192.0.2.140")
  )

  for _ in 0..max_tabs {
    if tab.is_focused("Cancel") { break }
    if tab.count(css("dialog textarea:focus")) > 0 { tab.press("escape") }
    expect tab.is_visible("Cancel")
    tab.press("tab")
  }

  expect tab.is_focused("Cancel")
  tab.press("escape")
  expect not tab.is_visible("Cancel")
}
