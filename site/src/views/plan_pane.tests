import test_tabs { css, open_tab }
import ./gestures { figures, listed, steps }

with test_tabs

test "the report lists what the sample's plan breaks" {
  tab = open_tab("/")
  expect steps(tab) == ["Move corp to internal", "Delegate shop"]

  // The changed answers are three saved names, five in corp and three in shop.
  expect figures(tab) == ["3", "3", "11"]
  expect listed(tab, "effects", "Hidden records") == ["shop", "checkout.shop", "images.shop"]
  expect listed(tab, "effects", "Dangling aliases") == ["larkspur.example", "git", "vpn"]
  expect listed(tab, "effects", "Saved names that change") == ["vpn", "git", "pay"]
  expect tab.is_visible("10.0.9.10 → No such name")
}

test "with no plan, the report has only what was inherited" {
  tab = open_tab("/")
  tab.click("Clear the plan")
  expect tab.count(css(".figures")) == 0
  expect listed(tab, "inherited", "Hidden records") == ["api.eu", "demo.labs"]
  expect listed(tab, "inherited", "Dangling aliases") == ["blog"]
  expect listed(tab, "inherited", "Dangling, but masked by a wildcard") == ["qa"]
  expect listed(tab, "inherited", "Alias loops") == ["docs"]
  expect listed(tab, "inherited", "Empty names that block a wildcard") == ["pr-482.preview"]
  expect listed(tab, "inherited", "Unchecked targets")
    == ["larkspur.example", "mail._domainkey", "images.shop", "status"]
}

test "a finding opens its lookup" {
  tab = open_tab("/")
  tab.click(css(".effects .name", text: "checkout.shop.larkspur.example"))
  expect tab.texts(css(".current del")) == ["203.0.113.61"]
}

test "a dropped step can be undone and redone, and the plan outlasts a reload" {
  tab = open_tab("/")
  expect tab.is_disabled("Undo")
  tab.click("Drop step 1")
  expect steps(tab) == ["Delegate shop"] and figures(tab) == ["3", "0", "4"]
  tab.press("ctrl+z")
  expect figures(tab) == ["3", "3", "11"]
  tab.click("Redo")
  tab.reload()
  expect steps(tab) == ["Delegate shop"]
}

test "Undo in one tab can't erase what another tab did" {
  (first, second) = (open_tab("/"), open_tab("/"))
  first.click("Drop step 1")
  second.click("Drop step 1")
  expect steps(first).is_empty() and first.is_disabled("Undo")
}
