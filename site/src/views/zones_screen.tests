import test_tabs { css, open_tab }
import ./gestures { download, draft_record, look_up, open_pasted, open_unplanned, reported }

with test_tabs

test "the downloaded zone has the plan in it, and a higher serial" {
  tab = open_tab("/")
  tab.click("Zone files")
  expect tab.texts(css(".zones li .tag")) == ["changed", "unchanged"]
  lines = download(tab, "larkspur.example")
  expect lines[1].contains(" 2026110302 ")
  expect lines.has("vpn.internal 3600 IN A 203.0.113.40")
    and lines.has("shop 3600 IN NS ns1.storefront.example.")
  expect not lines.any(line => line.starts_with("vpn.corp "))
}

test "a branch that's handed over gets a file, and one that's taken back loses its own" {
  tab = open_unplanned()
  look_up(tab, "legacy")
  tab.click("Delegate")
  tab.type("Name servers", "ns.example.net")
  tab.press("enter")
  look_up(tab, "eu")
  tab.click("Take back")
  tab.click("Zone files")
  expect tab.texts(css(".zones li .tag")) == ["changed", "removed", "new"]
  expect download(tab, "legacy.larkspur.example")[3..]
    == ["@ 3600 IN NS ns.example.net.", "ftp 3600 IN A 192.0.2.21"]

  tab.click(css(".zones li .name", text: "eu.larkspur.example"))
  expect tab.is_visible("This zone is gone under the plan, so its servers can stop loading it.")
}

test "the changes can be seen by themselves" {
  tab = open_tab("/")
  tab.click("Zone files")
  expect not tab.has_text(css("article"), "2026110301")
  tab.click("Changes")
  expect tab.has_text(css("article"), "2026110301") and tab.has_text(css("article"), "2026110302")
}

test "a zone with no NS record at its top says so, on the screen and in its file, until it has one" {
  warning = "This zone has no NS record at its top, so servers won't load it."
  tab = open_pasted("$ORIGIN acme.com.\nwww A 192.0.2.1")
  expect reported(tab, "What it causes").is_empty() and reported(tab, "Already there").is_empty()
  tab.click("Zone files")
  expect tab.texts(css(".zones li .tag")) == ["no NS", "unchanged"]
  expect tab.texts(css("article .alert")) == [warning]
  lines = download(tab, "acme.com")
  expect lines.has("; {warning}") and not lines.any(line => line.contains(" IN NS "))

  tab.click("Outline")
  draft_record(tab, "acme.com", "NS", "ns1.dns.example.")
  tab.click("Add to the plan")
  tab.click("Zone files")
  expect tab.texts(css(".zones li .tag")) == ["changed"] and not tab.screen().contains("no NS")
  expect not download(tab, "acme.com").any(line => line.contains("no NS"))
}
