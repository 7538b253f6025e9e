import test_tabs { css, open_tab }
import ./gestures { look_up, lookalike_zone, open_pasted }

with test_tabs

test "a lookup is traced today and with the plan" {
  tab = open_tab("/")
  expect tab.texts(css(".earlier .hop-name"))
    == ["vpn.larkspur.example", "vpn.corp.larkspur.example"]
  expect tab.texts(css(".ending strong")) == ["Answered", "Dangling alias"]
  expect tab.texts(css(".ending p")) == ["203.0.113.40", "vpn.corp.larkspur.example doesn't exist."]
}

test "a lookup through a child zone's wildcard is numbered in the outline" {
  tab = open_tab("/")
  look_up(tab, "acme.tenants.eu")
  expect tab.texts(css(".trace .used span:not(.kind)")) == ["app", "lb", "198.51.100.120"]
  for (name, number) in [("*.tenants", "1"), ("app", "2"), ("lb", "3")] {
    expect tab.texts(css("[data-name='{name}.eu.larkspur.example'] .stop")) == [number]
  }
}

test "a record beneath a delegation is shown as hidden, and the child zone answers" {
  tab = open_tab("/")
  look_up(tab, "api.eu")
  expect tab.texts(css(".trace del")) == ["192.0.2.140"]
  expect tab.texts(css(".ending p")) == ["198.51.100.120"]
}

test "a wildcard answers for a name that doesn't exist, and not for one that has children" {
  tab = open_tab("/")
  look_up(tab, "pr-481.preview")
  expect tab.texts(css(".ending p")) == ["198.51.100.80"]
  look_up(tab, "pr-482.preview")
  expect tab.texts(css(".ending strong")) == ["No A record"]
  expect tab.has_text(css(".wild"), "if only because _acme-challenge.pr-482.preview")
}

test "a loop is drawn whole, and an outside target is unchecked" {
  tab = open_tab("/")
  look_up(tab, "help")
  expect tab.texts(css(".looped .hop-name"))
    == ["help.larkspur.example", "support.larkspur.example", "docs.larkspur.example"]

  look_up(tab, "status")
  expect tab.texts(css(".ending strong")) == ["Unchecked"]
}

test "the type can be changed, and a bad name leaves the trace as it was" {
  tab = open_tab("/")
  look_up(tab, "api")
  tab.type("Type to look up", "AAAA")
  expect tab.texts(css(".ending p")) == ["2001:db8:20::1"]
  look_up(tab, "a..b")
  expect tab.is_visible("A name can't begin with a dot, or have two together.")
  expect tab.texts(css(".ending p")) == ["2001:db8:20::1"]
}

test "a type that was picked carries over to the next name, and one that wasn't doesn't" {
  tab = open_tab("/")
  look_up(tab, "_dmarc")
  expect tab.value("Type to look up") == "txt"
  look_up(tab, "www")
  expect tab.texts(css(".ending p")) == ["203.0.113.10"]
  tab.type("Type to look up", "MX")
  look_up(tab, "api")
  expect tab.texts(css(".ending strong")) == ["No MX record"]
}

test "the loop's bracket leaves out an alias that only leads into it" {
  tab = open_tab("/")
  tab.click("Change CNAME vpn.corp.larkspur.example.")
  tab.type("Value", "support")
  tab.press("enter")
  expect tab.count(css(".current .hop")) == 4 and tab.count(css(".current .looped")) == 3
  expect tab.texts(css(".loop-start .hop-name")) == ["support.larkspur.example"]
}

test "an outside name that's left in the field is still the one that's traced" {
  tab = open_pasted(lookalike_zone)
  look_up(tab, "linear.app.")
  expect tab.texts(css(".ending strong")) == ["Unchecked"]
  tab.type("Type to look up", "AAAA")
  tab.click("Trace")
  expect tab.texts(css(".hop-name")) == ["linear.app"]
  expect tab.texts(css(".ending strong")) == ["Unchecked"]
    and tab.value("Type to look up") == "aaaa"
}
