import test_tabs { BrowserTab, css, open_tab }
import ./gestures { look_up }

with test_tabs

fn chips(tab: BrowserTab, title: Str) -> List<Text> {
  tab.texts(css("[aria-label='{title}'] .chip"))
}

test "a delegation lists what it hides, and who points into it" {
  tab = open_tab("/")
  look_up(tab, "shop")
  expect tab.is_visible("3 records, and 2 more beneath it.")
  expect tab.texts(css(".records .silent .value")) == ["203.0.113.60"]
  expect tab.texts(css(".records .tag"))
    == ["hidden", "handoff", "unchecked", "handoff", "unchecked"]
  expect chips(tab, "Its delegation hides") == ["shop", "checkout.shop", "images.shop"]
  expect chips(tab, "Pointed at by") == ["pay"]
}

test "a wildcard lists the names that it doesn't answer for, and the aliases that lean on it" {
  tab = open_tab("/")
  look_up(tab, "*.staging")
  expect chips(tab, "This wildcard never answers at or beneath") == ["db.staging", "lb.staging"]
  expect chips(tab, "Pointed at by") == ["qa"]
  tab.click(css(".branch .chip", text: "qa"))
  expect tab.value("Name to look up") == "qa.larkspur.example"
}

test "glue is told apart from the child zone's own record" {
  tab = open_tab("/")
  look_up(tab, "ns1.eu")
  expect tab.texts(css(".records small"))
    == ["TTL 3600 · in larkspur.example", "TTL 3600 · in eu.larkspur.example"]

  expect tab.texts(css(".records .tag")) == ["glue"]
}

test "aliases inside a branch aren't counted as pointing at it" {
  tab = open_tab("/")
  look_up(tab, "prod")
  expect chips(tab, "Pointed at by") == ["api", "app"]
}
