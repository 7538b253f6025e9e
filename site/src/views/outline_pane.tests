import test_tabs { BrowserTab, css, open_tab }
import ./gestures { look_up, open_acme }

with test_tabs

test "the outline folds, and a search finds a record by its value" {
  tab = open_tab("/")
  expect tab.count(css("[data-name='lb.prod.larkspur.example']")) == 0
  tab.click(css("[data-name='prod.larkspur.example']"))
  expect tab.texts(css("[data-name='lb.prod.larkspur.example'] .value")) == ["203.0.113.20"]

  tab.type("Filter the outline", "198.51.100.120")
  expect tab.texts(css(".node .label")) == ["larkspur.example", "eu", "lb"]
  tab.type("Filter the outline", "zebra")
  expect tab.is_visible("No name or record matches “zebra”.")

  tab.type("Filter the outline", "")
  expect tab.count(css("[data-name='lb.prod.larkspur.example']")) == 1
  expect tab.count(css("[data-name='lb.eu.larkspur.example']")) == 0
}

test "rows say what the plan and the zones make of them" {
  tab = open_tab("/")
  expect tab.texts(css("[data-name='larkspur.example'] .more")) == ["59 records"]
  for (name, tags) in [
    ("internal", "new"),
    ("support", "loop"),
    ("qa", "masked"),
    ("labs", "delegated, 1 problem"),
    ("api", ""),
  ] {
    expect tab.texts(css("[data-name='{name}.larkspur.example'] .tag")).join(", ") == tags
  }
}

test "all branches unfold and fold at once, but the domain stays open" {
  tab = open_tab("/")
  tab.click("Unfold all")
  expect tab.texts(css(".silenced .label"))[0] == "demo"
  tab.click("Fold all")
  expect tab.count(css(".silenced")) == 0 and tab.texts(css(".node .label")).size == 23
}

// Whether these parts of a name's row are in order, apart, on one line and inside the outline.
fn are_apart(tab: BrowserTab, name: Str, parts: [Str]) -> Bool {
  outline = tab.bounding_box(css(".outline"))
  boxes = parts.map(part => tab.bounding_box(css("[data-name='{name}.acme.com'] {part}")))
  var edge = outline.x
  for box in boxes {
    if box.x < edge or box.height > 24 { return false }
    edge = box.x + box.width
  }

  edge <= outline.x + outline.width
}

test "a long name is cut short, and leaves its marks and its type to be read" {
  name = "_3639ac514e785e898d2646601fa951d5"
  tab = open_acme("{name} CNAME _98d2646601fa951d5.acm-validations.aws.")
  tab.resize(1440, 900)
  look_up(tab, name)
  row = "[data-name='{name}.acme.com']"
  expect tab.texts(css("{row} :is(.tag, .kind)")) == ["unchecked", "CNAME"]
  expect are_apart(tab, name, [".label", ".stop", ".tag", ".kind"])
  expect not tab.overflows_horizontally(css("{row} :is(.marks, .summary)"))
  expect tab.attribute(css("{row} .label"), "title") == "{name}.acme.com"
}

test "on a phone, a long name with many marks still has nothing on top of its type" {
  name = "a-name-that-is-long-enough-to-wrap-at-its-hyphens"
  tab = open_acme("{name} CNAME x.example. ; cf_tags=cf-proxied:true\n{name} TXT hi")
  tab.resize(340, 800)
  expect are_apart(tab, name, [".label", ".marks", ".more", ".kind"])
}
