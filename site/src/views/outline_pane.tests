import test_tabs { css, open_tab }

with test_tabs

test "the outline folds, and a search finds a record by its value" {
  tab = open_tab("/")
  expect tab.count(css("[data-name='lb.prod.larkspur.example']")) == 0
  tab.click(css("[data-name='prod.larkspur.example']"))
  expect tab.texts(css("[data-name='lb.prod.larkspur.example'] .value")) == ["203.0.113.20"]

  tab.type("Filter the outline", "198.51.100.120")
  expect tab.texts(css(".node .label")) == ["larkspur.example", "eu", "lb"]
  tab.type("Filter the outline", "zebra")
  expect tab.is_visible("No name or record matches “zebra”.")

  tab.type("Filter the outline", "")
  expect tab.count(css("[data-name='lb.prod.larkspur.example']")) == 1
  expect tab.count(css("[data-name='lb.eu.larkspur.example']")) == 0
}

test "rows say what the plan and the zones make of them" {
  tab = open_tab("/")
  expect tab.texts(css("[data-name='larkspur.example'] .more")) == ["59 records"]
  for (name, tags) in [
    ("internal", "new"),
    ("support", "loop"),
    ("qa", "masked"),
    ("labs", "delegated, 1 problem"),
    ("api", ""),
  ] {
    expect tab.texts(css("[data-name='{name}.larkspur.example'] .tag")).join(", ") == tags
  }
}

test "all branches unfold and fold at once, but the domain stays open" {
  tab = open_tab("/")
  tab.click("Unfold all")
  expect tab.texts(css(".silenced .label"))[0] == "demo"
  tab.click("Fold all")
  expect tab.count(css(".silenced")) == 0 and tab.texts(css(".node .label")).size == 23
}
