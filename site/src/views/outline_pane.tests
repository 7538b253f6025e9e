import test_tabs { css, open_tab }

with test_tabs

test "the outline folds, and a search finds a record by its value" {
  tab = open_tab("/")
  expect tab.count(css("[data-name='lb.prod.larkspur.example']")) == 0
  tab.click(css("[data-name='prod.larkspur.example']"))
  expect tab.texts(css("[data-name='lb.prod.larkspur.example'] .value")) == ["203.0.113.20"]

  tab.type("Filter the outline", "198.51.100.120")
  expect tab.texts(css(".node .label")) == ["larkspur.example", "eu", "lb"]
  tab.type("Filter the outline", "zebra")
  expect tab.is_visible("No name or record matches “zebra”.")

  tab.type("Filter the outline", "")
  expect tab.count(css("[data-name='lb.prod.larkspur.example']")) == 1
  expect tab.count(css("[data-name='lb.eu.larkspur.example']")) == 0
}
