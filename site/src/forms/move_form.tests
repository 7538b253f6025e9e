import test_tabs { css, role }
import ../views/gestures { figures, look_up, open_unplanned, row, steps }

with test_tabs

test "a move is previewed as it's typed, and the report then says the same" {
  tab = open_unplanned()
  look_up(tab, "prod")
  tab.click("Move")
  expect tab.is_disabled("Add to the plan")

  // Six names are renamed, one of which has two kinds of address.
  tab.type("New name", "live")
  expect tab.texts(css(".preview dd")) == ["0", "0", "7"]

  // Left alone, api, app and db all lose their targets, and the first two both kinds of address.
  tab.click("Update the 3 records that point into this branch")
  expect tab.texts(css(".preview dd")) == ["0", "3", "11"]
  tab.click("Add to the plan")
  expect steps(tab) == ["Move prod to live"] and figures(tab) == ["0", "3", "11"]
  expect tab.value("Name to look up") == "live.larkspur.example"
}

test "a move that can't be made says why, and Enter doesn't add it" {
  tab = open_unplanned()
  look_up(tab, "prod")
  tab.click("Move")
  tab.type("New name", "staging")
  expect tab.is_visible("staging.larkspur.example already exists.")
  tab.press("enter")
  tab.type("New name", "prod.example.net")
  expect tab.is_visible("prod.example.net isn't beneath any of your domains.")
  tab.press("escape")
  expect steps(tab).is_empty() and tab.count(role(:dialog)) == 0
}

test "a row that's dropped on another opens the form for that move" {
  tab = open_unplanned()
  tab.drag(row("git"), row("labs"))
  expect tab.value("New name") == "git.labs.larkspur.example" and steps(tab).is_empty()
  tab.click("Add to the plan")
  expect figures(tab) == ["1", "0", "1"]
}
