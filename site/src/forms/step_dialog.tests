// What a step's preview warns of, and that the report agrees once the step is added.
import test_tabs { css }
import ../views/gestures {
  draft_change, draft_move, figures, is_all_clear, listed, open_acme, reported,
}

with test_tabs

const dangling_alias = "old CNAME gone\nwww A 192.0.2.1"

test "a repair that points at another missing name is blamed on the plan" {
  tab = open_acme(dangling_alias)
  draft_change(tab, "old", "CNAME gone.acme.com.", "Value", "wwww")
  expect tab.texts(css(".preview dd")) == ["0", "1", "0"] and not is_all_clear(tab)
  tab.click("Add to the plan")
  expect figures(tab) == ["0", "1", "0"]
  expect listed(tab, "effects", "Dangling aliases") == ["old.acme.com"]
  expect reported(tab, "What it causes")
    == ["- [dangling] old.acme.com CNAME: Its target, wwww.acme.com, doesn't exist."]
  expect reported(tab, "Already there").is_empty() and reported(tab, "No longer found").is_empty()
}

test "a repair that works gets the all-clear" {
  tab = open_acme(dangling_alias)
  draft_change(tab, "old", "CNAME gone.acme.com.", "Value", "www")
  expect is_all_clear(tab)
  tab.click("Add to the plan")
  expect reported(tab, "No longer found")
    == ["- [dangling] old.acme.com CNAME: Its target, gone.acme.com, doesn't exist."]
}

test "a missing target that a move renames is already there, until it's edited" {
  tab = open_acme("old CNAME gone.legacy\napp.legacy A 192.0.2.2")
  draft_move(tab, "legacy", "archive")
  expect tab.texts(css(".preview dd")) == ["0", "0", "1"]
  tab.click("Add to the plan")
  expect reported(tab, "Already there")
    == ["- [dangling] old.acme.com CNAME: Its target, gone.archive.acme.com, doesn't exist."]
  expect reported(tab, "What it causes").is_empty()

  draft_change(tab, "old", "CNAME gone.archive.acme.com.", "Value", "ap.archive")
  expect not is_all_clear(tab)
  tab.click("Add to the plan")
  expect reported(tab, "What it causes")
    == ["- [dangling] old.acme.com CNAME: Its target, ap.archive.acme.com, doesn't exist."]
  expect reported(tab, "Already there").is_empty()
}
