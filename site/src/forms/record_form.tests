import test_tabs { BrowserTab, css, open_tab }
import ../views/gestures {
  acme_zone, download, draft_change, draft_move, draft_record, figures, listed, look_up,
  lookalike_zone, open_acme, open_pasted, open_unplanned, paste, reported, steps,
}

with test_tabs

test "a new record beneath a name takes that name from the wildcard" {
  tab = open_unplanned()
  look_up(tab, "pr-17.preview")
  tab.click("Add a record")
  tab.type("Name", "_check.pr-17.preview")
  tab.type("Type", "TXT")
  tab.type("Value", "a; b")
  tab.press("enter")
  expect steps(tab) == ["Add _check.pr-17.preview TXT"]
  expect tab.texts(css(".records .value")) == [`"a; b"`]
  expect listed(tab, "effects", "Empty names that block a wildcard") == ["pr-17.preview"]
  expect listed(tab, "effects", "Saved names that change") == ["pr-17.preview"]
}

test "a half-filled record can't be added" {
  tab = open_unplanned()
  tab.click("Add a record")
  expect tab.is_disabled("Add to the plan")
  tab.type("Value", "203.0.113")
  expect tab.is_visible("A needs a value such as 192.0.2.10") and tab.is_disabled("Add to the plan")
  tab.type("Value", "203.0.113.9")
  tab.type("TTL", "soon")
  expect tab.is_visible("“soon” isn't a TTL, such as 300 or 1h.")
  tab.click("Cancel")
  expect steps(tab).is_empty()
}

test "changing one alias ends a loop" {
  tab = open_unplanned()
  look_up(tab, "support")
  tab.click("Change CNAME docs.larkspur.example.")
  expect tab.is_visible("Nothing is changed yet.")
  tab.type("Value", "wiki.corp")
  tab.press("enter")
  expect tab.texts(css(".ending strong")) == ["Alias loop", "Answered"]
  expect tab.texts(css(".fixed .title")) == ["Alias loops"]
}

test "a hidden record can be put in the child zone, or deleted" {
  tab = open_unplanned()
  look_up(tab, "api.eu")
  tab.click("Change A 192.0.2.140")
  expect tab.value("Zone") == "larkspur.example"
  tab.type("Zone", "eu.larkspur.example")
  expect tab.texts(css(".preview .tag")) == ["conflict", "back"]
  tab.click("Cancel")
  tab.click("Delete A 192.0.2.140")
  expect figures(tab) == ["0", "0", "0"] and tab.texts(css(".fixed .title")) == ["Hidden records"]
}

test "an alias that a move left behind is mended in one click" {
  tab = open_tab("/")
  tab.click("Point it at vpn.internal")
  expect tab.texts(css(".ending p")) == ["203.0.113.40", "203.0.113.40"]
  expect figures(tab) == ["3", "2", "10"]
}

test "deleting a branch leaves its aliases dangling" {
  tab = open_unplanned()
  look_up(tab, "shop")
  tab.click("Delete branch")
  expect listed(tab, "effects", "Dangling aliases") == ["pay"] and figures(tab) == ["0", "1", "4"]
}

test "another company's host is kept as it's typed, though it ends as one of our branches does" {
  tab = open_pasted(lookalike_zone)
  draft_record(tab, "promo", "CNAME", "promo.netlify.app")
  tab.click("Add to the plan")
  expect tab.texts(css(".records .tag")) == ["unchecked"] and figures(tab) == ["0", "0", "0"]
  tab.click("Zone files")
  expect download(tab, "acme.com").has("promo 3600 IN CNAME promo.netlify.app.")
}

test "a record's own name, and a move's new one, can be several new parts beneath a branch" {
  tab = open_pasted(lookalike_zone)
  draft_record(tab, "a.b.app", "A", "192.0.2.9")
  tab.click("Add to the plan")
  tab.click("Move")
  tab.type("New name", "c.d.dev")
  tab.click("Add to the plan")
  expect steps(tab) == ["Add a.b.app A", "Move a.b.app to c.d.dev"]
}

fn last_line(tab: BrowserTab) -> Text? {
  tab.click("Zone files")
  download(tab, "acme.com").last()
}

test "a change only sets a TTL that differs from the form's, and its step then gives it" {
  set_time_limit(120s)
  (typed, ttl, detail): (Str?, Int, Str) = each(
    (none, 60, "To A 192.0.2.2"),
    ("1d", 60, "To A 192.0.2.2"),
    ("300", 300, "To A 192.0.2.2, with a TTL of 300"),
  )

  tab = open_acme("www 86400 A 192.0.2.1")
  draft_change(tab, "www", "A 192.0.2.1", "Value", "192.0.2.2")
  if typed is some(text) { tab.type("TTL", text) }
  tab.click("Add to the plan")
  tab.reload()
  paste(tab, acme_zone("www 60 A 192.0.2.1"), mode: "Replace their zones, and keep the plan")
  expect tab.texts(css(".steps small")) == [detail]
  expect reported(tab, "Steps") == ["1. Change www A ({detail})."]
  expect last_line(tab) == "www {ttl} IN A 192.0.2.2"
}

test "dropping the step that set a TTL takes that TTL away" {
  tab = open_acme("www 86400 A 192.0.2.1")
  draft_change(tab, "www", "A 192.0.2.1", "TTL", "300")
  tab.click("Add to the plan")
  draft_change(tab, "www", "A 192.0.2.1", "Value", "192.0.2.2")
  tab.click("Add to the plan")
  expect last_line(tab) == "www 300 IN A 192.0.2.2"
  tab.click("Outline")
  tab.click("Drop step 1")
  expect last_line(tab) == "www 86400 IN A 192.0.2.2"
}

test "pointing an alias at a moved name sets no TTL" {
  tab = open_acme("a A 192.0.2.1\nwww 86400 CNAME a")
  draft_move(tab, "a", "b")
  tab.click(css("dialog [type=checkbox]"))
  tab.click("Add to the plan")
  look_up(tab, "www")
  tab.click("Point it at b")
  paste(
    tab,
    acme_zone("a A 192.0.2.1\nwww 60 CNAME a"),
    mode: "Replace their zones, and keep the plan",
  )
  expect last_line(tab) == "www 60 IN CNAME b.acme.com."
}
