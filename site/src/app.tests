import test_tabs { css, open_blank_tab, open_tab, role }
import ./views/gestures { figures, listed, look_up, open_pasted, steps }

with test_tabs

test "each of the sample's examples shows what it says" {
  tab = open_tab("/")
  for (label, ending) in [
    ("A wildcard", "Answered"),
    ("A blocked wildcard", "No A record"),
    ("A handoff", "Answered"),
    ("A loop", "Alias loop"),
    ("A dangling alias", "Dangling alias"),
  ] {
    tab.click(label)
    expect tab.texts(css(".current .ending strong")) == [ending]
  }
}

test "the report downloads with its steps, findings and answers" {
  tab = open_tab("/")
  tab.click("More")
  tab.click("Download the report")
  text = tab.downloads()[0].text()
  expect text.contains("\n1. Move corp to internal (Aliases are left as they are).\n")
  expect text.contains(
    "\n- [stops answering] vpn.larkspur.example A: 203.0.113.40 → No such name\n"
  )
  (caused, some(inherited)) = text.cut_text("## Already there") else panic("a section is missing")
  expect caused.count("[hidden]") == 3 and inherited.count("[hidden]") == 2
}

test "the sample only replaces someone's records if they agree" {
  tab = open_pasted("$ORIGIN acme.test.\nwww A 192.0.2.1")
  for (answer, top) in [("Cancel", "acme.test"), ("Replace them", "larkspur.example")] {
    expect not tab.is_visible("A loop")
    tab.click("More")
    tab.click("Start over with the sample")
    tab.click(answer)
    expect tab.texts(css(".node .label"))[0] == top
  }

  expect tab.is_visible("A loop")
}

test "a damaged save is owned up to" {
  tab = open_blank_tab()
  tab.store(:local, "workspace", "\{oops")
  tab.visit("/")
  expect tab.is_visible("What was saved in this browser couldn't be read, so this is the sample.")
}

test "when storage is full, the page says so" {
  tab = open_tab("/")
  tab.set_storage_full(true)
  look_up(tab, "prod")
  tab.click("Delete branch")
  expect steps(tab).size == 3 and tab.has_text(role(:alert), "couldn't save your last change")
}

test "a shortcut goes to the lookup from any screen" {
  tab = open_tab("/")
  tab.click("Zone files")
  tab.press("ctrl+k")
  expect tab.is_focused("Name to look up")
}

test "every screen fits a phone" {
  tab = open_tab("/")
  tab.resize(390, 800)
  for screen in ["Zone files", "Saved names", "Outline"] {
    tab.click(css("[role=tab]", showing: screen))
    expect not tab.overflows_horizontally(css("html, [role=tabpanel]"))
  }

  tab.click(css(".effects .name", text: "checkout.shop.larkspur.example"))
  expect tab.bounding_box(css(".traces")).y < 800.0
  expect tab.texts(css(".current del")) == ["203.0.113.61"]
}

test "clicking and typing at random breaks nothing" {
  set_time_limit(120s)
  open_tab("/").run_random_steps(60)
}

test "a thousand records can be pasted, moved and delegated" {
  set_time_limit(120s)
  lines = List.filled_by(
    500,
    i => "h{i}.team{i % 5} A 10.0.{i / 250}.{i % 250}\nsvc{i} CNAME h{i}.team{i % 5}",
  )
  tab = open_pasted("$ORIGIN acme.test.\n{lines.join("\n")}")

  look_up(tab, "team0")
  tab.click("Move")
  tab.click("Update the 100 records that point into this branch")
  tab.type("New name", "squad")
  tab.press("enter")
  look_up(tab, "team1")
  tab.click("Delegate")
  tab.click("Leave them behind, since those servers have their own")
  tab.type("Name servers", "ns.other")
  tab.press("enter")

  // Each team has 100 hosts, and each host has an alias.
  expect figures(tab) == ["100", "100", "400"]
  expect listed(tab, "effects", "Hidden records").size == 40
  tab.click(css("[aria-label='Hidden records'] .link"))
  expect listed(tab, "effects", "Hidden records").size == 100
}

test "work that was saved before there were providers still loads, and its change sets its TTL" {
  acme = `{"labels":["test","acme"]}`
  www = `"zone":` + acme + `,"name":{"labels":["test","acme","www"]},"kind":"a"`
  (was, now) =
    (`"value":{"before":"192.0.2.1","after":""}`, `"value":{"before":"192.0.2.2","after":""}`)
  records = `"records":[{"id":0,"ttl":900,` + "{www},{was}}]"
  plan = `"steps":[{"change":[` + "\{{www},{was}},\{{www},{now}},60]}]"

  tab = open_blank_tab()
  tab.store(:local, "workspace", "\{{records},{plan},\"saved\":[],\"is_sample\":false}")
  tab.visit("/")
  expect steps(tab) == ["Change www A"] and figures(tab) == ["0", "0", "1"]
  look_up(tab, "www")
  expect tab.texts(css(".records small")) == ["TTL 60"]
  expect tab.texts(css(".steps small")) == ["To A 192.0.2.2, with a TTL of 60"]
}
