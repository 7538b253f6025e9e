import test_tabs { BrowserTab, css, open_tab }
import ../plan/generated { choice }
import ./gestures {
  download, draft_delegation, draft_record, figures, listed, look_up, open_acme, open_pasted,
  reported, steps,
}

with test_tabs

test "the report lists what the sample's plan breaks" {
  tab = open_tab("/")
  expect steps(tab) == ["Move corp to internal", "Delegate shop"]

  // The changed answers are three saved names, five in corp and three in shop.
  expect figures(tab) == ["3", "3", "11"]
  expect listed(tab, "effects", "Hidden records") == ["shop", "checkout.shop", "images.shop"]
  expect listed(tab, "effects", "Dangling aliases") == ["larkspur.example", "git", "vpn"]
  expect listed(tab, "effects", "Saved names that change") == ["vpn", "git", "pay"]
  expect tab.is_visible("10.0.9.10 → No such name")
}

test "with no plan, the report has only what was inherited" {
  tab = open_tab("/")
  tab.click("Clear the plan")
  expect tab.count(css(".figures")) == 0
  expect listed(tab, "inherited", "Hidden records") == ["api.eu", "demo.labs"]
  expect listed(tab, "inherited", "Dangling aliases") == ["blog"]
  expect listed(tab, "inherited", "Dangling, but masked by a wildcard") == ["qa"]
  expect listed(tab, "inherited", "Alias loops") == ["docs"]
  expect listed(tab, "inherited", "Empty names that block a wildcard") == ["pr-482.preview"]
  expect listed(tab, "inherited", "Unchecked targets")
    == ["larkspur.example", "mail._domainkey", "images.shop", "status"]
}

test "a finding opens its lookup" {
  tab = open_tab("/")
  tab.click(css(".effects .name", text: "checkout.shop.larkspur.example"))
  expect tab.texts(css(".current del")) == ["203.0.113.61"]
}

test "a dropped step can be undone and redone, and the plan outlasts a reload" {
  tab = open_tab("/")
  expect tab.is_disabled("Undo")
  tab.click("Drop step 1")
  expect steps(tab) == ["Delegate shop"] and figures(tab) == ["3", "0", "4"]
  tab.press("ctrl+z")
  expect figures(tab) == ["3", "3", "11"]
  tab.click("Redo")
  tab.reload()
  expect steps(tab) == ["Delegate shop"]
}

test "Undo in one tab can't erase what another tab did" {
  (first, second) = (open_tab("/"), open_tab("/"))
  first.click("Drop step 1")
  second.click("Drop step 1")
  expect steps(first).is_empty() and first.is_disabled("Undo")
}

const wildcard_zone = """
  $ORIGIN acme.com.
  *   CNAME  lb
  lb  A      192.0.2.1
  """

// Unfolds the changes to names that aren't saved, and returns each one's name, type and answers.
fn other_changes(tab: BrowserTab) -> List<Text> {
  fold = "[aria-label='Other names that change']"
  tab.click(css("{fold} summary"))
  tab.texts(css("{fold} .name, {fold} .kind, {fold} .detail")).chunks(3).map(row => row.join(" "))
}

test "the names beneath a new name lose the wildcard, until it gets one of its own" {
  tab = open_pasted(wildcard_zone)
  draft_record(tab, "eu", "CNAME", "lb")
  expect tab.texts(css(".preview dd")) == ["0", "0", "1"]
  expect tab.texts(css(".preview li span")) == ["*.eu A", "stops answering"]
  expect not tab.is_visible("Every name that answers now keeps its answer.")
  tab.click("Add to the plan")
  expect figures(tab) == ["0", "0", "1"]
  expect other_changes(tab) == ["*.eu.acme.com A 192.0.2.1 → No such name"]

  tab.click(css(".effects .name", text: "*.eu.acme.com"))
  expect tab.texts(css(".ending p")) == ["192.0.2.1", "*.eu.acme.com doesn't exist."]
  tab.click("More")
  tab.click("Download the report")
  expect tab.downloads()[0]
    .text()
    .contains("\n- [stops answering] *.eu.acme.com A: 192.0.2.1 → No such name\n")

  // Saving the row moves it to the saved names, and doesn't count it twice.
  tab.click("Save this lookup")
  expect listed(tab, "effects", "Saved names that change") == ["*.eu.acme.com"]
  expect figures(tab) == ["0", "0", "1"]

  draft_record(tab, "*.eu", "CNAME", "lb")
  tab.click("Add to the plan")
  expect figures(tab) == ["0", "0", "0"]
}

test "one row stands for all the names that lose the wildcard beneath a new branch" {
  tab = open_pasted(wildcard_zone)
  draft_record(tab, "_acme-challenge.pr-1.acme.com", "TXT", "abc")
  tab.click("Add to the plan")
  expect figures(tab) == ["0", "0", "3"]
  expect other_changes(tab) == [
    "pr-1.acme.com A 192.0.2.1 → No A record",
    "*.pr-1.acme.com A 192.0.2.1 → No such name",
    "_acme-challenge.pr-1.acme.com A 192.0.2.1 → No A record",
  ]
}

test "the downloaded report words a handover, taking it back and each sort of deletion" {
  tab = open_acme("a.eu A 192.0.2.1\nb.us A 192.0.2.2\napi A 192.0.2.5 {choice("blue")}")
  draft_delegation(tab, "eu", "ns1.far.example.")
  tab.click("Add to the plan")
  tab.click("Take back")
  look_up(tab, "us")
  tab.click("Delete branch")
  look_up(tab, "api")
  tab.click("Delete A 192.0.2.5")
  expect reported(tab, "Steps") == [
    "1. Delegate eu (To ns1.far.example, with its records).",
    "2. Take back eu (Its parent zone answers again).",
    "3. Delete us (With all that's beneath it).",
    "4. Delete api A (192.0.2.5, in the choice blue).",
  ]
}

test "a record for a zone whose handover is dropped is skipped, and leaves the files alone" {
  tab = open_acme("a.eu A 192.0.2.1")
  draft_delegation(tab, "eu", "ns1.far.example.")
  tab.click("Add to the plan")
  draft_record(tab, "b.eu", "A", "192.0.2.2")
  tab.click("Add to the plan")
  tab.click("Drop step 1")
  expect reported(tab, "Steps")
    == ["1. Add b.eu A (192.0.2.2). Skipped. There's no zone for eu.acme.com any more."]

  tab.click("Zone files")
  expect tab.texts(css(".zones li .name")) == ["acme.com"]
  expect download(tab, "acme.com") == [
    "$ORIGIN acme.com.",
    "@ 3600 IN SOA ns1.dns.example. admin.acme.com. 1 1 1 1 1",
    "@ 3600 IN NS ns1.dns.example.",
    "a.eu 3600 IN A 192.0.2.1",
  ]
}
