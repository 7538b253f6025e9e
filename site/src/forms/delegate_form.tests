import test_tabs { css }
import ../views/gestures {
  download, draft_servers, figures, listed, look_up, lookalike_zone, open_acme, open_pasted,
  open_unplanned, steps,
}

with test_tabs

test "a branch that's handed over keeps its answers, and one that's left behind is hidden" {
  tab = open_unplanned()
  look_up(tab, "corp")
  tab.click("Delegate")
  expect tab.is_disabled("Add to the plan")
  tab.type("Name servers", "ns1.it.example, ns2.it.example")
  expect tab.is_visible("Every name that answers now keeps its answer.")

  // Its five names change, and so do the aliases git and vpn.
  tab.click("Leave them behind, since those servers have their own")
  tab.click("Add to the plan")
  expect figures(tab) == ["5", "0", "7"]
  expect tab.texts(css(".records .value")) == ["ns1.it.example.", "ns2.it.example."]
}

test "taking a branch back warns of the stale record that it uncovers" {
  tab = open_unplanned()
  look_up(tab, "labs")
  tab.click("Take back")
  expect steps(tab) == ["Take back labs"]
  expect listed(tab, "effects", "Hidden records that come back") == ["demo.labs"]
}

test "changing a delegation's servers starts from those it has, and hands nothing over" {
  tab = open_unplanned()
  look_up(tab, "labs")
  tab.click("Change servers")
  expect tab.value("Name servers") == "ns1.university.example. ns2.university.example."
  tab.type("Name servers", "ns.labs")
  tab.press("enter")
  expect listed(tab, "effects", "Name servers that can't be found") == ["labs"]
  expect tab.texts(css("[aria-label='Its delegation hides'] .chip")) == ["demo.labs"]
}

test "a step is skipped once the step that it builds on is dropped" {
  tab = open_unplanned()
  look_up(tab, "new")
  tab.click("Delegate")
  tab.type("Name servers", "ns.example.net")
  tab.press("enter")
  tab.click("Take back")
  tab.click("Drop step 1")
  expect tab.is_visible("Skipped. new.larkspur.example isn't delegated.")
  expect figures(tab) == ["0", "0", "0"]
}

test "another company's servers aren't put under the domain" {
  tab = open_pasted(lookalike_zone)
  look_up(tab, "eu")
  tab.click("Change servers")
  tab.type("Name servers", "{tab.value("Name servers")} dns2.p01.nsone.net")
  tab.click("Add to the plan")
  expect figures(tab)[1] == "0"
  tab.click("Zone files")
  expect download(tab, "acme.com").filter(line => line.contains(" IN NS "))
    == ["eu 3600 IN NS dns1.p01.nsone.net.", "eu 3600 IN NS dns2.p01.nsone.net."]
}

test "a server that's left in the field is kept, though it could be read as a short name" {
  tab = open_pasted("{lookalike_zone}\nus NS ns.app.")
  look_up(tab, "us")
  tab.click("Change servers")
  tab.type("Name servers", "{tab.value("Name servers")} ns2.example.org")
  tab.click("Add to the plan")
  expect tab.texts(css(".records .value")) == ["ns.app.", "ns2.example.org."]
}

test "new servers take the lowest TTL of those that they replace, in each zone" {
  tab = open_acme("""
    eu 120 NS ns2.far.example.
    eu 60 NS ns1.far.example.
    $ORIGIN eu.acme.com.
    @ 30 SOA ns1.far.example. admin 1 1 1 1 1
    @ 86400 NS ns1.far.example.
    @ 86400 NS ns2.far.example.
    """)
  draft_servers(tab, "eu", "ns1.near.example")
  tab.click("Add to the plan")
  look_up(tab, "us")
  tab.click("Delegate")
  tab.type("Name servers", "ns1.near.example")
  tab.click("Add to the plan")

  // The TTL isn't part of the step, so a saved one gets it too.
  tab.reload()
  tab.click("Zone files")
  expect download(tab, "acme.com").filter(line => line.ends_with("NS ns1.near.example."))
    == ["eu 60 IN NS ns1.near.example.", "us 3600 IN NS ns1.near.example."]
  expect download(tab, "eu.acme.com").filter(line => line.contains(" NS "))
    == ["@ 86400 IN NS ns1.near.example."]
}
