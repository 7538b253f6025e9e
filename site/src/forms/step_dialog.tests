// What a step's preview warns of, and that the report agrees once the step is added.
import test_tabs { BrowserTab, css }
import ../views/gestures {
  download, draft_change, draft_move, draft_record, draft_servers, figures, is_all_clear, listed,
  look_up, open_acme, reported,
}

with test_tabs

const dangling_alias = "old CNAME gone\nwww A 192.0.2.1"

test "a repair that points at another missing name is blamed on the plan" {
  tab = open_acme(dangling_alias)
  draft_change(tab, "old", "CNAME gone.acme.com.", "Value", "wwww")
  expect tab.texts(css(".preview dd")) == ["0", "1", "0"] and not is_all_clear(tab)
  tab.click("Add to the plan")
  expect figures(tab) == ["0", "1", "0"]
  expect listed(tab, "effects", "Dangling aliases") == ["old.acme.com"]
  expect reported(tab, "What it causes")
    == ["- [dangling] old.acme.com CNAME: Its target, wwww.acme.com, doesn't exist."]
  expect reported(tab, "Already there").is_empty() and reported(tab, "No longer found").is_empty()
}

test "a repair that works gets the all-clear" {
  tab = open_acme(dangling_alias)
  draft_change(tab, "old", "CNAME gone.acme.com.", "Value", "www")
  expect is_all_clear(tab)
  tab.click("Add to the plan")
  expect reported(tab, "No longer found")
    == ["- [dangling] old.acme.com CNAME: Its target, gone.acme.com, doesn't exist."]
}

test "a missing target that a move renames is already there, until it's edited" {
  tab = open_acme("old CNAME gone.legacy\napp.legacy A 192.0.2.2")
  draft_move(tab, "legacy", "archive")
  expect tab.texts(css(".preview dd")) == ["0", "0", "1"]
  tab.click("Add to the plan")
  expect reported(tab, "Already there")
    == ["- [dangling] old.acme.com CNAME: Its target, gone.archive.acme.com, doesn't exist."]
  expect reported(tab, "What it causes").is_empty()

  draft_change(tab, "old", "CNAME gone.archive.acme.com.", "Value", "ap.archive")
  expect not is_all_clear(tab)
  tab.click("Add to the plan")
  expect reported(tab, "What it causes")
    == ["- [dangling] old.acme.com CNAME: Its target, ap.archive.acme.com, doesn't exist."]
  expect reported(tab, "Already there").is_empty()
}

const signed_eu = "eu NS ns1.far.example.\neu NS ns2.far.example.\neu DS 2371 13 2 1f987cc6"

const ds_risk = "If it no longer fits, validating resolvers refuse the whole branch."

test "a DS record is a finding if its delegation gets a new server, and is kept" {
  tab = open_acme(signed_eu)
  draft_servers(tab, "eu", "ns1.far.example")
  expect tab.texts(css(".preview .tag")) == ["answer changes"]

  tab.type("Name servers", "ns1.near.example")
  detail = "Its delegation gains the server ns1.near.example. {ds_risk}"
  expect tab.texts(css(".preview .tag")) == ["DS at risk", "answer changes"]
  expect tab.texts(css(".preview li small")) == [detail]
  tab.click("Add to the plan")
  expect listed(tab, "effects", "DS records that may not fit") == ["eu.acme.com"]
  expect figures(tab) == ["0", "0", "1"]
  expect reported(tab, "What it causes") == ["- [DS at risk] eu.acme.com DS: {detail}"]

  tab.click("Zone files")
  expect download(tab, "acme.com").has("eu 3600 IN DS 2371 13 2 1f987cc6")
}

test "a DS record that's moved is a finding at its new name" {
  tab = open_acme(signed_eu)
  draft_move(tab, "eu", "europe")
  tab.click("Add to the plan")
  expect reported(tab, "What it causes")
    == ["- [DS at risk] europe.acme.com DS: It has another name today, eu.acme.com. {ds_risk}"]
}

test "a delegation without its DS record is no longer signed, until it gets another" {
  tab = open_acme(signed_eu)
  look_up(tab, "eu")
  tab.click("Delete DS 2371 13 2 1f987cc6")
  expect listed(tab, "effects", "Delegations that are no longer signed") == ["eu.acme.com"]
  expect figures(tab) == ["0", "0", "0"] and reported(tab, "What it causes").size == 1

  draft_record(tab, "eu", "DS", "2372 13 2 abcdef01")
  expect is_all_clear(tab)
  tab.click("Add to the plan")
  expect reported(tab, "What it causes").is_empty()
}

test "taking a signed branch back, or deleting it, says nothing of DS" {
  tab = open_acme(signed_eu)
  look_up(tab, "eu")
  tab.click(each("Take back", "Delete branch"))
  expect reported(tab, "What it causes").is_empty()
}

test "a DS record that's put back after its servers change doesn't get the all-clear" {
  tab = open_acme(signed_eu)
  look_up(tab, "eu")
  tab.click("Delete DS 2371 13 2 1f987cc6")
  draft_servers(tab, "eu", "ns1.near.example")
  expect tab.texts(css(".preview .tag")) == ["answer changes"]
  tab.click("Add to the plan")
  draft_record(tab, "eu", "DS", "2371 13 2 1f987cc6")
  expect tab.texts(css(".preview .tag")) == ["DS at risk"] and not is_all_clear(tab)
}

const glued_eu = "eu NS ns.eu\nns.eu A 192.0.2.53"

fn glue_detail(now: Str) -> Text {
  "In acme.com it's 192.0.2.53 today, and {now} with the plan. If that's wrong, lookups that are sent to this server go astray."
}

test "a new glue address is one finding, which no figure counts" {
  tab = open_acme(glued_eu)
  draft_change(tab, "ns.eu", "A 192.0.2.53", "Value", "192.0.2.35")
  expect tab.texts(css(".preview li span")) == ["ns.eu", "new glue"] and not is_all_clear(tab)
  expect tab.texts(css(".preview li small")) == [glue_detail("192.0.2.35")]
  tab.click("Add to the plan")
  expect listed(tab, "effects", "Glue that changes") == ["ns.eu.acme.com"]
  expect figures(tab) == ["0", "0", "0"]
  expect tab.texts(css(".current .ending strong")) == ["Unchecked"]
  expect reported(tab, "What it causes")
    == ["- [new glue] ns.eu.acme.com A: {glue_detail("192.0.2.35")}"]

  draft_change(tab, "ns.eu", "A 192.0.2.35", "Value", "192.0.2.53")
  expect is_all_clear(tab)
}

test "one more glue address is a finding, and a new TTL isn't" {
  tab = open_acme(glued_eu)
  draft_change(tab, "ns.eu", "A 192.0.2.53", "TTL", "60")
  expect is_all_clear(tab)
  tab.click("Cancel")
  draft_record(tab, "ns.eu", "AAAA", "2001:db8::53")
  expect tab.texts(css(".preview li small")) == [glue_detail("192.0.2.53, 2001:db8::53")]
}

test "glue that's moved is only a finding once its address changes" {
  tab = open_acme(glued_eu)
  draft_move(tab, "eu", "europe")
  tab.click("Add to the plan")
  expect reported(tab, "What it causes").is_empty()
  draft_change(tab, "ns.europe", "A 192.0.2.53", "Value", "192.0.2.35")
  tab.click("Add to the plan")
  expect reported(tab, "What it causes")
    == ["- [new glue] ns.europe.acme.com A: {glue_detail("192.0.2.35")}"]
}

test "glue that's deleted, and replaced by another address, doesn't get the all-clear" {
  tab = open_acme(glued_eu)
  look_up(tab, "ns.eu")
  tab.click("Delete A 192.0.2.53")
  expect tab.texts(css(".effects .title")) == ["Name servers that can't be found"]
  draft_record(tab, "ns.eu", "A", "192.0.2.35")
  expect tab.texts(css(".preview .tag")) == ["new glue"] and not is_all_clear(tab)
}

// acme.com hands eu to this server, and the child zone lists two of good.example's.
fn with_child(server: Str) -> Text {
  """
    eu  NS  {server}
    $ORIGIN eu.acme.com.
    @   SOA ns1.good.example. admin 1 1 1 1 1
    @   NS  ns1.good.example.
    @   NS  ns2.good.example.
    www A   192.0.2.1
    """
}

// The child may have the same record, and its button comes after the parent's.
fn draft_parents_server(tab: BrowserTab, server: Str) {
  look_up(tab, "eu")
  tab.click(css(".records li:first-child [data-tip=Change]"))
  expect tab.value("Zone") == "acme.com"
  tab.type("Value", server)
}

const typo_detail =
  "acme.com hands eu.acme.com to ns1.typo.example, which isn't among that zone's own NS records."

const typo_line = "- [wrong server] eu.acme.com NS: {typo_detail}"

test "a delegation to a server that its child zone doesn't list is a finding, which no figure counts" {
  tab = open_acme(with_child("ns1.good.example."))
  expect tab.is_visible("Nothing else was found.")
  draft_parents_server(tab, "ns2.good.example.")
  expect is_all_clear(tab)

  tab.type("Value", "ns1.typo.example.")
  expect not is_all_clear(tab) and tab.texts(css(".preview dd")) == ["0", "0", "0"]
  expect tab.texts(css(".preview li span")) == ["eu", "wrong server"]
  expect tab.texts(css(".preview li small")) == [typo_detail]
  tab.click("Add to the plan")
  expect figures(tab) == ["0", "0", "0"] and tab.texts(css(".effects .detail")) == [typo_detail]
  expect reported(tab, "What it causes") == [typo_line]
  look_up(tab, "www.eu")
  expect tab.texts(css(".current .ending p")) == ["192.0.2.1"]
}

test "a server that's wrong today is already there, until the servers are changed" {
  tab = open_acme(with_child("ns1.typo.example."))
  expect reported(tab, "Already there") == [typo_line]
  expect tab.texts(css("[data-name='eu.acme.com'] .tag")).has("wrong server")
  draft_record(tab, "new", "A", "192.0.2.9")
  expect is_all_clear(tab)
  tab.click("Cancel")

  draft_parents_server(tab, "ns2.typo.example.")
  expect not is_all_clear(tab)
  tab.click("Cancel")

  draft_servers(tab, "eu", "ns1.good.example.")
  tab.click("Add to the plan")
  expect reported(tab, "No longer found") == [typo_line]
  expect reported(tab, "Already there").is_empty() and reported(tab, "What it causes").is_empty()
}

test "a wrong server comes before a DS record at risk, and each has its reason" {
  tab = open_acme("""
    eu NS ns1.good.example.
    eu DS 2371 13 2 1f987cc6
    $ORIGIN eu.acme.com.
    @  SOA ns1.good.example. admin 1 1 1 1 1
    @  NS  ns1.good.example.
    """)

  draft_record(tab, "eu", "NS", "ns1.typo.example.")
  tab.type("Zone", "acme.com")
  ds_detail = "Its delegation gains the server ns1.typo.example. {ds_risk}"
  expect tab.texts(css(".preview dd")) == ["0", "0", "0"]
  expect tab.texts(css(".preview .tag")) == ["wrong server", "DS at risk"]
  expect tab.texts(css(".preview li small")) == [Text(typo_detail), ds_detail]
  tab.click("Add to the plan")
  expect reported(tab, "What it causes")
    == [Text(typo_line), "- [DS at risk] eu.acme.com DS: {ds_detail}"]
  expect reported(tab, "Already there").is_empty()
}

test "a preview lists six effects, and counts the rest" {
  tab = open_acme(List.filled_by(8, at => "h{at + 1}.corp A 192.0.2.1").join("\n"))
  draft_move(tab, "corp", "it")
  expect tab.texts(css(".preview dd")) == ["0", "0", "8"]
  expect tab.texts(css(".preview .mono")) == List.filled_by(6, at => "h{at + 1}.corp A")
  expect tab.texts(css(".preview .tag")) == List.filled(6, Text("stops answering"))
  expect tab.texts(css(".preview li")).last() == "and 2 more"
}
