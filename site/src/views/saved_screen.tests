import test_tabs { BrowserTab, css, open_tab }
import ./gestures { figures, listed, look_up, lookalike_zone, open_pasted }

with test_tabs

fn open_saved() -> BrowserTab {
  tab = open_tab("/")
  tab.click(css("[role=tab]", showing: "Saved names"))
  tab
}

test "each saved name has its answers, with the broken ones first" {
  expect open_saved().texts(css("tbody tr")) == [
    "vpn.larkspur.example A 203.0.113.40 No such name Stops answering",
    "git.larkspur.example A 10.0.9.10 No such name Stops answering",
    "pay.larkspur.example A 203.0.113.61 Unchecked: checkout.shop.larkspur.example at "
      + "ns1.storefront.example, ns2.storefront.example Becomes unchecked",
    "www.larkspur.example A 203.0.113.10 203.0.113.10 Unchanged",
    "api.larkspur.example A 203.0.113.20, 203.0.113.21 203.0.113.20, 203.0.113.21 Unchanged",
    "status.larkspur.example A Unchecked: larkspur.statuspages.example "
      + "Unchecked: larkspur.statuspages.example Unchanged",
    "pr-17.preview.larkspur.example A 198.51.100.80 198.51.100.80 Unchanged",
    "acme.tenants.eu.larkspur.example A 198.51.100.120 198.51.100.120 Unchanged",
  ]
}

test "a pasted list is saved without repeats, and a bad line stays to be mended" {
  tab = open_saved()
  tab.paste("Names to save", "www, wiki.corp\nlarkspur.example mx\nbad..name\nwiki.corp")
  tab.click("Save these names")
  expect tab.count(css("tbody tr")) == 10 and tab.value("Names to save") == "bad..name"
  expect tab.texts(css("tbody tr"))
    .has("wiki.corp.larkspur.example A 10.0.9.12 No such name Stops answering")
  tab.click("Remove larkspur.example MX")
  tab.reload()
  tab.click(css("[role=tab]", showing: "Saved names"))
  expect tab.count(css("tbody tr")) == 9
}

test "a saved name opens its trace" {
  tab = open_saved()
  tab.click("git.larkspur.example")
  expect tab.texts(css(".ending strong")) == ["Answered", "Dangling alias"]
}

test "a lookup can be saved and unsaved, and its change is only counted once" {
  tab = open_tab("/")
  look_up(tab, "shop")
  tab.click("Save this lookup")
  expect listed(tab, "effects", "Saved names that change") == ["vpn", "git", "pay", "shop"]
  expect figures(tab) == ["3", "3", "11"]
  tab.click("Save this lookup")
  expect listed(tab, "effects", "Saved names that change") == ["vpn", "git", "pay"]
}

test "the tab counts only the saved names that change" {
  expect open_tab("/").texts(css("[role=tab] .tag")) == ["3 changed"]
}

test "another company's names are saved whole, and our own short ones get the domain" {
  tab = open_pasted(lookalike_zone)
  tab.click(css("[role=tab]", showing: "Saved names"))
  tab.paste("Names to save", "acme.pages.dev\nhttps://linear.app/login\napi.dev\npr-7.preview")
  tab.click("Save these names")
  expect tab.texts(css("tbody tr")) == [
    "acme.pages.dev A Unchecked: acme.pages.dev Unchecked: acme.pages.dev Unchanged",
    "linear.app A Unchecked: linear.app Unchecked: linear.app Unchanged",
    "api.dev.acme.com A 192.0.2.2 192.0.2.2 Unchanged",
    "pr-7.preview.acme.com A 192.0.2.4 192.0.2.4 Unchanged",
  ]
}

const three_domains = """
  $ORIGIN acme.com.
  www      A    192.0.2.1
  db.prod  A    192.0.2.2
  $ORIGIN beta.net.
  www      A    192.0.2.3
  $ORIGIN 2.0.192.in-addr.arpa.
  1        PTR  www.acme.com.
  """

fn save_names(tab: BrowserTab, text: Str) {
  tab.click(css("[role=tab]", showing: "Saved names"))
  tab.paste("Names to save", text)
  tab.click("Save these names")
}

test "short names aren't saved under a reverse zone" {
  tab = open_pasted(three_domains)
  save_names(tab, "www db.prod")
  expect tab.texts(css("tbody .link")) == ["www.acme.com", "db.prod.acme.com"]
  expect tab.is_visible("A short name is taken to be in acme.com, as it is in the lookup.")
}

test "a saved name is the name that the lookup would trace, whichever domain is on show" {
  set_time_limit(120s)
  tab = open_pasted(three_domains)
  shown = each("acme.com", "www.beta.net", "1.2.0.192.in-addr.arpa", "cdn.other.")
  var traced = List<Text>()
  for text in ["www", "db.prod", "@"] {
    look_up(tab, shown)
    look_up(tab, text)
    traced.push(tab.value("Name to look up").trim_suffix("."))
  }

  look_up(tab, shown)
  save_names(tab, "www db.prod @")
  expect tab.texts(css("tbody .link")).sorted() == traced.sorted()
}
