// The pages of zones that come from Route 53 and Cloudflare.
import test_tabs { BrowserTab, css, open_tab }
import ./text/route53 { alias_set, export_of, set_of }
import ./views/gestures {
  download, draft_change, draft_delegation, draft_move, draft_paste, draft_record, figures,
  is_all_clear, look_up, open_acme, open_pasted, paste, reported,
}

with test_tabs

// The headline and the text of how a lookup ends, with the plan.
fn answer(tab: BrowserTab, name: Str, kind: Str) -> List<Text> {
  look_up(tab, name)
  tab.type("Type to look up", kind)
  tab.texts(css(".current .ending :is(strong, p)"))
}

fn has_conflict(tab: BrowserTab) -> Bool {
  reported(tab, "Already there").any(line => line.starts_with("- [conflict]"))
}

const cloudflare_zone = """
  acme.com. 1 IN CNAME acme.pages.dev. ; cf_tags=cf-proxied:true
  acme.com. 1 IN MX 10 mx.mail.example.
  app.eu.acme.com. 1 IN A 192.0.2.7 ; main site cf_tags=cf-proxied:true
  """

test "a proxied record is marked, and keeps its tags and its TTL of Auto when it's changed" {
  tab = open_acme(cloudflare_zone)
  look_up(tab, "app.eu")
  expect tab.texts(css("[data-name='app.eu.acme.com'] .tag")) == ["proxied"]
  expect tab.texts(css(".trace .tag")) == ["proxied"]
    and tab.texts(css(".ending p")) == ["192.0.2.7"]
  expect tab.texts(css(".records small")) == ["TTL Auto"]

  draft_change(tab, "app.eu", "A 192.0.2.7", "Value", "192.0.2.8")
  expect tab.value("TTL") == "Auto"
  tab.click("Add to the plan")
  tab.click("Zone files")
  lines = download(tab, "acme.com")
  expect lines.has("@ 1 IN CNAME acme.pages.dev. ; cf_tags=cf-proxied:true")
  expect lines.has("app.eu 1 IN A 192.0.2.8 ; cf_tags=cf-proxied:true")
}

test "a TTL of 1 is only Auto in a zone that has tags" {
  set_time_limit(120s)
  (tags, shown) = each((" ; cf_tags=cf-proxied:false", "Auto"), (" ; by hand", "1"))
  tab = open_acme("a 60 A 192.0.2.1{tags}\nb 1 TXT hi")
  draft_change(tab, "a", "A 192.0.2.1", "TTL", shown)
  tab.click("Add to the plan")
  expect tab.texts(css(".steps small")) == ["To a TTL of {shown}"]
  look_up(tab, "b")
  expect tab.texts(css(".records small")) == ["TTL {shown}"]
    and not tab.screen().contains("proxied")

  draft_paste(tab, "$ORIGIN b.test.\na 60 A 192.0.2.1{tags}\nb 1 TXT hi")
  expect tab.texts(css(".paste-preview td:nth-child(3)")) == ["60", shown]
}

test "a TTL that's typed as auto is Auto in the downloaded report, and 1 in the file" {
  tab = open_acme("app 300 A 192.0.2.1 ; cf_tags=cf-proxied:false")
  draft_change(tab, "app", "A 192.0.2.1", "Value", "192.0.2.2")
  tab.type("TTL", "auto")
  tab.click("Add to the plan")
  expect reported(tab, "Steps") == ["1. Change app A (To A 192.0.2.2, with a TTL of Auto)."]
  tab.click("Zone files")
  expect download(tab, "acme.com").has("app 1 IN A 192.0.2.2 ; cf_tags=cf-proxied:false")
}

test "every set that can't be read is named, even if the export is all one line" {
  tab = open_tab("/")
  sets = List.filled_by(7, at => set_of("h{at}.acme.com.", "A", "nowhere"))
  draft_paste(tab, export_of(sets).replace("\n", ""))
  expect tab.is_visible("2 records in acme.com. 7 sets can't be read.")
  expect tab.texts(css(".paste-preview li"))[6]
    == "Line 1: The set h6.acme.com. A can't be read. A needs a value such as 192.0.2.10"
}

test "a flattened CNAME stays one when its target is changed, but not under another name" {
  tab = open_acme(cloudflare_zone)
  draft_change(tab, "acme.com", "CNAME acme.pages.dev.", "Value", "new.pages.dev.")
  tab.click("Add to the plan")
  expect tab.texts(css(".records .tag")).has("flattened")
  draft_change(tab, "acme.com", "CNAME new.pages.dev.", "Name", "www")
  tab.click("Add to the plan")
  expect tab.texts(css(".records .tag")) == ["proxied", "unchecked"]
}

test "choices with one value stay apart through a move, a download and a paste" {
  set_time_limit(120s)
  tab = open_pasted(export_of([
    set_of(
      "edge.acme.com.",
      "A",
      "192.0.2.5",
      more: `"SetIdentifier":"east","Region":"us-east-1","HealthCheckId":"h1"`,
    ),
    set_of("edge.acme.com.", "A", "192.0.2.5", more: `"SetIdentifier":"west","Region":"us-west-2"`),
  ]))

  labels: List<Text> = ["east, region us-east-1", "west, region us-west-2"]
  draft_move(tab, "edge", "pop")
  tab.click("Add to the plan")
  expect tab.texts(css(".records .tag")) == labels

  warning = "This zone has a provider alias or a routing choice, so a standard server can't serve it as it is."
  tab.click("Zone files")
  expect tab.texts(css("article .alert")) == [warning]
  lines = download(tab, "acme.com")
  expect lines.has("; {warning}") and lines.any(line => line.contains(`"HealthCheckId":"h1"`))

  paste(tab, lines.join("\n"), mode: "Start over with only these")
  look_up(tab, "pop")
  expect tab.texts(css(".records .tag")) == labels
  tab.click("Zone files")
  expect download(tab, "acme.com") == lines

  tab.click("Outline")
  draft_change(tab, "pop", "A 192.0.2.5 ({labels[1]})", "Value", "192.0.2.6")
  tab.click("Add to the plan")
  expect tab.texts(css(".records .tag")) == labels
  expect tab.texts(css(".steps small")) == ["To A 192.0.2.6, in the choice west"]
}

fn cloudfront_sets() -> List<Text> {
  [
    alias_set("acme.com.", "A", "d1.cloudfront.net."),
    set_of("acme.com.", "MX", "10 mx.mail.example"),
    Text(
      `{"Name":"\\052.acme.com.","Type":"A","TTL":60,"ResourceRecords":[{"Value":"192.0.2.9"},{"Value":"192.0.2.10"}]}`
    ),
  ]
}

test "Route 53's alias only answers for its own type" {
  tab = open_pasted(export_of(cloudfront_sets()))
  expect answer(tab, "acme.com", "A")
    == ["Unchecked", "d1.cloudfront.net is outside your zones, so its answer isn't known."]
  expect answer(tab, "acme.com", "AAAA")[0] == "No AAAA record"
  expect answer(tab, "acme.com", "MX") == ["Answered", "10 mx.mail.example."]
  expect answer(tab, "x.acme.com", "A") == ["Answered", "192.0.2.10, 192.0.2.9"]
  expect not has_conflict(tab)
}

test "none of an export that's cut short can be used" {
  (end, reason) = each((`,"NextToken":"abc"}`, "it has NextToken"), ("", "It's broken JSON"))
  tab = open_tab("/")
  draft_paste(tab, export_of(cloudfront_sets()).trim_suffix("}") + end)
  expect tab.is_visible("0 records. 1 export can't be read.")
    and tab.has_text(css(".paste-preview li"), reason)
  expect tab.is_disabled("Use these records") and tab.count(css("[type=checkbox]")) == 0
}

test "an alias for a TXT record is only left out once that's agreed to" {
  tab = open_tab("/")
  draft_paste(tab, export_of(cloudfront_sets() + [alias_set("t.acme.com.", "TXT", "acme.com.")]))
  expect tab.texts(css(".paste-preview li")) == [
    "Line 7: The set t.acme.com. TXT can't be read. An AliasTarget can only be read for A or AAAA.",
  ]
  expect tab.is_disabled("Use these records")
  tab.click("Leave those lines out. They won't be in the zone files.")
  tab.click("Use these records")
  expect tab.texts(css(".node .label")) == ["acme.com", "*"]
}

test "a loop through an ALIAS is only one for addresses" {
  tab = open_acme("a ALIAS b\nb CNAME a\na MX 10 mx.mail.example.")
  expect answer(tab, "a", "A") == ["Alias loop", "a.acme.com → b.acme.com → a.acme.com"]
  expect tab.texts(css(".looped .hop-name")) == ["a.acme.com", "b.acme.com"]
  expect answer(tab, "b", "MX") == ["Answered", "10 mx.mail.example."]
}

test "Cloudflare's CNAME at the top leaves the MX record alone, but one with no tags conflicts" {
  tab = open_acme(cloudflare_zone)
  expect answer(tab, "acme.com", "MX") == ["Answered", "10 mx.mail.example."]
    and not has_conflict(tab)

  paste(
    tab,
    "$ORIGIN acme.com.\n{cloudflare_zone.replace("dev. ; cf_tags=cf-proxied:true", "dev.")}",
  )
  expect has_conflict(tab)
}

fn open_blue_green() -> BrowserTab {
  open_pasted(export_of([
    set_of("blue.acme.com.", "A", "192.0.2.1"),
    set_of("green.acme.com.", "A", "192.0.2.2"),
    set_of("api.acme.com.", "CNAME", "blue.acme.com", more: `"SetIdentifier":"blue","Weight":90`),
    set_of("api.acme.com.", "CNAME", "green.acme.com", more: `"SetIdentifier":"green","Weight":10`),
  ]))
}

test "a routed name shows each address under its label" {
  tab = open_blue_green()
  expect answer(tab, "api", "A") == [
    "Routed",
    "Each choice can end in:",
    "blue, weight 90: 192.0.2.1",
    "green, weight 10: 192.0.2.2",
  ]
  expect tab.texts(css(".hop-name")) == ["api.acme.com", "blue.acme.com", "green.acme.com"]
  expect not has_conflict(tab)
}

const shop_zone = "shop ALIAS lb.prod\nshop TXT \"hi\"\nlb.prod A 192.0.2.1\nlb.prod TXT \"lb\""

test "an ALIAS gives its target's address, and its own text" {
  tab = open_acme(shop_zone)
  expect answer(tab, "shop", "A") == ["Answered", "192.0.2.1"]
  expect answer(tab, "shop", "TXT") == ["Answered", `"hi"`]
  draft_record(tab, "shop", "A", "192.0.2.2")
  expect tab.texts(css(".preview .tag")) == ["conflict"]
}

test "a choice that's pointed at its own name is a loop" {
  tab = open_blue_green()
  draft_change(tab, "api", "CNAME green.acme.com.", "Value", "api")
  expect tab.texts(css(".preview .tag")).has("loop") and not is_all_clear(tab)
  tab.click("Add to the plan")
  expect reported(tab, "What it causes")
    == ["- [loop] api.acme.com CNAME: api.acme.com → api.acme.com"]
  expect answer(tab, "api", "A").last() == "Alias loop: api.acme.com → api.acme.com"
}

fn previewed(tab: BrowserTab) -> List<Text> { tab.texts(css(".preview dd")) }

test "a changed MX record beside a provider alias is one changed answer" {
  tab = if each(true, false) {
    open_pasted(export_of(cloudfront_sets()))
  } else {
    open_acme(cloudflare_zone)
  }

  draft_change(tab, "acme.com", "MX 10 mx.mail.example.", "Value", "10 mx.other.example.")
  expect previewed(tab) == ["0", "0", "1"] and tab.texts(css(".preview .mono")) == ["acme.com MX"]
}

test "a move leaves an ALIAS dangling, unless aliases follow it" {
  tab = open_acme(shop_zone)
  draft_move(tab, "prod", "live")
  expect tab.texts(css(".preview .mono")) == ["lb.prod A", "lb.prod TXT"]
  tab.click("Update the 1 record that points into this branch")
  tab.click("Add to the plan")
  expect figures(tab) == ["0", "1", "3"]
  expect reported(tab, "Other names that change").filter(line => line.contains("shop"))
    == ["- [stops answering] shop.acme.com A: 192.0.2.1 → No A record"]
}

test "a choice's target that's changed or deleted changes the routed name's answer" {
  tab = open_blue_green()
  draft_change(tab, "green", "A 192.0.2.2", "Value", "192.0.2.3")
  expect previewed(tab) == ["0", "0", "2"]
    and tab.texts(css(".preview .mono")) == ["api A", "green A"]
  tab.click("Cancel")

  tab.click("Delete A 192.0.2.2")
  expect figures(tab) == ["0", "1", "2"]
  expect reported(tab, "Other names that change")[1]
    == "- [answer changes] api.acme.com A: blue, weight 90: 192.0.2.1; green, weight 10: 192.0.2.2 → blue, weight 90: 192.0.2.1; green, weight 10: No such name"
}

test "on screen, a routed name's row has the choice that changes, and counts the other" {
  tab = open_blue_green()
  look_up(tab, "api")
  tab.click("Save this lookup")
  look_up(tab, "green")
  tab.click("Delete A 192.0.2.2")
  expect tab.texts(css("[aria-label='Saved names that change'] .detail"))
    == ["green, weight 10: 192.0.2.2 → No such name", "1 other is unchanged."]

  tab.click(css("[role=tab]", showing: "Saved names"))
  expect tab.texts(css("tbody .answer"))
    == ["green, weight 10: 192.0.2.2", "green, weight 10: No such name", "1 other is unchanged."]
}

test "a finding that a choice dangles says which, in the preview, the report and the download" {
  tab = open_blue_green()
  detail = "The choice “green, weight 10” dangles. Its target, green.acme.com, doesn't exist."
  draft_move(tab, "green", "lime")
  tab.click("Update the 1 record that points into this branch")
  expect tab.texts(css(".preview li small")) == [detail]
  tab.click("Cancel")

  tab.click("Delete A 192.0.2.2")
  expect tab.texts(css("[aria-label='Dangling aliases'] .detail")) == [detail]
  expect reported(tab, "What it causes") == ["- [dangling] api.acme.com CNAME: {detail}"]
}

test "handing a proxied record over is a finding that no figure counts, and leaving it hides it" {
  tab = open_acme(cloudflare_zone)
  draft_delegation(tab, "eu", "ns1.far.example.")
  tab.click("Leave them behind, since those servers have their own")
  expect tab.texts(css(".preview .tag")) == ["hidden", "becomes unchecked"]

  tab.click("Hand them over, as a new zone for those servers to load")
  expect previewed(tab) == ["0", "0", "0"] and not is_all_clear(tab)
  expect tab.texts(css(".preview .mono")) == ["app.eu"]
  tab.click("Add to the plan")
  expect figures(tab) == ["0", "0", "0"]
    and reported(tab, "What it causes") == [
      "- [handed over] app.eu.acme.com A: It's proxied, and the new servers of eu.acme.com may not support that.",
    ]
}

test "an export of a thousand sets can be opened, and its choices' targets moved" {
  set_time_limit(120s)
  sets = List.filled_by(250, i => i).flat_map(i => [
    set_of("h{i}.team{i % 5}.acme.com.", "A", "10.0.0.{i}"),
    alias_set(
      "svc{i}.acme.com.",
      "A",
      "h{i}.team{i % 5}.acme.com",
      more: `"SetIdentifier":"b","Weight":9`,
    ),
    alias_set("svc{i}.acme.com.", "A", "x{i}.elb.example.", more: `"SetIdentifier":"g","Weight":1`),
    set_of("w{i}.acme.com.", "CNAME", "svc{i}.acme.com"),
  ])

  tab = open_tab("/")
  tab.add_file("acme.json", "application/json", export_of(sets).bytes)
  draft_paste(tab)
  tab.drop_files(css(".drop-zone"), ["acme.json"])
  tab.click("Use these records")
  draft_move(tab, "team0", "squad")
  expect previewed(tab) == ["0", "0", "50"]

  // Each of the 50 hosts has a routed name, and that has an alias.
  tab.click("Update the 50 records that point into this branch")
  expect previewed(tab) == ["0", "50", "150"]
}

test "Route 53's alias for AAAA keeps its type when it's changed, and the form can add an ALIAS" {
  tab = open_pasted(export_of([alias_set("v6.acme.com.", "AAAA", "d1.cloudfront.net.")]))
  draft_change(tab, "v6", "AAAA ALIAS d1.cloudfront.net.", "Value", "d2.cloudfront.net")
  expect tab.texts(css(".preview .mono")) == ["v6 AAAA"]
  tab.click("Add to the plan")
  expect answer(tab, "v6", "A")[0] == "No A record"

  draft_record(tab, "both", "ALIAS", "v6")
  tab.click("Add to the plan")
  expect answer(tab, "both", "AAAA")[1].starts_with("d2.cloudfront.net is outside")
}
