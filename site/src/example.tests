// Plays README.md's example, whose zone, report and file are read from there.
import test_tabs { BrowserTab, css }
import ./views/gestures {
  download, draft_delegation, draft_move, is_all_clear, look_up, open_pasted,
}

with test_tabs

const readme: Str = embed "../../README.md"

// The block that has this word after its fence, without its list item's indentation.
fn block(word: Str) -> Text {
  rest = readme.cut_text("```{word}\n").1 else panic("README.md has no such block")
  rest.cut_text("   ```").0.lines().map(line => "{line.trim_prefix("   ")}\n").join("")
}

fn last_download(tab: BrowserTab) -> Text? { tab.downloads().last()?.text() }

test "the README's example runs as it's shown" {
  set_time_limit(120s)
  tab = open_pasted(block("zone"))
  draft_move(tab, "corp", "it")
  tab.click("Update the 1 record that points into this branch")
  expect tab.texts(css(".preview dd")) == ["0", "1", "2"]
  tab.click("Add to the plan")

  draft_delegation(tab, "eu", "ns1.far.example.")
  expect is_all_clear(tab)
  tab.click("Add to the plan")

  tab.click("More")
  tab.click("Download the report")
  expect last_download(tab) == block("report")

  look_up(tab, "vpn")
  tab.click("Point it at gw.it")
  tab.click("Zone files")
  tab.click("Download acme.com.zone")
  expect last_download(tab) == block("file")
  expect download(tab, "eu.acme.com").has("shop 3600 IN A 192.0.2.2")
}
