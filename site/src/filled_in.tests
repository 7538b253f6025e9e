// Every field that the page fills with a name is submitted as it stands.
import test_tabs { css }
import ./views/gestures { look_up, lookalike_zone, open_pasted, paste }

with test_tabs

test "no name that the page fills in turns into another" {
  set_time_limit(120s)

  // Without its final dot, each of the first four is a short name.
  name = each(
    "localhost",
    "linear.app",
    "v1.api.dev",
    "*.preview",
    "dns1.p01.nsone.net",
    "app.acme.com",
    "acme.com",
  )

  tab = open_pasted("{lookalike_zone}\nalias CNAME {name}.\ncut NS {name}.")

  // The lookup's field is filled when a name is picked, and again after each trace.
  look_up(tab, "alias")
  tab.click(css(".hop-name", text: name))
  for kind in ["AAAA", "TXT"] {
    tab.click("Trace")
    expect tab.texts(css(".hop-name")) == [name]
    tab.type("Type to look up", kind)
    expect tab.texts(css(".hop-name")) == [name]
  }

  look_up(tab, "alias")
  tab.click("Change CNAME {name}.")
  expect tab.is_visible("Nothing is changed yet.")
  tab.click("Cancel")
  tab.click("Move")
  expect tab.is_visible("Change the name to see what the move would do.")
  tab.click("Cancel")

  look_up(tab, "cut")
  tab.click("Change servers")
  tab.click("Add to the plan")
  expect tab.texts(css(".records .value")) == ["{name}."]
}

test "a filled-in name stays the same when the zones change around it" {
  tab = open_pasted(lookalike_zone)
  paste(tab, "$ORIGIN acme.com.\nio A 192.0.2.5\n$ORIGIN lan.\nnas A 192.0.2.6")

  // Undo takes away the domain lan and the branch io, and Redo brings them back.
  for (name, button) in [("lan", "Undo"), ("github.io", "Redo")] {
    look_up(tab, "{name}.")
    tab.click(button)
    tab.click("Trace")
    expect tab.texts(css(".hop-name")) == [name]
  }
}
