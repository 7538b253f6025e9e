import ./dns/helpers { named }
import ./text/reader

fn read(text: Str) -> Reading { reader.read_zones(text, named("acme"), none) }

fn paste_of(reading: Reading) -> Paste {
  Paste {
    reading,
    is_bad_domain: false,
    mode: :add,
    unread_files: [],
    is_opening_file: false,
    to_drop_lines: Agreement(),
    to_drop_files: Agreement(),
  }
}

test "any one thing that's amiss stops a paste" {
  (plain, empty) = (read("www A 192.0.2.1"), read(""))
  with_bad_line = read("www A 192.0.2.1\nold DNAME x")
  in_doubt = read("@ SOA ns. admin. 1 1 1 1 1\nt TXT hello")
  good = paste_of(plain)
  expect good.is_ready()
  expect not each(
    paste_of(empty),
    paste_of(with_bad_line),
    paste_of(in_doubt),
    Paste { ..good, is_bad_domain: true },
    Paste { ..good, mode: none },
    Paste { ..good, unread_files: ["shop.zone"] },
    Paste { ..good, is_opening_file: true },
  ).is_ready()
}

test "an agreement is for just what was on show, and can be taken back" {
  var agreement = Agreement<Text>()
  agreement.set(["a.zone"], true)
  expect agreement.covers(["a.zone"]) and agreement.covers([])
  expect not agreement.covers(["a.zone", "a.zone"]) and not agreement.covers(["b.zone"])
  agreement.set(["a.zone"], false)
  expect not agreement.covers(["a.zone"])
}
