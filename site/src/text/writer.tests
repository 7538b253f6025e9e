import ../dns/helpers { named, rows_of }
import ../plan/generated { Action, played, zones_after, zones_of }
import ../plan/shorthand { delegate }
import ../plan/steps { Step }
import ./reader
import ./reading { Reading }
import ./values

const delegate_eu = delegate("eu.acme", "ns.other")
const hand_over_eu = delegate("eu.acme", "ns.other", hands_over: true)

test "a handoff writes both zones, and raises the parent's serial" {
  before = zones_of("www.eu 60 A 192.0.2.1\n@ 300 SOA ns admin 41 1 2 3 4")
  [parent, child] = zone_files(before, hand_over_eu.apply(before)) else panic("there are two zones")
  expect parent.after == """
    $ORIGIN acme.
    ; This zone has no NS record at its top, so servers won't load it.
    @                          300 IN SOA   ns.acme. admin.acme. 42 1 2 3 4
    eu                        3600 IN NS    ns.other.

    """

  expect child.before is none and child.file_name() == "eu.acme.zone"
  expect child.after == """
    $ORIGIN eu.acme.
    ; This SOA record was made up, since a zone needs one. Check it before you load the zone.
    @                         3600 IN SOA   ns.other. hostmaster.eu.acme. 1 7200 900 1209600 300
    @                         3600 IN NS    ns.other.
    www                         60 IN A     192.0.2.1

    """
}

test "a hidden record is written, under a comment that says so" {
  before = zones_of("www.eu 60 A 192.0.2.1")
  text = zone_files(before, delegate_eu.apply(before))[0].after else ""
  expect text.contains("; Hidden by the delegation of eu.acme:\nwww.eu ")
  expect not (zone_files(before, delegate_eu.apply(before))[0].before else "").contains("Hidden")
}

test "a zone that the plan leaves alone keeps its serial" {
  zones = zones_of("@ SOA ns admin 41 1 2 3 4")
  expect zone_files(zones, zones)[0].after == zone_files(zones, zones)[0].before
}

test "the largest serial wraps round, as RFC 1982 says" {
  before = zones_of("@ SOA ns admin 4294967295 1 2 3 4")
  expect (zone_files(before, delegate_eu.apply(before))[0].after else "").contains(" 0 1 2 3 4")
}

fn read_back(zones: Zones) -> Reading {
  text = zone_files(zones, zones).map(file => file.after else "").join("\n")
  reader.read_zones(text, none, none)
}

test "a record of every kind reads back as it was" {
  lines = record.Kind.all
    .filter(kind => kind.written() == kind)
    .map(kind => "@ 7 {kind.text()} {values.example(kind)}")
  zones = zones_of(lines.join("\n"))
  expect rows_of(read_back(zones).records).sorted() == rows_of(zones.records).sorted()
  expect read_back(zones).records.all(record => record.ttl == 7)
}

test "the files of any plan read back as the same zones" (actions: List<Action>) {
  zones = zones_after(actions)
  reading = read_back(zones)
  expect reading.problems.is_empty() and reading.duplicates == 0
  expect rows_of(reading.records).sorted() == rows_of(zones.records).sorted()
}

// A change to another zone can alter a file's comments, and that needs no new serial.
fn without_comments(file: Text?) -> Text {
  (file else "").lines().filter(line => not line.starts_with(";")).join("\n")
}

fn rows_with_ttls(records: [Record]) -> List<Text> {
  records.map(record => "{rows_of([record])[0]} for {record.ttl}").sorted()
}

test "each file reads back by itself, with its TTLs, and a changed one has a new serial" (
  past: List<Action>,
  plan: List<Action>,
) {
  before = zones_after(past)
  after = played(before, plan)
  for file in zone_files(before, after) {
    was = rows_with_ttls(before.records.filter(it => it.zone == file.origin))
    now = rows_with_ttls(after.records.filter(it => it.zone == file.origin))
    reading = reader.read_zones(file.after else "", none, :zone_file)
    found = rows_with_ttls(reading.records)
    expect reading.problems.is_empty() and reading.duplicates == 0

    // Every generated zone starts with a made-up SOA record, whose serial is 1.
    raised = now.map(row => row.replace(". 1 7200 ", ". 2 7200 "))
    if was.is_empty() {
      expect found == now
    } else if was != now {
      expect found == raised
    } else {
      // A record that's deleted and added again counts as a change.
      expect without_comments(file.after) == without_comments(file.before) or found == raised
    }
  }
}

fn serial_in(file: Text?) -> u32? {
  serial_of(try reader.read_zones(try file, none, :zone_file).records.first())
}

fn with_child(serial: u32) -> Zones {
  child = "$ORIGIN eu.acme.\n@ SOA ns admin {serial} 1 2 3 4\nwww A 192.0.2.1"
  zones_of("eu NS old.other.\n{child}")
}

test "a zone that's taken back and handed over again carries on from its serial" {
  before = with_child(2_026_091_802)
  after = hand_over_eu.apply(Step.take_back(named("eu.acme")).apply(before))
  expect serial_in(zone_files(before, after)[1].after) == 2_026_091_803
}

// A plan can replace the zone a.acme with a new one, or with b.acme.
table Opening | actions: List<Action> {
  nothing     | []
  made_afresh | [:take_back(:a), :delegate(:a, :away, true)]
  swapped     | [:delete_branch(:a), :move(:b, :a, true)]
}

test "a secondary server fetches every zone that the plan changes" (
  serials: (u32, u32, u32),
  opening: Opening,
  plan: List<Action>,
) {
  before = zones_of("""
    @ SOA ns admin {serials.0} 1 2 3 4
    a NS ns.other.
    b NS ns.other.
    a.acme. SOA ns admin {serials.1} 1 2 3 4
    a A 192.0.2.1
    b.acme. SOA ns admin {serials.2} 1 2 3 4
    a A 192.0.2.2
    """)

  for file in zone_files(before, played(before, opening.actions + plan)) {
    (some(was), some(now)) = (serial_in(file.before), serial_in(file.after)) else continue

    // RFC 1982: a serial is later if it's less than halfway round from the other.
    distance = (Int(now) - Int(was)).floor_mod(2.pow(32))
    expect without_comments(file.after) == without_comments(file.before) or 0 < distance < 2.pow(31)
  }
}

test "a serial that the plan sets by hand is kept, even if it's lower" {
  before = zones_of("@ SOA ns admin 41 1 2 3 4")
  serial = each(u32(7), 50)
  edited = zones_of("@ SOA ns admin {serial} 1 2 3 4").records[0].content()
  after = Step.change(before.records[0].content(), edited, 60).apply(before)
  expect serial_in(zone_files(before, after)[0].after) == serial
}

test "only a zone's own NS records count as being at its top, and a zone that's gone lacks none" {
  before = with_child(1)
  expect zone_files(before, before).map(file => file.lacks_servers) == [true, true]
  expect zone_files(before, delegate_eu.apply(before)).map(file => file.lacks_servers)
    == [true, false]

  after = Step.take_back(named("eu.acme")).apply(before)
  expect zone_files(before, after).map(file => file.lacks_servers) == [true, false]
}

test "a tagged CNAME reads back as the same sort, after a step takes it to or from a zone's top" {
  tagged_line = "CNAME x.other. ; cf_tags=cf-proxied:true"
  (after, kind, written): (Zones, Kind, Str) = each(
    (zones_of("@ {tagged_line}"), :flattened, "; cf_tags="),
    (hand_over_eu.apply(zones_of("eu {tagged_line}")), :cname, "; flattened=false cf_tags="),
    (
      Step.take_back(named("eu.acme"))
        .apply(zones_of("eu NS ns.other.\neu.acme. SOA a b 1 1 1 1 1\n@ {tagged_line}")),
      :flattened,
      "; flattened=true cf_tags=",
    ),
  )

  tagged = read_back(after).records.filter(it => it.is_proxied())
  expect tagged.map(it => it.kind) == [kind] and line(tagged[0]).contains(written)
}

test "only a zone that has a provider alias is warned of" {
  zones = zones_of(
    "a ALIAS x.other.\neu.acme. SOA a b 1 1 1 1 1\na A 192.0.2.1 ; cf_tags=cf-proxied:true"
  )
  expect zone_files(zones, zones)
      .map(it => (it.needs_provider, (it.after else "").contains(provider_warning)))
    == [(true, true), (false, false)]
}
