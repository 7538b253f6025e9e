// Generates zones with provider aliases, choices and tags, and plans over them.
import ../dns/model
import ../dns/record { Record }
import ../dns/standing { standing }
import ../dns/trace { Query, trace }
import ../plan/generated { Action, Place, played, zones_of }
import ../text/writer
import ./findings
import ./review
import ./survey { Survey }

table Says   | text: Str     | alias_type: Str {
  one        | "A 192.0.2.1" | ""
  two        | "A 192.0.2.2" | ""
  six        | "AAAA ::1"    | ""
  txt        | "TXT hi"      | ""
  mail       | "MX 1"        | ""
  cname      | "CNAME"       | ""
  alias      | "ALIAS"       | ""
  a_alias    | "ALIAS"       | "A"
  aaaa_alias | "ALIAS"       | "AAAA"
}

type Mark = plain | blue | green | proxied | tagged

// So few names that aliases mostly meet.
table Spot | place: Place {
  a        | :a
  b        | :b
  c        | :c
  aa       | :aa
  star_a   | :star_a
  top      | :top
}

type Line { at: Spot, says: Says, to: Place, mark: Mark }
type Lines = List<Line> where it.size <= 10
type Plan = List<Action> where it.size <= 4

fn Line.text(self) -> Text {
  var fields = List<Text>()
  if not @says.alias_type.is_empty() { fields.push("\"Type\":\"{@says.alias_type}\"") }
  if @mark is :blue | :green {
    fields.push("\"SetIdentifier\":\"{@mark.name}\",\"Weight\":1")
  }

  comment: Text = match @mark {
    _ if not fields.is_empty() => "route53=\{{fields.join(",")}}"
    :proxied | :tagged => "cf_tags=cf-proxied:{@mark == :proxied}"
    else => ""
  }

  target = if @says is :one | :two | :six | :txt { "" } else { "{@to.text}." }
  "{@at.place.text}. 1 {@says.text} {target} ; {comment}"
}

// Half of the zones begin with a routed name that works.
fn zones_from(lines: [Line]) -> Zones {
  routed: List<Line> = [
    Line { at: :c, says: :cname, to: :a, mark: :blue },
    Line { at: :c, says: :cname, to: :b, mark: :green },
    Line { at: :a, says: :one, to: :a, mark: :plain },
    Line { at: :b, says: :alias, to: :aa, mark: :plain },
    Line { at: :aa, says: :two, to: :a, mark: :proxied },
  ]

  all = routed[..if lines.size % 2 == 0 { routed.size } else { 0 }] + lines
  zones_of("@ NS ns.other.\n{all.map(line => line.text()).join("\n")}")
}

const kinds = [Kind.a, :aaaa, :txt, :mx]

fn answer_to(zones: Zones, place: Place, kind: Kind) -> Answer {
  answers.answer_of(zones, trace(zones, Query { name: place.named(), kind }))
}

// An answer in the slow resolver's words.
fn spelled(answer: Answer, label: Str = "") -> List<Text> {
  end: Text = match answer {
    :values(values) => values.join(", ")
    :no_data => "no data"
    :no_name => "no name"
    :circle => "loop"
    :outside(name) | :delegated(name, _) => "ask for {name.text()}"
    :routed(all) => return all.flat_map(
      it => it.ends.flat_map(end => spelled(end, label: it.label?.id else "no choice"))
    )
  }

  ["{label}: {end}"]
}

test "each choice ends where the slow resolver says" (lines: Lines, plan: Plan) {
  zones = played(zones_from(lines), plan)
  for place in Place.all {
    for kind in kinds {
      expect Set.of(spelled(answer_to(zones, place, kind)))
        == model.endings(zones.records, place.text, kind)
    }
  }
}

test "a plan that changes where a choice ends has a row for its name, and no all-clear" (
  lines: Lines,
  plan: Plan,
) {
  set_time_limit(120s)
  before = zones_from(lines)
  after = played(before, plan)
  found = review.review(Survey(before), Survey(after), [])
  for name in Set.of(before.records.map(it => it.name)) {
    for kind in kinds {
      was = model.endings(before.records, name.text(), kind)
      if was == model.endings(after.records, name.text(), kind) { continue }

      // A lookup that's not routed, and fails today, isn't compared.
      if was.any(end => end == ": no data" or end == ": no name" or end == ": loop") { continue }
      expect not found.is_all_clear() and found.unsaved.any(row => row.query.name == name)
      if was.any(end => gives_values(end)) {
        expect found.unsaved.any(row => row.query == Query { name: copy name, kind })
      }
    }
  }
}

fn gives_values(ending: Str) -> Bool {
  not [": no ", ": loop", ": ask for "].any(start => ending.contains(start))
}

test "a provider alias or an MX record dangles, and any target loops, when the slow resolver says" (
  lines: Lines,
  plan: Plan,
) {
  zones = played(zones_from(lines), plan)
  all = findings.findings(zones)
  for record in zones.records {
    target = record.value.target else continue
    if record.kind is :soa | :ns or standing(zones, record).is_silent() { continue }

    asked = [Kind.a, :aaaa].filter(
      it => not (it == :a and record.kind == :aaaa_alias or it == :aaaa and record.kind == :a_alias)
    )
    ends = asked.flat_map(kind => model.endings(zones.records, target.text(), kind).keys())
    issues = all.filter(it => it.record == record).map(it => it.issue)
    if ends.any(end => end.ends_with(": loop")) {
      // Its own finding, or another's, shows a loop that has its target.
      expect all.any(
        it => it.issue == :circle and it.detail.split_text(" → ").list().has(target.text())
      )
    } else if record.kind != :cname {
      expect not issues.has(:circle)
        and issues.has(:dangling) == ends.all(end => end.contains(": no "))
    }
  }
}

// All that a record has, but for its id. An SOA record's serial may have gone up.
fn without_ids(records: [Record]) -> Set<Record> {
  Set.of(records.filter(it => it.kind != :soa).map(it => Record { ..it, id: 0 }))
}

test "the files of any plan paste back with the same records, marks and answers" (
  lines: Lines,
  plan: Plan,
) {
  before = zones_from(lines)
  after = played(before, plan)
  files = writer.zone_files(before, after).filter_map(file => file.after)
  pasted = zones_of(files.join("\n"))
  expect without_ids(pasted.records) == without_ids(after.records)
  for place in Place.all {
    for kind in kinds {
      expect answer_to(pasted, place, kind) == answer_to(after, place, kind)
    }
  }
}

test "a handover keeps every answer, and has a finding for each record that needs a provider" (
  lines: Lines,
) {
  before = zones_from(lines)
  cut = each(Place.a, Place.b, Place.c)
  if not before.has_name(Place.top.named(), cut.named()) { return }

  after = played(before, [:delegate(cut, :away, true)])
  found = review.review(Survey(before), Survey(after), [])
  special = before.records.filter(it => {
    it.name.is_within(cut.named())
      and (it.kind.is_provider_alias() or it.choice is not none or it.is_proxied())
  })

  handed = found.caused.filter(it => it.issue == :handed)
  expect handed.filter_map(it => it.record?.id) == special.map(it => it.id)
  for place in Place.all {
    for kind in kinds {
      expect answer_to(after, place, kind) == answer_to(before, place, kind)
    }
  }
}
