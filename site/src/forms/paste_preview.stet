// How a paste was read: the records in full, and the lines that couldn't be used.
import fields { Fields }
import extra/data_table
import ../text/cloudflare
import ../text/reading { Extent, Problem, Reading }
import ../text/values { Style }
import ../views/parts { Marks }

const max_bad_lines = 5

data Row { id: Int, name: Text, kind: Text, ttl: Int, value: Text }
Row is Fields

pub view PastePreview(reading: Reading) {
  live listed = listed_problems(reading.problems)
  live auto_ttl_zones = cloudflare.auto_ttl_zones(reading.records)
  live rows = reading.records.map(it => {
    Row {
      id: it.id,
      name: it.name.text(),
      kind: it.kind.text(),
      ttl: it.ttl,
      value: it.value.text(),
    }
  })

  live columns = [
    data_table.column("name", "Name", cell_class: "mono"),
    data_table.column("kind", "Type", width: 120),
    data_table.column("ttl", "TTL", width: 80),
    data_table.column("value", "Value", cell_class: "mono"),
  ]

  live table = data_table.table(@rows, row => "{row.id}", @columns, is_paged: false)

  <div class="paste-preview">
    <p role="status"><strong>{summary(reading)}</strong></p>
    if not reading.guesses.is_empty() and reading.doubt is none {
      <p class="muted guesses">
        "Taken for {reading.guesses.keys().map(it => source(it)).join(" and ")}."
      </p>
    }
    <ul class="danger">
      for at, problem in @listed key at {
        <li>"Line {problem.line}: {problem.message}"</li>
      }
      if reading.problems.size > @listed.size {
        <li>"And {reading.problems.size - @listed.size} more."</li>
      }
    </ul>
    if not @rows.is_empty() {
      <data_table.Table
        table={@table}
        label="Records as they were read"
        cards={false}
        style.max-height="11rem"
      >
        view cell(row, field) {
          record = reading.records.get(row.id) else return
          match field {
            "name" => "{row.name}"
            "kind" => "{row.kind}"
            "ttl" => "{cloudflare.ttl_text(record.ttl, record.zone, @auto_ttl_zones)}"
            else => {
              <span class="value">{row.value}</span><Marks record={record}/>
            }
          }
        }
      </data_table.Table>
    }
  </div>
}

table source(style: Style) -> Str {
  :zone_file => "a zone file"
  :dashboard => "a dashboard's rows"
}

// A bad line is marked in the text too, but an export may be all one line.
fn listed_problems(all: [Problem]) -> List<Problem> {
  all.filter(it => it.extent != :line)
    + all.filter(it => it.extent == :line).first_items(max_bad_lines)
}

fn summary(reading: Reading) -> Text {
  zones = Set.of(reading.records.map(record => record.zone.text())).keys()
  var text = reading.records.size.with_noun("record", "records")
  if not zones.is_empty() { text.add(" in {zones.join(", ")}") }
  if reading.duplicates > 0 {
    text.add(", leaving out {reading.duplicates.with_noun("duplicate", "duplicates")}")
  }

  for extent in Extent.all {
    count = reading.problems.count(it => it.extent == extent)
    if count > 0 {
      text.add(". {count.with_noun(extent.name, "{extent.name}s")} can't be read")
    }
  }

  "{text}."
}
