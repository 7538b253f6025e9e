// Short ways for tests to write names and records.
import ./name { Name }
import ./record { Kind, Record, Value }

pub fn named(text: Str) -> Name {
  name.parse(text) catch e { panic("{e.message}") }
}

// Each line is a zone, a name, a kind and a value, as in "acme www.acme A 192.0.2.1".
pub fn records_of(lines: [Str]) -> List<Record> {
  var records = List<Record>()
  for id, line in lines {
    [zone, owner, word, rest] = line.words_n(4) else panic("a line needs four parts")
    kind = Kind.parse(word) else panic("unknown kind")
    value = if kind is :cname | :alias | :ns {
      Value { target: named(rest) }
    } else {
      Value { before: rest }
    }

    records.push(Record { id, zone: named(zone), name: named(owner), kind, ttl: 300, value })
  }

  records
}

// Writes records as `records_of` reads them.
pub fn rows_of(records: [Record]) -> List<Text> {
  records.map(it => {
    "{it.zone.text()} {it.name.text()} {it.kind.text()} {it.value.text().trim_suffix(".")}"
  })
}
