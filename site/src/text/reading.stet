// What comes of reading a paste: its records, and all that stands in the way of using them.
import ../dns/name { Name }
import ../dns/record { Content, Record }
import ./values { Style }
import ./words { Unreadable }

// What a problem leaves out.
pub type Extent = line | set | export

pub data Problem { line: Int, message: Text, extent: Extent = :line }

// A line that may be a dashboard's, in a text that was taken for a zone file. `sign` says what the
// line has.
pub data Doubt { line: Int, sign: Text }

// Every entry of the text is one of the records, one of the problems or one of the duplicates,
// unless it's a directive. `guesses` has the styles that were worked out, if none was chosen.
pub data Reading {
  records: List<Record> = [],
  problems: List<Problem> = [],
  duplicates: Int = 0,
  guesses: Set<Style> = Set(),
  doubt: Doubt? = none,
}

// What the sources have given so far. `begun` has the zones that have had a line for an SOA record.
pub data Found {
  reading: Reading = Reading {},
  seen: Set<Content> = Set(),
  begun: Set<Name> = Set(),
}

// The record is given the next id.
pub fn Found.add(edit self, record: Record) fails Unreadable {
  if @seen.has(record.content()) {
    @reading.duplicates += 1
    return
  }

  if record.kind == :soa
      and @reading.records.any(it => it.kind == :soa and it.zone == record.zone) {
    fail Unreadable { message: "{record.zone.text()} already has an SOA record." }
  }

  @seen.add(record.content())
  if record.kind == :soa { @begun.put(record.zone) }
  @reading.records.push(Record { ..record, id: @reading.records.size })
}

pub fn Found.leave_out(edit self, extent: Extent, line: Int, message: Str) {
  @reading.problems.push(Problem { line, message, extent })
}
