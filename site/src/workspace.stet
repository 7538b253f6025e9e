// All that a person has entered: the records that they pasted, their plan and their saved names.
import json { Json }
import ./dns/name { Name }
import ./dns/record { Content, Record }
import ./dns/trace { Query }
import ./plan/steps { Step }

pub data Workspace {
  records: List<Record> = [],
  steps: List<Step> = [],
  saved: List<Query> = [],
  is_sample: Bool = false,
}

pub Workspace is Json

pub table PasteMode | label: Str {
  add               | "Add them to the records that are here"
  refresh           | "Replace their zones, and keep the plan"
  start_over        | "Start over with only these"
}

// What's done with a paste if nobody chooses. It's none if somebody has to.
pub fn Workspace.usual_mode(self, pasted: [Record]) -> PasteMode? {
  // Two copies of a zone are never mixed unasked, and nobody's own records are thrown away.
  claim result
    == if @is_sample {
      some(PasteMode.start_over)
    } else if has_second_copy(@records, pasted) {
      none
    } else {
      some(PasteMode.add)
    }

  if @is_sample { return :start_over }
  if @copied_zones(pasted).is_empty() { :add } else { none }
}

// The zones that are here already, and that the paste has an SOA record for.
pub fn Workspace.copied_zones(self, pasted: [Record]) -> List<Name> {
  if @is_sample { return [] }
  here = Set.of(@records.map(record => record.zone))
  pasted.filter(record => record.kind == :soa and here.has(record.zone)).map(record => record.zone)
}

spec fn has_second_copy(here: [Record], pasted: [Record]) -> Bool {
  any soa in pasted {
    soa.kind == :soa and any record in here { record.zone == soa.zone }
  }
}

pub fn Workspace.paste(edit self, pasted: [Record], mode: PasteMode) {
  // Only starting over touches the plan or the saved names.
  claim mode == :start_over or (@steps == old @steps and @saved == old @saved)

  if mode == :start_over { self = Workspace {} }
  zones = Set.of(pasted.map(record => record.zone))
  with_soa = Set.of(pasted.filter(record => record.kind == :soa).map(record => record.zone))
  contents = Set.of(pasted.map(record => as_pasted(record)))
  @records.retain(record => {
    is_superseded =
      contents.has(as_pasted(record)) or (record.kind == :soa and with_soa.has(record.zone))
    not is_superseded and not (mode == :refresh and zones.has(record.zone))
  })

  @records.extend(pasted)
  for id in 0..@records.size { @records[id].id = id }
  @is_sample = false
}

// A CNAME that's pasted again with its tags is the same record, though it's flattened now.
fn as_pasted(record: Record) -> Content {
  Content { ..record.content(), kind: if record.kind == :flattened { :cname } else { record.kind } }
}
