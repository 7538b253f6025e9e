// All that a person has entered: the records that they pasted, their plan and their saved names.
import json { Json }
import ./dns/record { Record }
import ./dns/trace { Query }
import ./plan/steps { Step }

pub data Workspace {
  records: List<Record> = [],
  steps: List<Step> = [],
  saved: List<Query> = [],
  is_sample: Bool = false,
}

pub Workspace is Json
