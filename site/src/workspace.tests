import ./dns/helpers { named, records_of, rows_of }

fn pasted_over(mode: PasteMode) -> Workspace {
  var workspace = Workspace {
    records: records_of(["a a SOA old", "a x.a A 1", "a y.a A 2", "b x.b A 3"]),
    steps: [:take_back(named("eu.a"))],
  }

  workspace.paste(records_of(["a a SOA new", "a y.a A 2"]), mode)
  workspace
}

test "adding keeps what was there, without a second SOA record or a duplicate" {
  workspace = pasted_over(:add)
  expect rows_of(workspace.records) == ["a x.a A 1", "b x.b A 3", "a a SOA new", "a y.a A 2"]
  expect workspace.records.map(record => record.id) == [0, 1, 2, 3]
}

test "refreshing replaces only the zones that are in the paste" {
  expect rows_of(pasted_over(:refresh).records) == ["b x.b A 3", "a a SOA new", "a y.a A 2"]
}

test "starting over forgets the plan too" {
  expect pasted_over(:start_over).records.size == 2 and pasted_over(:start_over).steps.is_empty()
}

test "a CNAME that was saved without its tags gives way to the flattened one" {
  var workspace = Workspace { records: records_of(["a a CNAME x.other"]) }
  workspace.paste([Record { ..workspace.records[0], kind: :flattened }], :add)
  expect workspace.records.map(record => record.kind) == [:flattened]
}
