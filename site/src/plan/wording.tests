import ./generated { Action, Place, What, zones_after }

test "no step changes a record's TTL without giving it" (past: List<Action>, last: Action) {
  before = zones_after(past)
  step = last.step(before)
  after = step.apply(before) catch _ { return }
  detail = describe(step, [], []).detail
  for now in after.records {
    was = before.records.first_where(record => record.id == now.id) else continue
    expect now.ttl == was.ttl or detail.ends_with("a TTL of {now.ttl}")
  }
}
