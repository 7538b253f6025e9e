// Why exploring ends, and finds just the loops that there are.
part of routes

// How many of the stops that the records point to are still to be visited.
spec fn unseen(records: [Record], seen: Set<Stop>) -> Int {
  claim result >= 0

  first = records.first() else return 0
  name = first.value.target else return unseen(records[1..], seen)
  Int(not seen.has(Stop { name }))
    + Int(not seen.has(Stop { name, is_via_provider: true }))
    + unseen(records[1..], seen)
}

proof fn a_visit_uses_up_a_target(
  records: [Record],
  before: Set<Stop>,
  after: Set<Stop>,
  stop: Stop,
) {
  require not before.has(stop)
    and every it: Stop { after.has(it) == (before.has(it) or it == stop) }
  claim unseen(records, after) <= unseen(records, before)
  claim if any record in records { record.value.target == stop.name } {
    unseen(records, after) < unseen(records, before)
  }

  if records.size > 0 { a_visit_uses_up_a_target(records[1..], before, after, stop) }
}

// Whether each visit to one of these stops leads to one of them.
spec fn goes_round(visits: [Visit], stops: [Stop]) -> Bool {
  every it in visits {
    if stops.has(it.stop) {
      any to in it.next { stops.has(to) }
    }
  }
}

// Whether these are just the visited stops that can go round for ever.
spec fn are_looping(visits: [Visit], left: Set<Stop>) -> Bool {
  (every stop in left {
    any it in visits { it.stop == stop }
  })
    and (every it in visits {
      if left.has(it.stop) {
        any to in it.next { left.has(to) }
      }
    })
    and keeps_loops(visits, left)
}

spec fn keeps_loops(visits: [Visit], left: Set<Stop>) -> Bool {
  every stops: List<Stop> {
    if goes_round(visits, stops) {
      every it in visits {
        if stops.has(it.stop) { left.has(it.stop) }
      }
    }
  }
}

proof fn loops_exactly(records: [Record], kind: Kind, visits: [Visit], left: Set<Stop>) {
  require visits.size > 0
    and are_looping(visits, left)
    and every it in visits { it.has_next(records, kind) }
  claim left.has(visits[0].stop) == can_loop(records, kind, visits[0].stop)

  prove is_endless(records, kind, left.keys())
  prove every stops: List<Stop> {
    if is_endless(records, kind, stops) { goes_round(visits, stops) }
  }
}
