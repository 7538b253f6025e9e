// Where a lookup can get to, by any of its choices. None of this runs. The claims of `explore`, and
// those about targets, are written in these words.
import ./name { Name }
import ./record { Kind, Record }
import ./resolving { follows, offers_of }
import ./routes { Stop, stop_after }

// Whether one alias takes a lookup from the first stop to the second.
pub spec fn leads_to(records: [Record], kind: Kind, from: Stop, to: Stop) -> Bool {
  opaque

  offers = offers_of(records, from.name, kind)
  any alias in offers {
    follows(offers, kind, alias) and stop_after(alias, from.is_via_provider) == to
  }
}

// Whether no alias leads out of these stops.
pub spec fn is_closed(records: [Record], kind: Kind, stops: [Stop]) -> Bool {
  every from in stops {
    every to: Stop {
      if leads_to(records, kind, from, to) { stops.has(to) }
    }
  }
}

// A lookup reaches a stop if there's no way to fence in its start and leave that stop out.
pub spec fn reaches(records: [Record], kind: Kind, start: Stop, stop: Stop) -> Bool {
  opaque

  every fence: List<Stop> {
    if fence.has(start) and is_closed(records, kind, fence) { fence.has(stop) }
  }
}

// Whether each of these stops leads to one of them, so that a lookup can go round for ever.
pub spec fn is_endless(records: [Record], kind: Kind, stops: [Stop]) -> Bool {
  every from in stops {
    any to in stops { leads_to(records, kind, from, to) }
  }
}

pub spec fn can_loop(records: [Record], kind: Kind, start: Stop) -> Bool {
  opaque

  any stops: List<Stop> { stops.has(start) and is_endless(records, kind, stops) }
}

pub proof fn same_offers_go_the_same_way(one: [Record], other: [Record], kind: Kind) {
  require every name: Name { offers_of(one, name, kind) == offers_of(other, name, kind) }
  claim every start: Stop { can_loop(one, kind, start) == can_loop(other, kind, start) }
  claim every start: Stop {
    every stop: Stop {
      reaches(one, kind, start, stop) == reaches(other, kind, start, stop)
    }
  }

  prove every from: Stop {
    every to: Stop {
      leads_to(one, kind, from, to) == leads_to(other, kind, from, to)
    }
  }
}
