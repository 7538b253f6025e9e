// What has to stay true of a delegation for its branch to keep working, though no answer shows it.
// None of this runs. The claims of `risks` and `review` are written in these words.
import ../dns/name { Name }
import ../dns/record { Record }
import ../dns/standing { standing }
import ../dns/zones { Zones }
import ../plan/moving { Move, name_after, target_after }
import ./faults { lists }
import ./findings { Finding }

// Whether a DS record is handed out with a delegation.
pub spec fn signs(zones: Zones, record: Record) -> Bool {
  record.kind == :ds and standing(zones, record) == :handoff
}

// Whether the delegation at `now` has a server that the one at `was` didn't have.
pub spec fn gains_server(before: Zones, was: Record, after: Zones, now: Record) -> Bool {
  opaque

  any server in after.records {
    is_server_at(server, now) and not any known in before.records {
      is_server_at(known, was) and known.value == server.value
    }
  }
}

spec fn is_server_at(server: Record, place: Record) -> Bool {
  server.kind == :ns and server.zone == place.zone and server.name == place.name
}

// Whether the name is delegated, with no DS record.
pub spec fn is_unsigned(zones: Zones, cut: Name) -> Bool {
  (any record in zones.records { record.name == cut and standing(zones, record) == :handoff })
    and not any record in zones.records { record.name == cut and signs(zones, record) }
}

pub spec fn are_listed(before: Zones, after: Zones, moves: [Move], all: [Finding]) -> Bool {
  lists_stale_ds(before, after, all)
    and lists_unsigned(before, after, moves, all)
    and lists_new_glue(before, after, moves, all)
    and lists_handed(before, after, all)
}

// A DS record that keeps its value is listed if it has another name, or a new server.
pub spec fn lists_stale_ds(before: Zones, after: Zones, all: [Finding]) -> Bool {
  every now in after.records { is_kept_ds(before, after, now) or lists(all, now, :stale_ds) }
}

pub spec fn is_kept_ds(before: Zones, after: Zones, now: Record) -> Bool {
  every was in before.records {
    if signs(before, was) and signs(after, now) and was.id == now.id and was.value == now.value {
      was.name == now.name and not gains_server(before, was, after, now)
    }
  }
}

// So is a delegation that was signed and isn't, wherever it has been moved to.
pub spec fn lists_unsigned(before: Zones, after: Zones, moves: [Move], all: [Finding]) -> Bool {
  every was in before.records {
    every cut in [was.name, name_after(moves, was.name)] {
      if signs(before, was) and is_unsigned(after, cut) { says_unsigned(all, cut) }
    }
  }
}

pub spec fn says_unsigned(all: [Finding], cut: Name) -> Bool {
  any finding in all { finding.issue == :unsigned and finding.query.name == cut }
}

// So is a server whose glue is different, wherever it has been moved to.
pub spec fn lists_new_glue(before: Zones, after: Zones, moves: [Move], all: [Finding]) -> Bool {
  every was in before.records { lists_new_glue_of(before, was, after, moves, all) }
}

pub spec fn lists_new_glue_of(
  before: Zones,
  was: Record,
  after: Zones,
  moves: [Move],
  all: [Finding],
) -> Bool {
  every now in after.records {
    if is_same_server(was, now, moves) and is_new_glue(before, was, after, now) {
      says_new_glue(all, now.zone, now.name)
    }
  }
}

pub spec fn is_same_server(was: Record, now: Record, moves: [Move]) -> Bool {
  (now.name == was.name or now.name == name_after(moves, was.name))
    and (now.zone == was.zone or now.zone == name_after(moves, was.zone) or now.id == was.id)
}

pub spec fn says_new_glue(all: [Finding], zone: Name, server: Name) -> Bool {
  any finding in all {
    finding.issue == :new_glue
      and finding.record is some(it)
      and it.zone == zone
      and it.name == server
  }
}

// So is a provider alias, a choice or a proxied record that's handed over.
pub spec fn lists_handed(before: Zones, after: Zones, all: [Finding]) -> Bool {
  every now in after.records {
    if is_special(now) and is_handed_over(before, after, now) { lists(all, now, :handed) }
  }
}

spec fn is_special(record: Record) -> Bool {
  record.kind.is_provider_alias()
    or record.choice is not none
    or record.provider is some(:cloudflare(_, true))
}

// Whether it's in a zone that the plan made, or has gone down into a child zone under its own name.
pub spec fn is_handed_over(before: Zones, after: Zones, now: Record) -> Bool {
  opaque

  (any soa in after.records {
    soa.kind == :soa and soa.zone == now.zone and soa.name == now.zone and soa.id < before.lowest_id
  })
    or any was in before.records {
      was.id == now.id and was.name == now.name and now.zone.is_beneath(was.zone)
    }
}

// Whether a delegation sends lookups to a server that isn't one of those that the child zone lists.
pub spec fn names_wrong_server(zones: Zones, record: Record) -> Bool {
  opaque

  record.kind == :ns
    and standing(zones, record) == :handoff
    and (any own in zones.records { is_at_top(own, record.name) })
    and not any own in zones.records {
      is_at_top(own, record.name) and own.value.target == record.value.target
    }
}

spec fn is_at_top(server: Record, zone: Name) -> Bool {
  server.kind == :ns and server.zone == zone and server.name == zone
}

pub spec fn has_each_wrong_server(zones: Zones, all: [Finding]) -> Bool {
  every record in zones.records {
    if names_wrong_server(zones, record) { lists(all, record, :wrong_server) }
  }
}

// Each is listed. It's inherited if that branch had that wrong server before, under these names or
// under those that the moves replaced.
pub spec fn lists_wrong_servers(
  before: Zones,
  after: Zones,
  moves: [Move],
  caused: [Finding],
  inherited: [Finding],
) -> Bool {
  every now in after.records {
    if names_wrong_server(after, now) {
      if had_wrong_server(before, now, moves) {
        lists(inherited, now, :wrong_server)
      } else {
        lists(caused, now, :wrong_server)
      }
    }
  }
}

pub spec fn had_wrong_server(before: Zones, now: Record, moves: [Move]) -> Bool {
  any was in before.records {
    names_wrong_server(before, was) and is_same_handoff(was, now.name, now.value.target, moves)
  }
}

pub spec fn is_same_handoff(was: Record, branch: Name, server: Name?, moves: [Move]) -> Bool {
  opaque

  claim if branch == was.name and server == was.value.target { result }

  (branch == was.name or branch == name_after(moves, was.name))
    and (server == was.value.target or server == target_after(moves, was.value))
}

// Every branch that's handed to a wrong server was handed to that same wrong server before.
pub spec fn adds_no_wrong_server(before: Zones, after: Zones) -> Bool {
  every now in after.records {
    if names_wrong_server(after, now) {
      any was in before.records {
        names_wrong_server(before, was)
          and was.name == now.name
          and was.value.target == now.value.target
      }
    }
  }
}

// The harms, whichever steps brought them about.
pub spec fn are_safe(before: Zones, after: Zones) -> Bool {
  (every now in after.records { fits(before, after, now) })
    and stay_signed(before, after)
    and keeps_glue(before, after)
    and every now in after.records { not (is_special(now) and is_handed_over(before, after, now)) }
}

// A DS value that's handed out both before and after was at that name, with those servers, before.
pub spec fn fits(before: Zones, after: Zones, now: Record) -> Bool {
  if signs(after, now)
      and any was in before.records { signs(before, was) and was.value == now.value } {
    any was in before.records {
      was.kind == :ds and was.name == now.name and not gains_server(before, was, after, now)
    }
  }
}

// A name that was signed, and is still delegated, is still signed.
spec fn stay_signed(before: Zones, after: Zones) -> Bool {
  every was in before.records { not (signs(before, was) and is_unsigned(after, was.name)) }
}

// A server that has glue in a zone, both before and after, is reached at the same addresses.
spec fn keeps_glue(before: Zones, after: Zones) -> Bool {
  every was in before.records {
    every now in after.records {
      if was.zone == now.zone and was.name == now.name { not is_new_glue(before, was, after, now) }
    }
  }
}

// Whether both records are glue, and their servers have different addresses.
pub spec fn is_new_glue(before: Zones, was: Record, after: Zones, now: Record) -> Bool {
  standing(before, was) == :glue
    and standing(after, now) == :glue
    and not (has_addresses(before, was, after, now) and has_addresses(after, now, before, was))
}

// Whether every address at `place` is at `other_place` too.
pub spec fn has_addresses(zones: Zones, place: Record, other: Zones, other_place: Record) -> Bool {
  every address in zones.records {
    if is_address_at(address, place) {
      any same in other.records {
        is_address_at(same, other_place) and same.value == address.value
      }
    }
  }
}

spec fn is_address_at(address: Record, place: Record) -> Bool {
  address.kind is :a | :aaaa and address.zone == place.zone and address.name == place.name
}
