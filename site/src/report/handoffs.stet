// What has to stay true of a delegation for its branch to keep working, though no answer shows it.
// None of this runs. The claims of `review` are written in these words.
import ../dns/record { Record }
import ../dns/standing { standing }
import ../dns/zones { Zones }

// Whether a DS record is handed out with a delegation.
pub spec fn signs(zones: Zones, record: Record) -> Bool {
  record.kind == :ds and standing(zones, record) == :handoff
}

// Whether the delegation at `now` has a server that the one at `was` didn't have.
pub spec fn gains_server(before: Zones, was: Record, after: Zones, now: Record) -> Bool {
  any server in after.records {
    is_server_at(server, now) and not any known in before.records {
      is_server_at(known, was) and known.value == server.value
    }
  }
}

spec fn is_server_at(server: Record, place: Record) -> Bool {
  server.kind == :ns and server.zone == place.zone and server.name == place.name
}

// A DS value that's handed out both before and after was at that name, with those servers, before.
pub spec fn every_ds_fits(before: Zones, after: Zones) -> Bool {
  every now in after.records {
    if signs(after, now)
        and any was in before.records { signs(before, was) and was.value == now.value } {
      any was in before.records {
        was.kind == :ds and was.name == now.name and not gains_server(before, was, after, now)
      }
    }
  }
}

// A name that was signed, and is still delegated, is still signed.
pub spec fn stay_signed(before: Zones, after: Zones) -> Bool {
  every was in before.records {
    every part in after.records {
      if signs(before, was) and part.name == was.name and standing(after, part) == :handoff {
        any now in after.records { now.name == was.name and signs(after, now) }
      }
    }
  }
}
