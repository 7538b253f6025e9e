// Short ways for tests to write steps.
import ../dns/helpers { named, records_of, rows_of }
import ../dns/record { Content }
import ../dns/zones { Zones }
import ./delegating { Delegation }
import ./generated { zones_of }
import ./moving { Move }
import ./steps { Step }

// A line of a zone file, as a step's record.
pub fn line(text: Str) -> Content { zones_of(text).records[0].content() }

// As in the form, the records that point into the branch follow it unless they're told not to.
pub fn move(from: Str, to: Str, repoints: Bool = true) -> Step {
  :move(Move { from: named(from), to: named(to), repoints })
}

pub fn delegate(cut: Str, server: Str, hands_over: Bool = false) -> Step {
  :delegate(Delegation { cut: named(cut), servers: [named(server)], hands_over })
}

// What a move or a delegation makes of some records. Duplicates aren't merged, so a test sees them.
pub fn rows_after(lines: [Str], step: Step) -> List<Text> {
  zones = Zones(records_of(lines))
  rows_of(match step {
    :move(it) => it.apply(zones)
    :delegate(it) => it.apply(zones)
    else => panic("it has to be a move or a delegation")
  })
}
