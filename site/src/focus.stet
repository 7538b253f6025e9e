// The lookup that the page is showing, which is also the name that's selected in the outline.
import ./dns/name { Name }
import ./dns/trace { Query }
import ./report/answers
import ./sample
import ./state

var chosen: Query? = none

// Until a person chooses, it's a name that's worth a look.
pub live query: Query? = @chosen else first_query()

fn first_query() -> Query? {
  if state.is_sample { return sample.query("vpn") }
  Query { name: try state.planned.origins().first().map(it => copy it), kind: :a }
}

pub fn show(wanted: Query) { @chosen = wanted }

pub fn show_name(name: Name) {
  show(Query { name, kind: answers.usual_kind(state.planned, name) })
}
