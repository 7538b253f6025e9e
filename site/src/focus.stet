// The screen and the lookup that the page is showing. The lookup is also the name that's selected
// in the outline.
import ./dns/name { Name }
import ./dns/trace { Query }
import ./report/answers
import ./report/story
import ./sample
import ./state

pub table Screen | label: Str {
  outline        | "Outline"
  saved          | "Saved names"
  zones          | "Zone files"
}

pub var screen = Screen.outline

pub fn go_to(wanted: Screen) { @screen = wanted }

var chosen: Query? = none

// Until a person chooses, it's a name that's worth a look.
pub live query: Query? = @chosen else first_query()

fn first_query() -> Query? {
  if state.is_sample { return sample.query("vpn") }
  Query { name: try state.domains.first(), kind: :a }
}

pub fn show(wanted: Query) {
  @chosen = wanted
  @screen = :outline
}

pub fn start_over() {
  @chosen = none
  @screen = :outline
}

pub fn show_name(name: Name) {
  show(Query { name, kind: answers.usual_kind(state.planned, name) })
}

// A short name is read as being in the domain that's on show.
pub live scope = state.scope(@query?.name)

// For each name whose records the lookup uses, the number of its first hop.
pub live trail: Map<Text, Int> = if @query is some(shown) { trail_of(shown) } else { Map() }

fn trail_of(shown: Query) -> Map<Text, Int> {
  var numbers = Map<Text, Int>()
  for at, hop in story.tell(state.planned, shown).hops {
    _ = numbers.get_or_insert(hop.source.text(), at + 1)
  }

  numbers
}
