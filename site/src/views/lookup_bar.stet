// The field for looking up any name, whether or not it exists.
import icons { Icon }
import widgets/combobox
import ../dns/name { Name }
import ../dns/record { Kind }
import ../dns/trace { Query }
import ../focus
import ../state

const max_suggestions = 8

// A DS record is answered by the parent's side of a delegation, which traces don't follow. A
// provider alias only answers as an address.
const kinds: List<Kind> = Kind.all.filter(kind => kind != :ds and not kind.is_provider_alias())

live known_names = Set.of(state.planned.records.map(record => record.name.text())).keys()

// Without its final dot, an outside name could be read back as a short one.
fn field_text(name: Name) -> Text {
  if state.domain_of(name) is none { "{name.text()}." } else { name.text() }
}

pub view LookupBar(query: Query) {
  live filled = field_text(query.name)
  var text = field_text(query.name)
  var problem: Text? = none
  var picked_kind: Kind? = none
  live suggestions = suggest(@text)

  task follow_focus {
    restart on query, @filled

    @text = @filled
    @problem = none
  }

  fn look_up(typed: Str) {
    name = focus.scope.read_name(typed) catch e {
      @problem = e.message
      return
    }

    @text = field_text(name)
    @problem = none

    // A type that a person picked carries over to the next name, but one that the page chose
    // doesn't.
    keeps_kind = name == query.name or @picked_kind == query.kind
    if keeps_kind { focus.show(Query { name, kind: query.kind }) } else { focus.show_name(name) }
  }

  fn pick_kind(kind: Kind) {
    @picked_kind = kind
    focus.show(Query { name: focus.scope.read_name(@text) catch _ { query.name }, kind })
  }

  <form class="lookup" role="search" on.submit={look_up(@text)}>
    <combobox.Combobox
      id="lookup"
      aria-label="Name to look up"
      class="mono"
      spellcheck="false"
      autocapitalize="off"
      aria-invalid={@problem is not none}
      text={@text}
      options={@suggestions}
      no_options=""
      on.input={@text = value}
      on.pick={look_up(value)}
    >
      view row(name) { <span class="mono">{name}</span> }
    </combobox.Combobox>
    <select
      aria-label="Type to look up"
      value={query.kind.name}
      on.change={pick_kind(Kind.parse(value) else return)}
    >
      for kind in kinds { <option value={kind.name}>{kind.text()}</option> }
    </select>
    <button><Icon name={icons.route}/>"Trace"</button>
    <SaveButton query={query}/>
  </form>
  if @problem is some(message) { <p class="danger" role="alert">{message}</p> }
}

view SaveButton(query: Query) {
  is_saved = state.saved.has(query)

  <button
    type="button"
    class="ghost icon save"
    aria-label="Save this lookup"
    aria-pressed={is_saved}
    data-tip={if is_saved { "In your saved names" } else { "Add to your saved names" }}
    on.click={if is_saved { state.forget(query) } else { state.save([query]) }}
  >
    <Icon name={icons.bookmark}/>
  </button>
}

fn suggest(text: Str) -> List<Text> {
  wanted = text.trim().lower_ascii()
  matches = @known_names.filter(name => name.contains(wanted))
  matches.sorted_by(name => (not name.starts_with(wanted), name.size)).first_items(max_suggestions)
}
