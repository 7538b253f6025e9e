// Asks who should answer for a branch.
import ../dns/lookup { home_of }
import ../dns/name { Name }
import ../plan/delegating { Delegation }
import ../report/answers
import ../state
import ./step_dialog { Draft, StepDialog }

pub view DelegateForm(cut: Name) {
  // Without its final dot, a server could be read back as a short name.
  var servers = present_servers(cut).map(server => "{server}.").join(" ")
  var hands_over = present_servers(cut).is_empty()

  // Handing over to a zone that we already have would mix stale records in with its own.
  live has_zone = state.planned.has_zone(cut)
  live draft = read_delegation(cut, @servers, @hands_over and not @has_zone)

  <StepDialog title="Delegate {state.short(cut)}" draft={@draft} on.added={}>
    <label>
      "Name servers"
      <input
        aria-label="Name servers"
        class="mono"
        autofocus
        spellcheck="false"
        autocapitalize="off"
        placeholder="ns1.example.net ns2.example.net"
        value={edit @servers}
      />
      <small>"They will answer for {cut.text()} and all that's beneath it."</small>
    </label>
    if not @has_zone {
      <fieldset>
        <legend>"The records in this branch"</legend>
        <label>
          <input type="radio" name="records" checked={@hands_over} on.change={@hands_over = true}/>
          "Hand them over, as a new zone for those servers to load"
        </label>
        <label>
          <input
            type="radio"
            name="records"
            checked={not @hands_over}
            on.change={@hands_over = false}
          />
          "Leave them behind, since those servers have their own"
        </label>
      </fieldset>
    }
  </StepDialog>
}

fn present_servers(cut: Name) -> List<Text> {
  parent = home_of(state.planned, cut.parent()) else return []
  answers.servers_of(state.planned, parent, cut)
}

fn read_delegation(cut: Name, text: Str, hands_over: Bool) -> Draft {
  scope = state.scope(cut)
  var servers = Set<Name>()
  for word in text.replace(",", " ").words() {
    servers.put(scope.read_name(word) catch e { return :mistake(e.message) })
  }

  if servers.is_empty() { return :blank("Type the name of at least one server.") }
  :ready(:delegate(Delegation { cut, servers: servers.keys(), hands_over }))
}
