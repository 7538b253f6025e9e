// Asks where a branch should go.
import ../dns/name { Name }
import ../focus
import ../plan/moving { Move }
import ../state
import ./step_dialog { Draft, StepDialog }

pub view MoveForm(from: Name, to: Name) {
  var destination = to.text()
  var repoints = true
  live draft = read_move(from, @destination, @repoints)
  live pointers = state.planned.records.count(it => moving.points_into(it, from))

  <StepDialog
    title="Move {state.short(from)}"
    draft={@draft}
    on.added={if value is :move(move) { focus.show_name(move.to) }}
  >
    <label>
      "New name"
      <input
        aria-label="New name"
        class="mono"
        autofocus
        spellcheck="false"
        autocapitalize="off"
        value={edit @destination}
      />
      <small>"All that's beneath {from.text()} moves with it."</small>
    </label>
    if @pointers > 0 {
      <label>
        <input type="checkbox" checked={edit @repoints}/>
        "Update the {@pointers.with_noun("record that points", "records that point")} into this branch"
      </label>
    }
  </StepDialog>
}

fn read_move(from: Name, destination: Str, repoints: Bool) -> Draft {
  if destination.is_blank() { return :blank("Type the branch's new name.") }
  to = state.scope(from).read_own_name(destination) catch e { return :mistake(e.message) }

  if to == from {
    return :blank("Change the name to see what the move would do.")
  }

  :ready(:move(Move { from, to, repoints }))
}
