// The buttons that add a step for the name that's on show.
import icons { Icon }
import widgets/toasts
import ../dns/name { Name }
import ../dns/record { Record }
import ../forms/current
import ../plan/steps { Step }
import ../plan/wording
import ../report/branch { Branch }
import ../state

pub view BranchActions(name: Name, about: Branch) {
  is_branch = about.size > 0 and not about.is_domain

  <div class="row actions">
    if is_branch {
      <button class="small" on.click={current.open(:move(name, name))}>
        <Icon name={icons.move}/>"Move"
      </button>
    }
    if not about.is_domain and not name.is_wildcard() {
      <button class="small" on.click={current.open(:delegate(name))}>
        <Icon name={icons.corner_down_right}/>
        if about.is_cut { "Change servers" } else { "Delegate" }
      </button>
    }
    if about.is_cut {
      <button class="small" on.click={add_now(:take_back(name))}>
        <Icon name={icons.corner_up_left}/>"Take back"
      </button>
    }
    <button class="small" on.click={current.open(:add_record(name))}>
      <Icon name={icons.plus}/>"Add a record"
    </button>
    if is_branch {
      <button class="small ghost" on.click={add_now(:delete_branch(name))}>
        <Icon name={icons.trash_2}/>"Delete branch"
      </button>
    }
  </div>
}

pub view RecordActions(record: Record) {
  what = button_subject(record)

  <div class="row actions">
    if record.value.target is some(target)
        and branch.moved_to(state.today, state.planned, target) is some(moved) {
      <button class="small primary" on.click={add_now(repoint(record, moved))}>
        "Point it at {state.short(moved)}"
      </button>
    }
    <button
      class="small ghost icon"
      aria-label="Change {what}"
      data-tip="Change"
      on.click={current.open(:change_record(record))}
    >
      <Icon name={icons.pencil}/>
    </button>
    if record.kind != :soa {
      <button
        class="small ghost icon"
        aria-label="Delete {what}"
        data-tip="Delete"
        on.click={add_now(:delete(record.content()))}
      >
        <Icon name={icons.trash_2}/>
      </button>
    }
  </div>
}

// Choices can have the same value, and then only their labels tell them apart.
fn button_subject(record: Record) -> Text {
  what = "{record.kind.text()} {record.value.text()}"
  alike = state.planned.records_named(record.name).count(it => it.value == record.value)
  if alike > 1 and record.label() is some(label) { "{what} ({label.text()})" } else { what }
}

fn repoint(record: Record, target: Name) -> Step {
  var content = record.content()
  content.value.target = target
  :change(record.content(), content, none)
}

// For a step that needs no form. It only goes into the plan, so there's no need to ask first.
fn add_now(step: Step) {
  _ = step.apply(state.planned) catch refusal {
    return toasts.show(refusal.message(), kind: :warning)
  }

  title = wording.describe(step, state.domains, state.auto_ttl_zones).title
  state.add_step(step)
  toasts.show("Added to the plan: {title}")
}
