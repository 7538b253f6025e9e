// The buttons that add a step for the name that's on show.
import icons { Icon }
import widgets/toasts
import ../dns/name { Name }
import ../forms/current
import ../plan/steps { Step }
import ../plan/wording
import ../report/branch { Branch }
import ../state

pub view BranchActions(name: Name, about: Branch) {
  is_branch = about.size > 0 and not about.is_domain

  <div class="row actions">
    if is_branch {
      <button class="small" on.click={current.open(:move(name, name))}>
        <Icon name={icons.move}/>"Move"
      </button>
    }
    if not about.is_domain and not name.is_wildcard() {
      <button class="small" on.click={current.open(:delegate(name))}>
        <Icon name={icons.corner_down_right}/>
        if about.is_cut { "Change servers" } else { "Delegate" }
      </button>
    }
    if about.is_cut {
      <button class="small" on.click={add_now(:take_back(name))}>
        <Icon name={icons.corner_up_left}/>"Take back"
      </button>
    }
    if is_branch {
      <button class="small ghost" on.click={add_now(:delete_branch(name))}>
        <Icon name={icons.trash_2}/>"Delete branch"
      </button>
    }
  </div>
}

// For a step that needs no form. It only goes into the plan, so there's no need to ask first.
pub fn add_now(step: Step) {
  _ = step.apply(state.planned) catch refusal {
    return toasts.show(refusal.message(), kind: :warning)
  }

  title = wording.describe(step, state.domains).title
  state.add_step(step)
  toasts.show("Added to the plan: {title}")
}
