// The plan's steps, and the report on what they do.
import icons { Icon }
import ../plan/refusal { Refusal }
import ../plan/steps { Step }
import ../plan/wording
import ../state
import ./report_view { Changes, Figures, FindingGroups }

pub view PlanPane() {
  <div class="plan-pane">
    <section aria-label="Plan" tabindex="-1">
      <header>
        <h2>"Plan"</h2>
        if not state.plan.is_empty() {
          <button class="ghost small" on.click={state.clear_plan()}>"Clear the plan"</button>
        }
      </header>
      if state.plan.is_empty() {
        <p class="muted">
          "Nothing yet. Pick a name in the outline, and move it or delegate it to see what would break."
        </p>
      }
      <ol class="steps">
        for at, step in state.plan key at {
          <StepRow at={at} step={step} refusal={state.played.refusals.get(at) else none}/>
        }
      </ol>
    </section>
    if not state.plan.is_empty() { <Effects/> }
    <section class="inherited" aria-label="Already there">
      <h2>"Already there"</h2>
      if state.report.inherited.is_empty() { <p class="muted">"Nothing else was found."</p> }
      <FindingGroups findings={state.report.inherited} starts_open={state.plan.is_empty()}/>
    </section>
  </div>
}

view StepRow(at: Int, step: Step, refusal: Refusal?) {
  words = wording.describe(step, state.domains, state.auto_ttl_zones)

  <li class.skipped={refusal is not none}>
    <div>
      <strong>{words.title}</strong>
      <small>{words.detail}</small>
      if refusal is some(reason) { <small class="danger">"Skipped. {reason.message()}"</small> }
    </div>
    <button
      class="ghost icon small"
      aria-label="Drop step {at + 1}"
      data-tip="Drop this step"
      on.click={state.drop_step(at)}
    >
      <Icon name={icons.x}/>
    </button>
  </li>
}

view Effects() {
  <section class="effects" aria-label="What the plan does">
    <h2>"What it does"</h2>
    <Figures report={state.report}/>
    <FindingGroups findings={state.report.caused} starts_open={true}/>
    <Changes
      title="Saved names that change"
      changes={state.report.saved_changes()}
      starts_open={true}
    />
    <Changes title="Other names that change" changes={state.report.unsaved} starts_open={false}/>
  </section>
  if not state.report.fixed.is_empty() {
    <section class="fixed" aria-label="No longer found">
      <h2>"No longer found"</h2>
      <FindingGroups findings={state.report.fixed} starts_open={false}/>
    </section>
  }
}
