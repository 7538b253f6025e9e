// The frame of a form that adds a step. It shows what the step would do before it's added.
import widgets/dialog
import ../plan/steps { Step }
import ../report/review { Review }
import ../state
import ../views/report_view { Figures }
import ../views/parts { Tag }
import ./current

// What a form's fields come to. A `blank` form only needs a hint, since nothing is wrong yet.
pub type Draft = blank(hint: Text) | mistake(Text) | ready(Step)

type Forecast = blank(hint: Text) | mistake(Text) | ready(Review)

// The preview lists this many effects, and counts the rest.
const max_effects = 6

fn forecast(draft: Draft) -> Forecast {
  match draft {
    :blank(hint) => :blank(hint)
    :mistake(message) => :mistake(message)
    :ready(step) => :ready(state.preview(step) catch refusal { return :mistake(refusal.message()) })
  }
}

pub view StepDialog(title: Str, draft: Draft, children: view(), on.added: Step) {
  live outlook = forecast(draft)

  fn add() {
    :ready(step) = copy draft else return
    if @outlook is not :ready(_) { return }
    state.add_step(step)
    on.added(step)
    current.close()
  }

  <dialog.AlertDialog class="form-dialog" aria-label={title} on.close={current.close()}>
    <form on.submit={add()}>
      <h2>{title}</h2>
      children()
      <div class="preview" role="status">
        match @outlook {
          :blank(hint) => <p class="muted">{hint}</p>
          :mistake(message) => <p class="danger">{message}</p>
          :ready(report) => <Preview report={report}/>
        }
      </div>
      <footer>
        <button type="button" on.click={current.close()}>"Cancel"</button>
        <button class="primary" disabled={@outlook is not :ready(_)}>"Add to the plan"</button>
      </footer>
    </form>
  </dialog.AlertDialog>
}

data Effect { name: Text, label: Text, tone: Literal, detail: Text? = none }

fn effects(report: Review) -> List<Effect> {
  findings = report.caused.sorted_by(finding => Int(finding.issue)).map(it => {
    detail: Text? = if it.needs_detail() { it.detail } else { none }
    Effect { name: state.short(it.query.name), label: it.issue.tag, tone: it.issue.tone, detail }
  })

  changes = (report.saved_changes() + report.unsaved).map(it => {
    name = "{state.short(it.query.name)} {it.query.kind.text()}"
    Effect { name, label: it.verdict.label.lower_ascii(), tone: it.verdict.tone }
  })

  Set.of(findings + changes).keys()
}

view Preview(report: Review) {
  all = effects(report)

  <h3 class="eyebrow">"What this step would do"</h3>
  <Figures report={report}/>
  if report.is_all_clear() {
    <p class="success">"Every name that answers now keeps its answer."</p>
  }
  <ul>
    for at, effect in all.first_items(max_effects) key at {
      <li>
        <span class="mono">{effect.name}</span><Tag tone={effect.tone}>{effect.label}</Tag>
        if effect.detail is some(detail) { <small class="muted">{detail}</small> }
      </li>
    }
    if all.size > max_effects { <li class="muted">"and {all.size - max_effects} more"</li> }
  </ul>
}
