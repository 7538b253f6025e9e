// The saved list of names, with each one's answer today and with the plan.
import fields { Fields }
import icons { Icon }
import extra/data_table
import ../dns/trace { Query }
import ../focus
import ../report/answers { Comparison, Verdict }
import ../report/choice_lines { ChoiceLines }
import ../state
import ./parts { Tag }

data Row {
  name: Text,
  kind: Text,
  today: Text,
  planned: Text,
  verdict: Verdict,
  query: Query,
  routed: ChoiceLines?,
}

Row is Fields

fn row_of(found: Comparison) -> Row {
  Row {
    name: found.query.name.text(),
    kind: found.query.kind.text(),
    today: found.before.text(found.query.kind),
    planned: found.after.text(found.query.kind),
    verdict: found.verdict,
    query: found.query,
    routed: choice_lines.lines_of(found),
  }
}

pub view SavedScreen() {
  live rows = state.report.saved.map(found => row_of(found))
  live columns = [
    data_table.column("name", "Name"),
    data_table.column("kind", "Type"),
    data_table.column("today", "Today", width: 340, cell_class: "wrap"),
    data_table.column("planned", "With the plan", width: 340, cell_class: "wrap"),
    data_table.column("verdict", "Result"),
    data_table.actions_column("Remove"),
  ]

  live table = data_table.table(@rows, row => row.query.text(), @columns, default_sort: "verdict")

  <div class="screen">
    <header>
      <h2>"Saved names"</h2>
      <p class="muted">
        "Keep the names that mustn't break here. Each is traced again whenever the plan changes."
      </p>
    </header>
    <SaveForm/>
    <data_table.Table table={@table} label="Saved names" empty="No names are saved yet.">
      view cell(row, field) { <Cell row={row} field={field}/> }
    </data_table.Table>
    <data_table.Footer table={@table}/>
  </div>
}

view Cell(row: Row, field: Str) {
  match field {
    "name" => <button class="link mono" on.click={focus.show(row.query)}>{row.name}</button>
    "kind" => "{row.kind}"
    "today" | "planned" if row.routed is some(routed) => <ChoiceCell
      routed={routed}
      is_planned={field == "planned"}
    />
    "today" => <span class="answer today">{row.today}</span>
    "planned" => <span class="answer planned" class.changed={row.verdict.is_change}>
      {row.planned}
    </span>
    "verdict" => <Tag tone={row.verdict.tone}>{row.verdict.label}</Tag>
    else => <button
      class="ghost icon small"
      aria-label="Remove {row.query.text()}"
      on.click={state.forget(row.query)}
    >
      <Icon name={icons.x}/>
    </button>
  }
}

view ChoiceCell(routed: ChoiceLines, is_planned: Bool) {
  <div class="choices">
    for at, line in routed.lines key at {
      <div class="answer" class.changed={is_planned}>
        "{line.title}: {if is_planned { line.after } else { line.before }}"
      </div>
    }
    if is_planned and routed.others_text() is some(others) { <div class="answer">{others}</div> }
  </div>
}

// Lines that can't be read stay in the field, so that they can be put right.
view SaveForm() {
  var text = ""
  var problem: Text? = none

  fn save() {
    var queries = List<Query>(), refused = List<Text>()
    @problem = none
    for line in @text.lines().filter(line => not line.is_blank()) {
      queries.append(focus.scope.read_queries(line) catch e {
        if refused.is_empty() { @problem = e.message }
        refused.push(line)
        continue
      })
    }

    state.save(queries)
    @text = refused.join("\n")
  }

  <form on.submit={save()}>
    <textarea
      class="mono"
      aria-label="Names to save"
      rows="2"
      spellcheck="false"
      autocapitalize="off"
      placeholder="Paste names or web addresses. Follow one with a type, such as MX, to ask for that."
      value={edit @text}
    ></textarea>
    <button disabled={@text.is_blank()}>
      <Icon name={icons.bookmark_plus}/>"Save these names"
    </button>
  </form>
  if state.domains.size > 1 and focus.scope.domain is some(domain) {
    <p class="muted">"A short name is taken to be in {domain.text()}, as it is in the lookup."</p>
  }
  if @problem is some(message) { <p class="danger" role="alert">{message}</p> }
}
