// Draws a review's figures and lists.
import ../dns/trace { Query }
import ../focus
import ../report/answers { Comparison }
import ../report/choice_lines
import ../report/findings { Finding }
import ../report/review { Review }
import ./parts { KindTag, NameText, Tag }

// A long list shows this many rows until it's asked for the rest.
const first_rows = 40

pub view Figures(report: Review) {
  <dl class="figures">
    <Figure count={report.hidden_count()} one="record hidden" many="records hidden"/>
    <Figure count={report.dangling_count()} one="alias dangling" many="aliases dangling"/>
    <Figure count={report.change_count()} one="answer changed" many="answers changed"/>
  </dl>
}

view Figure(count: Int, one: Str, many: Str) {
  <div class.some={count > 0}>
    <dd>{count.with_commas()}</dd>
    <dt>
      {if count == 1 { one } else { many }}
    </dt>
  </div>
}

pub view FindingGroups(findings: [Finding], starts_open: Bool) {
  for group in review.groups(findings) {
    <Fold
      title={group.issue.title}
      count={group.findings.size}
      tone={group.issue.tone}
      starts_open={starts_open}
    >
      view row(at) {
        if group.findings.get(at) is some(finding) { <FindingRow finding={finding}/> }
      }
    </Fold>
  }
}

pub view Changes(title: Str, changes: [Comparison], starts_open: Bool) {
  if changes.is_empty() { return }
  <Fold title={title} count={changes.size} tone="warning" starts_open={starts_open}>
    view row(at) {
      if changes.get(at) is some(change) { <ChangeRow change={change}/> }
    }
  </Fold>
}

view Fold(title: Str, count: Int, tone: Literal, starts_open: Bool, row: view(Int)) {
  var shows_all = false

  <details class="fold" open={starts_open} aria-label={title}>
    <summary>
      <span class="title">{title}</span><Tag tone={tone}>{count.with_commas()}</Tag>
    </summary>
    <ul>
      for at in 0..if @shows_all { count } else { min(count, first_rows) } { <li>row(at)</li> }
    </ul>
    if count > first_rows and not @shows_all {
      <button type="button" class="link" on.click={@shows_all = true}>
        "Show all {count.with_commas()}"
      </button>
    }
  </details>
}

// In a narrow window, the lookup is off the screen while the report is on it.
fn reveal_lookup(query: Query) {
  focus.show(query)
  Window.scroll_into_view("traces")
}

view Entry(query: Query, children: view()) {
  <button
    type="button"
    class="plain entry"
    aria-current={focus.query == query}
    on.click={reveal_lookup(query)}
  >
    children()
  </button>
}

view FindingRow(finding: Finding) {
  <Entry query={finding.query}>
    <span class="head">
      <NameText name={finding.query.name}/>
      if finding.record is some(record) { <KindTag kind={record.kind}/> }
    </span>
    <span class="detail">{finding.detail}</span>
  </Entry>
}

view ChangeRow(change: Comparison) {
  kind = change.query.kind

  <Entry query={change.query}>
    <span class="head"><NameText name={change.query.name}/><KindTag kind={kind}/></span>
    if choice_lines.lines_of(change) is some(routed) {
      for at, line in routed.lines key at {
        <Arrow before="{line.title}: {line.before}" after={line.after} tone={change.verdict.tone}/>
      }
      if routed.others_text() is some(others) { <span class="detail">{others}</span> }
    } else {
      <Arrow
        before={change.before.text(kind)}
        after={change.after.text(kind)}
        tone={change.verdict.tone}
      />
    }
  </Entry>
}

view Arrow(before: Str, after: Str, tone: Literal) {
  <span class="detail">"{before} → "<span class="now tone-{tone}">{after}</span></span>
}
