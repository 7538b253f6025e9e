// The records at the name that's on show, and what hangs on it.
import ../dns/lookup { authority }
import ../dns/name { Name }
import ../dns/record { Record }
import ../dns/standing { standing }
import ../focus
import ../plan/new_records
import ../report/branch { Branch }
import ../state
import ../text/cloudflare
import ./branch_actions { BranchActions, RecordActions }
import ./parts { KindTag, Marks, NameText, Tag }

// A longer list of related names ends with how many more there are.
const max_chips = 30

pub view BranchCard(name: Name) {
  live about = branch.describe(state.planned, name)

  if state.domain_of(name) is none { return }
  <section class="branch" aria-label="Records">
    <header>
      <h2><NameText name={name}/></h2>
      <p class="muted">{summary(@about)}</p>
    </header>
    <BranchActions name={name} about={@about}/>
    <ul class="records">
      for record in @about.records { <RecordRow record={record}/> }
    </ul>
    <Related title="Its delegation hides" tone="danger" names={owners(@about.hides)}/>
    <Related
      title="This wildcard never answers at or beneath"
      tone="warning"
      names={@about.exceptions}
    />
    <Related title="Pointed at by" tone="quiet" names={owners(@about.dependents)}/>
  </section>
}

fn summary(about: Branch) -> Text {
  beneath = about.size - about.records.size
  own = about.records.size.with_noun("record", "records")
  match (about.records.size, beneath) {
    (0, 0) => "No records here or beneath."
    (0, _) => "No records of its own, and {beneath} beneath it."
    (_, 0) => "{own}."
    else => "{own}, and {beneath} more beneath it."
  }
}

fn owners(records: [Record]) -> List<Name> { Set.of(records.map(it => it.name)).keys().sorted() }

view RecordRow(record: Record) {
  status = standing(state.planned, record)

  <li class.silent={status.is_silent()}>
    <KindTag kind={record.kind}/>
    <div class="content">
      <span class="value">{record.value.text()}</span>
      <small>
        "TTL {cloudflare.ttl_text(record.ttl, record.zone, state.auto_ttl_zones)}"
        if state.planned.origins().size > 1 { " · in {record.zone.text()}" }
      </small>
    </div>
    <Marks record={record}/>
    match status {
      :hidden(_) | :stranded => <Tag tone="danger">"hidden"</Tag>
      :handoff => <Tag tone="handoff">"handoff"</Tag>
      :glue => <Tag tone="handoff">"glue"</Tag>
      :answers => {}
    }
    if record.value.target is some(target) and authority(state.planned, target) is not :held(_) {
      <Tag tone="quiet">"unchecked"</Tag>
    }
    if new_records.is_made_up(record) { <Tag tone="warning">"made up"</Tag> }
    <RecordActions record={record}/>
  </li>
}

view Related(title: Str, tone: Literal, names: [Name]) {
  if names.is_empty() { return }
  <div class="related tone-{tone}" role="group" aria-label={title}>
    <h3 class="eyebrow">{title}</h3>
    for name in names.first_items(max_chips) key name.text() {
      <button class="plain chip" on.click={focus.show_name(name)}>{state.short(name)}</button>
    }
    if names.size > max_chips {
      <span class="muted">"and {names.size - max_chips} more"</span>
    }
  </div>
}
