// Each zone's file as the plan leaves it, and how it differs from today's.
import browser
import icons { Icon }
import extra/code_view
import extra/diff_view
import ../dns/name { Name }
import ../state
import ../text/writer { ZoneFile }
import ./parts { Tag }

table Fate  | label: Str  | tone: Literal {
  unchanged | "unchanged" | "quiet"
  changed   | "changed"   | "warning"
  new       | "new"       | "success"
  removed   | "removed"   | "danger"
}

fn fate(file: ZoneFile) -> Fate {
  if file.before is none { return :new }
  if file.after is none { return :removed }
  if file.before == file.after { :unchanged } else { :changed }
}

pub view ZonesScreen() {
  var chosen: Name? = none
  live files = writer.zone_files(state.today, state.planned)
  live position = @files.find_where(file => file.origin == @chosen) else 0

  <div class="screen">
    <header>
      <h2>"Zone files"</h2>
      <p class="muted">
        "What each zone's servers should load once the plan is carried out. Load a new child zone before its parent."
      </p>
    </header>
    <div class="zones">
      <ul aria-label="Zones">
        for at, file in @files key file.origin.text() {
          <li>
            <button class="plain" aria-current={at == @position} on.click={@chosen = file.origin}>
              <span class="name">{file.origin.text()}</span>
              if file.lacks_servers { <Tag tone="danger">"no NS"</Tag> }
              if file.needs_provider { <Tag tone="warning">"not standard"</Tag> }
              <Tag tone={fate(file).tone}>{fate(file).label}</Tag>
            </button>
          </li>
        }
      </ul>
      if @files.get(@position) is some(file) { <FileView file={file} key={file.origin.text()}/> }
    </div>
  </div>
}

view FileView(file: ZoneFile) {
  var wants_changes = false
  live shows_changes = file.after is none or (@wants_changes and fate(file) == :changed)

  <article>
    <div class="row">
      if fate(file) == :changed {
        <div class="segmented" role="group" aria-label="View">
          <button aria-pressed={not @shows_changes} on.click={@wants_changes = false}>
            "Whole file"
          </button>
          <button aria-pressed={@shows_changes} on.click={@wants_changes = true}>"Changes"</button>
        </div>
      }
      if file.after is some(text) {
        <button class="end" on.click={Files.download(File([text], file.file_name()))}>
          <Icon name={icons.download}/>"Download {file.file_name()}"
        </button>
      } else {
        <p class="muted">"This zone is gone under the plan, so its servers can stop loading it."</p>
      }
    </div>
    if file.lacks_servers { <p class="alert warning">{writer.no_servers_warning}</p> }
    if file.needs_provider { <p class="alert warning">{writer.provider_warning}</p> }
    if @shows_changes {
      <diff_view.Diff
        path={file.file_name()}
        before={file.before else ""}
        after={file.after else ""}
        layout={:inline}
      />
    } else {
      <code_view.Code text={file.after else ""} title={file.file_name()}/>
    }
  </article>
}
