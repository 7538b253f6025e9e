// Takes pasted records, and shows how they were read before anything is kept.
import uploads
import extra/code_view { CodeField, Mark }
import widgets/dialog
import ../dns/name { Name }
import ../focus
import ../paste { Agreement, Paste }
import ../state
import ../text/reader
import ../text/reading { Problem, Reading }
import ../text/sources
import ../text/values { Style }
import ../workspace { PasteMode }
import ./current
import ./paste_preview { PastePreview }

const placeholder = """
  www      300  CNAME  lb.prod.example.com
  lb.prod       A      203.0.113.20
  eu            NS     ns1.example.net
  """

pub view PasteForm() {
  var text = ""
  var domain_text = ""
  var chosen_style: Style? = none
  var chosen_mode: PasteMode? = none
  var unread_files: List<Text> = []
  var to_drop_lines = Agreement<Problem>()
  var to_drop_files = Agreement<Text>()

  live domain: Name? = name.parse(@domain_text) catch _ { none }
  live is_bad_domain = @domain is none and not @domain_text.is_blank()
  live reading = reader.read_zones(@text, @domain, @chosen_style)
  live mode = @chosen_mode else state.usual_mode(@reading.records)
  live copied = state.copied_zones(@reading.records)
  live is_ready = Paste {
    reading: @reading,
    is_bad_domain: @is_bad_domain,
    mode: @mode,
    unread_files: @unread_files,
    is_opening_file: open_file.running,
    to_drop_lines: @to_drop_lines,
    to_drop_files: @to_drop_files,
  }.is_ready()

  action open_file(file: File) {
    queue if running

    // UTF-16 with no byte order mark can pass for UTF-8, but is full of zero bytes.
    if await Files.read_text(file) is some(contents) and not contents.bytes.has(0) {
      @text = sources.with_file(@text, contents)
    } else {
      @unread_files.push(Files.name(file))
    }
  }

  fn keep() {
    if not @is_ready { return }
    state.paste(@reading.records, @mode else return)
    focus.start_over()
    current.close()
  }

  <dialog.AlertDialog
    class="form-dialog broad"
    aria-label="Paste records"
    on.close={current.close()}
  >
    <form on.submit={keep()}>
      <h2>"Paste records"</h2>
      <Help/>
      <uploads.DropZone class="source" on.files={for file in value { open_file(file) }}>
        // Escape is the keyboard's only way out of this field, so it mustn't close the dialog.
        <CodeField
          aria-label="Records to paste"
          autofocus
          placeholder={placeholder}
          value={edit @text}
          marks={marks(@text, @reading)}
          on.keydown.escape={event.prevent_default()}
        />
      </uploads.DropZone>
      <small class="muted">"To leave this field, press Escape and then Tab."</small>
      <div class="settings">
        <DomainField text={edit @domain_text} is_bad={@is_bad_domain}/>
        <StyleField chosen={edit @chosen_style}/>
        <uploads.FileButton on.files={for file in value { open_file(file) }}>
          "Open files"
        </uploads.FileButton>
      </div>
      if @is_bad_domain {
        <Alert>"The domain should be a name such as example.com."</Alert>
      }
      if @reading.doubt is some(doubt) {
        <Alert>
          "Line {doubt.line} has {doubt.sign}. Is it from a zone file or a dashboard? Choose a style under “A name with no final dot”."
        </Alert>
      }
      if not @unread_files.is_empty() {
        <Alert>
          "Not read: {@unread_files.join(", ")}. Save each as UTF-8, and open that copy."
        </Alert>
        <LeaveOut unread={@unread_files} agreement={edit @to_drop_files}>
          "Leave those files out. A UTF-8 copy that you open is still used."
        </LeaveOut>
      }
      if not @text.is_blank() { <PastePreview reading={@reading}/> }
      if not @reading.problems.is_empty() and not @reading.records.is_empty() {
        <LeaveOut unread={@reading.problems} agreement={edit @to_drop_lines}>
          "Leave those lines out. They won't be in the zone files."
        </LeaveOut>
      }
      if not @copied.is_empty() { <AlreadyHere zones={@copied}/> }
      <footer>
        if not state.is_sample {
          <ModeField mode={@mode} on.choose={@chosen_mode = value}/>
        }
        <button type="button" on.click={current.close()}>"Cancel"</button>
        <button class="primary" disabled={not @is_ready}>"Use these records"</button>
      </footer>
    </form>
  </dialog.AlertDialog>
}

view Help() {
  <p class="muted">
    "Use zone files, an export from Route 53 or Cloudflare, or rows from your provider's dashboard: a name, an optional TTL, a type and a value. Nothing leaves this browser."
  </p>
  <ul class="exports muted" aria-label="How to get an export">
    <li>
      <strong>"Route 53:"</strong>" run "
      <code>"aws route53 list-resource-record-sets --hosted-zone-id ZONE_ID --output json"</code>
      ", and give each zone a file of its own."
    </li>
    <li>
      <strong>"Cloudflare:"</strong>
      " open the domain's DNS records, and choose Import and Export, and then Export."
    </li>
  </ul>
}

view DomainField(edit text: Text, is_bad: Bool) {
  <label>
    "Domain"
    <input
      class="mono"
      spellcheck="false"
      autocapitalize="off"
      placeholder="example.com, unless the text says"
      aria-invalid={is_bad}
      value={edit @text}
    />
  </label>
}

view StyleField(edit chosen: Style?) {
  <label>
    "A name with no final dot"
    <select value={edit @chosen}>
      <option value="">"Is worked out for each text"</option>
      <option value="zone_file">"Is relative, as in a zone file"</option>
      <option value="dashboard">"May be whole, as in a dashboard"</option>
    </select>
  </label>
}

view ModeField(mode: PasteMode?, on.choose: PasteMode?) {
  <select class="mode" aria-label="What to do with them" value={mode} on.change={on.choose(value)}>
    if mode is none { <option value="">"Choose what to do with them"</option> }
    for choice in PasteMode.all { <option value={choice.name}>{choice.label}</option> }
  </select>
}

view Alert(children: view()) { <p class="danger" role="alert">children()</p> }

view AlreadyHere(zones: [Name]) {
  <p class="warning" role="alert">
    "Already here: {zones.map(zone => zone.text()).join(", ")}. Adding these records would mix the two copies, so choose what to do with them."
  </p>
}

view LeaveOut<T: Equal + Copy + Owned>(
  unread: [T],
  edit agreement: Agreement<T>,
  children: view(),
) {
  <label>
    <input
      type="checkbox"
      checked={@agreement.covers(unread)}
      on.change={@agreement.set(unread, checked)}
    />
    children()
  </label>
}

fn marks(text: Str, reading: Reading) -> List<Mark> {
  lines = text.lines()
  var marked = Set.of(reading.problems.map(problem => problem.line))
  if reading.doubt is some(doubt) { marked.put(doubt.line) }
  marked.keys().filter_map(line => Mark { line, start: 0, end: (try lines.get(line - 1)).size })
}
