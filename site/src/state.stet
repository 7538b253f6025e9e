// The workspace, which is saved in the browser, and all that follows from it.
import storage
import extra/undo { History }
import ./dns/name { Name }
import ./dns/record { Record }
import ./dns/trace { Query }
import ./plan/refusal { Refusal }
import ./plan/steps { Step }
import ./plan/wording
import ./report/review { Review }
import ./report/survey { Survey }
import ./sample
import ./text/cloudflare
import ./text/typed { Scope }
import ./workspace { PasteMode, Workspace }

const max_undos = 100

var history = History<Workspace>.new(max_steps: max_undos)

// Undo would otherwise erase what was done in another tab.
live slot = storage.slot(
  "workspace",
  sample.workspace(),
  shows_notice: false,
  on.outside_change: @history.clear(),
)

pub live can_undo = @history.can_undo()
pub live can_redo = @history.can_redo()

pub live has_save_failed = @slot.has_failed
pub live is_unreadable = @slot.is_unreadable
pub live is_sample = @slot.value.is_sample
pub live pasted = @slot.value.records
pub live plan = @slot.value.steps
pub live saved = @slot.value.saved

// The zones as they are today, and as the plan leaves them.
pub live today = steps.starting_zones(@pasted)
pub live played = steps.play(@today, @plan)
pub live planned = @played.zones

pub live survey_today = Survey(@today)
live survey_planned = Survey(@planned)
pub live report = review.review(@survey_today, @survey_planned, @saved, moves: @played.moves)

// What one more step would do, set against the plan so far.
pub fn preview(step: Step) -> Review fails Refusal {
  review.preview(@today, @survey_planned, @played.moves, step, @saved)
}

pub live domains = @planned.domains()
pub live auto_ttl_zones = cloudflare.auto_ttl_zones(@planned.records)

pub fn domain_of(name: Name) -> Name? { @domains.first_where(domain => name.is_within(domain)) }

// For reading short names in the same domain as `near`.
pub fn scope(near: read Name?) -> Scope { Scope(@today, @planned, near) }

pub fn short(name: Name) -> Text { wording.short(name, @domains) }

// Every change goes through here, and is one step for Undo.
fn change(make_change: pure fn(edit Workspace)) {
  before = @slot.change(workspace => {
    earlier = copy workspace
    make_change(edit workspace)
    earlier
  })

  if before != @slot.value { @history.record(before) }
}

pub fn undo() {
  var workspace = copy @slot.value
  if @history.undo(edit workspace) { @slot.set(workspace) }
}

pub fn redo() {
  var workspace = copy @slot.value
  if @history.redo(edit workspace) { @slot.set(workspace) }
}

pub fn add_step(step: Step) { change(workspace => workspace.steps.push(step)) }

pub fn drop_step(at: Int) {
  change(workspace => if at < workspace.steps.size { _ = workspace.steps.remove(at) })
}

pub fn clear_plan() { change(workspace => workspace.steps.clear()) }

pub fn copied_zones(records: [Record]) -> List<Name> { @slot.value.copied_zones(records) }

pub fn usual_mode(records: [Record]) -> PasteMode? { @slot.value.usual_mode(records) }

pub fn paste(records: [Record], mode: PasteMode) {
  change(workspace => workspace.paste(records, mode))
}

pub fn save(queries: [Query]) {
  change(workspace => workspace.saved = Set.of(workspace.saved + queries).keys())
}

pub fn forget(query: Query) {
  change(workspace => workspace.saved.retain(other => other != query))
}

pub fn restore_sample() { change(workspace => workspace = sample.workspace()) }
