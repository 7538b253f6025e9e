// The workspace, which is saved in the browser, and all that follows from it.
import storage
import ./dns/name { Name }
import ./plan/steps
import ./report/findings
import ./report/review
import ./sample

live slot = storage.slot("workspace", sample.workspace())

pub live is_sample = @slot.value.is_sample
pub live pasted = @slot.value.records
pub live plan = @slot.value.steps
pub live saved = @slot.value.saved

// The zones as they are today, and as the plan leaves them.
pub live today = steps.starting_zones(@pasted)
pub live played = steps.play(@today, @plan)
pub live planned = @played.zones

pub live findings_today = findings.findings(@today)
pub live report = review.review(@today, @findings_today, @planned, @saved)

pub live domains = @planned.domains()

pub fn domain_of(name: Name) -> Name? { @domains.first_where(domain => name.is_within(domain)) }
