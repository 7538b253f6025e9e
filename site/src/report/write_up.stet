// The plan and its review as plain text, to put in a ticket or send to a colleague.
import ../dns/name { Name }
import ../plan/refusal { Refusal }
import ../plan/steps { Step }
import ../plan/wording
import ./answers { Comparison }
import ./findings { Finding }
import ./review { Review }

pub fn write_up(
  domains: [Name],
  plan: [Step],
  refusals: [Refusal?],
  report: Review,
  auto_ttl_zones: [Name],
) -> Text {
  sections: List<Text> = [
    "# Plan for {domains.map(domain => domain.text()).join(", ")}\n",
    section(
      "Steps",
      List.filled_by(
        plan.size,
        at => "{at + 1}. {step_line(plan[at], refusals[at], domains, auto_ttl_zones)}",
      ),
    ),
    section("What it causes", finding_lines(report.caused)),
    section("Saved names", report.saved.map(found => answer_line(found))),
    section("Other names that change", report.unsaved.map(found => answer_line(found))),
    section("No longer found", finding_lines(report.fixed)),
    section("Already there", finding_lines(report.inherited)),
  ]

  sections.join("\n")
}

fn section(title: Str, lines: [Text]) -> Text {
  body: Text = if lines.is_empty() { "None." } else { lines.join("\n") }
  "## {title}\n{body}\n"
}

fn step_line(step: Step, refusal: Refusal?, domains: [Name], auto_ttl_zones: [Name]) -> Text {
  words = wording.describe(step, domains, auto_ttl_zones)
  skipped = refusal.map(reason => " Skipped. {reason.message()}") else ""
  "{words.title} ({words.detail}).{skipped}"
}

fn finding_lines(all: [Finding]) -> List<Text> {
  all.sorted_by(finding => Int(finding.issue)).map(finding => {
    kind = finding.record?.kind else finding.query.kind
    "- [{finding.issue.tag}] {finding.query.name.text()} {kind.text()}: {finding.detail}"
  })
}

fn answer_line(found: Comparison) -> Text {
  (was, now) = (found.before.text(found.query.kind), found.after.text(found.query.kind))
  answer = if found.verdict.is_change { "{was} → {now}" } else { now }
  "- [{found.verdict.label.lower_ascii()}] {found.query.text()}: {answer}"
}
