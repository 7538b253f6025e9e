import ../dns/trace { Query }
import ../plan/generated { Action, Place, played, zones_after }
import ./review
import ./survey { Survey }

pub fn lines_under(text: Str, title: Str) -> List<Text> {
  rest = text.cut_text("## {title}\n").1 else panic("a section is missing")
  rest.cut_text("\n## ").0.lines().filter(line => line != "None.").map(line => Text(line))
}

test "the downloaded report has a line for each finding and answer, in the right section" (
  past: List<Action>,
  plan: List<Action>,
  saved: List<Place>,
) {
  before = zones_after(past)
  queries = saved.map(place => Query { name: place.named(), kind: :a })
  report = review.review(Survey(before), Survey(played(before, plan)), queries)
  text = write_up([], [], [], report, [])

  sections: List<(Str, List<Finding>)> = [
    ("What it causes", report.caused),
    ("No longer found", report.fixed),
    ("Already there", report.inherited),
  ]
  for (title, all) in sections {
    lines = lines_under(text, title)
    expect lines.size == all.size
    for finding in all {
      start = "- [{finding.issue.tag}] {finding.query.name.text()} "
      expect lines.any(line => line.starts_with(start) and line.ends_with(finding.detail))
    }
  }

  lists: List<(Str, List<Comparison>)> = [
    ("Saved names", report.saved),
    ("Other names that change", report.unsaved),
  ]
  for (title, rows) in lists {
    lines = lines_under(text, title)
    expect lines.size == rows.size
    for at, row in rows {
      expect lines[at].contains("] {row.query.text()}: {row.before.text(row.query.kind)}")
      expect lines[at].ends_with(row.after.text(row.query.kind))
    }
  }
}
