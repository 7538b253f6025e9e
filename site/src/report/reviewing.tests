// Short ways for tests to get a review, and to read one.
import ../dns/helpers { named }
import ../dns/trace { Query }
import ../plan/generated { zones_of }
import ../plan/steps { Step }
import ./answers { Comparison }
import ./findings { Finding }
import ./review { Review }
import ./survey { Survey }

// What a plan does to a zone file. It has to have just `skips` steps that are refused.
pub fn review_of(text: Str, plan: [Step], saved: [Str] = [], skips: Int = 0) -> Review {
  before = zones_of(text)
  outcome = steps.play(before, plan)
  if outcome.refusals.count(it => it is not none) != skips { panic("the wrong steps were skipped") }
  queries = saved.map(it => Query { name: named(it), kind: :a })
  review.review(Survey(before), Survey(outcome.zones), queries, moves: outcome.moves)
}

pub fn listed(all: [Finding]) -> List<Text> {
  all.map(it => "{it.issue.name} {it.query.name.text()}")
}

pub fn verdicts(all: [Comparison]) -> List<Text> {
  all.map(it => "{it.query.text()} {it.verdict.name}")
}
