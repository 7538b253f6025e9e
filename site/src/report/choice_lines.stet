// How the screen shows a routed name's changed answer.
import ../dns/record { Kind, Label }
import ./answers { Answer, Comparison }
import ./choices { Choice }

pub data ChoiceLine { title: Text, before: Text, after: Text }

// A line for each choice that changes, and how many others there are.
pub data ChoiceLines { lines: List<ChoiceLine>, unchanged: Int }

// It's none unless the answer changes, and is routed on at least one side.
pub fn lines_of(found: Comparison) -> ChoiceLines? {
  (was, now) = (by_label(found.before), by_label(found.after))
  if not found.verdict.is_change or (was.is_empty() and now.is_empty()) { return none }

  all = was.values() + now.values().filter(choice => not was.has(choice.label))
  changed = all.filter(choice => was.get(choice.label) != now.get(choice.label))
  lines = changed.map(choice => ChoiceLine {
    title: choice.title(),
    before: side_text(found.before, was.get(choice.label), found.query.kind),
    after: side_text(found.after, now.get(choice.label), found.query.kind),
  })

  ChoiceLines { lines, unchanged: all.size - changed.size }
}

pub fn ChoiceLines.others_text(self) -> Text? {
  if @unchanged == 0 { return none }
  "{@unchanged.with_noun("other is", "others are")} unchanged."
}

fn by_label(answer: Answer) -> Map<Label?, Choice> {
  if answer is :routed(choices) { Map.of(choices, it => (it.label, it)) } else { Map() }
}

// An answer that isn't routed is everyone's. It says so, since it may be what the choice gave too.
fn side_text(answer: Answer, choice: read Choice?, kind: Kind) -> Text {
  if answer is :routed(_) { return choice?.ends_text(kind) else "No such choice" }
  if answer == :no_name { answer.text(kind) } else { "{answer.text(kind)} (not routed)" }
}
