// Small pieces that several views draw.
import ../dns/record { Kind, Record }

pub view KindTag(kind: Kind) { <span class="kind kind-{kind.name}">{kind.text()}</span> }

pub view Tag(tone: Literal, children: view()) { <span class="tag tone-{tone}">children()</span> }

// A record's value, with a target in its own zone cut short as a zone file would have it.
pub fn short_value(record: Record) -> Text {
  target = record.value.target.map(name => name.text_under(record.zone)) else ""
  [record.value.before, target, record.value.after].filter(part => not part.is_empty()).join(" ")
}
