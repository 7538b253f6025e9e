// Small pieces that several views draw.
import ../dns/name { Name }
import ../dns/record { Kind, Record }
import ../state

// A name, with the domain that it shares with its neighbors drawn faintly.
pub view NameText(name: Name) {
  <span class="name">
    if state.domain_of(name) is some(domain) and domain != name {
      {name.text_under(domain)}<wbr/><span class="shared">".{domain.text()}"</span>
    } else {
      {name.text()}
    }
  </span>
}

pub view KindTag(kind: Kind) { <span class="kind kind-{kind.name}">{kind.text()}</span> }

pub view Tag(tone: Literal, children: view()) { <span class="tag tone-{tone}">children()</span> }

// What a provider does with a record, which its type and value don't show.
pub view Marks(record: Record) {
  if record.label() is some(label) {
    <span class="tag choice tone-handoff">{label.text()}</span>
  }
  if record.kind == :flattened { <Tag tone="quiet">"flattened"</Tag> }
  if record.is_proxied() { <Tag tone="warning">"proxied"</Tag> }
}

// A record's value, with a target in its own zone cut short as a zone file would have it.
pub fn short_value(record: Record) -> Text {
  target = record.value.target.map(name => name.text_under(record.zone)) else ""
  [record.value.before, target, record.value.after].filter(part => not part.is_empty()).join(" ")
}
