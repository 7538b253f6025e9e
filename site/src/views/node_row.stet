// One row of the outline.
import ../focus
import ../report/outline { Node }
import ../state
import ./parts { KindTag, Tag }

// A name that's cut short keeps room for this many characters.
const least_label_size = 6

live names_today = state.today.names()

pub view NodeRow(node: Node, depth: Int, is_folded: Bool) {
  <span
    class="node region-{node.region.name}"
    class.silenced={node.is_silenced()}
    style.--level={depth}
    data-name={node.name.text()}
  >
    <span
      class="label"
      class.wildcard={node.name.is_wildcard()}
      class.domain={node.parent is none}
      style.--least={min(node.label().size, least_label_size)}
      title={node.name.text()}
    >
      {node.label()}
    </span>
    if focus.trail.get(node.name.text()) is some(number) {
      <span class="stop" title="Hop {number} of the lookup">"{number}"</span>
    }
    <span class="marks"><Tags node={node} is_folded={is_folded}/></span>
    <span class="summary">
      if node.parent is not none and node.shown is some(record) {
        <span class="value">{parts.short_value(record)}</span>
        if node.others > 0 { <span class="more">"+{node.others}"</span> }
        <KindTag kind={record.kind}/>
      } else {
        <span class="more">{node.record_count.with_noun("record", "records")}</span>
      }
    </span>
  </span>
}

view Tags(node: Node, is_folded: Bool) {
  if not @names_today.has(node.name) { <Tag tone="success">"new"</Tag> }
  if node.name.is_wildcard() { <Tag tone="warning">"wildcard"</Tag> }
  if node.is_cut { <Tag tone="handoff">"delegated"</Tag> }
  if node.is_proxied { <Tag tone="warning">"proxied"</Tag> }
  for issue in node.issues { <Tag tone={issue.tone}>{issue.tag}</Tag> }
  if is_folded and node.problem_count > 0 and node.issues.all(issue => issue == :unchecked) {
    <Tag tone="danger">{node.problem_count.with_noun("problem", "problems")}</Tag>
  }
}
