// Tells a first visitor what they're looking at, and offers a lookup for each of the rules.
import ../focus
import ../sample

table Example | label: Str           | short_name: Str  | tone: Literal {
  dangling    | "A dangling alias"   | "vpn"            | "danger"
  wildcard    | "A wildcard"         | "pr-481.preview" | "warning"
  blocked     | "A blocked wildcard" | "pr-482.preview" | "warning"
  handoff     | "A handoff"          | "api.eu"         | "handoff"
  circle      | "A loop"             | "docs"           | "danger"
}

pub view SampleGuide() {
  <aside aria-label="About the sample">
    <h2>"See what a change to DNS would break, before you make it."</h2>
    <p>
      "This is a made-up company, with a plan that goes wrong. Look around, or paste your own records."
    </p>
    <div>
      for example in Example.all {
        <button
          class="plain chip tone-{example.tone}"
          on.click={focus.show(sample.query(example.short_name))}
        >
          {example.label}
        </button>
      }
    </div>
  </aside>
}
