// Draws a lookup as a line of hops, beside today's if the plan changes it.
import icons { Icon }
import ../dns/name { Name }
import ../dns/record { Record }
import ../dns/trace { Query }
import ../focus
import ../report/story { Hop, Story }
import ../state
import ./parts { KindTag, Marks, NameText }

pub view Traces(query: Query) {
  live today = story.tell(state.today, query)
  live planned = story.tell(state.planned, query)

  <div class="traces" id="traces">
    if @today == @planned {
      <TraceView
        told={@planned}
        title={if state.plan.is_empty() { "Today" } else { "Today, and with the plan" }}
        is_current={true}
      />
    } else {
      <TraceView told={@today} title="Today" is_current={false}/>
      <TraceView told={@planned} title="With the plan" is_current={true}/>
    }
  </div>
}

view TraceView(told: Story, title: Str, is_current: Bool) {
  <section
    class="trace"
    class.current={is_current}
    class.earlier={not is_current}
    aria-label={title}
  >
    <h3 class="eyebrow">{title}</h3>
    <ol>
      for at, hop in told.hops {
        is_looped = told.loop_start is some(start) and at >= start
        <li
          class="hop"
          class.last={hop.is_last}
          class.looped={is_looped}
          class.loop-start={told.loop_start == at}
        >
          <span class="stop">"{at + 1}"</span>
          <HopView hop={hop}/>
        </li>
      }
    </ol>
    <div class="ending tone-{told.ending.tone}">
      <strong>{told.ending.headline}</strong>
      <p>{told.ending.detail}</p>
      for at, line in told.ending.lines key at { <p class="line">{line}</p> }
    </div>
  </section>
}

view HopView(hop: Hop) {
  <div class="body">
    <button class="plain hop-name" on.click={focus.show_name(hop.name)}>
      <NameText name={hop.name}/>
    </button>
    if hop.choice_note is some(note) {
      <p class="note handed"><Icon name={icons.split}/><span>{note}</span></p>
    }
    if hop.route.size > 1 { <Route route={hop.route}/> }
    if hop.wildcard_note is some(note) {
      <p class="note wild"><Icon name={icons.asterisk}/><span>{note}</span></p>
    }
    for record in hop.used { <RecordLine record={record} is_hidden={false}/> }
    for record in hop.hidden {
      <RecordLine record={record} is_hidden={true}/>
    }
    if hop.hidden.first() is some(record) {
      <p class="note lost">
        <Icon name={icons.eye_off}/>
        <span>
          "Hidden. The zone {record.zone.text()} has this, but doesn't answer for the name."
        </span>
      </p>
    }
  </div>
}

view Route(route: [Name]) {
  <p class="note handed">
    <Icon name={icons.corner_down_right}/>
    <span>
      "{route[0].text()} hands off to {route[1..].map(zone => zone.text()).join(", and that to ")}."
    </span>
  </p>
}

view RecordLine(record: Record, is_hidden: Bool) {
  <div class="record" class.used={not is_hidden} class.unused={is_hidden}>
    <KindTag kind={record.kind}/>
    if is_hidden {
      <del class="text">{parts.short_value(record)}</del>
    } else {
      <span class="text">{parts.short_value(record)}</span>
    }
    <Marks record={record}/>
  </div>
}
