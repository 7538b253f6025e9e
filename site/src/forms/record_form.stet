// Adds a record, or changes one.
import ../dns/lookup { home_of }
import ../dns/name { Name }
import ../dns/record { Content, Kind, Record }
import ../focus
import ../state
import ../text/cloudflare
import ../text/values
import ../text/words { Unreadable }
import ./step_dialog { Draft, StepDialog }

// The fields as they're typed. `zone` is blank until a person picks one.
data Entered { name: Text, kind: Kind, value: Text, ttl: Text, zone: Text }

fn first_entries(name: Name, original: Record?) -> Entered {
  given = original else return Entered {
    name: name.text(),
    kind: :a,
    value: "",
    ttl: "{record.default_ttl}",
    zone: "",
  }

  Entered {
    name: name.text(),
    kind: given.kind,
    value: given.value.text(),
    ttl: cloudflare.ttl_text(given.ttl, given.zone, state.auto_ttl_zones),
    zone: given.zone.text(),
  }
}

pub view RecordForm(name: Name, original: Record?) {
  var entered = first_entries(name, original)
  live draft = read_record(@entered, name, original)
  live owner: Name? = read_owner(@entered, name) catch _ { none }

  <StepDialog
    title={if original is none { "Add a record" } else { "Change a record" }}
    draft={@draft}
    on.added={if @owner is some(added) { focus.show_name(added) }}
  >
    <label>
      "Name"
      <input class="mono" spellcheck="false" autocapitalize="off" value={edit @entered.name}/>
    </label>
    <div class="pair">
      <label>
        "Type"
        <select value={edit @entered.kind}>
          for kind in kinds_for(original) { <option value={kind.name}>{kind.text()}</option> }
        </select>
      </label>
      <label>"TTL" <input class="mono" value={edit @entered.ttl}/></label>
    </div>
    <label>
      "Value"
      <input
        class="mono"
        autofocus
        spellcheck="false"
        autocapitalize="off"
        placeholder={values.example(@entered.kind)}
        value={edit @entered.value}
      />
    </label>
    if @owner is some(owner) and zones_around(owner).size > 1 {
      <label>
        "Zone"
        <select value={zone_for(owner, @entered)?.text() else ""} on.change={@entered.zone = value}>
          for zone in zones_around(owner) key zone.text() {
            <option value={zone.text()}>{zone.text()}</option>
          }
        </select>
      </label>
    }
  </StepDialog>
}

// Only a paste makes one of Route 53's or Cloudflare's aliases, but a record can stay one.
fn kinds_for(original: Record?) -> List<Kind> {
  Kind.all.filter(kind => {
    kind == original?.kind or (kind.written() == kind and kind.text() != original?.kind.text())
  })
}

fn zones_around(name: Name) -> List<Name> {
  state.planned.origins().filter(zone => name.is_within(zone))
}

// The zone that was picked, if the name is still in it, or else the one that answers for the name.
fn zone_for(name: Name, entered: Entered) -> Name? {
  if zones_around(name).first_where(zone => zone.text() == entered.zone) is some(zone) {
    return zone
  }

  home_of(state.planned, if entered.kind == :ds { name.parent() } else { name })
}

fn read_owner(entered: Entered, near: Name) -> Name fails Unreadable {
  state.scope(near).read_own_name(entered.name)
}

fn read_record(entered: Entered, near: Name, original: Record?) -> Draft {
  if entered.value.is_blank() {
    return :blank("Type a value, such as {values.example(entered.kind)}")
  }

  var content = read_content(entered, near) catch e { return :mistake(e.message) }
  ttl = cloudflare.read_ttl(entered.ttl.trim(), content.zone, state.auto_ttl_zones) catch e {
    return :mistake(e.message)
  }

  before = original else return :ready(:add(content, ttl))
  content.choice = before.choice
  if before.content() == content and before.ttl == ttl { return :blank("Nothing is changed yet.") }
  :ready(:change(before.content(), content, if ttl == before.ttl { none } else { ttl }))
}

fn read_content(entered: Entered, near: Name) -> Content fails Unreadable {
  name = read_owner(entered, near)
  zone = zone_for(name, entered)
    else fail Unreadable { message: "{name.text()} isn't in any of your zones." }
  value = state.scope(zone).read_value(zone, entered.kind, entered.value)

  // Under a new name that's not a zone's top, a CNAME is just what it says.
  is_renamed = entered.kind == :flattened and name != near and name != zone
  Content { zone, name, kind: if is_renamed { :cname } else { entered.kind }, value }
}
