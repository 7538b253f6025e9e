// Reads names and values that someone has typed into a field, where they may leave out their own
// domain.
import ../dns/name { Name }
import ../dns/record { Kind, Value }
import ../dns/zones { Zones }
import ./values { Context }
import ./words { Unreadable }

// A short name such as "db.prod" is taken to be under `domain` if it has no dot, or if its last
// part is one of the domain's branches. A web address stands for its host.
pub fn read_name(zones: Zones, domain: Name?, text: Str) -> Name fails Unreadable {
  host = host_of(text.trim())
  {
    whole = name.parse(host)
    top = domain else return whole
    if host.ends_with(".") or zones.origins().any(origin => whole.is_within(origin)) {
      return whole
    }

    is_short = whole.depth() == 1 or zones.has_name(top, top.child(whole.labels[0]))
    if is_short { name.parse_under(host, top) } else { whole }
  } catch name.BadName(e) {
    fail Unreadable { message: e.message }
  }
}

// A target can be as short as a name can, and text needs no quotes.
pub fn read_value(zones: Zones, zone: Name, kind: Kind, text: Str) -> Value fails Unreadable {
  parts = words.split(if kind is :txt | :spf { values.quote_if_bare(text.trim()) } else { text })
  var value = Context { origin: zone, style: :list }.value(kind, parts)
  if value.target is some(target) and parts.has(target.text()) {
    value.target = read_name(zones, zone, target.text())
  }

  value
}

fn host_of(text: Str) -> Str {
  (_, some(rest)) = text.cut_text("://") else return text
  rest.cut_in(ascii_set("/:?#")).0
}
