// How a step is put to a person.
import ../dns/name { Name }
import ../dns/record { Content, Ttl }
import ../text/cloudflare
import ./steps { Step }

pub data Wording { title: Text, detail: Text }

// If there's only one domain, names leave it out.
pub fn short(name: Name, domains: [Name]) -> Text {
  if domains is [domain] and name.is_beneath(domain) {
    name.text_under(domain)
  } else {
    name.text()
  }
}

// `auto_ttl_zones` are those in which a TTL of 1 means Auto.
pub fn describe(step: Step, domains: [Name], auto_ttl_zones: [Name]) -> Wording {
  (title, detail): (Text, Text) = match step {
    :move(move) => (
      "Move {short(move.from, domains)} to {short(move.to, domains)}",
      if move.repoints { "Aliases follow it" } else { "Aliases are left as they are" },
    )
    :delegate(delegation) => (
      "Delegate {short(delegation.cut, domains)}",
      "To {delegation.servers.map(server => server.text()).join(", ")}"
        + (if delegation.hands_over { ", with its records" } else { "" }),
    )
    :take_back(cut) => ("Take back {short(cut, domains)}", "Its parent zone answers again")
    :delete_branch(top) => ("Delete {short(top, domains)}", "With all that's beneath it")
    :add(content, _) => ("Add {subject(content, domains)}", content.value.text())
    :change(from, to, ttl) =>
      ("Change {subject(from, domains)}", change_detail(from, to, ttl, auto_ttl_zones))
    :delete(content) => ("Delete {subject(content, domains)}", content.value.text())
  }

  if step is :change(content, _, _) | :delete(content) and content.choice is some(choice) {
    return Wording { title, detail: "{detail}, in the choice {choice}" }
  }

  Wording { title, detail }
}

fn subject(content: Content, domains: [Name]) -> Text {
  "{short(content.name, domains)} {content.kind.text()}"
}

fn change_detail(from: Content, to: Content, ttl: Ttl?, auto_ttl_zones: [Name]) -> Text {
  owner = if to.name == from.name { "" } else { "{to.name.text()} " }
  zone = if to.zone == from.zone { "" } else { " in the zone {to.zone.text()}" }
  content = "To {owner}{to.kind.text()} {to.value.text()}{zone}"
  shown = cloudflare.ttl_text(ttl else return content, to.zone, auto_ttl_zones)
  if from == to { "To a TTL of {shown}" } else { "{content}, with a TTL of {shown}" }
}
